// The routes by which an operator claims work.
import error
import json { Json }
import time { Date }
import server/http { Created, Reply, Request, Response, SignedIn }
import server/verbs { Verbs }
import /src/access { Operator }
import /src/cutting { Ticket }
import /src/ganging { Placement, Terms }
import /src/layout { Layout }
import /src/state { State, database }
import /src/vinyl { Extent, RollId }

pub fn add_routes(edit router: http.Router<Text>) {
  router.write("POST /layouts", claim_work)
  router.read("GET /layouts/:id", show)
}

// The width and length are the piece's own. If it's rotated, its length lies across the roll.
data PlacementView is Json {
  sign: Text,
  piece: Int,
  title: Text?,
  label: Text?,
  x_mm: Int,
  y_mm: Int,
  width_mm: Int,
  length_mm: Int,
  rotated: Bool,
}

data LayoutView is Json {
  id: Text,
  roll: Text,
  length_mm: Int,
  claimed_by: Text,
  claimed_at: Moment,
  placements: List<PlacementView>,
}

fn placement_view(state: State, placed: Placement) -> PlacementView {
  Placement { id, spot } = placed
  PlacementView {
    sign: id.sign,
    piece: id.piece,
    title: state.signs.read(id.sign, sign => copy sign.title),
    label: state.signs.read(id.sign, sign => copy sign.pieces[id.piece].label),
    x_mm: spot.x,
    y_mm: spot.y,
    width_mm: spot.shape.width,
    length_mm: spot.shape.length,
    rotated: spot.is_rotated,
  }
}

fn view(state: State, id: Str, layout: Layout) -> LayoutView {
  LayoutView {
    id,
    roll: layout.roll,
    length_mm: layout.length,
    claimed_by: layout.claimed_by,
    claimed_at: layout.claimed_at,
    placements: layout.placements.map(placed => placement_view(state, placed)),
  }
}

data Claim is Json { roll: RollId, urgent_through: Date? = none, max_length_mm: Extent? = none }

// The pieces are chosen inside the change, so two cutters can't be given the same one.
fn claim_work(operator: Operator, request: Request, asked: Claim) -> Response {
  database.write(request, operator.caller, (state, tx) => {
    tomorrow = time.date(tx.now + 24h)
    terms = Terms {
      urgent_through: asked.urgent_through else tomorrow,
      max_length: asked.max_length_mm,
    }

    ticket = Ticket { layout_id: tx.new_id(), operator: tx.user_id, now: tx.now }
    layout = cutting.claim_work(edit state, asked.roll, terms, ticket) else return http.empty(204)
    Created(view(state, ticket.layout_id, layout)).respond()
  })
}

fn show(_: SignedIn<Text>, request: Request, id: Str) -> LayoutView {
  database.read(request, state => view(state, id, error.found(state.layouts.get(id))))
}
