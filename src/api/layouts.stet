// The routes by which an operator claims work and reports on it.
import error
import json { Json }
import time { Date }
import server/http { Created, Reply, Request, Response, SignedIn }
import server/verbs { Verbs }
import ./paging { PageSize }
import ./urgency
import /src/access { Operator }
import /src/cutting { Ticket }
import /src/ganging { PieceId, Placement, Terms }
import /src/layout { Layout, Report }
import /src/state { State, database }
import /src/vinyl { Extent, RollId }

pub fn add_routes(edit router: http.Router<Text>) {
  // A full queue of awkward pieces can take most of a second to pack, which is the usual limit.
  router.with(http.Options { cpu: 5s }, group => group.write("POST /layouts", claim_work))

  router.read("GET /layouts", list_open)
  router.read("GET /layouts/:id", show)
  router.write("POST /layouts/:id/finish", finish)
}

// The width and length are the piece's own. If it's rotated, its length lies across the roll.
pub data PlacementView is Json {
  sign: Text,
  piece: Int,
  title: Text?,
  label: Text?,
  x_mm: Int,
  y_mm: Int,
  width_mm: Int,
  length_mm: Int,
  rotated: Bool,
}

data LayoutView is Json {
  id: Text,
  roll: Text,
  length_mm: Int,
  claimed_by: Text,
  claimed_at: Moment,
  finished_at: Moment?,
  spoiled: List<PieceId>?,
  placements: List<PlacementView>? = none,  // Lists leave these out.
}

pub fn placement_view(state: State, placed: Placement) -> PlacementView {
  Placement { id, spot } = placed
  PlacementView {
    sign: id.sign,
    piece: id.piece,
    title: state.signs.read(id.sign, sign => copy sign.title),
    label: state.signs.read(id.sign, sign => copy sign.pieces[id.piece].label),
    x_mm: spot.x,
    y_mm: spot.y,
    width_mm: spot.shape.width,
    length_mm: spot.shape.length,
    rotated: spot.is_rotated,
  }
}

fn summary(id: Str, layout: Layout) -> LayoutView {
  LayoutView {
    id,
    roll: layout.roll,
    length_mm: layout.length,
    claimed_by: layout.claimed_by,
    claimed_at: layout.claimed_at,
    finished_at: layout.report?.at,
    spoiled: layout.report?.spoiled,
  }
}

fn view(state: State, id: Str, layout: Layout) -> LayoutView {
  placements = layout.placements.map(placed => placement_view(state, placed))
  LayoutView { ..summary(id, layout), placements }
}

data Claim is Json {
  roll: RollId,
  urgent_through: Date? = none,
  max_length_mm: Extent? = none,
  urgent_only: Bool = false,
  code: Text? = none,
}

// The pieces are chosen inside the change, so two cutters can't be given the same one.
fn claim_work(operator: Operator, request: Request, asked: Claim) -> Response {
  database.write(request, operator.caller, (state, tx) => {
    terms = Terms {
      urgent_through: urgency.last_date(asked.urgent_through, tx.now),
      max_length: asked.max_length_mm,
    }

    ticket = Ticket { layout_id: tx.new_id(), operator: tx.user_id, now: tx.now }

    // allow(slow-guard): it checks that the new id is unused, which is one lookup by key.
    layout = cutting.claim_work(
      edit state,
      asked.roll,
      terms,
      ticket,
      asked.urgent_only,
      asked.code,
    ) else return http.empty(204)
    Created(view(state, ticket.layout_id, layout)).respond()
  })
}

fn show(_: SignedIn<Text>, request: Request, id: Str) -> LayoutView {
  database.read(request, state => view(state, id, error.found(state.layouts.get(id))))
}

data Wanted is http.Query { from: Text = "", limit: PageSize = 50 }
data LayoutList is Json { layouts: List<LayoutView>, next: Text? }

// This is how a layout is found again if the reply to its claim was lost.
fn list_open(_: SignedIn<Text>, request: Request, wanted: Wanted) -> LayoutList {
  database.read(request, state => {
    open = state.layouts.all_by(it => it.open)
    page = open.page(wanted.from, wanted.limit, (id, layout) => some(summary(id, layout)))
    LayoutList { layouts: page.items, next: page.next }
  })
}

data Outcome is Json { spoiled: List<PieceId> = [] }

fn finish(operator: Operator, request: Request, id: Str, outcome: Outcome) -> Response {
  database.write(request, operator.caller, (state, tx) => {
    layout = cutting.finish(edit state, id, Report { at: tx.now, spoiled: outcome.spoiled })
    http.json_of(200, view(state, id, layout))
  })
}
