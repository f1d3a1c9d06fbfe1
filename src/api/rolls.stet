// The routes for the shop's stock of vinyl.
import error
import json { Json }
import server/http { Created, Reply, Request, Response, SignedIn }
import server/verbs { Verbs }
import /src/access { Operator }
import /src/state { database }
import /src/vinyl { Distance, Extent, Name, Roll, RollId }

// A claim weighs every roll of its batch while other changes wait, so their number is limited.
const max_rolls_in_stock = 1000

pub fn add_routes(edit router: http.Router<Text>) {
  router.write("POST /rolls", add)
  router.read("GET /rolls", list)
  router.read("GET /rolls/:id", show)
  router.write("POST /rolls/:id/retire", retire)
}

data RollView is Json {
  id: Text,
  color: Text,
  batch: Text,
  width_mm: Int,
  margin_mm: Int,
  length_mm: Int,
  remaining_mm: Int,
  retired: Bool,
}

fn view(id: Str, roll: Roll) -> RollView {
  RollView {
    id,
    color: roll.color,
    batch: roll.batch,
    width_mm: roll.width,
    margin_mm: roll.margin,
    length_mm: roll.length,
    remaining_mm: roll.remaining(),
    retired: roll.is_retired,
  }
}

data NewRoll is Json {
  id: RollId,
  color: Name,
  batch: Name,
  width_mm: Extent,
  margin_mm: Distance,
  length_mm: Extent,
}

fn add(operator: Operator, request: Request, new: NewRoll) -> Response {
  if 2 * new.margin_mm >= new.width_mm {
    fail error.with_field(error.bad_request("leaves no width to cut"), "margin_mm")
  }

  roll = Roll {
    color: vinyl.color_named(new.color),
    batch: vinyl.batch_named(new.batch),
    width: new.width_mm,
    margin: new.margin_mm,
    length: new.length_mm,
  }

  database.write(request, operator.caller, (state, _) => {
    if state.rolls.has(new.id) {
      fail error.conflict("a roll already has that id", code: "taken")
    }

    if state.rolls.all_by(it => it.in_stock).count() >= max_rolls_in_stock {
      fail error.conflict("{max_rolls_in_stock} rolls are in stock already", code: "stock_full")
    }

    state.rolls.insert(new.id, roll)
    Created(view(new.id, roll)).respond()
  })
}

data RollList is Json { rolls: List<RollView> }

fn list(_: SignedIn<Text>, request: Request) -> RollList {
  database.read(request, state => {
    RollList {
      rolls: state.rolls.all_by(it => it.in_stock).map(row => view(row.key(), row.value())),
    }
  })
}

fn show(_: SignedIn<Text>, id: Str) -> RollView {
  view(id, error.found(database.state().rolls.get(id)))
}

// Takes a roll that's damaged, lost or too short to bother with out of stock.
fn retire(operator: Operator, request: Request, id: Str) -> Response {
  database.write(request, operator.caller, (state, _) => {
    roll = Roll { ..error.found(state.rolls.get(id)), is_retired: true }
    state.rolls.put(id, roll)
    http.json_of(200, view(id, roll))
  })
}
