// The routes for the shop's stock of vinyl.
import error
import json { Json }
import server/http { Created, Reply, Request, Response, SignedIn }
import server/verbs { Verbs }
import /src/access { Operator }
import /src/state { database }
import /src/vinyl { Distance, Extent, Name, Roll, RollId }

pub fn add_routes(edit router: http.Router<Text>) { router.write("POST /rolls", add) }

data RollView is Json {
  id: Text,
  color: Text,
  batch: Text,
  width_mm: Int,
  margin_mm: Int,
  length_mm: Int,
  remaining_mm: Int,
}

fn view(id: Str, roll: Roll) -> RollView {
  RollView {
    id,
    color: roll.color,
    batch: roll.batch,
    width_mm: roll.width,
    margin_mm: roll.margin,
    length_mm: roll.length,
    remaining_mm: roll.remaining(),
  }
}

data NewRoll is Json {
  id: RollId,
  color: Name,
  batch: Name,
  width_mm: Extent,
  margin_mm: Distance,
  length_mm: Extent,
}

fn add(operator: Operator, request: Request, new: NewRoll) -> Response {
  if 2 * new.margin_mm >= new.width_mm {
    fail error.with_field(error.bad_request("leaves no width to cut"), "margin_mm")
  }

  roll = Roll {
    color: vinyl.color_named(new.color),
    batch: vinyl.batch_named(new.batch),
    width: new.width_mm,
    margin: new.margin_mm,
    length: new.length_mm,
  }

  database.write(request, operator.caller, (state, _) => {
    if state.rolls.has(new.id) {
      fail error.conflict("a roll already has that id", code: "taken")
    }

    state.rolls.insert(new.id, roll)
    Created(view(new.id, roll)).respond()
  })
}
