// Says what a claim on a roll would get, without taking anything.
import codec
import error
import sha256
import time { Date }
import ./ganging { PieceId, Placement, Terms }
import ./planning { Plan, is_wanted }
import ./sheet { Shape }
import ./state { State }
import ./vinyl { Distance, Roll }

// It has no placements if the claim would get no work. Its plan's reasons for leaving signs out
// are kept even then.
pub data Offer {
  roll: Roll,
  placements: List<Placement> = [],
  length: Distance = 0,
  passed_over: Set<Text>,
  kept_together: Set<Text>,
}

// Whether a piece's own date is by then, for one of these pieces.
pub spec fn has_urgent(state: State, placements: [Placement], through: Date) -> Bool {
  any placed in placements {
    state.piece(placed.id) is some(piece) and piece.due <= through
  }
}

// `is_urgent_only` doesn't change the plan. It only declines one that has no urgent piece.
pub fn offer(state: State, roll_id: Str, terms: Terms, is_urgent_only: Bool = false) -> Offer {
  claim fails
    == not (state.rolls.row(roll_id) is some(roll)
      and not roll.is_retired
      and roll.used < roll.length)
  claim if succeeds {
    state.rolls.row(roll_id) == some(result.roll)
      and ganging.fits(result.roll, result.placements, result.length)
      and result.placements.all_distinct(placed => placed.id)
      and every placed in result.placements {
        is_wanted(state, result.roll, placed.id, placed.spot.shape)
      }
  }

  // It's just what was planned, or nothing if only urgent work will do and that has none.
  claim if succeeds and planning.plan(state, result.roll, terms) returns planned {
    if is_urgent_only and not has_urgent(state, planned.gang.placements, terms.urgent_through) {
      result.placements.is_empty() and result.length == 0
    } else {
      result.placements == planned.gang.placements and result.length == planned.gang.length
    }
  }

  roll = state.rolls.get(roll_id) else fail error.not_found("no roll has that id")
  if not roll.is_in_stock() {
    fail error.conflict("that roll is used up or retired", code: "out_of_stock")
  }

  Plan { gang, passed_over } = planning.plan(state, roll, terms)
  nothing = Offer { roll, passed_over, kept_together: gang.kept_together }
  is_declined = is_urgent_only
    and not gang.placements.any(placed => due_of_piece(state, placed.id) <= terms.urgent_through)
  if is_declined { return nothing }
  Offer { ..nothing, placements: gang.placements, length: gang.length }
}

pub fn due_of_piece(state: State, id: PieceId) -> Date {
  state.signs.read(id.sign, sign => sign.pieces[id.piece].due)
    else panic("a placed piece has a sign")
}

fn entered_shape_of(state: State, id: PieceId) -> Shape {
  state.signs.read(id.sign, sign => sign.pieces[id.piece].entered_shape())
    else panic("a placed piece has a sign")
}

// Returns a hash of a layout's roll, pieces, sizes, positions and turns, so nothing has to be saved
// for a preview. An empty layout has no code.
pub fn code_of(state: State, roll_id: Str, placements: [Placement]) -> Text? {
  claim (result is none) == placements.is_empty()

  if placements.is_empty() { return none }

  // Pieces that are placed in another order can still end up in the same spots.
  var text = "{roll_id}"
  for Placement { id, spot } in placements.sorted_by(it => (it.id.sign[..], it.id.piece)) {
    text.add("\n{id.sign} {id.piece} {spot.x} {spot.y} {spot.is_rotated}")

    // A piece's id stands for the size that it was entered with. Codes never expire, and those from
    // before pieces could be resized have no sizes in them.
    if spot.shape != entered_shape_of(state, id) {
      text.add(" {spot.shape.width} {spot.shape.length}")
    }
  }

  codec.hex(sha256.sha256(text))
}
