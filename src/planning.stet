// Reads the queue and the stock, and works out what a roll should cut. Nothing here edits them.
part queue, hold, other_stock, deadlock, proofs/planning

import time { Date }
import ./budget { Budget, charge_for_estimate, charge_for_preparing }
import ./dye_batch
import ./estimate { Need, Supply }
import ./ganging { Gang, Lot, PieceId, Placement, Terms, Waiting }
import ./job { Job }
import ./sheet { Effort, Shape, Spot, far_y, overlap }
import ./sign { Sign }
import ./state { State }
import ./vinyl { Distance, Roll }

// Whether a piece is waiting with this shape, in the roll's color, and its sign has used no other
// batch of that color.
pub spec fn is_wanted(state: State, roll: Roll, id: PieceId, shape: Shape) -> Bool {
  state.signs.row(id.sign) is some(sign)
    and sign.has_only_batch(roll.color, roll.batch)
    and id.piece < sign.pieces.size
    and sign.pieces[id.piece].progress is :waiting
    and sign.pieces[id.piece].color == roll.color
    and sign.pieces[id.piece].shape == shape
}

// A piece goes by its own date. But until its sign's color is begun, it may be kept together with
// the rest of that color, and then it goes by their earliest.
pub spec fn may_count_as_due_by(state: State, id: PieceId, date: Date) -> Bool {
  state.signs.row(id.sign) is some(sign)
    and sign.pieces.get(id.piece) is some(piece)
    and (piece.due <= date
      or (not sign.has_begun(piece.color)
        and any other in sign.pieces { other.color == piece.color and other.due <= date }))
}

// Whether cutting a piece by itself couldn't strand others: its sign's color is already begun, or
// has no other piece.
pub spec fn may_go_alone(state: State, id: PieceId, color: Str) -> Bool {
  state.signs.row(id.sign) is some(sign)
    and (sign.has_begun(color)
      or every i, other in sign.pieces { i == id.piece or other.color != color })
}

spec fn is_in_queue(state: State, roll: Roll, piece: Waiting) -> Bool {
  is_wanted(state, roll, piece.id, piece.shape) and state.piece(piece.id)?.due == some(piece.due)
}

// Whether a sign is waiting that's begun on this roll's batch, or that a layout could leave half
// cut.
spec fn has_sign_to_hold_for(state: State, roll: Roll) -> Bool {
  any piece: Waiting {
    is_in_queue(state, roll, piece)
      and state.signs.row(piece.id.sign) is some(sign)
      and (sign.has_begun(roll.color) or not may_go_alone(state, piece.id, roll.color))
  }
}

// Whether the color has a roll in stock besides this one, even if it's just like it.
spec fn has_other_stock(state: State, roll: Roll) -> Bool {
  any id: Text {
    state.rolls.row(id) is some(other)
      and other.color == roll.color
      and other.is_in_stock()
      and (other != roll or any twin: Text { twin != id and state.rolls.row(twin) == some(roll) })
  }
}

// `Gang.is_fair_to`, with the dates that the signs have.
spec fn is_fair(state: State, roll: Roll, terms: Terms, gang: Gang, piece: Waiting) -> Bool {
  ganging.is_placed(gang.placements, piece.id)
    or (gang.may_stop()
      and every placed in gang.placements { may_count_as_due_by(state, placed.id, piece.due) })
    or every spot: Spot {
      not gang.could_take(piece, spot, roll, terms) or any placed in gang.placements {
        overlap(spot, placed.spot) and may_count_as_due_by(state, placed.id, piece.due)
      }
    }
}

// A layout, and the new signs that were left out of the queue for it.
pub data Plan { gang: Gang, passed_over: Set<Text> = Set() }

// Returns the layout that a claim on this roll would get. It has no placements if there's no work.
pub fn plan(state: State, roll: Roll, terms: Terms) -> Plan {
  require roll.used < roll.length
  claim ganging.fits(roll, result.gang.placements, result.gang.length)
  claim result.gang.placements.all_distinct(placed => placed.id)
  claim every placed in result.gang.placements {
    is_wanted(state, roll, placed.id, placed.spot.shape)
  }

  claim if terms.max_length is some(most) { result.gang.length <= most }

  // Later pieces never lengthen it: an urgent piece reaches its very end.
  claim result.gang.placements.is_empty() or any last in result.gang.placements {
    far_y(last.spot) == result.gang.length
      and may_count_as_due_by(state, last.id, result.gang.urgent_through)
  }

  // A later date counts as urgent only if nothing on the layout is due before it.
  claim result.gang.urgent_through == terms.urgent_through
    or (result.gang.urgent_through > terms.urgent_through
      and not result.gang.placements.is_empty()
      and every placed in result.gang.placements {
        state.piece(placed.id) is some(piece) and piece.due >= result.gang.urgent_through
      })

  // No piece in the whole queue that may go alone loses its place to a later one, or is left out of
  // a gap, unless its sign is passed over.
  claim every piece: Waiting {
    if is_in_queue(state, roll, piece)
        and may_go_alone(state, piece.id, roll.color)
        and not result.passed_over.has(piece.id.sign) {
      is_fair(state, roll, terms, result.gang, piece)
    }
  }

  // A begun sign is never passed over. Nor is any, unless there's a sign to hold vinyl for and
  // another roll is in stock.
  claim every id: Text {
    not result.passed_over.has(id)
      or (state.signs.row(id) is some(sign) and not sign.has_begun(roll.color))
  }

  claim result.passed_over.is_empty()
    or (has_sign_to_hold_for(state, roll) and has_other_stock(state, roll))

  loaded = load(state, roll, terms)
  jobs = jobs_for(state, roll)
  prove every job in jobs {
    not (job.is_begun() or job.pieces.size > 1) or has_sign_to_hold_for(state, roll)
  } by {
    is_one_to_hold_for(state, roll, job)
  }

  var budget = Budget {}
  var hold = hold_vinyl(state, loaded, jobs, edit budget)
  if is_deadlocked(state, loaded, jobs, hold, budget) {
    break_deadlock(state, loaded, jobs, edit hold, edit budget)
  }

  hold.into_plan()
}

// The roll that a claim names, and its terms. `batch_rolls` is all of its batch that's in stock,
// and `other_rolls` is the same without it.
data Loaded { roll: Roll, terms: Terms, batch_rolls: List<Roll>, other_rolls: List<Roll> }
  where roll.used < roll.length

fn Loaded.new(roll: Roll, terms: Terms, batch_rolls: [Roll]) -> Loaded {
  require roll.used < roll.length

  Loaded { roll, terms, batch_rolls, other_rolls: without(batch_rolls, roll) }
}

fn load(state: State, roll: Roll, terms: Terms) -> Loaded {
  require roll.used < roll.length

  batch_rolls = state.rolls.all_with_key(it => it.in_stock, (roll.color, roll.batch)).values()
  Loaded(roll, terms, batch_rolls)
}

fn Loaded.left_after(self, length: Distance) -> Roll { Roll { ..@roll, used: @roll.used + length } }

// If a layout would strand signs that it begins, it's drawn up again with those kept whole. If that
// strands others, every sign that it could strand is kept whole, so there's never a fourth try.
// All of the work is taken off `effort`.
fn lay_out(state: State, loaded: Loaded, jobs: [Job], edit effort: Effort) -> Gang {
  claim result.length <= loaded.roll.remaining()
  claim if are_true_jobs(state, loaded.roll, jobs) { is_right_for(state, loaded, jobs, result) }

  Loaded { roll, terms, batch_rolls, other_rolls } = loaded
  var at_risk = Set<Text>()
  loop {
    lots = dye_batch.lots_for(jobs, batch_rolls, at_risk)

    // It's packed in two stances, and each has an allowance of its own.
    allowance = Effort { looks_left: min(effort.looks_left / 2, Effort {}.looks_left) }
    gang = ganging.gang(roll, lots, terms, allowance)
    effort.spend(gang.looks)
    charge_for_preparing(edit effort, jobs, batch_rolls)

    prove if are_true_jobs(state, roll, jobs) { is_right_for(state, loaded, jobs, gang) } by {
      placed_once(gang.placements)
      lots_have_true_dates(state, roll, jobs, lots)
      prove every job in jobs { is_fair_to_job(state, loaded, gang, job) } by {
        goes_alone(state, loaded, job, lots, gang)
      }
    }

    left = loaded.left_after(gang.length)
    stranded = dye_batch.signs_unsafe_to_split(gang.placements, jobs, left, other_rolls)
    if stranded.is_empty() { return gang }
    at_risk = if at_risk.is_empty() {
      stranded
    } else {
      dye_batch.signs_needing_loaded_roll(jobs, other_rolls)
    }
  }
}

// Rolls that are alike in every way can stand in for each other, so it doesn't matter which goes.
fn without(rolls: [Roll], roll: Roll) -> List<Roll> {
  claim every other in result {
    rolls.has(other) and (other != roll or rolls.count(it => it == roll) > 1)
  }

  at = rolls.find(roll) else return rolls
  rolls[..at] + rolls[at + 1..]
}

pub fn rolls_in_stock(state: State, color: Str) -> List<Roll> {
  state.rolls.all_by(it => it.in_stock).under(color).values()
}

// Returns the colors in which no batch that the sign may use looks enough for its waiting pieces.
pub fn colors_short_of_vinyl(state: State, sign_id: Str, sign: Sign) -> List<Text> {
  sign.colors_waiting().keys().filter(color => {
    stock = estimate.Stock(rolls_in_stock(state, color))
    stock.is_short_for(Job(sign_id, sign, color))
  })
}
