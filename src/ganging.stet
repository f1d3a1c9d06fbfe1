// Chooses which waiting pieces go on a roll next. Urgent ones set the layout's length, and later
// ones fill its gaps.
part draft, proofs/ganging

import json { Json }
import time { Date }
import ./sheet {
  Area, Effort, Reach, Shape, Sheet, Spot, Stance, far_x, far_y, is_allowed, overlap,
}
import ./vinyl { Distance, Extent, Roll }

// Packing takes longer with every piece that's placed. What's left over goes on the next layout.
pub const max_placements = 1000

// A layout whose packing has taken too much effort ends early, but not before it has this many.
const enough_placements = 100

pub data PieceId is Json { sign: Text, piece: Size }
pub data Waiting { id: PieceId, due: Date, shape: Shape }

// Pieces that all go on one layout, or all wait. Most lots have just one.
pub type Lot = List<Waiting> where it.size > 0

// A lot or a job is due with its earliest piece.
pub fn earliest_due(pieces: [Waiting]) -> Date {
  require not pieces.is_empty()
  claim (every piece in pieces { result <= piece.due })
    and any piece in pieces { piece.due == result }

  pieces.min_by(piece => piece.due)?.due else panic("there's a piece")
}

pub data Placement { id: PieceId, spot: Spot }

// It has no placements if nothing fits. `urgent_through` is the date that was asked for, unless
// nothing that's due by then fits. `effort` is what's left of its allowance of work, and `looks`
// is all the work that was done for it, including drafts that were given up. `kept_together` has
// the signs that it had to take whole or not at all.
pub data Gang {
  placements: List<Placement>,
  length: Distance,
  urgent_through: Date,
  effort: Effort,
  looks: Size,
  kept_together: Set<Text>,
}

// What the operator asks for. A cutter may only keep vinyl straight for so long a run.
pub data Terms { urgent_through: Date, max_length: Extent? = none }

// What the spec asks of every layout, on a roll as it was before the layout was claimed.
pub spec fn fits(roll: Roll, placements: [Placement], length: Int) -> Bool {
  is_apart(placements)
    and is_within_margins(placements, roll)
    and keeps_directions(placements)
    and ends_exactly_at(placements, length)
    and length <= roll.length - roll.used
}

pub spec fn is_apart(placements: [Placement]) -> Bool {
  every i in 0..placements.size {
    every j in 0..i { not overlap(placements[i].spot, placements[j].spot) }
  }
}

pub spec fn is_within_margins(placements: [Placement], roll: Roll) -> Bool {
  every placed in placements {
    roll.margin <= placed.spot.x and far_x(placed.spot) <= roll.width - roll.margin
  }
}

pub spec fn keeps_directions(placements: [Placement]) -> Bool {
  every placed in placements {
    not (placed.spot.shape.is_directional and placed.spot.is_rotated)
  }
}

pub spec fn ends_exactly_at(placements: [Placement], length: Int) -> Bool {
  (every placed in placements { far_y(placed.spot) <= length })
    and (length == 0 or any placed in placements { far_y(placed.spot) == length })
}

// Whether a placement is one of the lots' pieces, with that piece's own shape.
pub spec fn is_from(lots: [Lot], placed: Placement) -> Bool {
  any lot in lots {
    any piece in lot { piece.id == placed.id and piece.shape == placed.spot.shape }
  }
}

pub spec fn times_in(pieces: [Waiting], id: PieceId) -> Int {
  pieces.count(piece => piece.id == id)
}

pub spec fn times_offered(lots: [Lot], id: PieceId) -> Int { lots.sum(lot => times_in(lot, id)) }

pub spec fn times_placed(placements: [Placement], id: PieceId) -> Int {
  placements.count(placed => placed.id == id)
}

pub spec fn is_placed(placements: [Placement], id: PieceId) -> Bool {
  any placed in placements { placed.id == id }
}

// Whether a piece, or another in its lot, is due by this date.
pub spec fn is_due_by(lots: [Lot], id: PieceId, date: Date) -> Bool {
  any lot in lots {
    (any piece in lot { piece.id == id }) and any piece in lot { piece.due <= date }
  }
}

pub spec fn is_not_due_before(lots: [Lot], id: PieceId, date: Date) -> Bool {
  any lot in lots {
    any piece in lot { piece.id == id and piece.due >= date }
  }
}

// Whether a piece could lie at this spot if nothing were in its way. An urgent one may reach as far
// as the roll and the terms allow, and a later one only as far as the gang does.
pub spec fn Gang.could_take(self, piece: Waiting, spot: Spot, roll: Roll, terms: Terms) -> Bool {
  spot.shape == piece.shape
    and not (spot.shape.is_directional and spot.is_rotated)
    and roll.margin <= spot.x
    and far_x(spot) <= roll.width - roll.margin
    and far_y(spot) <= roll.length - roll.used
    and (terms.max_length is not some(most) or far_y(spot) <= most)
    and (piece.due <= @urgent_through or @placements.is_empty() or far_y(spot) <= @length)
}

// A layout may stop taking pieces at 1,000, or from 100 on if its allowance of work is spent.
pub spec fn Gang.may_stop(self) -> Bool {
  @placements.size == 1000 or (@effort.looks_left == 0 and @placements.size >= 100)
}

// Whether a piece is placed, or else has lost out only to pieces that are due no later than it is.
// Either the layout has enough of those to stop, or one is in the way wherever it could lie.
pub spec fn Gang.is_fair_to(self, piece: Waiting, roll: Roll, lots: [Lot], terms: Terms) -> Bool {
  is_placed(@placements, piece.id)
    or (@may_stop() and every placed in @placements { is_due_by(lots, placed.id, piece.due) })
    or every spot: Spot {
      not @could_take(piece, spot, roll, terms) or any placed in @placements {
        overlap(spot, placed.spot) and is_due_by(lots, placed.id, piece.due)
      }
    }
}

pub fn gang(roll: Roll, lots: [Lot], terms: Terms, allowance: Effort = Effort {}) -> Gang {
  require roll.used < roll.length and allowance.looks_left <= Effort {}.looks_left
  claim fits(roll, result.placements, result.length)
  claim if terms.max_length is some(most) { result.length <= most }

  // No piece is made up, resized or placed twice.
  claim every placed in result.placements { is_from(lots, placed) }
  claim every id: PieceId {
    times_placed(result.placements, id) <= times_offered(lots, id)
  }

  // Later pieces never lengthen it: an urgent piece reaches its very end.
  claim result.placements.is_empty() or any last in result.placements {
    far_y(last.spot) == result.length and is_due_by(lots, last.id, result.urgent_through)
  }

  // A later date counts as urgent only if nothing on the layout is due before it.
  claim result.urgent_through == terms.urgent_through
    or (result.urgent_through > terms.urgent_through
      and not result.placements.is_empty()
      and every placed in result.placements {
        is_not_due_before(lots, placed.id, result.urgent_through)
      })

  // A piece that's a lot by itself never loses its place to a later one, or is left out of a gap.
  claim every lot in lots { lot.size > 1 or result.is_fair_to(lot[0], roll, lots, terms) }

  end = min(roll.remaining(), terms.max_length else roll.remaining())
  area = Area { left: roll.margin, right: roll.width - roll.margin, start: 0, end }
  queue = queue_of(lots)

  lying = pack_urgent(area, :lying, queue, terms.urgent_through, allowance)
  standing = pack_urgent(area, :standing, queue, terms.urgent_through, allowance)
  is_standing = standing.is_better_than(lying)
  unused = if is_standing { lying.effort } else { standing.effort }
  var draft = if is_standing { standing } else { lying }

  // The two passes take different entries, so neither repeats a piece of the other's.
  spec through = draft.urgent_through
  prove every id: PieceId {
    times_due_by(queue, id, through) + times_due_after(queue, id, through)
      == times_queued(queue, id)
  }

  spec urgent = draft
  draft.fill_gaps(queue)
  prove draft.is_urgent_as_asked(terms.urgent_through)
  prove draft.ends_with_urgent() by { urgent_end_is_kept(urgent, draft) }
  prove every id: PieceId { times_in(draft.pieces, id) <= times_queued(queue, id) }
  prove every piece in draft.pieces { is_queued(queue, piece) }
  prove every piece in draft.pieces {
    any lot in lots { stands_for(piece, lot) }
  }

  made = Gang {
    placements: draft.placements(),
    length: draft.sheet.length,
    urgent_through: draft.urgent_through,
    effort: draft.effort,
    looks: 2 * allowance.looks_left - draft.effort.looks_left - unused.looks_left,
    kept_together: signs_kept_together(lots),
  }

  // The rest restates what's known of the draft and the queue, of the gang and the lots.
  prove every i, piece in draft.pieces {
    is_from(lots, made.placements[i])
      and is_due_by(lots, piece.id, piece.due)
      and is_not_due_before(lots, piece.id, piece.due)
  }

  prove made.placements.is_empty() or any last in made.placements {
    far_y(last.spot) == made.length and is_due_by(lots, last.id, through)
  } by {
    end_is_urgent(draft, made, lots)
  }

  prove through == terms.urgent_through
    or every i in 0..draft.pieces.size { is_not_due_before(lots, made.placements[i].id, through) }
  prove every lot in lots { lot.size > 1 or made.is_fair_to(lot[0], roll, lots, terms) } by {
    if lot.size == 1 {
      prove any entry in queue { entry.pieces == lot }
      prove draft.has_weighed(
        lot[0],
        if lot[0].due <= through or draft.pieces.is_empty() { end } else { made.length },
      )
      weighing_is_fair(draft, made, lot[0], roll, lots, terms)
    }
  }

  made
}

fn signs_kept_together(lots: [Lot]) -> Set<Text> {
  var signs = Set<Text>()
  for lot in lots {
    if lot.size > 1 { _ = signs.add(lot[0].id.sign) }
  }

  signs
}
