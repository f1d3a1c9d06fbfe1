// Chooses which waiting pieces go on a roll next. Urgent ones set the layout's length, and later
// ones fill its gaps.
part draft

import json { Json }
import time { Date }
import ./sheet { Area, Reach, Shape, Sheet, Spot, Stance, far_x, far_y, overlap }
import ./vinyl { Distance, Extent, Roll }

// Packing takes longer with every piece that's placed. What's left over goes on the next layout.
pub const max_placements = 1000

pub data PieceId is Json { sign: Text, piece: Size }
pub data Waiting { id: PieceId, due: Date, shape: Shape }

// Pieces that all go on one layout, or all wait. Most lots have just one.
pub type Lot = List<Waiting> where it.size > 0

// A lot is due with its earliest piece.
pub fn due_of(lot: Lot) -> Date {
  lot.map(piece => piece.due).min() else panic("a lot has a piece")
}

pub data Placement { id: PieceId, spot: Spot }

// It has no placements if nothing fits.
pub data Gang { placements: List<Placement>, length: Distance }

// What the operator asks for. A cutter may only keep vinyl straight for so long a run.
pub data Terms { urgent_through: Date, max_length: Extent? = none }

// What the spec asks of every layout, on a roll as it was before the layout was claimed.
pub spec fn fits(roll: Roll, placements: [Placement], length: Int) -> Bool {
  is_apart(placements)
    and is_within_margins(placements, roll)
    and keeps_directions(placements)
    and ends_exactly_at(placements, length)
    and length <= roll.length - roll.used
}

pub spec fn is_apart(placements: [Placement]) -> Bool {
  every i in 0..placements.size {
    every j in 0..i { not overlap(placements[i].spot, placements[j].spot) }
  }
}

pub spec fn is_within_margins(placements: [Placement], roll: Roll) -> Bool {
  every placed in placements {
    roll.margin <= placed.spot.x and far_x(placed.spot) <= roll.width - roll.margin
  }
}

pub spec fn keeps_directions(placements: [Placement]) -> Bool {
  every placed in placements {
    not (placed.spot.shape.is_directional and placed.spot.is_rotated)
  }
}

pub spec fn ends_exactly_at(placements: [Placement], length: Int) -> Bool {
  (every placed in placements { far_y(placed.spot) <= length })
    and (length == 0 or any placed in placements { far_y(placed.spot) == length })
}

// Whether a placement is one of the lots' pieces, with that piece's own shape.
pub spec fn is_from(lots: [Lot], placed: Placement) -> Bool {
  any lot in lots {
    any piece in lot { piece.id == placed.id and piece.shape == placed.spot.shape }
  }
}

pub spec fn times_in(pieces: [Waiting], id: PieceId) -> Int {
  pieces.count(piece => piece.id == id)
}

pub spec fn times_offered(lots: [Lot], id: PieceId) -> Int { lots.sum(lot => times_in(lot, id)) }

pub spec fn times_placed(placements: [Placement], id: PieceId) -> Int {
  placements.count(placed => placed.id == id)
}

pub spec fn is_placed(placements: [Placement], id: PieceId) -> Bool {
  any placed in placements { placed.id == id }
}

pub fn gang(roll: Roll, lots: [Lot], terms: Terms) -> Gang {
  require roll.used < roll.length
  claim fits(roll, result.placements, result.length)
  claim if terms.max_length is some(most) { result.length <= most }

  // No piece is made up, resized or placed twice.
  claim every placed in result.placements { is_from(lots, placed) }
  claim every id: PieceId {
    times_placed(result.placements, id) <= times_offered(lots, id)
  }

  end = min(roll.remaining(), terms.max_length else roll.remaining())
  area = Area { left: roll.margin, right: roll.width - roll.margin, start: 0, end }
  queue = queue_of(lots)

  lying = pack_urgent(area, :lying, queue, terms.urgent_through)
  standing = pack_urgent(area, :standing, queue, terms.urgent_through)
  var draft = if standing.is_better_than(lying) { standing } else { lying }
  spec through = draft.urgent_through
  prove every id: PieceId {
    times_due_by(queue, id, through) + times_due_after(queue, id, through)
      == times_queued(queue, id)
  }

  draft.fill_gaps(queue)
  prove every id: PieceId { times_in(draft.pieces, id) <= times_queued(queue, id) }
  prove every piece in draft.pieces { is_queued(queue, piece) }
  prove every piece in draft.pieces {
    any lot in lots { lot.has(piece) }
  }

  Gang { placements: draft.placements(), length: draft.sheet.length }
}
