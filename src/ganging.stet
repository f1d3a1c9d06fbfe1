// Chooses which waiting pieces go on a roll next. Urgent ones set the layout's length, and later
// ones fill its gaps.
import json { Json }
import time { Date }
import ./sheet { Area, Reach, Shape, Sheet, Spot, far_x, far_y, overlap }
import ./vinyl { Distance, Extent, Roll }

// Packing takes longer with every piece that's placed. What's left over goes on the next layout.
pub const max_placements = 1000

pub data PieceId is Json { sign: Text, piece: Size }
pub data Waiting { id: PieceId, due: Date, shape: Shape }

// Pieces that all go on one layout, or all wait. Most lots have just one.
pub type Lot = List<Waiting> where it.size > 0

// A lot is due with its earliest piece.
pub fn due_of(lot: Lot) -> Date {
  lot.map(piece => piece.due).min() else panic("a lot has a piece")
}

pub data Placement { id: PieceId, spot: Spot }

// It has no placements if nothing fits.
pub data Gang { placements: List<Placement>, length: Distance }

// What the operator asks for. A cutter may only keep vinyl straight for so long a run.
pub data Terms { urgent_through: Date, max_length: Extent? = none }

// What the spec asks of every layout, on a roll as it was before the layout was claimed.
pub spec fn fits(roll: Roll, placements: [Placement], length: Int) -> Bool {
  is_apart(placements)
    and is_within_margins(placements, roll)
    and keeps_directions(placements)
    and ends_exactly_at(placements, length)
    and length <= roll.length - roll.used
}

pub spec fn is_apart(placements: [Placement]) -> Bool {
  every i in 0..placements.size {
    every j in 0..i { not overlap(placements[i].spot, placements[j].spot) }
  }
}

pub spec fn is_within_margins(placements: [Placement], roll: Roll) -> Bool {
  every placed in placements {
    roll.margin <= placed.spot.x and far_x(placed.spot) <= roll.width - roll.margin
  }
}

pub spec fn keeps_directions(placements: [Placement]) -> Bool {
  every placed in placements {
    not (placed.spot.shape.is_directional and placed.spot.is_rotated)
  }
}

pub spec fn ends_exactly_at(placements: [Placement], length: Int) -> Bool {
  (every placed in placements { far_y(placed.spot) <= length })
    and (length == 0 or any placed in placements { far_y(placed.spot) == length })
}

pub fn gang(roll: Roll, lots: [Lot], terms: Terms) -> Gang {
  require roll.used < roll.length
  claim fits(roll, result.placements, result.length)
  claim if terms.max_length is some(most) { result.length <= most }

  end = min(roll.remaining(), terms.max_length else roll.remaining())
  area = Area { left: roll.margin, right: roll.width - roll.margin, start: 0, end }
  queue = lots.map(lot => queued(lot)).sorted_by(entry => (entry.due, -entry.longest_side))

  lying = pack_urgent(Sheet(area, :lying), queue, terms.urgent_through)
  standing = pack_urgent(Sheet(area, :standing), queue, terms.urgent_through)
  var draft = if standing.is_better_than(lying) { standing } else { lying }
  draft.fill_gaps(queue)
  Gang { placements: draft.placements(), length: draft.sheet.length }
}

data Entry { due: Date, longest_side: Int, ids: List<PieceId>, shapes: List<Shape> }

fn longest_side(shape: Shape) -> Int { max(shape.width, shape.length) }

// Large shapes go first, since small ones fit around them.
fn queued(lot: Lot) -> Entry {
  pieces = lot.sorted_by(piece => -longest_side(piece.shape))
  Entry {
    due: due_of(lot),
    longest_side: longest_side(pieces[0].shape),
    ids: pieces.map(piece => piece.id),
    shapes: pieces.map(piece => piece.shape),
  }
}

type Draft {
  sheet: Sheet,
  urgent_through: Date,
  ids: List<PieceId> = [],       // one for each of the sheet's spots
  is_left_out: List<Bool> = [],  // one for each entry of the queue
}

fn pack_urgent(take sheet: Sheet, queue: [Entry], urgent_through: Date) -> Draft {
  claim result.sheet.area == (old sheet).area

  var draft = Draft { sheet, urgent_through }
  for entry in queue {
    // If no urgent work fits, the earliest that does counts as urgent.
    is_urgent = entry.due <= draft.urgent_through or draft.ids.is_empty()
    is_placed = is_urgent and draft.add(entry, :anywhere)
    if is_placed and entry.due > draft.urgent_through { draft.urgent_through = entry.due }
    draft.is_left_out.push(not is_placed)
  }

  draft
}

// Cutting the more urgent work comes before saving vinyl.
fn Draft.is_better_than(self, other: Draft) -> Bool {
  if @is_left_out != other.is_left_out { return @is_left_out < other.is_left_out }
  @sheet.length < other.sheet.length
}

fn Draft.fill_gaps(edit self, queue: [Entry]) {
  // A later piece never lengthens the layout, or moves a piece that's already on it.
  claim @sheet.area == old @sheet.area and @sheet.length == old @sheet.length
  claim @sheet.extends(old @sheet)

  for entry in queue {
    if entry.due > @urgent_through { _ = @add(entry, :gaps_only) }
  }
}

fn Draft.add(edit self, entry: Entry, reach: Reach) -> Bool {
  if @ids.size + entry.ids.size > max_placements { return false }
  if not @sheet.place_all(entry.shapes, reach) { return false }
  @ids.extend(entry.ids)
  true
}

fn Draft.placements(self) -> List<Placement> {
  claim result.size == @sheet.spots.size
  claim every i in 0..result.size { result[i].spot == @sheet.spots[i] }

  List.filled_by(@sheet.spots.size, i => Placement { id: @ids[i], spot: @sheet.spots[i] })
}
