// Chooses which waiting pieces go on a roll next. Urgent ones set the layout's length, and later
// ones fill its gaps.
import json { Json }
import time { Date }
import ./sheet { Area, Reach, Shape, Sheet, Spot, Stance, far_x, far_y, overlap }
import ./vinyl { Distance, Extent, Roll }

// Packing takes longer with every piece that's placed. What's left over goes on the next layout.
pub const max_placements = 1000

pub data PieceId is Json { sign: Text, piece: Size }
pub data Waiting { id: PieceId, due: Date, shape: Shape }

// Pieces that all go on one layout, or all wait. Most lots have just one.
pub type Lot = List<Waiting> where it.size > 0

// A lot is due with its earliest piece.
pub fn due_of(lot: Lot) -> Date {
  lot.map(piece => piece.due).min() else panic("a lot has a piece")
}

pub data Placement { id: PieceId, spot: Spot }

// It has no placements if nothing fits.
pub data Gang { placements: List<Placement>, length: Distance }

// What the operator asks for. A cutter may only keep vinyl straight for so long a run.
pub data Terms { urgent_through: Date, max_length: Extent? = none }

// What the spec asks of every layout, on a roll as it was before the layout was claimed.
pub spec fn fits(roll: Roll, placements: [Placement], length: Int) -> Bool {
  is_apart(placements)
    and is_within_margins(placements, roll)
    and keeps_directions(placements)
    and ends_exactly_at(placements, length)
    and length <= roll.length - roll.used
}

pub spec fn is_apart(placements: [Placement]) -> Bool {
  every i in 0..placements.size {
    every j in 0..i { not overlap(placements[i].spot, placements[j].spot) }
  }
}

pub spec fn is_within_margins(placements: [Placement], roll: Roll) -> Bool {
  every placed in placements {
    roll.margin <= placed.spot.x and far_x(placed.spot) <= roll.width - roll.margin
  }
}

pub spec fn keeps_directions(placements: [Placement]) -> Bool {
  every placed in placements {
    not (placed.spot.shape.is_directional and placed.spot.is_rotated)
  }
}

pub spec fn ends_exactly_at(placements: [Placement], length: Int) -> Bool {
  (every placed in placements { far_y(placed.spot) <= length })
    and (length == 0 or any placed in placements { far_y(placed.spot) == length })
}

// Whether a placement is one of the lots' pieces, with that piece's own shape.
pub spec fn is_from(lots: [Lot], placed: Placement) -> Bool {
  any lot in lots {
    any piece in lot { piece.id == placed.id and piece.shape == placed.spot.shape }
  }
}

pub spec fn times_in(pieces: [Waiting], id: PieceId) -> Int {
  pieces.count(piece => piece.id == id)
}

pub spec fn times_offered(lots: [Lot], id: PieceId) -> Int { lots.sum(lot => times_in(lot, id)) }

pub spec fn times_placed(placements: [Placement], id: PieceId) -> Int {
  placements.count(placed => placed.id == id)
}

pub spec fn is_placed(placements: [Placement], id: PieceId) -> Bool {
  any placed in placements { placed.id == id }
}

pub fn gang(roll: Roll, lots: [Lot], terms: Terms) -> Gang {
  require roll.used < roll.length
  claim fits(roll, result.placements, result.length)
  claim if terms.max_length is some(most) { result.length <= most }

  // No piece is made up, resized or placed twice.
  claim every placed in result.placements { is_from(lots, placed) }
  claim every id: PieceId {
    times_placed(result.placements, id) <= times_offered(lots, id)
  }

  end = min(roll.remaining(), terms.max_length else roll.remaining())
  area = Area { left: roll.margin, right: roll.width - roll.margin, start: 0, end }
  queue = queue_of(lots)

  lying = pack_urgent(area, :lying, queue, terms.urgent_through)
  standing = pack_urgent(area, :standing, queue, terms.urgent_through)
  var draft = if standing.is_better_than(lying) { standing } else { lying }
  spec through = draft.urgent_through
  prove every id: PieceId {
    times_due_by(queue, id, through) + times_due_after(queue, id, through)
      == times_queued(queue, id)
  }

  draft.fill_gaps(queue)
  prove every id: PieceId { times_in(draft.pieces, id) <= times_queued(queue, id) }
  prove every piece in draft.pieces { is_queued(queue, piece) }
  prove every piece in draft.pieces {
    any lot in lots { lot.has(piece) }
  }

  Gang { placements: draft.placements(), length: draft.sheet.length }
}

type Entry { due: Date, longest_side: Int, pieces: Lot, shapes: List<Shape> }
  claim @shapes == @pieces.map(piece => piece.shape)

fn longest_side(shape: Shape) -> Int { max(shape.width, shape.length) }

fn queue_of(lots: [Lot]) -> List<Entry> {
  claim every entry in result {
    any lot in lots { is_permutation(entry.pieces, lot) }
  }

  claim every id: PieceId { times_queued(result, id) == times_offered(lots, id) }

  entries = lots.map(lot => queued(lot))
  prove every id: PieceId { times_queued(entries, id) == times_offered(lots, id) }
  entries.sorted_by(entry => (entry.due, -entry.longest_side))
}

// Large shapes go first, since small ones fit around them.
fn queued(lot: Lot) -> Entry {
  claim is_permutation(result.pieces, lot)
  claim every id: PieceId { times_in(result.pieces, id) == times_in(lot, id) }

  pieces = lot.sorted_by(piece => -longest_side(piece.shape))
  Entry {
    due: due_of(lot),
    longest_side: longest_side(pieces[0].shape),
    shapes: pieces.map(piece => piece.shape),
    pieces,
  }
}

type Draft {
  sheet: Sheet,
  urgent_through: Date,
  pieces: List<Waiting> = [],
  is_left_out: List<Bool> = [],  // one for each entry of the queue
}
  // Each of the sheet's spots is for the piece at the same position.
  claim @pieces.size == @sheet.spots.size
  claim every i, piece in @pieces { @sheet.spots[i].shape == piece.shape }

spec fn is_queued(queue: [Entry], piece: Waiting) -> Bool {
  any entry in queue { entry.pieces.has(piece) }
}

spec fn times_queued(queue: [Entry], id: PieceId) -> Int {
  queue.sum(entry => times_in(entry.pieces, id))
}

spec fn times_due_by(queue: [Entry], id: PieceId, date: Date) -> Int {
  queue.sum(entry => if entry.due <= date { times_in(entry.pieces, id) } else { 0 })
}

spec fn times_due_after(queue: [Entry], id: PieceId, date: Date) -> Int {
  queue.sum(entry => if entry.due > date { times_in(entry.pieces, id) } else { 0 })
}

fn pack_urgent(area: Area, stance: Stance, queue: [Entry], urgent_through: Date) -> Draft {
  claim result.sheet.area == area
  claim every piece in result.pieces { is_queued(queue, piece) }
  claim every id: PieceId {
    times_in(result.pieces, id) <= times_due_by(queue, id, result.urgent_through)
  }

  var draft = Draft { sheet: Sheet(area, stance), urgent_through }
  for at, entry in queue {
    invariant draft.sheet.area == area
    invariant every piece in draft.pieces { is_queued(queue, piece) }
    invariant every id: PieceId {
      times_in(draft.pieces, id) <= times_due_by(queue[..at], id, draft.urgent_through)
    }

    // If no urgent work fits, the earliest that does counts as urgent.
    is_urgent = entry.due <= draft.urgent_through or draft.pieces.is_empty()
    is_placed = is_urgent and draft.add(entry, :anywhere)
    if is_placed and entry.due > draft.urgent_through { draft.urgent_through = entry.due }
    draft.is_left_out.push(not is_placed)
  }

  draft
}

// Cutting the more urgent work comes before saving vinyl.
fn Draft.is_better_than(self, other: Draft) -> Bool {
  if @is_left_out != other.is_left_out { return @is_left_out < other.is_left_out }
  @sheet.length < other.sheet.length
}

fn Draft.fill_gaps(edit self, queue: [Entry]) {
  // A later piece never lengthens the layout, or moves a piece that's already on it.
  claim @sheet.area == old @sheet.area and @sheet.length == old @sheet.length
  claim @sheet.extends(old @sheet)
  claim every piece in @pieces { (old @pieces).has(piece) or is_queued(queue, piece) }
  claim every id: PieceId {
    times_in(@pieces, id)
      <= times_in(old @pieces, id) + times_due_after(queue, id, old @urgent_through)
  }

  for at, entry in queue {
    invariant @urgent_through == old @urgent_through
    invariant every piece in @pieces { (old @pieces).has(piece) or is_queued(queue, piece) }
    invariant every id: PieceId {
      times_in(@pieces, id)
        <= times_in(old @pieces, id) + times_due_after(queue[..at], id, @urgent_through)
    }

    if entry.due > @urgent_through { _ = @add(entry, :gaps_only) }
  }
}

fn Draft.add(edit self, entry: Entry, reach: Reach) -> Bool {
  claim @sheet.area == old @sheet.area and @sheet.extends(old @sheet)
  claim @urgent_through == old @urgent_through
  claim if result { @pieces == old @pieces + entry.pieces } else { identical(self, old self) }
  claim if reach is :gaps_only { @sheet.length == old @sheet.length }

  if @pieces.size + entry.pieces.size > max_placements { return false }
  if not @sheet.place_all(entry.shapes, reach) { return false }
  @pieces.extend(entry.pieces)
  true
}

fn Draft.placements(self) -> List<Placement> {
  claim result.size == @sheet.spots.size
  claim every i in 0..result.size {
    result[i].spot == @sheet.spots[i] and result[i].id == @pieces[i].id
  }

  claim every id: PieceId { times_placed(result, id) == times_in(@pieces, id) }

  List.filled_by(@pieces.size, i => Placement { id: @pieces[i].id, spot: @sheet.spots[i] })
}
