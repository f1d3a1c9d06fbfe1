// The queue in the order that it's tried, and a layout as it's being drawn up.
part of ganging

type Entry { due: Date, longest_side: Int, pieces: Lot, shapes: List<Shape> }
  claim @shapes == @pieces.map(piece => piece.shape)
  // Its pieces all count as due with the earliest of them.
  claim every piece in @pieces { piece.due == @due }

fn longest_side(shape: Shape) -> Int { max(shape.width, shape.length) }

fn queue_of(lots: [Lot]) -> List<Entry> {
  claim every entry in result {
    any lot in lots {
      every piece in entry.pieces { stands_for(piece, lot) }
    }
  }

  claim every lot in lots {
    lot.size > 1 or any entry in result { entry.pieces == lot }
  }

  claim is_in_order(result)

  claim every id: PieceId { times_queued(result, id) == times_offered(lots, id) }

  entries = lots.map(lot => queued(lot))
  entries.sorted_by(entry => (entry.due, -entry.longest_side))
}

// Large shapes go first, since small ones fit around them.
fn queued(lot: Lot) -> Entry {
  claim every piece in result.pieces { stands_for(piece, lot) }
  claim if lot.size == 1 { result.pieces == lot }
  claim every id: PieceId { times_in(result.pieces, id) == times_in(lot, id) }

  due = earliest_due(lot)
  pieces = lot.map(piece => Waiting { ..piece, due }).sorted_by(piece => -longest_side(piece.shape))
  Entry {
    due,
    longest_side: longest_side(pieces[0].shape),
    shapes: pieces.map(piece => piece.shape),
    pieces,
  }
}

type Draft {
  sheet: Sheet,
  urgent_through: Date,
  effort: Effort,
  pieces: List<Waiting> = [],
  is_left_out: List<Bool> = [],  // one for each entry of the queue
}
  // Each of the sheet's spots is for the piece at the same position.
  claim @pieces.size == @sheet.spots.size <= max_placements
  claim every i, piece in @pieces { @sheet.spots[i].shape == piece.shape }

fn pack_urgent(
  area: Area,
  stance: Stance,
  queue: [Entry],
  urgent_through: Date,
  effort: Effort,
) -> Draft {
  proved require is_in_order(queue)
  claim result.sheet.area == area and result.effort.looks_left <= effort.looks_left
  claim result.is_all_due_by(result.urgent_through)
  claim result.is_urgent_as_asked(urgent_through)
  claim every entry in queue {
    (entry.due > result.urgent_through and not result.pieces.is_empty())
      or result.has_tried(entry, area.end)
  }

  claim every piece in result.pieces { is_queued(queue, piece) }
  claim every id: PieceId {
    times_in(result.pieces, id) <= times_due_by(queue, id, result.urgent_through)
  }

  var draft = Draft { sheet: Sheet(area, stance), urgent_through, effort }
  for at, entry in queue {
    invariant every i in at..queue.size { draft.is_all_due_by(queue[i].due) }
    invariant draft.urgent_through == urgent_through
      or every i in at..queue.size { draft.urgent_through <= queue[i].due }
    invariant every i in 0..at {
      (queue[i].due > draft.urgent_through and not draft.pieces.is_empty())
        or draft.has_tried(queue[i], area.end)
    }

    invariant every id: PieceId {
      times_in(draft.pieces, id) <= times_due_by(queue[..at], id, draft.urgent_through)
    }

    // If no urgent work fits, the earliest that does counts as urgent.
    is_urgent = entry.due <= draft.urgent_through or draft.pieces.is_empty()
    is_placed = is_urgent and draft.add(entry, :anywhere)
    if is_placed and entry.due > draft.urgent_through { draft.urgent_through = entry.due }
    draft.is_left_out.push(not is_placed)
  }

  draft
}

// Cutting the more urgent work comes before saving vinyl.
fn Draft.is_better_than(self, other: Draft) -> Bool {
  if @is_left_out != other.is_left_out { return @is_left_out < other.is_left_out }
  @sheet.length < other.sheet.length
}

fn Draft.fill_gaps(edit self, queue: [Entry]) {
  proved require is_in_order(queue) and @is_all_due_by(@urgent_through)

  // A later piece never lengthens the layout, or moves a piece that's already on it.
  claim @sheet.area == old @sheet.area and @sheet.length == old @sheet.length
  claim @sheet.extends(old @sheet) and @effort.looks_left <= old @effort.looks_left
  claim @grew_from(old self) and @urgent_through == old @urgent_through
  claim every piece in @pieces {
    (old @pieces).has(piece) or (is_queued(queue, piece) and piece.due > @urgent_through)
  }

  claim every entry in queue {
    entry.due <= @urgent_through or @has_tried(entry, @sheet.length)
  }

  claim every id: PieceId {
    times_in(@pieces, id)
      <= times_in(old @pieces, id) + times_due_after(queue, id, old @urgent_through)
  }

  for at, entry in queue {
    invariant every i in at..queue.size {
      queue[i].due <= @urgent_through or @is_all_due_by(queue[i].due)
    }

    // Each later piece so far is placed, or has a reason to wait that placing more won't undo.
    invariant every i in 0..at {
      queue[i].due <= @urgent_through or @has_tried(queue[i], @sheet.length)
    }

    invariant every id: PieceId {
      times_in(@pieces, id)
        <= times_in(old @pieces, id) + times_due_after(queue[..at], id, @urgent_through)
    }

    if entry.due > @urgent_through { _ = @add(entry, :gaps_only) }
  }
}

fn Draft.is_full(self) -> Bool {
  @pieces.size == max_placements or (@effort.is_spent() and @pieces.size >= enough_placements)
}

fn Draft.add(edit self, entry: Entry, reach: Reach) -> Bool {
  claim @sheet.area == old @sheet.area and @sheet.extends(old @sheet)
  claim @urgent_through == old @urgent_through and @effort.looks_left <= old @effort.looks_left
  claim if result {
    @pieces == old @pieces + entry.pieces
  } else {
    @pieces == old @pieces and identical(@sheet, old @sheet)
  }

  claim if reach is :gaps_only { @sheet.length == old @sheet.length }
  claim @grew_from(old self)
  claim if (old self).is_all_due_by(entry.due) { @has_tried(entry, (old @sheet).limit(reach)) }

  if @is_full() or @pieces.size + entry.pieces.size > max_placements { return false }
  if not @sheet.place_all(entry.shapes, reach, edit @effort) { return false }
  @pieces.extend(entry.pieces)
  true
}

fn Draft.placements(self) -> List<Placement> {
  claim result.size == @sheet.spots.size
  claim every i in 0..result.size {
    result[i].spot == @sheet.spots[i] and result[i].id == @pieces[i].id
  }

  claim every id: PieceId { times_placed(result, id) == times_in(@pieces, id) }

  List.filled_by(@pieces.size, i => Placement { id: @pieces[i].id, spot: @sheet.spots[i] })
}
