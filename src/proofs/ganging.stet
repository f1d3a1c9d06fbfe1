// The terms and lemmas that lead from a draft's steps to the claims of `gang`.
part of ganging

// Whether an entry's piece is one of this lot's, with the lot's date.
spec fn stands_for(piece: Waiting, lot: Lot) -> Bool {
  (any own in lot {
    own.id == piece.id and own.shape == piece.shape and piece.due <= own.due
  }) and any own in lot { own.due == piece.due }
}

spec fn is_in_order(queue: [Entry]) -> Bool {
  every i in 0..queue.size {
    every j in 0..i { queue[j].due <= queue[i].due }
  }
}

spec fn is_queued(queue: [Entry], piece: Waiting) -> Bool {
  any entry in queue { entry.pieces.has(piece) }
}

spec fn times_queued(queue: [Entry], id: PieceId) -> Int {
  queue.sum(entry => times_in(entry.pieces, id))
}

spec fn times_due_by(queue: [Entry], id: PieceId, date: Date) -> Int {
  queue.sum(entry => if entry.due <= date { times_in(entry.pieces, id) } else { 0 })
}

spec fn times_due_after(queue: [Entry], id: PieceId, date: Date) -> Int {
  queue.sum(entry => if entry.due > date { times_in(entry.pieces, id) } else { 0 })
}

spec fn Draft.is_all_due_by(self, date: Date) -> Bool {
  every piece in @pieces { piece.due <= date }
}

// The draft's side of `Gang.is_fair_to`, for a piece that may reach as far as `end`.
spec fn Draft.has_weighed(self, piece: Waiting, end: Int) -> Bool {
  @pieces.has(piece) or (@is_full() and @is_all_due_by(piece.due)) or every spot: Spot {
    not (spot.shape == piece.shape and is_allowed(spot, @sheet.area) and far_y(spot) <= end)
      or @blocks(spot, piece.due)
  }
}

spec fn Draft.blocks(self, spot: Spot, date: Date) -> Bool {
  any i in 0..@pieces.size { overlap(spot, @sheet.spots[i]) and @pieces[i].due <= date }
}

spec fn Draft.has_tried(self, entry: Entry, end: Int) -> Bool {
  entry.pieces.size > 1 or @has_weighed(entry.pieces[0], end)
}

// Whether it has kept an earlier draft's pieces where they were, and so its reasons for leaving
// others out.
spec fn Draft.grew_from(self, earlier: Draft) -> Bool {
  earlier.pieces.is_prefix_of(@pieces) and every piece: Waiting {
    every end: Int {
      not earlier.has_weighed(piece, end) or @has_weighed(piece, end)
    }
  }
}

spec fn Draft.is_urgent_as_asked(self, asked: Date) -> Bool {
  @urgent_through == asked
    or (@urgent_through > asked
      and not @pieces.is_empty()
      and every piece in @pieces { piece.due >= @urgent_through })
}

spec fn Draft.ends_with_urgent(self) -> Bool {
  @pieces.is_empty() or any i in 0..@pieces.size {
    far_y(@sheet.spots[i]) == @sheet.length and @pieces[i].due <= @urgent_through
  }
}

proof fn urgent_end_is_kept(urgent: Draft, filled: Draft) {
  require urgent.is_all_due_by(filled.urgent_through) and urgent.pieces.is_prefix_of(filled.pieces)
  require filled.sheet.extends(urgent.sheet) and filled.sheet.length == urgent.sheet.length
  claim filled.ends_with_urgent()
}

// Whether a gang is this draft, piece for piece. The lemmas below carry facts from one to the
// other.
spec fn Gang.shows(self, draft: Draft, lots: [Lot]) -> Bool {
  @length == draft.sheet.length
    and @urgent_through == draft.urgent_through
    and @effort == draft.effort
    and @placements.size == draft.pieces.size
    and every i, own in draft.pieces {
      @placements[i].id == own.id
        and @placements[i].spot == draft.sheet.spots[i]
        and is_due_by(lots, own.id, own.due)
    }
}

proof fn end_is_urgent(draft: Draft, made: Gang, lots: [Lot]) {
  require made.shows(draft, lots) and draft.ends_with_urgent()
  claim made.placements.is_empty() or any last in made.placements {
    far_y(last.spot) == made.length and is_due_by(lots, last.id, made.urgent_through)
  }
}

proof fn weighing_is_fair(
  draft: Draft,
  made: Gang,
  piece: Waiting,
  roll: Roll,
  lots: [Lot],
  terms: Terms,
) {
  require made.shows(draft, lots)
  require draft.sheet.area.left == roll.margin
    and draft.sheet.area.right == roll.width - roll.margin
    and draft.sheet.area.start == 0
  require draft.sheet.area.end == roll.length - roll.used
    or terms.max_length == some(draft.sheet.area.end)
  require draft.has_weighed(
    piece,
    if piece.due <= made.urgent_through or draft.pieces.is_empty() {
      draft.sheet.area.end
    } else {
      made.length
    },
  )
  claim made.is_fair_to(piece, roll, lots, terms)
}
