// The tests behind `State.rules`. Each looks at one row that a change added, edited or removed, and
// says whether it agrees with the other tables.
import ./ganging { PieceId, Placement }
import ./layout { Layout }
import ./sheet { Spot }
import ./sign { Piece, Progress, Sign, Source }
import ./state { State }
import ./vinyl { Roll }

pub fn is_same_vinyl(old_roll: Roll?, new_roll: Roll?) -> Bool {
  was = old_roll else return true
  new_roll is some(roll) and roll == Roll { ..was, used: roll.used, is_retired: roll.is_retired }
}

// A layout starts open, and then only ever gains its report.
pub fn is_finished_once(old_layout: Layout?, new_layout: Layout?) -> Bool {
  layout = new_layout else return false
  was = old_layout else return layout.report is none
  was.report is none and layout == Layout { ..was, report: layout.report }
}

// A layout fits its roll as that was before the change.
pub fn fits_its_roll(before: State, layout: Layout) -> Bool {
  claim result
    == (before.rolls.row(layout.roll) is some(roll)
      and ganging.fits(roll, layout.placements, layout.length))

  roll = before.rolls.get(layout.roll) else return false
  placements = layout.placements
  for i, Placement { spot, .. } in placements {
    if spot.x < roll.margin or spot.right() > roll.width - roll.margin { return false }
    if spot.end() > layout.length or (spot.is_rotated and spot.shape.is_directional) {
      return false
    }

    if placements[..i].any(earlier => is_overlapping(spot, earlier.spot)) { return false }
  }

  layout.length <= roll.remaining() and placements.any(placed => placed.spot.end() == layout.length)
}

fn is_overlapping(a: Spot, b: Spot) -> Bool {
  a.y < b.end() and b.y < a.end() and a.x < b.right() and b.x < a.right()
}

fn piece_in(state: State, id: PieceId) -> Piece? {
  claim result == state.piece(id)

  try state.signs.read(id.sign, sign => copy sign.pieces.get(id.piece))
}

// Each placement is a different piece, with its real shape and in the roll's color, and its sign
// says what the layout does of it.
pub fn pieces_follow_layout(after: State, layout_id: Str, layout: Layout) -> Bool {
  claim result == after.agrees_with(layout_id, layout)

  roll = after.rolls.get(layout.roll) else return false
  source = Source { layout: layout_id, batch: roll.batch }
  spoiled = Set.of(layout.report?.spoiled else [])

  has_no_repeats(layout.placements) and layout.placements.all(placed => {
    piece = piece_in(after, placed.id) else return false
    expected: Progress = if layout.report is none {
      :claimed(source)
    } else if spoiled.has(placed.id) {
      :waiting
    } else {
      :cut(source)
    }

    piece.shape == placed.spot.shape and piece.color == roll.color and piece.progress == expected
  })
}

fn has_no_repeats(placements: [Placement]) -> Bool {
  claim result == placements.all_distinct(placed => placed.id)

  var seen = Set<PieceId>()
  for at, placed in placements {
    invariant every id: PieceId { seen.has(id) == ganging.is_placed(placements[..at], id) }

    if not seen.add(placed.id) { return false }
  }

  true
}

// A sign's pieces stay as they were ordered, apart from a waiting one's size, and only a layout
// moves one on.
pub fn layouts_account_for(after: State, id: Str, old_sign: Sign?, new_sign: Sign?) -> Bool {
  claim result == is_accounted_for(after, id, old_sign, new_sign)

  was = old_sign
    else return new_sign is some(new) and new.pieces.all(piece => piece.progress is :waiting)
  sign = new_sign else return not was.pieces.any(piece => piece.progress is :claimed(_))
  if sign.pieces.size != was.pieces.size { return false }

  for index, piece in sign.pieces {
    earlier = was.pieces[index]
    if piece == earlier or piece.is_correction_of(earlier) { continue }
    if piece != (Piece { ..earlier, progress: piece.progress }) { return false }
    if not may_move(after, PieceId { sign: id, piece: index }, earlier.progress, piece.progress) {
      return false
    }
  }

  true
}

spec fn is_accounted_for(after: State, id: Str, old_sign: Sign?, new_sign: Sign?) -> Bool {
  match (old_sign, new_sign) {
    (none, none) => false
    (none, some(sign)) => every piece in sign.pieces { piece.progress is :waiting }
    (some(was), none) => every piece in was.pieces { piece.progress is not :claimed(_) }
    (some(was), some(sign)) => sign.pieces.size == was.pieces.size
      and every i in 0..sign.pieces.size {
        may_become(after, PieceId { sign: id, piece: i }, was.pieces[i], sign.pieces[i])
      }
  }
}

spec fn may_become(after: State, id: PieceId, was: Piece, piece: Piece) -> Bool {
  if was.progress is :waiting and piece.progress is :waiting {
    (piece.label, piece.color, piece.due) == (was.label, was.color, was.due)
      and piece.shape.is_directional == was.shape.is_directional
      and (piece.resized_from else piece.shape) == (was.resized_from else was.shape)
  } else {
    piece == Piece { ..was, progress: piece.progress }
      and is_explained(after, id, was.progress, piece.progress)
  }
}

// What a function that moves pieces claims, for the proof of "no piece is lost or handed out
// twice".
pub spec fn moves_are_explained(before: State, after: State) -> Bool {
  every id: Text {
    after.signs.row(id) is none and before.signs.row(id) is none
      or is_accounted_for(after, id, before.signs.row(id), after.signs.row(id))
  }
}

pub spec fn is_explained(after: State, id: PieceId, from: Progress, to: Progress) -> Bool {
  from == to or match (from, to) {
    (:waiting, :claimed(source)) => after.is_on_open_layout(id, source.layout)
    (:claimed(source), :cut(_) | :waiting) =>
      after.layouts.row(source.layout) is some(layout) and layout.report is not none
    (:cut(_), :waiting) => true
    _ => false
  }
}

fn may_move(after: State, id: PieceId, from: Progress, to: Progress) -> Bool {
  match (from, to) {
    (:waiting, :claimed(source)) => after.layouts.read(source.layout, layout => {
      layout.report is none and layout.placements.any(placed => placed.id == id)
    }) == some(true)
    (:claimed(source), :cut(_) | :waiting) =>
      after.layouts.read(source.layout, layout => layout.report is not none) == some(true)
    (:cut(_), :waiting) => true
    _ => false
  }
}

pub proof fn explain_moves(before: State, after: State) {
  require after.has_same_orders(before)
  require every id: PieceId {
    if before.piece(id) is some(was) and after.piece(id) is some(now) {
      is_explained(after, id, was.progress, now.progress)
    }
  }

  claim moves_are_explained(before, after)
}
