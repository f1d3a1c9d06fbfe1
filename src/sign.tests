import ./dates { march }

fn piece(color: Str, day: Int = 5) -> Piece {
  Piece { label: "", color, due: march(day), shape: Shape { width: 100, length: 100 } }
}

fn from_batch(batch: Str) -> Source { Source { layout: "L", batch } }

test "a sign is due with its earliest piece" {
  expect Sign("Cafe", [piece("red", 9), piece("red", 4), piece("blue", 6)]).due() == march(4)
}

test "a color is tied to a batch until none of its pieces is claimed or cut" {
  var sign = Sign("Cafe", [piece("red"), piece("red"), piece("blue")])
  expect sign.accepts_batch("red", "A") and sign.accepts_batch("red", "B")

  sign.hand_out(1, from_batch("A"))
  expect sign.accepts_batch("red", "A") and not sign.accepts_batch("red", "B")
  expect sign.accepts_batch("blue", "B")

  sign.mark_cut(1, Moment.epoch())
  expect not sign.accepts_batch("red", "B")

  sign.spoil(1)
  expect sign.accepts_batch("red", "B")
}

test "the last cut releases a sign, and a spoiled piece takes it back" {
  var sign = Sign("Cafe", [piece("red"), piece("blue")])
  for index in 0..2 { sign.hand_out(index, from_batch("A")) }
  sign.mark_cut(0, Moment.epoch())
  expect sign.released_at is none

  sign.mark_cut(1, Moment.epoch() + 1h)
  expect sign.released_at == Moment.epoch() + 1h

  sign.spoil(0)
  expect sign.released_at is none
}

test "a resized piece remembers the shape that it was entered with" {
  entered = Sign("Cafe", [piece("red"), piece("blue")])
  var sign = copy entered
  for length in [200, 300] {
    sign.resize(1, 50, length)
    expect sign.pieces[1].shape == Shape { width: 50, length }
    expect sign.pieces[1].entered_shape() == entered.pieces[1].shape
  }

  sign.resize(1, 100, 100)
  expect sign == entered
}
