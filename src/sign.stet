// A sign and the life of its pieces. Each waits, is claimed for a layout, and is then cut, or is
// spoiled and waits again.
import time { Date }
import server/store
import ./sheet { Shape }
import ./vinyl { Extent }

// The layout that a piece was put on, and the dye batch of that layout's roll.
pub data Source { layout: Text, batch: Text }

pub type Progress = waiting | claimed(Source) | cut(Source)

pub data Piece {
  label: Text,
  color: Text,
  due: Date,
  shape: Shape,
  progress: Progress = :waiting,
  resized_from: Shape? = none,  // the shape that it was entered with, while it has another
}

pub fn Piece.entered_shape(self) -> Shape { @resized_from else @shape }

// Whether it's the waiting piece `was`, with nothing changed but its width and length.
pub fn Piece.is_correction_of(self, was: Piece) -> Bool {
  was.progress is :waiting
    and self == Piece { ..was, shape: @shape, resized_from: @resized_from }
    and @shape.is_directional == was.shape.is_directional
    and @entered_shape() == was.entered_shape()
}

pub fn Piece.source(self) -> Source? {
  match @progress {
    :waiting => none
    :claimed(source) | :cut(source) => source
  }
}

pub const max_pieces = 200
pub type Pieces = List<Piece> where 1 <= it.size <= max_pieces

// A piece is known by its position in `pieces`, which never changes.
pub type Sign {
  pub readonly title: Text,
  pub readonly pieces: Pieces,
  pub readonly released_at: Moment? = none,
}
  // All of the pieces in a color that are claimed or cut come from one dye batch.
  claim every a in @pieces {
    every b in @pieces { shades_match(a, b) }
  }
  // It's released just when every piece is cut.
  claim (@released_at is not none) == @pieces.all(piece => piece.progress is :cut(_))

pub Sign is store.Row
pub Sign is Equal

fn shades_match(a: Piece, b: Piece) -> Bool {
  match (a.progress, b.progress) {
    (:claimed(x) | :cut(x), :claimed(y) | :cut(y)) => a.color != b.color or x.batch == y.batch
    _ => true
  }
}

pub fn Sign.new(title: Str, take pieces: Pieces) -> Sign {
  require pieces.all(piece => piece.progress is :waiting)

  Sign { title, pieces }
}

pub fn Sign.due(self) -> Date {
  @pieces.map(piece => piece.due).min() else panic("a sign has a piece")
}

pub spec fn Sign.is_waiting_for(self, color: Str) -> Bool {
  any piece in @pieces { piece.progress is :waiting and piece.color == color }
}

pub fn Sign.colors_waiting(self) -> Set<Text> {
  claim every color: Text { result.has(color) == @is_waiting_for(color) }

  var colors = Set<Text>()
  for piece in @pieces {
    if piece.progress is :waiting { _ = colors.add(piece.color) }
  }

  colors
}

// Returns the batch that a color is tied to, or none if all of its pieces are waiting.
pub fn Sign.batch_of(self, color: Str) -> Text? {
  claim every piece in @pieces {
    if piece.color == color and piece.source() is some(source) { result == some(source.batch) }
  }

  claim if result is some(batch) {
    any piece in @pieces {
      piece.color == color and piece.source()?.batch == some(batch)
    }
  }

  for piece in @pieces {
    if piece.color == color and piece.source() is some(source) { return source.batch }
  }

  none
}

pub spec fn Sign.has_begun(self, color: Str) -> Bool {
  any piece in @pieces { piece.color == color and piece.progress is not :waiting }
}

// Whether every piece in this color that's claimed or cut is from this batch.
pub spec fn Sign.has_only_batch(self, color: Str, batch: Str) -> Bool {
  every piece in @pieces {
    match piece.progress {
      :waiting => true
      :claimed(source) | :cut(source) => piece.color != color or source.batch == batch
    }
  }
}

pub fn Sign.accepts_batch(self, color: Str, batch: Str) -> Bool {
  claim result == @has_only_batch(color, batch)

  @batch_of(color) is not some(tied) or tied == batch
}

// Whether it has the pieces that `was` has, whatever their progress.
pub spec fn Sign.has_same_pieces(self, was: Sign) -> Bool {
  @pieces.size == was.pieces.size and every i in 0..@pieces.size {
    @pieces[i] == Piece { ..was.pieces[i], progress: @pieces[i].progress }
  }
}

// Whether the only difference from `was` is this piece's progress.
pub spec fn Sign.moved_only(self, was: Sign, index: Size, progress: Progress) -> Bool {
  @title == was.title and @pieces.size == was.pieces.size and every i in 0..@pieces.size {
    @pieces[i] == if i == index { Piece { ..was.pieces[i], progress } } else { was.pieces[i] }
  }
}

pub fn Sign.hand_out(edit self, index: Size, source: Source) {
  require index < @pieces.size and @pieces[index].progress is :waiting
  require @accepts_batch(@pieces[index].color, source.batch)

  // No caller can fail those checks.
  proved require @has_only_batch(@pieces[index].color, source.batch)
  proved require @pieces[index].progress is :waiting
  claim @moved_only(old self, index, :claimed(source))

  @pieces[index].progress = :claimed(source)
}

pub fn Sign.mark_cut(edit self, index: Size, now: Moment) {
  require index < @pieces.size and @pieces[index].progress is :claimed(_)
  claim old @pieces[index].progress is :claimed(source)
    and @moved_only(old self, index, :cut(source))

  source = @pieces[index].source() else panic("a claimed piece has a source")
  @pieces[index].progress = :cut(source)
  if @pieces.all(piece => piece.progress is :cut(_)) { @released_at = now }
}

pub fn Sign.resize(edit self, index: Size, width: Extent, length: Extent) {
  require index < @pieces.size and @pieces[index].progress is :waiting

  edit piece = @pieces[index]
  entered = piece.entered_shape()
  piece.shape = Shape { ..piece.shape, width, length }
  piece.resized_from = if piece.shape == entered { none } else { entered }
}

// Puts a piece back in the queue. If the sign had been released, it no longer is.
pub fn Sign.spoil(edit self, index: Size) {
  require index < @pieces.size
  claim @moved_only(old self, index, :waiting)

  @pieces[index].progress = :waiting
  @released_at = none
}
