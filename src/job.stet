// A job is one sign's waiting pieces in one color. They all have to come from the same dye batch,
// but may go on several layouts.
import time { Date }
import ./ganging { PieceId, Waiting }
import ./sign { Piece, Sign }

type Pieces = List<Waiting> where it.size > 0

// It's begun once another of the sign's pieces in that color is claimed or cut, and `begun_on` is
// then that piece's batch.
pub data Job { pieces: Pieces, begun_on: Text? = none }

// The sign must have a waiting piece in this color.
pub fn Job.new(sign_id: Str, sign: Sign, color: Str) -> Job {
  Job { pieces: waiting_pieces(sign_id, sign, color), begun_on: sign.batch_of(color) }
}

pub fn Job.sign(self) -> Str { @pieces[0].id.sign }

pub fn Job.is_begun(self) -> Bool { @begun_on is not none }

pub fn Job.due(self) -> Date { ganging.earliest_due(@pieces) }

pub fn Job.has_any(self, ids: Set<PieceId>) -> Bool { @pieces.any(piece => ids.has(piece.id)) }

pub fn Job.pieces_besides(self, ids: Set<PieceId>) -> List<Waiting> {
  @pieces.filter(piece => not ids.has(piece.id))
}

// Jobs that are due on one date stay in the order that they came in.
pub fn earliest_first(take jobs: List<Job>) -> List<Job> {
  claim is_permutation(result, old jobs)

  jobs.sort_by(job => job.due())
  jobs
}

// They're in an order that owes nothing to how they were typed. The packer and the estimate get all
// their pieces from here, and their own sorts keep this order in a tie.
pub fn waiting_pieces(sign_id: Str, sign: Sign, color: Str) -> List<Waiting> {
  claim every found in result {
    found.id.sign == sign_id
      and sign.pieces.get(found.id.piece) is some(piece)
      and piece.progress is :waiting
      and (piece.color, piece.due, piece.shape) == (color, found.due, found.shape)
  }

  claim every id: PieceId {
    ganging.times_in(result, id) <= if id.sign == sign_id { 1 } else { 0 }
  }

  claim result.all_distinct(found => found.id)
  claim every i, piece in sign.pieces {
    piece.color != color or piece.progress is not :waiting or lists(result, sign_id, i, piece)
  }

  var waiting = List<Waiting>()
  for index, piece in sign.pieces {
    invariant waiting.all_distinct(found => found.id)
      and every found in waiting { found.id.piece < index }

    if piece.color != color or piece.progress is not :waiting { continue }
    waiting.push(Waiting {
      id: PieceId { sign: sign_id, piece: index },
      due: piece.due,
      shape: piece.shape,
    })
  }

  waiting.sorted_by(it => tie_breaker(it))
}

spec fn lists(found: [Waiting], sign_id: Str, index: Size, piece: Piece) -> Bool {
  found.has(Waiting {
    id: PieceId { sign: sign_id, piece: index },
    due: piece.due,
    shape: piece.shape,
  })
}

// Puts longer pieces first, as the estimate does, and then wider ones. Two of a sign's pieces tie
// only if either could stand in for the other.
fn tie_breaker(piece: Waiting) -> (Int, Int, Bool, Int, Date) {
  (across, along) = piece.shape.ways_to_lie()[0]
  (-along, -across, not piece.shape.is_directional, piece.shape.width, piece.due)
}
