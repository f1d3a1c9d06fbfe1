// Reads the queue and the stock, and works out what a roll should cut. Nothing here edits them.
import ./dye_batch { Job }
import ./ganging { Gang, PieceId, Placement, Terms, Waiting }
import ./sheet { Shape }
import ./sign { Sign }
import ./state { State }
import ./vinyl { Roll }

// Whether a piece is waiting with this shape, in the roll's color, and its sign has used no other
// batch of that color.
pub spec fn is_wanted(state: State, roll: Roll, id: PieceId, shape: Shape) -> Bool {
  state.signs.row(id.sign) is some(sign)
    and sign.has_only_batch(roll.color, roll.batch)
    and id.piece < sign.pieces.size
    and sign.pieces[id.piece].progress is :waiting
    and sign.pieces[id.piece].color == roll.color
    and sign.pieces[id.piece].shape == shape
}

pub fn plan(state: State, roll: Roll, terms: Terms) -> Gang {
  require roll.used < roll.length
  claim ganging.fits(roll, result.placements, result.length)
  claim result.placements.all_distinct(placed => placed.id)
  claim every placed in result.placements { is_wanted(state, roll, placed.id, placed.spot.shape) }

  batch = state.rolls.all_with_key(it => it.in_stock, (roll.color, roll.batch)).values()
  jobs = jobs_for(state, roll)
  lots = dye_batch.lots_for(jobs, batch)
  gang = ganging.gang(roll, lots, terms)
  prove every id: PieceId { ganging.times_placed(gang.placements, id) <= 1 }
  proof placed_once(gang.placements)
  gang
}

proof fn placed_once(placements: [Placement]) {
  require every id: PieceId { ganging.times_placed(placements, id) <= 1 }
  claim placements.all_distinct(placed => placed.id)
}

// Returns the work that may be cut from this roll's color and batch.
fn jobs_for(state: State, roll: Roll) -> List<Job> {
  claim every job in result {
    every piece in job.pieces { is_wanted(state, roll, piece.id, piece.shape) }
  }

  claim every id: PieceId { dye_batch.times_wanted(result, id) <= 1 }

  var jobs = List<Job>()
  for row in state.signs.all_with_key(it => it.waiting_for, roll.color) {
    invariant every job in jobs {
      every piece in job.pieces { is_wanted(state, roll, piece.id, piece.shape) }
    }

    invariant every id: PieceId { dye_batch.times_wanted(jobs, id) <= 1 }
    invariant every id: PieceId {
      dye_batch.times_wanted(jobs, id) == 0 or not _rest.rows_left().has(id.sign)
    }

    sign = row.value()
    prove sign.is_waiting_for(roll.color)
    if not sign.accepts_batch(roll.color, roll.batch) { continue }
    pieces = waiting_pieces(row.key(), sign, roll.color)
    jobs.push(Job { pieces, is_begun: sign.batch_of(roll.color) is not none })
  }

  jobs
}

fn waiting_pieces(sign_id: Str, sign: Sign, color: Str) -> List<Waiting> {
  claim every found in result {
    found.id.sign == sign_id
      and sign.pieces.get(found.id.piece) is some(piece)
      and piece.progress is :waiting
      and (piece.color, piece.due, piece.shape) == (color, found.due, found.shape)
  }

  claim every id: PieceId {
    ganging.times_in(result, id) <= if id.sign == sign_id { 1 } else { 0 }
  }

  claim if sign.is_waiting_for(color) { result.size > 0 }

  var waiting = List<Waiting>()
  for index, piece in sign.pieces {
    invariant every id: PieceId {
      ganging.times_in(waiting, id) <= if id.sign == sign_id and id.piece < index { 1 } else { 0 }
    }

    if piece.color != color or piece.progress is not :waiting { continue }
    waiting.push(Waiting {
      id: PieceId { sign: sign_id, piece: index },
      due: piece.due,
      shape: piece.shape,
    })
  }

  waiting
}

// Returns the colors in which no batch that the sign may use looks enough for its waiting pieces.
pub fn colors_short_of_vinyl(state: State, sign_id: Str, sign: Sign) -> List<Text> {
  sign.colors_waiting().keys().filter(color => {
    shapes = waiting_pieces(sign_id, sign, color).map(piece => piece.shape)
    rolls = state.rolls.all_by(it => it.in_stock).under(color).values()
    not rolls.group_by(roll => copy roll.batch).any((batch, its_rolls) => {
      sign.accepts_batch(color, batch) and dye_batch.covers(its_rolls, shapes)
    })
  })
}
