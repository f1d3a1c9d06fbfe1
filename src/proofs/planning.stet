// The terms and lemmas that lead from jobs and lots back to the stored signs.
part of planning

spec fn lists(found: [Waiting], sign_id: Str, index: Size, piece: Piece) -> Bool {
  found.has(Waiting {
    id: PieceId { sign: sign_id, piece: index },
    due: piece.due,
    shape: piece.shape,
  })
}

// Whether a job's pieces are all waiting for this roll, and are one sign's.
spec fn is_true_job(state: State, roll: Roll, job: Job) -> Bool {
  job.pieces.all_distinct(piece => piece.id)
    and state.signs.row(job.pieces[0].id.sign) is some(sign)
    and job.is_begun == sign.has_begun(roll.color)
    and every piece in job.pieces {
      is_in_queue(state, roll, piece) and piece.id.sign == job.pieces[0].id.sign
    }
}

proof fn lots_have_true_dates(state: State, roll: Roll, jobs: [Job], lots: [Lot]) {
  require every job in jobs { is_true_job(state, roll, job) }
  require every lot in lots {
    every piece in lot { is_in_queue(state, roll, piece) }
  }

  require every lot in lots { lot.size == 1 or dye_batch.is_whole_new_job(jobs, lot) }
  claim every id: PieceId {
    every date: Date {
      if ganging.is_due_by(lots, id, date) { may_count_as_due_by(state, id, date) }
    }
  }
}

proof fn goes_alone(state: State, roll: Roll, jobs: [Job], lots: [Lot], piece: Waiting) {
  require every job in jobs {
    is_true_job(state, roll, job) and dye_batch.is_offered(job, lots)
  }

  require dye_batch.is_in(jobs, piece) and may_go_alone(state, piece.id, roll.color)
  claim dye_batch.is_alone_in(lots, piece)
}

proof fn placed_once(placements: [Placement]) {
  require every id: PieceId { ganging.times_placed(placements, id) <= 1 }
  claim placements.all_distinct(placed => placed.id)
}
