// The terms and lemmas that lead from jobs and lots back to the stored signs.
part of planning

// Whether a job's pieces are all waiting for this roll, and are one sign's.
spec fn is_true_job(state: State, roll: Roll, job: Job) -> Bool {
  job.pieces.all_distinct(piece => piece.id)
    and state.signs.row(job.pieces[0].id.sign) is some(sign)
    and job.is_begun() == sign.has_begun(roll.color)
    and every piece in job.pieces {
      is_in_queue(state, roll, piece) and piece.id.sign == job.pieces[0].id.sign
    }
}

proof fn lots_have_true_dates(state: State, roll: Roll, jobs: [Job], lots: [Lot]) {
  require every job in jobs { is_true_job(state, roll, job) }
  require every lot in lots {
    every piece in lot { is_in_queue(state, roll, piece) }
  }

  require every lot in lots { lot.size == 1 or dye_batch.is_whole_new_job(jobs, lot) }
  claim every id: PieceId {
    every date: Date {
      if ganging.is_due_by(lots, id, date) { may_count_as_due_by(state, id, date) }
    }
  }
}

spec fn are_new(signs: Set<Text>, jobs: [Job]) -> Bool {
  every id: Text {
    not signs.has(id) or any job in jobs { not job.is_begun() and job.sign() == id }
  }
}

spec fn are_true_jobs(state: State, roll: Roll, jobs: [Job]) -> Bool {
  (every job in jobs { is_true_job(state, roll, job) })
    and every id: PieceId { dye_batch.times_wanted(jobs, id) <= 1 }
}

// The claims of `plan` on the pieces that a layout has, whichever jobs it was drawn up from.
spec fn is_sound(state: State, loaded: Loaded, gang: Gang) -> Bool {
  ganging.fits(loaded.roll, gang.placements, gang.length)
    and gang.placements.all_distinct(placed => placed.id)
    and (every placed in gang.placements {
      is_wanted(state, loaded.roll, placed.id, placed.spot.shape)
    })
    and (loaded.terms.max_length is not some(most) or gang.length <= most)
    and (gang.placements.is_empty() or any last in gang.placements {
      far_y(last.spot) == gang.length and may_count_as_due_by(state, last.id, gang.urgent_through)
    })
    and (gang.urgent_through == loaded.terms.urgent_through
      or (gang.urgent_through > loaded.terms.urgent_through
        and not gang.placements.is_empty()
        and every placed in gang.placements {
          state.piece(placed.id) is some(piece) and piece.due >= gang.urgent_through
        }))
}

spec fn is_fair_to_job(state: State, loaded: Loaded, gang: Gang, job: Job) -> Bool {
  every piece in job.pieces {
    not may_go_alone(state, piece.id, loaded.roll.color)
      or is_fair(state, loaded.roll, loaded.terms, gang, piece)
  }
}

spec fn is_right_for(state: State, loaded: Loaded, jobs: [Job], gang: Gang) -> Bool {
  is_sound(state, loaded, gang) and every job in jobs { is_fair_to_job(state, loaded, gang, job) }
}

spec fn is_right_plan(state: State, loaded: Loaded, jobs: [Job], planned: Plan) -> Bool {
  is_sound(state, loaded, planned.gang) and every job in jobs {
    planned.passed_over.has(job.sign()) or is_fair_to_job(state, loaded, planned.gang, job)
  }
}

spec fn is_right_hold(state: State, loaded: Loaded, jobs: [Job], hold: Hold) -> Bool {
  is_right_for(state, loaded, jobs, hold.usual)
    and (hold.instead is not some(planned)
      or (is_right_plan(state, loaded, jobs, planned)
        and hold.movable.has_all(planned.passed_over)))
}

proof fn is_one_to_hold_for(state: State, roll: Roll, job: Job) {
  require is_true_job(state, roll, job)
  claim not (job.is_begun() or job.pieces.size > 1) or has_sign_to_hold_for(state, roll)
}

proof fn goes_alone(state: State, loaded: Loaded, job: Job, lots: [Lot], gang: Gang) {
  require is_true_job(state, loaded.roll, job) and dye_batch.is_offered(job, lots)
  require every lot in lots {
    lot.size > 1 or gang.is_fair_to(lot[0], loaded.roll, lots, loaded.terms)
  }

  require every id: PieceId {
    every date: Date {
      if ganging.is_due_by(lots, id, date) { may_count_as_due_by(state, id, date) }
    }
  }

  claim is_fair_to_job(state, loaded, gang, job)

  prove every piece in job.pieces {
    not may_go_alone(state, piece.id, loaded.roll.color) or dye_batch.is_alone_in(lots, piece)
  }
}

proof fn placed_once(placements: [Placement]) {
  require every id: PieceId { ganging.times_placed(placements, id) <= 1 }
  claim placements.all_distinct(placed => placed.id)
}

proof fn movable_or_not(jobs: [Job], movable: Set<Text>) {
  claim every id: PieceId {
    dye_batch.times_wanted(jobs.filter(job => not movable.has(job.sign())), id)
        + dye_batch.times_wanted(jobs.filter(job => movable.has(job.sign())), id)
      == dye_batch.times_wanted(jobs, id)
  }
}

proof fn repeat_is_twin(by_id: Map<Text, Roll>, roll: Roll) {
  claim by_id.values().count(it => it == roll) <= 1 or any id: Text {
    by_id.get(id) == some(roll) and any twin: Text { twin != id and by_id.get(twin) == some(roll) }
  }
}
