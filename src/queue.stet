// Lists the jobs in the queue. Making a job sorts its pieces, so each list makes only those that
// its caller needs.
part of planning

// Returns the jobs that may be cut from this roll's color and batch.
fn jobs_for(state: State, roll: Roll) -> List<Job> {
  claim every job in result { is_true_job(state, roll, job) }
  claim every piece: Waiting {
    if is_in_queue(state, roll, piece) { dye_batch.is_in(result, piece) }
  }

  claim every id: PieceId { dye_batch.times_wanted(result, id) <= 1 }

  var jobs = List<Job>()
  for row in state.signs.all_with_key(it => it.waiting_for, roll.color) {
    invariant every piece: Waiting {
      if is_in_queue(state, roll, piece) {
        dye_batch.is_in(jobs, piece) or _rest.rows_left().has(piece.id.sign)
      }
    }

    invariant every id: PieceId {
      dye_batch.times_wanted(jobs, id) == 0 or not _rest.rows_left().has(id.sign)
    }

    sign = row.value()
    prove sign.is_waiting_for(roll.color)
    if sign.accepts_batch(roll.color, roll.batch) { jobs.push(Job(row.key(), sign, roll.color)) }
  }

  jobs
}

fn begun_jobs_by_batch(state: State, color: Str) -> Map<Text, List<Job>> {
  var by_batch = Map<Text, List<Job>>()
  for row in state.signs.all_with_key(it => it.waiting_for, color) {
    sign = row.value()
    batch = sign.batch_of(color) else continue
    by_batch.get_or_insert(batch, []).push(Job(row.key(), sign, color))
  }

  by_batch
}

// A sign is read once, however many colors it has.
pub fn jobs_by_color(state: State) -> Map<Text, List<Job>> {
  var by_color = Map<Text, List<Job>>()
  for row in state.signs.all_by(it => it.open) {
    sign = row.value()
    for color in sign.colors_waiting() {
      by_color.get_or_insert(color, []).push(Job(row.key(), sign, color))
    }
  }

  by_color
}
