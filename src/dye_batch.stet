// Keeps a sign from being begun on a dye batch that can't finish it. Once one piece is cut, the
// rest of its color has to come from the same batch.
import ./estimate { Need, Supply }
import ./ganging { Lot, PieceId, Placement, Waiting, times_in, times_offered }
import ./job { Job }
import ./vinyl { Roll }

pub spec fn is_in(jobs: [Job], piece: Waiting) -> Bool {
  any job in jobs { job.pieces.has(piece) }
}

pub spec fn times_wanted(jobs: [Job], id: PieceId) -> Int {
  jobs.sum(job => times_in(job.pieces, id))
}

pub spec fn is_whole_new_job(jobs: [Job], lot: Lot) -> Bool {
  any job in jobs { not job.is_begun() and job.pieces == lot }
}

pub spec fn is_offered(job: Job, lots: [Lot]) -> Bool {
  (not job.is_begun() and lots.has(job.pieces))
    or every piece in job.pieces { is_alone_in(lots, piece) }
}

pub spec fn is_alone_in(lots: [Lot], piece: Waiting) -> Bool {
  any lot in lots { lot.size == 1 and lot[0] == piece }
}

// Returns the lots to offer a roll, whose batch has `rolls` in stock. Vinyl is set aside for the
// jobs that are begun, and then for the others, earliest first. A new job that it doesn't stretch
// to, or whose sign is `at_risk`, is one lot, so it's cut whole or not at all. Any other job may be
// cut a piece at a time.
pub fn lots_for(jobs: [Job], rolls: [Roll], at_risk: Set<Text> = Set()) -> List<Lot> {
  // Each of the jobs' pieces is offered once, and nothing else is.
  claim every lot in result {
    every piece in lot { is_in(jobs, piece) }
  }

  claim every id: PieceId { times_offered(result, id) == times_wanted(jobs, id) }

  // Pieces are kept together only as the whole of a job that isn't begun.
  claim every lot in result { lot.size == 1 or is_whole_new_job(jobs, lot) }
  claim every job in jobs { is_offered(job, result) }

  served = estimate.serve_begun(rolls, jobs.filter(it => it.is_begun()))
  var in_turn = served.jobs, spare = served.spare, lots = List<Lot>()
  in_turn.append(job.earliest_first(jobs.filter(it => not it.is_begun())))
  for at, job in in_turn {
    invariant every i in 0..at { is_offered(in_turn[i], lots) }

    invariant every id: PieceId { times_offered(lots, id) == times_wanted(in_turn[..at], id) }

    may_split = job.is_begun() or (spare.set_aside(job.pieces) and not at_risk.has(job.sign()))
    if may_split { lots.append(one_by_one(job.pieces)) } else { lots.push(job.pieces) }
  }

  lots
}

fn one_by_one(pieces: [Waiting]) -> List<Lot> {
  claim result.size == pieces.size and every i, piece in pieces { result[i] == [piece] }
  claim every id: PieceId { times_offered(result, id) == times_in(pieces, id) }

  var lots = List<Lot>()
  for piece in pieces { lots.push([piece]) }
  lots
}

// Returns the signs that a layout on the loaded roll could strand, since the batch's `other_rolls`
// don't look enough for them.
pub fn signs_needing_loaded_roll(jobs: [Job], other_rolls: [Roll]) -> Set<Text> {
  others = Supply(other_rolls)
  var signs = Set<Text>()
  for job in jobs {
    if not Need(job.pieces).is_met_by(others) { _ = signs.add(job.sign()) }
  }

  signs
}

// Returns those of them that these placements shouldn't have begun, since what's `left` of the
// loaded roll doesn't look enough for the rest, even with the other rolls. Each is judged alone.
pub fn signs_unsafe_to_split(
  placements: [Placement],
  jobs: [Job],
  left: Roll,
  other_rolls: [Roll],
) -> Set<Text> {
  placed = Set.of(placements.map(it => it.id))
  supply = Supply(other_rolls + [left])
  unfinishable = jobs.filter(job => {
    not job.is_begun()
      and job.has_any(placed)
      and not Need(job.pieces_besides(placed)).is_met_by(supply)
  })

  signs_needing_loaded_roll(unfinishable, other_rolls)
}
