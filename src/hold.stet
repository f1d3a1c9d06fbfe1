// Holds a batch's vinyl for its begun signs, by passing over new ones that other stock could do.
// A sign that the layout itself begins counts as begun.
part of planning

// The allowance of work for all of the layouts that are tried, in the packer's looks.
const most_looks = 50_000_000

// A layout, and the new signs that were left out of the queue for it.
pub data Plan { gang: Gang, passed_over: Set<Text> = Set() }

// Returns the `usual` layout, or one without the new signs that would take a begun one's vinyl.
fn hold_vinyl(state: State, loaded: Loaded, jobs: [Job], usual: Gang) -> Plan {
  proved require are_true_jobs(state, loaded.roll, jobs)
    and is_right_for(state, loaded, jobs, usual)
  claim is_right_plan(state, loaded, jobs, result)
  claim are_new(result.passed_over, jobs)
  claim result.passed_over.is_empty() or has_other_stock(state, loaded.roll)

  var here = Effort { looks_left: most_looks }
  var elsewhere = Effort { looks_left: most_looks_elsewhere }
  var movable = movable_signs(state, loaded, jobs, edit elsewhere)
  held = pass_over(state, loaded, jobs, usual, movable, edit here)

  // Each sign was tried on other rolls without the rest of the new ones, which may yet get it held
  // there too. If that would leave no roll with urgent work, the first is cut as usual.
  Terms { urgent_through, max_length, .. } = loaded.terms
  is_deadlocked = max_length is none
    and cuts_urgent(usual, jobs, urgent_through)
    and not cuts_urgent(held.gang, jobs, urgent_through)
    and not may_have_urgent_work_elsewhere(state, loaded, edit elsewhere)
  if not is_deadlocked { return held }

  _ = movable.swap_remove(usual.placements[0].id.sign)
  pass_over(state, loaded, jobs, usual, movable, edit here)
}

// Starts from the layout with no movable sign, and lets each in, earliest first, unless that leaves
// a begun sign short. Only the real packing can tell, so every step draws the layout up again. Once
// the work is spent, the signs that haven't been tried are passed over too.
fn pass_over(
  state: State,
  loaded: Loaded,
  jobs: [Job],
  take usual: Gang,
  movable: Set<Text>,
  edit effort: Effort,
) -> Plan {
  proved require are_true_jobs(state, loaded.roll, jobs)
    and is_right_for(state, loaded, jobs, usual)
  claim is_right_plan(state, loaded, jobs, result)
  claim every id: Text { not result.passed_over.has(id) or movable.has(id) }

  if not usual.placements.any(placed => movable.has(placed.id.sign)) { return Plan { gang: usual } }

  (staying, leaving) = split(jobs, movable)
  waiting = job.earliest_first(leaving)

  var admitted = staying
  var best = lay_out(state, loaded, admitted, edit effort)
  short_anyway = loaded.begun_signs_short_after(best.placements, best.length, admitted)
  if not takes_held_vinyl(usual, loaded, jobs, movable, short_anyway) {
    return Plan { gang: usual }
  }

  var at = 0, stride = Stride {}, passed_over = Set<Text>()
  while at < waiting.size and not effort.is_spent() {
    invariant is_right_for(state, loaded, admitted, best)
    invariant every job in admitted { is_true_job(state, loaded.roll, job) }
    invariant every id: PieceId {
      dye_batch.times_wanted(admitted, id) + dye_batch.times_wanted(waiting[at..], id) <= 1
    }

    invariant every job in jobs { admitted.has(job) or waiting.has(job) }
    invariant every i in 0..at {
      admitted.has(waiting[i]) or passed_over.has(waiting[i].sign())
    }

    invariant every id: Text { not passed_over.has(id) or movable.has(id) }

    group = waiting[at..min(at + stride.size, waiting.size)]
    tried = admitted + group
    trial = lay_out(state, loaded, tried, edit effort)
    if trial.effort.is_spent() { break }

    is_refused = takes_held_vinyl(trial, loaded, tried, movable, short_anyway)
    stride = stride.next(group.size, is_refused)
    if not is_refused {
      (admitted, best) = (tried, trial)
      at += group.size
    } else if group is [job] {
      _ = passed_over.add(job.sign())
      at += 1
    }
  }

  passed_over.extend(waiting[at..].map(job => copy job.sign()))
  prove every i in 0..waiting.size {
    admitted.has(waiting[i]) or passed_over.has(waiting[i].sign())
  }

  prove every job in jobs { admitted.has(job) or passed_over.has(job.sign()) }
  Plan { gang: best, passed_over }
}

// Returns the jobs that aren't these signs', and those that are.
fn split(jobs: [Job], signs: Set<Text>) -> (List<Job>, List<Job>) {
  claim every job in result.0 { jobs.has(job) }
  claim every job in result.1 { jobs.has(job) and signs.has(job.sign()) }
  claim every job in jobs { result.0.has(job) or result.1.has(job) }
  claim every id: PieceId {
    dye_batch.times_wanted(result.0, id) + dye_batch.times_wanted(result.1, id)
      == dye_batch.times_wanted(jobs, id)
  }

  var outside = List<Job>(), inside = List<Job>()
  for job in jobs {
    if signs.has(job.sign()) { inside.push(job) } else { outside.push(job) }
  }

  (outside, inside)
}

// Returns the begun signs that are short once these placements have taken `length` off the roll.
// Those that the placements begin count like any other.
fn Loaded.begun_signs_short_after(
  self,
  placements: [Placement],
  length: Distance,
  jobs: [Job],
) -> Set<Text> {
  claim result.is_empty() or any job in jobs { job.is_begun() or job.pieces.size > 1 }

  placed = Set.of(placements.map(it => it.id))
  var begun = List<Job>()
  for job in jobs {
    invariant begun.is_empty() or any own in jobs { own.is_begun() or own.pieces.size > 1 }

    if not job.is_begun() and not job.has_any(placed) { continue }
    rest = job.pieces_besides(placed)
    if not rest.is_empty() { begun.push(Job { pieces: rest, begun_on: @roll.batch }) }
  }

  estimate.serve_begun(@other_rolls + [@left_after(length)], begun).short
}

// Whether a layout's movable signs leave a begun one short. They aren't to blame if it's short
// without them, both on the layout that there would be instead and with just this one's other
// pieces.
fn takes_held_vinyl(
  gang: Gang,
  loaded: Loaded,
  jobs: [Job],
  movable: Set<Text>,
  short_anyway: Set<Text>,
) -> Bool {
  proved require gang.length <= loaded.roll.remaining()

  others = gang.placements.filter(placed => not movable.has(placed.id.sign))
  if others.size == gang.placements.size { return false }

  short = loaded.begun_signs_short_after(gang.placements, gang.length, jobs)
  if short.is_empty() { return false }
  if not short_anyway.has_all(short) { return true }

  placed = Set.of(others.map(it => it.id))
  pieces = jobs.flat_map(job => job.pieces.filter(it => placed.has(it.id)))
  length = min(estimate.length_in_rows(pieces, loaded.roll), gang.length)
  not loaded.begun_signs_short_after(others, length, jobs).has_all(short)
}

// How many signs to try at once. A try for each would take too long, so groups double until one is
// refused, and then halve to find the sign that's to blame.
data Stride { size: Size = 1, is_halving: Bool = false }

fn Stride.next(self, tried: Size, is_refused: Bool) -> Stride {
  if not is_refused and not @is_halving { return Stride { size: 2 * tried } }
  if tried > 1 { Stride { size: tried / 2, is_halving: true } } else { Stride {} }
}
