// Holds a batch's vinyl for its begun signs, by passing over new ones that other stock could do.
// A sign that the layout itself begins counts as begun.
part of planning

// The `usual` layout is drawn up from the whole queue. If it leaves a begun sign short, `movable`
// has the new signs that other stock could do, and if they're to blame, `instead` replaces it.
data Hold { usual: Gang, movable: Set<Text> = Set(), instead: Plan? = none }

fn Hold.into_plan(take self) -> Plan { @instead else Plan { gang: @usual } }

// Works out what one roll would cut. A real claim and one that's tried on another roll both come
// through here, so they agree.
fn hold_vinyl(state: State, loaded: Loaded, jobs: [Job], edit budget: Budget) -> Hold {
  proved require are_true_jobs(state, loaded.roll, jobs)
  claim is_right_hold(state, loaded, jobs, result)
  claim are_new(result.movable, jobs)
  claim result.instead is none
    or (has_other_stock(state, loaded.roll)
      and any job in jobs { job.is_begun() or job.pieces.size > 1 })

  usual = lay_out(state, loaded, jobs, edit budget.for_usual())
  if not loaded.is_any_short_after(usual, jobs) { return Hold { usual } }

  movable = movable_signs(state, loaded, jobs, edit budget.other_rolls)
  instead = pass_over(state, loaded, jobs, usual, movable, edit budget.for_passing_over())
  Hold { usual, movable, instead }
}

// What's left if a layout is refused: the jobs that can't move, the layout of just those, and the
// begun signs that even it leaves short.
data Fallback { staying: List<Job>, gang: Gang, short_anyway: Set<Text> }

// Judges a layout that leaves a begun sign short. Returns none if its movable signs aren't to
// blame, and so it stands.
fn fallback_if_refused(
  state: State,
  loaded: Loaded,
  jobs: [Job],
  gang: Gang,
  movable: Set<Text>,
  edit effort: Effort,
) -> Fallback? {
  proved require gang.length <= loaded.roll.remaining()
  claim if result is some(fallback) {
    identical(fallback.staying, jobs.filter(job => not movable.has(job.sign())))
  }

  claim if result is some(fallback) and are_true_jobs(state, loaded.roll, jobs) {
    is_right_for(state, loaded, fallback.staying, fallback.gang)
  }

  if not gang.placements.any(placed => movable.has(placed.id.sign)) { return none }

  staying = jobs.filter(job => not movable.has(job.sign()))
  bare = lay_out(state, loaded, staying, edit effort)
  short_anyway = loaded.begun_signs_short_after(bare.placements, bare.length, staying)
  if not takes_held_vinyl(gang, loaded, jobs, movable, short_anyway) { return none }
  Fallback { staying, gang: bare, short_anyway }
}

// Returns the plan to use in place of the `usual` layout, or none if that stands. It starts from
// the fallback, and lets each movable sign in, earliest first, unless that leaves a begun sign
// short. Only the real packing can tell, so every step draws the layout up again. Once the work is
// spent, the signs that haven't been tried are passed over too.
fn pass_over(
  state: State,
  loaded: Loaded,
  jobs: [Job],
  usual: Gang,
  movable: Set<Text>,
  edit effort: Effort,
) -> Plan? {
  proved require are_true_jobs(state, loaded.roll, jobs) and usual.length <= loaded.roll.remaining()
  claim if result is some(planned) {
    is_right_plan(state, loaded, jobs, planned) and movable.has_all(planned.passed_over)
  }

  claim result is none or not movable.is_empty()

  Fallback { staying, gang, short_anyway } =
    try fallback_if_refused(state, loaded, jobs, usual, movable, edit effort)
  waiting = job.earliest_first(jobs.filter(it => movable.has(it.sign())))

  proof movable_or_not(jobs, movable)
  prove every id: PieceId {
    dye_batch.times_wanted(staying, id) + dye_batch.times_wanted(waiting, id) <= 1
  }

  var admitted = staying, best = gang
  var at = 0, stride = Stride {}, passed_over = Set<Text>()
  while at < waiting.size and not effort.is_spent() {
    invariant is_right_for(state, loaded, admitted, best)
    invariant every job in admitted { is_true_job(state, loaded.roll, job) }
    invariant every id: PieceId {
      dye_batch.times_wanted(admitted, id) + dye_batch.times_wanted(waiting[at..], id) <= 1
    }

    invariant every job in jobs { admitted.has(job) or waiting.has(job) }
    invariant every i in 0..at {
      admitted.has(waiting[i]) or passed_over.has(waiting[i].sign())
    }

    invariant every id: Text { not passed_over.has(id) or movable.has(id) }

    group = waiting[at..min(at + stride.size, waiting.size)]
    tried = admitted + group
    trial = lay_out(state, loaded, tried, edit effort)
    if trial.effort.is_spent() { break }

    is_refused = takes_held_vinyl(trial, loaded, tried, movable, short_anyway)
    stride = stride.next(group.size, is_refused)
    if not is_refused {
      (admitted, best) = (tried, trial)
      at += group.size
    } else if group is [job] {
      _ = passed_over.add(job.sign())
      at += 1
    }
  }

  passed_over.extend(waiting[at..].map(job => copy job.sign()))
  prove every i in 0..waiting.size {
    admitted.has(waiting[i]) or passed_over.has(waiting[i].sign())
  }

  prove every job in jobs { admitted.has(job) or passed_over.has(job.sign()) }
  Plan { gang: best, passed_over }
}

fn Loaded.is_any_short_after(self, gang: Gang, jobs: [Job]) -> Bool {
  not @begun_signs_short_after(gang.placements, gang.length, jobs).is_empty()
}

// Returns the begun signs that are short once these placements have taken `length` off the roll.
// Those that the placements begin count like any other.
fn Loaded.begun_signs_short_after(
  self,
  placements: [Placement],
  length: Distance,
  jobs: [Job],
) -> Set<Text> {
  claim result.is_empty() or any job in jobs { job.is_begun() or job.pieces.size > 1 }

  placed = Set.of(placements.map(it => it.id))
  var begun = List<Job>()
  for job in jobs {
    invariant begun.is_empty() or any own in jobs { own.is_begun() or own.pieces.size > 1 }

    if not job.is_begun() and not job.has_any(placed) { continue }
    rest = job.pieces_besides(placed)
    if not rest.is_empty() { begun.push(Job { pieces: rest, begun_on: @roll.batch }) }
  }

  estimate.serve_begun(@other_rolls + [@left_after(length)], begun).short
}

// Whether a layout's movable signs leave a begun one short. They aren't to blame if it's short
// without them, both on the layout that there would be instead and with just this one's other
// pieces.
fn takes_held_vinyl(
  gang: Gang,
  loaded: Loaded,
  jobs: [Job],
  movable: Set<Text>,
  short_anyway: Set<Text>,
) -> Bool {
  proved require gang.length <= loaded.roll.remaining()

  others = gang.placements.filter(placed => not movable.has(placed.id.sign))
  if others.size == gang.placements.size { return false }

  short = loaded.begun_signs_short_after(gang.placements, gang.length, jobs)
  if short.is_empty() { return false }
  if not short_anyway.has_all(short) { return true }

  placed = Set.of(others.map(it => it.id))
  pieces = jobs.flat_map(job => job.pieces.filter(it => placed.has(it.id)))
  length = min(estimate.length_in_rows(pieces, loaded.roll), gang.length)
  not loaded.begun_signs_short_after(others, length, jobs).has_all(short)
}

// How many signs to try at once. A try for each would take too long, so groups double until one is
// refused, and then halve to find the sign that's to blame.
data Stride { size: Size = 1, is_halving: Bool = false }

fn Stride.next(self, tried: Size, is_refused: Bool) -> Stride {
  if not is_refused and not @is_halving { return Stride { size: 2 * tried } }
  if tried > 1 { Stride { size: tried / 2, is_halving: true } } else { Stride {} }
}
