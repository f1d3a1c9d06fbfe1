// Finds the new signs that could be left for stock other than the loaded roll.
part of planning

// One batch's `rolls`, apart from the loaded one, and what they look to have for a new sign.
// `batch_rolls` has the loaded one too if it's of this batch, since the `begun` signs may use it.
data OtherStock { rolls: List<Roll>, spare: Supply, batch_rolls: List<Roll>, begun: List<Job> }
  where rolls.all(roll => roll.used < roll.length)

// Returns the signs that aren't begun, and that other stock looks enough for and could cut first.
// They're tried earliest first. Once the work is spent, the rest go by the estimate alone.
fn movable_signs(state: State, loaded: Loaded, jobs: [Job], edit effort: Effort) -> Set<Text> {
  claim are_new(result, jobs)
  claim result.is_empty() or has_other_stock(state, loaded.roll)

  stocks = other_stock(state, loaded)
  covered = jobs.filter(job => not job.is_begun() and is_any_spare_enough(stocks, job))
  prove covered.is_empty() or not stocks.is_empty()
  var movable = Set.of(covered.map(job => copy job.sign()))
  for job in job.earliest_first(covered) {
    invariant movable.is_empty() or not stocks.is_empty()

    has_roll = has_roll_for(state, stocks, job, loaded.terms, edit effort)
    if effort.is_spent() { break }
    if not has_roll { _ = movable.swap_remove(job.sign()) }
  }

  movable
}

fn is_any_spare_enough(stocks: [OtherStock], job: Job) -> Bool {
  claim if result { not stocks.is_empty() }

  var need = Need(job.pieces)
  stocks.any(stock => need.is_met_by(stock.spare))
}

fn other_stock(state: State, loaded: Loaded) -> List<OtherStock> {
  claim result.is_empty() or has_other_stock(state, loaded.roll)

  roll = loaded.roll
  begun = begun_jobs_by_batch(state, roll.color)
  others = other_rolls_of_color(state, roll).group_by(it => copy it.batch)
  others.map((batch, rolls) => {
    jobs = begun.get(batch) else []
    if batch == roll.batch {
      // Its begun signs may need only the loaded roll, so what they leave is up to
      // `could_cut_first`.
      OtherStock { rolls, spare: Supply(rolls), batch_rolls: loaded.batch_rolls, begun: jobs }
    } else {
      OtherStock {
        rolls,
        spare: estimate.serve_begun(rolls, jobs).spare,
        batch_rolls: rolls,
        begun: jobs,
      }
    }
  })
}

// The likeliest rolls come first, and their ids have no say in where the work runs out.
fn other_rolls_of_color(state: State, roll: Roll) -> List<Roll> {
  claim result.is_empty() or has_other_stock(state, roll)
  claim every other in result { other.used < other.length }

  // Reading them by id shows the prover that no roll comes twice.
  by_id = state.rolls.all_by(it => it.in_stock).under(roll.color).to_map()
  prove every id, other in by_id { state.rolls.row(id) == some(other) }
  prove every _, other in by_id { other.color == roll.color and other.is_in_stock() }
  proof repeat_is_twin(by_id, roll)

  rolls = without(by_id.values(), roll)
  rolls.sorted_by(it => (-it.remaining(), it.width, it.margin, it.batch[..]))
}

// Whether some of this stock looks enough for a new job, and has a roll that could cut it first.
fn has_roll_for(
  state: State,
  stocks: [OtherStock],
  job: Job,
  terms: Terms,
  edit effort: Effort,
) -> Bool {
  // Even a sign that only fills a gap has to be cut by its own date.
  urgent_through = max(terms.urgent_through, job.due())
  var need = Need(job.pieces)
  for stock in stocks {
    charge_for_estimate(edit effort, job, stock.rolls)
    if not need.is_met_by(stock.spare) { continue }
    for roll in stock.rolls {
      if effort.is_spent() { return false }
      loaded = Loaded(roll, Terms { ..terms, urgent_through }, stock.batch_rolls)
      if could_cut_first(state, loaded, stock.begun, job, edit effort) { return true }
    }
  }

  false
}

// Whether a roll could begin a new job ahead of later pieces, and leave no begun sign short. It's
// judged just as a claim on that roll would be, so that two rolls can't each leave it to the other.
fn could_cut_first(
  state: State,
  loaded: Loaded,
  begun: [Job],
  job: Job,
  edit effort: Effort,
) -> Bool {
  Terms { urgent_through, max_length } = loaded.terms
  jobs = begun + [job]
  usual = lay_out(state, loaded, jobs, edit effort)
  is_cut = cuts_urgent(usual, [job], urgent_through)
  if is_cut and not would_be_held(state, loaded, jobs, job, usual, edit effort) { return true }

  // It may yet go by itself, if what's in its way is urgent work or this cutter's limit.
  may_go_later =
    cuts_urgent(usual, begun, urgent_through) or (not is_cut and max_length is not none)
  if not may_go_later { return false }

  alone = lay_out(state, Loaded { ..loaded, terms: Terms { urgent_through } }, [job], edit effort)
  cuts_urgent(alone, [job], urgent_through)
    and not would_be_held(state, loaded, jobs, job, alone, edit effort)
}

// Whether `hold_vinyl` would refuse this layout of these jobs, if only `job` could move.
fn would_be_held(
  state: State,
  loaded: Loaded,
  jobs: [Job],
  job: Job,
  gang: Gang,
  edit effort: Effort,
) -> Bool {
  proved require gang.length <= loaded.roll.remaining()

  loaded.is_any_short_after(gang, jobs)
    and fallback_if_refused(state, loaded, jobs, gang, Set.of([copy job.sign()]), edit effort)
      is not none
}

// Whether a layout has one of these jobs' pieces whose own date is by then.
fn cuts_urgent(gang: Gang, jobs: [Job], through: Date) -> Bool {
  placed = Set.of(gang.placements.map(it => it.id))
  jobs.any(job => job.pieces.any(piece => piece.due <= through and placed.has(piece.id)))
}
