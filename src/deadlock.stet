// Keeps the rolls from all holding an urgent sign for each other. A sign is found to be movable by
// trying it on another roll without the rest of the new signs, and a real claim there has those
// too, so it may hold the sign as well.
part of planning

// Whether the hold has taken all of the urgent work off this roll, and no other roll has any. A
// claim with a limit on its length never counts, since its sign may be waiting for a longer run.
fn is_deadlocked(state: State, loaded: Loaded, jobs: [Job], hold: Hold, budget: Budget) -> Bool {
  claim if result {
    hold.instead is not none and not hold.usual.placements.is_empty()
  }

  Terms { urgent_through, max_length } = loaded.terms
  max_length is none
    and hold.instead is some(held)
    and cuts_urgent(hold.usual, jobs, urgent_through)
    and not cuts_urgent(held.gang, jobs, urgent_through)
    and not may_have_urgent_work_elsewhere(state, loaded, budget)
}

// Holds vinyl again, with the most urgent sign of the usual layout no longer movable. That's the
// first one placed, since the packer goes by due date. One sign is enough to give this roll urgent
// work, and each that's let in may strand a begun one.
fn break_deadlock(state: State, loaded: Loaded, jobs: [Job], edit hold: Hold, edit budget: Budget) {
  proved require are_true_jobs(state, loaded.roll, jobs)
    and is_right_hold(state, loaded, jobs, hold)
    and not hold.usual.placements.is_empty()
  claim is_right_hold(state, loaded, jobs, hold) and (old hold.movable).has_all(hold.movable)

  most_urgent = hold.usual.placements[0].id.sign
  _ = hold.movable.swap_remove(most_urgent)
  hold.instead = pass_over(state, loaded, jobs, hold.usual, hold.movable, edit budget.passing_over)
}

// Whether a claim on some other roll would get urgent work, short of breaking a deadlock itself.
// It's also true if the work is spent before that's known.
fn may_have_urgent_work_elsewhere(state: State, loaded: Loaded, budget: Budget) -> Bool {
  var trial = Budget { ..budget, is_on_other_roll: true }
  rolls = other_rolls_of_color(state, loaded.roll)
  for roll in rolls {
    jobs = jobs_for(state, roll)
    charge_for_preparing(edit trial.other_rolls, jobs, rolls)
    if trial.other_rolls.is_spent() { return true }

    gang = hold_vinyl(state, load(state, roll, loaded.terms), jobs, edit trial).into_plan().gang
    if trial.other_rolls.is_spent() or cuts_urgent(gang, jobs, loaded.terms.urgent_through) {
      return true
    }
  }

  false
}
