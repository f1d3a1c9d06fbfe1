// Limits the work of planning one claim. Work is counted in the packer's looks at a gap, and not by
// the clock, so the same queue always gets the same layout.
import ./job { Job }
import ./sheet { Effort }
import ./vinyl { Roll }

// An allowance for each stage. The usual layout has few tries, and the packer limits each of them,
// so it needs no limit here. A claim that's only being tried on another roll has no allowances of
// its own: all of its stages count as the real claim's work on `other_rolls`.
pub data Budget {
  usual: Effort = Effort { looks_left: Size.largest() },
  other_rolls: Effort = Effort { looks_left: 10_000_000 },
  passing_over: Effort = Effort { looks_left: 50_000_000 },
  is_on_other_roll: Bool = false,
}

pub fn Budget.for_usual(self) -> edit Effort {
  if @is_on_other_roll { @other_rolls } else { @usual }
}

pub fn Budget.for_passing_over(self) -> edit Effort {
  if @is_on_other_roll { @other_rolls } else { @passing_over }
}

// Sorting and copying a piece or a roll takes as long as 150 of the packer's looks, and the
// estimate may look at every roll for each piece.
pub fn charge_for_preparing(edit effort: Effort, jobs: [Job], rolls: [Roll]) {
  effort.spend(150 * rolls.size)
  for job in jobs { charge_for_estimate(edit effort, job, rolls) }
}

pub fn charge_for_estimate(edit effort: Effort, job: Job, rolls: [Roll]) {
  for _ in job.pieces { effort.spend(150 + rolls.size) }
}
