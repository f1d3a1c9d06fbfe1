// Holds a batch's vinyl for its begun signs, by passing over new ones that another batch could do.
part of planning

// The allowance of work for all of a claim's extra layouts together, in the packer's looks.
const most_looks = 50_000_000

// What it takes to sort and copy one piece or roll for a try, in the same units.
const looks_per_item = 150

// A layout, and the new signs that were left out of the queue for it.
pub data Plan { gang: Gang, passed_over: Set<Text> = Set() }

// Returns the signs that aren't begun, and that another batch looks enough for after its own.
fn movable_signs(state: State, roll: Roll, jobs: [Job]) -> Set<Text> {
  var begun = Map<Text, List<Lot>>()
  for row in state.signs.all_with_key(it => it.waiting_for, roll.color) {
    batch = row.value().batch_of(roll.color) else continue
    begun.get_or_insert(batch, []).push(waiting_pieces(row.key(), row.value(), roll.color))
  }

  rolls = state.rolls.all_by(it => it.in_stock).under(roll.color).values()
  others = rolls.filter(it => it.batch != roll.batch).group_by(it => copy it.batch)
  spare = others.map((batch, its_rolls) => dye_batch.spare(its_rolls, begun.get(batch) else []))
  dye_batch.new_signs_covered(jobs, spare)
}

// Starts from the layout with no movable sign, and lets each in, earliest first, unless that leaves
// a begun sign short. Only the real packing can tell, so every step draws the layout up again. Once
// the work is spent, the signs that haven't been tried are passed over too.
fn hold_vinyl(loaded: Loaded, jobs: [Job], movable: Set<Text>, usual: Gang) -> Plan {
  if not usual.placements.any(placed => movable.has(placed.id.sign)) { return Plan { gang: usual } }

  var admitted = jobs.filter(job => not movable.has(job.sign()))
  waiting = jobs.filter(job => movable.has(job.sign())).sorted_by(job => ganging.due_of(job.pieces))

  var looks_left = most_looks
  var best = lay_out(loaded, admitted, allowance(looks_left))
  looks_left -= looks_for(best, admitted, loaded)
  short_anyway = loaded.signs_left_short(best.placements, best.length, admitted)
  if not takes_held_vinyl(usual, loaded, jobs, movable, short_anyway) {
    return Plan { gang: usual }
  }

  var turns = Turns {}, passed_over = copy movable
  while turns.at < waiting.size and looks_left > 0 {
    group = waiting[turns.at..].first_items(turns.size)
    admitted.extend(group)
    trial = lay_out(loaded, admitted, allowance(looks_left))
    looks_left -= looks_for(trial, admitted, loaded)
    if trial.effort.is_spent() { break }

    if takes_held_vinyl(trial, loaded, admitted, movable, short_anyway) {
      admitted.truncate(admitted.size - group.size)
      turns.refuse(group.size)
    } else {
      best = trial
      for job in group { _ = passed_over.swap_remove(job.sign()) }
      turns.admit(group.size)
    }
  }

  Plan { gang: best, passed_over }
}

// Whether a layout's movable signs leave a begun one short. They aren't to blame if it's short
// without them, both on the layout that there would be instead and with just this one's other
// pieces.
fn takes_held_vinyl(
  gang: Gang,
  loaded: Loaded,
  jobs: [Job],
  movable: Set<Text>,
  short_anyway: Set<Text>,
) -> Bool {
  others = gang.placements.filter(placed => not movable.has(placed.id.sign))
  if others.size == gang.placements.size { return false }

  short = loaded.signs_left_short(gang.placements, gang.length, jobs)
  if short.is_empty() { return false }
  if not short_anyway.has_all(short) { return true }

  length = min(dye_batch.length_in_rows(others, jobs, loaded.roll), gang.length)
  not loaded.signs_left_short(others, length, jobs).has_all(short)
}

// A layout is packed in two stances, and each has an allowance of its own.
fn allowance(looks_left: Int) -> Effort { Effort { looks_left: looks_left / 2 } }

// The estimate may look at every roll of the batch for each piece.
fn looks_for(gang: Gang, jobs: [Job], loaded: Loaded) -> Int {
  (pieces, rolls) = (jobs.sum(job => job.pieces.size), loaded.batch.size)
  gang.looks + looks_per_item * (pieces + rolls) + pieces * rolls
}

// Which signs to try next. A try for each would take too long, so groups double in size until one
// is refused, and then halve to find the sign that's to blame.
data Turns { at: Size = 0, size: Size = 1, is_halving: Bool = false }

fn Turns.admit(edit self, size: Size) {
  @at += size
  @is_halving = @is_halving and size > 1
  @size = if @is_halving { size / 2 } else { size * 2 }
}

fn Turns.refuse(edit self, size: Size) {
  @is_halving = size > 1
  if @is_halving { @size = size / 2 } else { (@at, @size) = (@at + 1, 1) }
}
