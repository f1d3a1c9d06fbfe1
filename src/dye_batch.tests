import random
import ./dates { march }
import ./ganging { PieceId, Terms }
import ./planning
import ./search { holds }
import ./shops { sign_id }
import ./small_jobs {
  Drawn, Side, any_job, job_of, jobs_from, looks_enough, roll, shape, state_with, stock_of,
}
import ./vinyl { Extent }

// Each job takes 200 mm of a roll that's 600 wide.
fn job(sign: Str, day: Int, is_begun: Bool = false) -> Job {
  due = march(day)
  pieces =
    List.filled_by(2, piece => Waiting { id: PieceId { sign, piece }, due, shape: shape(600, 100) })
  job_of(pieces, is_begun)
}

fn kept_whole(jobs: [Job], length: Extent) -> List<Text> {
  lots_for(jobs, [roll(600, length)]).filter(lot => lot.size > 1).map(lot => copy lot[0].id.sign)
}

test "vinyl goes to begun jobs and then to the earliest, and the others are kept whole" {
  jobs = [job("late", 9), job("early", 2), job("begun", 20, is_begun: true)]
  expect kept_whole(jobs, 600).is_empty()
  expect kept_whole(jobs, 599) == ["late"]
  expect kept_whole(jobs, 399) == ["early", "late"]
  expect kept_whole(jobs, 1) == ["early", "late"]
}

test "the new jobs that may be split all fit the batch at once" (
  drawn: Drawn,
  width: Side,
  length: Side,
  end: (Side, Side)?,
) {
  (jobs, rolls) = (jobs_from(drawn), stock_of(width, 2 * length, end))
  lots = lots_for(jobs, rolls)
  split = jobs.filter(it => not it.is_begun() and it.pieces.size > 1 and not lots.has(it.pieces))
  promised = split.flat_map(it => copy it.pieces)
  expect holds(rolls, promised)

  // They leave enough for the job that's begun, too. If the batch can't finish that, it still takes
  // whatever it can, a day at a time.
  [begun] = jobs.filter(it => it.is_begun()) else return
  for day in 1..=3 {
    taken = begun.pieces.filter(it => it.due <= march(day) and holds(rolls, [it]))
    if looks_enough(rolls, taken) { expect holds(rolls, promised + taken) }
  }
}

// Plans a layout on each roll in turn, as if it were the first. For every sign that the layout
// begins, the search has to find room for the rest in what's left of the batch.
fn expect_none_stranded(jobs: [Job], rolls: [Roll], max_length: Extent?) {
  state = state_with(jobs.map(it => Job { ..it, begun_on: none }), rolls)
  for number, loaded in rolls {
    gang = planning.plan(state, loaded, Terms { urgent_through: march(1), max_length }).gang
    var left = copy rolls
    left[number].used += gang.length
    for Job { pieces, .. } in jobs {
      rest = pieces.filter(piece => not gang.placements.any(placed => placed.id == piece.id))
      expect rest.size == pieces.size or holds(left, rest)
    }
  }
}

test "a layout leaves enough to finish every sign that it begins" (
  drawn: Drawn,
  width: Side,
  length: Side,
  end: (Side, Side)?,
  most: Side?,
) {
  expect_none_stranded(jobs_from(drawn), stock_of(width, 2 * length, end), most)
}

// With this many signs, keeping one whole often strands another.
test "a layout from a crowded queue leaves enough to finish every sign that it begins" {
  var rng = random.new(1)
  for _ in 0..3000 {
    jobs = List.filled_by(8, number => any_job(edit rng, sign_id(number), is_begun: false))
    rolls = List.filled_by(1 + rng.below(3), _ => roll(2 + rng.below(5), 1 + rng.below(16)))
    expect_none_stranded(jobs, rolls, if rng.below(3) == 0 { 1 + rng.below(8) } else { none })
  }
}
