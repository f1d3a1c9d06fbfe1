import random
import ./dates { march }
import ./ganging { PieceId, Terms }
import ./planning
import ./sheet { Shape }
import ./shops { Order, red_piece, sign_id }
import ./state { State }
import ./vinyl { Extent }

fn covers(rolls: [Roll], pieces: [Waiting]) -> Bool { Need(pieces).is_met_by(Supply(rolls)) }

fn roll(width: Extent, length: Extent) -> Roll {
  Roll { color: "red", batch: "A", width: width + 20, margin: 10, length }
}

fn shape(width: Extent, length: Extent, is_directional: Bool = true) -> Shape {
  Shape { width, length, is_directional }
}

fn due_on(day: Int, shape: Shape) -> Waiting {
  Waiting { id: PieceId { sign: "S", piece: 0 }, due: march(day), shape }
}

fn covers_shapes(rolls: [Roll], shapes: [Shape]) -> Bool {
  covers(rolls, shapes.map(it => due_on(1, it)))
}

test "the estimate shares rows, turns shapes and goes on to other rolls" {
  expect covers_shapes([roll(600, 200)], [shape(300, 100); 4])
  expect not covers_shapes([roll(600, 200)], [shape(300, 100); 5])
  expect covers_shapes([roll(600, 200), roll(300, 100)], [shape(300, 100); 5])
  expect covers_shapes([roll(600, 700)], [shape(700, 100, is_directional: false)])
  expect not covers_shapes([roll(600, 700)], [shape(700, 100)])
  expect covers_shapes([roll(900, 100), roll(600, 100)], [shape(600, 100), shape(900, 100)])
  expect not covers_shapes([], [shape(1, 1)])
}

test "a later piece shares an earlier one's row only if it's no longer" {
  expect covers([roll(600, 100)], [due_on(9, shape(300, 50)), due_on(1, shape(300, 100))])
  short_first = [due_on(9, shape(300, 100)), due_on(1, shape(300, 50))]
  expect covers([roll(600, 150)], short_first) and not covers([roll(600, 149)], short_first)
}

fn job_of(pieces: [Waiting], is_begun: Bool) -> Job {
  Job { pieces, begun_on: if is_begun { some("A") } else { none } }
}

// Each job takes 200 mm of a roll that's 600 wide.
fn job(sign: Str, day: Int, is_begun: Bool = false) -> Job {
  due = march(day)
  pieces =
    List.filled_by(2, piece => Waiting { id: PieceId { sign, piece }, due, shape: shape(600, 100) })
  job_of(pieces, is_begun)
}

fn kept_whole(jobs: [Job], length: Extent) -> List<Text> {
  lots_for(jobs, [roll(600, length)]).filter(lot => lot.size > 1).map(lot => copy lot[0].id.sign)
}

test "vinyl goes to begun jobs and then to the earliest, and the others are kept whole" {
  jobs = [job("late", 9), job("early", 2), job("begun", 20, is_begun: true)]
  expect kept_whole(jobs, 600).is_empty()
  expect kept_whole(jobs, 599) == ["late"]
  expect kept_whole(jobs, 399) == ["early", "late"]
  expect kept_whole(jobs, 1) == ["early", "late"]
}

type Side = Int where 1 <= it <= 4
type Day = Int where 1 <= it <= 3
type Sketches = List<(Side, Side, Bool, Day)> where 1 <= it.size <= 3
type Drawn = List<(Sketches, Bool)> where 1 <= it.size <= 3

fn jobs_from(drawn: Drawn) -> List<Job> {
  var jobs = List<Job>()
  for number, (sketches, is_begun) in drawn {
    pieces = List.filled_by(sketches.size, piece => {
      (width, length, is_directional, day) = sketches[piece]
      Waiting {
        id: PieceId { sign: sign_id(number), piece },
        due: march(day),
        shape: shape(width, length, is_directional),
      }
    })

    jobs.push(job_of(pieces, is_begun))
  }

  jobs
}

// Both rolls are partly used. The first has `length` left, and the second is a short end.
fn stock_of(width: Side, length: Extent, end: (Side, Side)?) -> List<Roll> {
  var rolls: List<Roll> = [Roll { ..roll(width + 1, length + 5), used: 5 }]
  if end is some((across, along)) { rolls.push(Roll { ..roll(across, along + 9), used: 9 }) }
  rolls
}

data Patch { roll: Int, x: Int, y: Int, across: Int, along: Int }

// Tries every position and turn of every shape, on every roll. It shares no code with the estimate
// or the packer.
fn can_be_cut(rolls: [Roll], shapes: [Shape], taken: [Patch] = []) -> Bool {
  Shape { width, length, is_directional } = shapes.first() else return true
  for number, vinyl in rolls {
    for (across, along) in [(width, length), (length, width)].first_items(
      if is_directional { 1 } else { 2 }
    ) {
      for y in 0..vinyl.length - vinyl.used - along + 1 {
        for x in vinyl.margin..vinyl.width - vinyl.margin - across + 1 {
          is_taken = taken.any(
            it => it.roll == number
              and it.x < x + across
              and x < it.x + it.across
              and it.y < y + along
              and y < it.y + it.along
          )
          patch = Patch { roll: number, x, y, across, along }
          if not is_taken and can_be_cut(rolls, shapes[1..], taken + [patch]) { return true }
        }
      }
    }
  }

  false
}

fn holds(rolls: [Roll], pieces: [Waiting]) -> Bool {
  can_be_cut(rolls, pieces.map(it => it.shape).sorted_by(it => -it.width * it.length))
}

test "a batch that the estimate calls enough really holds the pieces" (
  first: Sketches,
  second: Sketches,
  width: Side,
  end: (Side, Side)?,
) {
  pieces = jobs_from([(first, false), (second, false)]).flat_map(it => copy it.pieces)
  for length in 1..=24 {
    rolls = stock_of(width, length, end)
    if covers(rolls, pieces) {
      expect holds(rolls, pieces)
      return
    }
  }

  // The last roll was long enough for a row each, so only a piece's width may be the trouble.
  expect pieces.any(it => not holds(stock_of(width, 24, none), [it]))
}

test "the new jobs that may be split all fit the batch at once" (
  drawn: Drawn,
  width: Side,
  length: Side,
  end: (Side, Side)?,
) {
  (jobs, rolls) = (jobs_from(drawn), stock_of(width, 2 * length, end))
  lots = lots_for(jobs, rolls)
  split = jobs.filter(it => not it.is_begun() and it.pieces.size > 1 and not lots.has(it.pieces))
  promised = split.flat_map(it => copy it.pieces)
  expect holds(rolls, promised)

  // They leave enough for the job that's begun, too. If the batch can't finish that, it still takes
  // whatever it can, a day at a time.
  [begun] = jobs.filter(it => it.is_begun()) else return
  for day in 1..=3 {
    taken = begun.pieces.filter(it => it.due <= march(day) and holds(rolls, [it]))
    if covers(rolls, taken) { expect holds(rolls, promised + taken) }
  }
}

// Each job's sign has to have the id that goes with its position.
fn state_with(jobs: [Job], rolls: [Roll]) -> State {
  orders = jobs.map(job => Order {
    pieces: job.pieces.map(it => red_piece(it.due, it.shape)),
    begun_on: job.begun_on,
  })

  shops.state_of(rolls, orders)
}

// Plans a layout on each roll in turn, as if it were the first. For every sign that the layout
// begins, the search has to find room for the rest in what's left of the batch.
fn expect_none_stranded(jobs: [Job], rolls: [Roll], max_length: Extent?) {
  state = state_with(jobs.map(it => Job { ..it, begun_on: none }), rolls)
  for number, loaded in rolls {
    gang = planning.plan(state, loaded, Terms { urgent_through: march(1), max_length }).gang
    var left = copy rolls
    left[number].used += gang.length
    for Job { pieces, .. } in jobs {
      rest = pieces.filter(piece => not gang.placements.any(placed => placed.id == piece.id))
      expect rest.size == pieces.size or holds(left, rest)
    }
  }
}

test "a layout leaves enough to finish every sign that it begins" (
  drawn: Drawn,
  width: Side,
  length: Side,
  end: (Side, Side)?,
  most: Side?,
) {
  expect_none_stranded(jobs_from(drawn), stock_of(width, 2 * length, end), most)
}

fn any_job(edit rng: random.Rng, sign: Str, is_begun: Bool) -> Job {
  pieces = List.filled_by(1 + rng.below(3), piece => Waiting {
    id: PieceId { sign, piece },
    due: march(1 + rng.below(3)),
    shape: shape(1 + rng.below(4), 1 + rng.below(4), rng.below(2) == 0),
  })

  job_of(pieces, is_begun)
}

// With this many signs, keeping one whole often strands another.
test "it does so in a crowded queue too" {
  var rng = random.new(1)
  for _ in 0..3000 {
    jobs = List.filled_by(8, number => any_job(edit rng, sign_id(number), is_begun: false))
    rolls = List.filled_by(1 + rng.below(3), _ => roll(2 + rng.below(5), 1 + rng.below(16)))
    expect_none_stranded(jobs, rolls, if rng.below(3) == 0 { 1 + rng.below(8) } else { none })
  }
}

// Returns what a layout on the first roll leaves of batch A, and of the first job.
fn after_claim(jobs: [Job], rolls: [Roll], terms: Terms) -> (List<Roll>, List<Waiting>) {
  gang = planning.plan(state_with(jobs, rolls), rolls[0], terms).gang
  var left = rolls.filter(it => it.batch == "A")
  left[0].used += gang.length
  (left, jobs[0].pieces.filter(piece => not gang.placements.any(placed => placed.id == piece.id)))
}

// If the first job could be finished with no other in the queue, the search has to find room for
// it.
fn expect_room_is_left(jobs: [Job], rolls: [Roll], terms: Terms) {
  (left_alone, rest_alone) = after_claim(jobs[..1], rolls, terms)
  (left, rest) = after_claim(jobs, rolls, terms)
  if covers(left_alone, rest_alone) { expect holds(left, rest) }
}

test "new signs that another batch could do leave room to finish a begun one" {
  var rng = random.new(1)
  for _ in 0..5000 {
    jobs = List.filled_by(6, number => any_job(edit rng, sign_id(number), is_begun: number == 0))
    rolls = List.filled_by(1 + rng.below(3), _ => roll(2 + rng.below(5), 1 + rng.below(10)))
      + [Roll { ..roll(4, 100), batch: "B" }]
    expect_room_is_left(jobs, rolls, Terms { urgent_through: march(1 + rng.below(3)) })
  }
}

// The begun sign may be too wide for the long roll, and every new one fits it.
test "so do those that another roll of the same batch could do" {
  var rng = random.new(1)
  for _ in 0..5000 {
    var jobs =
      List.filled_by(6, number => any_job(edit rng, sign_id(number), is_begun: number == 0))
    for edit piece in jobs[0].pieces { piece.shape.width += rng.below(4) }
    rolls = List.filled_by(1 + rng.below(3), _ => roll(4 + rng.below(4), 1 + rng.below(10)))
      + [roll(4, 100)]
    expect_room_is_left(jobs, rolls, Terms { urgent_through: march(1 + rng.below(3)) })
  }
}
