// Keeps a sign from being begun on a dye batch that can't finish it. Once one piece is cut, the
// rest of its color has to come from the same batch.
import ./ganging { Lot, PieceId, Placement, Waiting, times_in, times_offered }
import ./job { Job }
import ./sheet { Shape }
import ./vinyl { Distance, Roll }

pub spec fn is_in(jobs: [Job], piece: Waiting) -> Bool {
  any job in jobs { job.pieces.has(piece) }
}

pub spec fn times_wanted(jobs: [Job], id: PieceId) -> Int {
  jobs.sum(job => times_in(job.pieces, id))
}

pub spec fn is_whole_new_job(jobs: [Job], lot: Lot) -> Bool {
  any job in jobs { not job.is_begun() and job.pieces == lot }
}

pub spec fn is_offered(job: Job, lots: [Lot]) -> Bool {
  (not job.is_begun() and lots.has(job.pieces))
    or every piece in job.pieces { is_alone_in(lots, piece) }
}

pub spec fn is_alone_in(lots: [Lot], piece: Waiting) -> Bool {
  any lot in lots { lot.size == 1 and lot[0] == piece }
}

pub spec fn are_new(signs: Set<Text>, jobs: [Job]) -> Bool {
  every id: Text {
    not signs.has(id) or any job in jobs { not job.is_begun() and job.sign() == id }
  }
}

// Returns the lots to offer a roll, whose batch has `rolls` in stock. Vinyl is set aside for the
// jobs that are begun, and then for the others, earliest first. A new job that it doesn't stretch
// to, or whose sign is `at_risk`, is one lot, so it's cut whole or not at all. Any other job may be
// cut a piece at a time.
pub fn lots_for(jobs: [Job], rolls: [Roll], at_risk: Set<Text> = Set()) -> List<Lot> {
  // Each of the jobs' pieces is offered once, and nothing else is.
  claim every lot in result {
    every piece in lot { is_in(jobs, piece) }
  }

  claim every id: PieceId { times_offered(result, id) == times_wanted(jobs, id) }

  // Pieces are kept together only as the whole of a job that isn't begun.
  claim every lot in result { lot.size == 1 or is_whole_new_job(jobs, lot) }
  claim every job in jobs { is_offered(job, result) }

  var supply = Supply(rolls), lots = List<Lot>()
  in_turn = jobs.sorted_by(it => (not it.is_begun(), it.due()))
  for at, job in in_turn {
    invariant every i in 0..at { is_offered(in_turn[i], lots) }

    invariant every id: PieceId { times_offered(lots, id) == times_wanted(in_turn[..at], id) }

    if job.is_begun() {
      // It takes what it can, even if the batch can't finish it.
      _ = supply.set_aside_what_fits(job.pieces)
      lots.append(one_by_one(job.pieces))
    } else if supply.set_aside(job.pieces) and not at_risk.has(job.sign()) {
      lots.append(one_by_one(job.pieces))
    } else {
      lots.push(job.pieces)
    }
  }

  lots
}

fn one_by_one(pieces: [Waiting]) -> List<Lot> {
  claim result.size == pieces.size and every i, piece in pieces { result[i] == [piece] }
  claim every id: PieceId { times_offered(result, id) == times_in(pieces, id) }

  var lots = List<Lot>()
  for piece in pieces { lots.push([piece]) }
  lots
}

// One color's rolls, by batch.
pub type Stock { batches: Map<Text, Supply> }

pub fn Stock.new(rolls: [Roll]) -> Stock {
  var batches = Map<Text, Supply>()
  for batch, its_rolls in rolls.group_by(roll => copy roll.batch) {
    batches[batch] = Supply(its_rolls)
  }

  Stock { batches }
}

// Whether a batch that a job may use looks enough for it, if nothing else is cut from it.
pub fn Stock.covers(self, job: Job) -> Bool {
  shapes = in_cutting_order(job.pieces)
  var scratch = List<Strip>()
  if job.begun_on is some(batch) {
    return @batches.get(batch) is some(supply) and supply.takes_all(shapes, edit scratch)
  }

  @batches.any((_, supply) => supply.takes_all(shapes, edit scratch))
}

// Returns the signs that a layout on one roll could strand, since their jobs need more than the
// batch's `other_rolls`.
pub fn signs_it_could_strand(jobs: [Job], other_rolls: [Roll]) -> Set<Text> {
  others = Supply(other_rolls)
  var signs = Set<Text>()
  for job in jobs {
    if not others.covers(job.pieces) { _ = signs.add(job.sign()) }
  }

  signs
}

// Returns those of them that these placements do strand: they begin the job, and what's `left` of
// their roll doesn't look enough for the rest, even with the other rolls.
pub fn signs_stranded_by(
  placements: [Placement],
  jobs: [Job],
  left: Roll,
  other_rolls: [Roll],
) -> Set<Text> {
  placed = Set.of(placements.map(it => it.id))
  stock = Supply(other_rolls + [left])
  short = jobs.filter(job => {
    not job.is_begun()
      and job.pieces.any(piece => placed.has(piece.id))
      and not stock.covers(job.pieces.filter(piece => not placed.has(piece.id)))
  })

  signs_it_could_strand(short, other_rolls)
}

// Returns the begun signs that are short once these placements are cut, and `rolls` are left. Those
// that the placements begin count like any other.
pub fn signs_left_short(placements: [Placement], jobs: [Job], rolls: [Roll]) -> Set<Text> {
  claim result.is_empty() or any job in jobs { job.is_begun() or job.pieces.size > 1 }

  placed = Set.of(placements.map(it => it.id))
  var begun = List<Lot>()
  for job in jobs {
    invariant begun.is_empty() or any own in jobs { own.is_begun() or own.pieces.size > 1 }

    if not job.is_begun() and not job.pieces.any(piece => placed.has(piece.id)) { continue }
    rest = job.pieces.filter(piece => not placed.has(piece.id))
    if not rest.is_empty() { begun.push(rest) }
  }

  var supply = Supply(rolls), short = Set<Text>()
  for rest in begun.sorted_by(it => (ganging.earliest_due(it), it[0].id.sign[..])) {
    if not supply.set_aside_what_fits(rest) { _ = short.add(rest[0].id.sign) }
  }

  short
}

// Returns how much of a roll the placed pieces look to take by themselves.
pub fn length_in_rows(placements: [Placement], jobs: [Job], roll: Roll) -> Distance {
  placed = Set.of(placements.map(it => it.id))
  var supply = Supply([roll])
  _ = supply.set_aside_what_fits(jobs.flat_map(job => job.pieces.filter(it => placed.has(it.id))))
  roll.remaining() - supply.strips[0].length_left
}

// Returns what a batch's rolls can give after its begun signs.
pub fn spare(rolls: [Roll], begun: [Job]) -> Supply {
  var supply = Supply(rolls)
  for job in begun.sorted_by(it => it.due()) { _ = supply.set_aside_what_fits(job.pieces) }

  supply
}

// Returns the signs that aren't begun, and that one of these supplies looks enough for.
pub fn new_signs_covered(jobs: [Job], supplies: [Supply]) -> Set<Text> {
  claim are_new(result, jobs)
  claim result.is_empty() or not supplies.is_empty()

  var signs = Set<Text>(), scratch = List<Strip>()
  for job in jobs {
    if job.is_begun() { continue }
    shapes = in_cutting_order(job.pieces)
    is_covered = supplies.any(supply => supply.takes_all(shapes, edit scratch))
    if is_covered { _ = signs.add(job.sign()) }
  }

  signs
}

// An estimate of what some rolls can still give. It lays shapes in plain rows, which is quick, and
// seldom takes less vinyl than the real packing does. `rival` is the same rolls in another order.
// Both are filled until only one has room for a sign, and then that one is kept.
pub type Supply { strips: List<Strip>, rival: List<Strip>? }

// A roll between its margins, with the last row that was begun on it.
data Strip { width: Int, length_left: Int, row_length: Int = 0, row_width_left: Int = 0 }

// A second order doubles the estimate's time, and on a larger batch that's most of a claim's.
const most_rolls_tried_twice = 100

// Narrow rolls are used first, to keep the wide ones for shapes that need them. Within a width,
// some signs fit only with the shortest roll first, and some only with the longest.
fn Supply.new(rolls: [Roll]) -> Supply {
  strips =
    rolls.map(roll => Strip { width: roll.width - 2 * roll.margin, length_left: roll.remaining() })
  shortest_first = strips.sorted_by(strip => (strip.width, strip.length_left))
  longest_first = strips.sorted_by(strip => (strip.width, -strip.length_left))
  has_rival = rolls.size <= most_rolls_tried_twice and longest_first != shortest_first
  Supply { strips: shortest_first, rival: if has_rival { some(longest_first) } else { none } }
}

pub fn Supply.covers(self, pieces: [Waiting]) -> Bool {
  var scratch = List<Strip>()
  @takes_all(in_cutting_order(pieces), edit scratch)
}

// `covers`, for shapes in cutting order. There may be millions of pairs of a sign and a batch, so
// nothing is sorted or allocated for each.
fn Supply.takes_all(self, shapes: [Shape], edit scratch: List<Strip>) -> Bool {
  has_room(@strips, shapes, edit scratch)
    or (@rival is some(rival) and has_room(rival, shapes, edit scratch))
}

fn has_room(strips: [Strip], shapes: [Shape], edit scratch: List<Strip>) -> Bool {
  scratch.clear()
  scratch.extend(strips)
  shapes.all(shape => add_to_some_strip(edit scratch, shape))
}

// Sets vinyl aside for all of the pieces, or returns false and sets none aside.
fn Supply.set_aside(edit self, pieces: [Waiting]) -> Bool {
  var trial = copy self
  if not trial.set_aside_what_fits(pieces) { return false }
  self = trial
  true
}

// Returns whether they all fit.
fn Supply.set_aside_what_fits(edit self, pieces: [Waiting]) -> Bool {
  shapes = in_cutting_order(pieces)
  do_all_fit = add_what_fits(edit @strips, shapes)
  var rival = @rival.take() else return do_all_fit
  do_all_fit_rival = add_what_fits(edit rival, shapes)
  if do_all_fit_rival == do_all_fit { @rival = rival } else if do_all_fit_rival { @strips = rival }

  do_all_fit or do_all_fit_rival
}

fn add_what_fits(edit strips: [Strip], shapes: [Shape]) -> Bool {
  var do_all_fit = true
  for shape in shapes {
    if not add_to_some_strip(edit strips, shape) { do_all_fit = false }
  }

  do_all_fit
}

// They go by date, since an urgent piece doesn't wait to share a row with a longer, later one.
fn in_cutting_order(pieces: [Waiting]) -> List<Shape> {
  pieces.sorted_by(it => (it.due, -it.shape.ways_to_lie()[0].1)).map(it => it.shape)
}

fn add_to_some_strip(edit strips: [Strip], shape: Shape) -> Bool {
  ways = shape.ways_to_lie()
  (least_across, least_along) = (ways[1].0, ways[0].1)
  for edit strip in strips {
    // This only saves time, since a batch may have hundreds of ends that are too small.
    if least_across > strip.width or least_along > max(strip.length_left, strip.row_length) {
      continue
    }

    for (across, along) in ways {
      if across <= strip.row_width_left and along <= strip.row_length {
        strip.row_width_left -= across
        return true
      }
    }

    for (across, along) in ways {
      if across <= strip.width and along <= strip.length_left {
        strip.length_left -= along
        strip.row_length = along
        strip.row_width_left = strip.width - across
        return true
      }
    }
  }

  false
}
