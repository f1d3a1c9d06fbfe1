// Estimates whether some rolls are enough for some pieces. It lays them in plain rows, which is
// quick, and seldom takes less vinyl than the real packing does.
import ./ganging { Waiting }
import ./job { Job }
import ./sheet { Shape }
import ./vinyl { Distance, Roll }

// What some rolls of one batch can still give. Some signs fit only if the rolls are used in one
// order and some only in another, so it may keep the same rolls in a second order too.
pub type Supply { first_order: List<Strip>, second_order: List<Strip>? = none }

// A roll between its margins, with the last row that was begun on it.
data Strip { width: Int, length_left: Int, row_length: Int = 0, row_width_left: Int = 0 }

fn Strip.new(roll: Roll) -> Strip {
  Strip { width: roll.width - 2 * roll.margin, length_left: roll.remaining() }
}

// A second order doubles the estimate's time, and on a larger batch that's most of a claim's.
const most_rolls_tried_twice = 100

// Narrow rolls are used first, to keep the wide ones for shapes that need them. Within a width, the
// first order starts with the shortest roll, and the second with the longest.
pub fn Supply.new(rolls: [Roll]) -> Supply {
  strips = rolls.map(roll => Strip(roll))
  first_order = strips.sorted_by(it => (it.width, it.length_left))
  if rolls.size > most_rolls_tried_twice { return Supply { first_order } }

  second_order = strips.sorted_by(it => (it.width, -it.length_left))
  if second_order == first_order {
    Supply { first_order }
  } else {
    Supply { first_order, second_order }
  }
}

// Sets vinyl aside for all of the pieces, or returns false and sets none aside.
pub fn Supply.set_aside(edit self, pieces: [Waiting]) -> Bool {
  var trial = copy self
  if not trial.set_aside_what_fits(pieces) { return false }
  self = trial
  true
}

// Returns whether they all fit, in either order of the rolls.
fn Supply.set_aside_what_fits(edit self, pieces: [Waiting]) -> Bool {
  shapes = in_cutting_order(pieces)
  fits_first = add_what_fits(edit @first_order, shapes)
  edit second_order = @second_order else return fits_first
  fits_second = add_what_fits(edit second_order, shapes)

  // These pieces may now depend on one order, and then later ones have to keep to it.
  match (fits_first, fits_second) {
    (true, false) => @second_order = none
    (false, true) => self = Supply { first_order: second_order }
    (true, true) | (false, false) => {}
  }

  fits_first or fits_second
}

// The begun jobs in the order that they were served, the signs that the vinyl didn't stretch to,
// and what's left for new jobs.
pub data Served { jobs: List<Job>, short: Set<Text>, spare: Supply }

// Shares a batch's rolls among its begun jobs, earliest first, and then in the order that their
// signs were entered. A job takes what it can, even if the batch can't finish it.
pub fn serve_begun(rolls: [Roll], take jobs: List<Job>) -> Served {
  jobs.sort_by(job => (job.due(), job.sign()))
  var spare = Supply(rolls), short = Set<Text>()
  for job in jobs {
    if not spare.set_aside_what_fits(job.pieces) { _ = short.add(job.sign()) }
  }

  Served { jobs, short, spare }
}

// Some pieces, ready to be tried against one supply after another. There may be millions of pairs
// of a sign and a batch, so nothing is sorted or allocated for each.
pub type Need { shapes: List<Shape>, scratch: List<Strip> = [] }

pub fn Need.new(pieces: [Waiting]) -> Need { Need { shapes: in_cutting_order(pieces) } }

// Whether a supply looks enough for all of the pieces. It sets nothing aside.
pub fn Need.is_met_by(edit self, supply: Supply) -> Bool {
  @try_order(supply.first_order) or (supply.second_order is some(strips) and @try_order(strips))
}

fn Need.try_order(edit self, strips: [Strip]) -> Bool {
  @scratch.clear()
  @scratch.extend(strips)
  @shapes.all(shape => add_to_some_strip(edit @scratch, shape))
}

// One color's rolls, by batch.
pub type Stock { batches: Map<Text, Supply> }

pub fn Stock.new(rolls: [Roll]) -> Stock {
  var batches = Map<Text, Supply>()
  for batch, its_rolls in rolls.group_by(roll => copy roll.batch) {
    batches[batch] = Supply(its_rolls)
  }

  Stock { batches }
}

// Whether no batch that a job may use looks enough for it, even if nothing else is cut.
pub fn Stock.is_short_for(self, job: Job) -> Bool {
  var need = Need(job.pieces)
  if job.begun_on is some(batch) {
    return not (@batches.get(batch) is some(supply) and need.is_met_by(supply))
  }

  not @batches.any((_, supply) => need.is_met_by(supply))
}

// Returns how much of a roll these pieces look to take.
pub fn length_in_rows(pieces: [Waiting], roll: Roll) -> Distance {
  var strips = [Strip(roll)]
  _ = add_what_fits(edit strips, in_cutting_order(pieces))
  roll.remaining() - strips[0].length_left
}

// They go by date, since an urgent piece doesn't wait to share a row with a longer, later one.
fn in_cutting_order(pieces: [Waiting]) -> List<Shape> {
  pieces.sorted_by(it => (it.due, -it.shape.ways_to_lie()[0].1)).map(it => it.shape)
}

// Returns whether they all fit.
fn add_what_fits(edit strips: [Strip], shapes: [Shape]) -> Bool {
  var do_all_fit = true
  for shape in shapes {
    if not add_to_some_strip(edit strips, shape) { do_all_fit = false }
  }

  do_all_fit
}

fn add_to_some_strip(edit strips: [Strip], shape: Shape) -> Bool {
  ways = shape.ways_to_lie()
  (least_across, least_along) = (ways[1].0, ways[0].1)
  for edit strip in strips {
    // This only saves time, since a batch may have hundreds of ends that are too small.
    if least_across > strip.width or least_along > max(strip.length_left, strip.row_length) {
      continue
    }

    for (across, along) in ways {
      if across <= strip.row_width_left and along <= strip.row_length {
        strip.row_width_left -= across
        return true
      }
    }

    for (across, along) in ways {
      if across <= strip.width and along <= strip.length_left {
        strip.length_left -= along
        strip.row_length = along
        strip.row_width_left = strip.width - across
        return true
      }
    }
  }

  false
}
