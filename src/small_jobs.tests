// Makes jobs and rolls, and draws some that are small enough for an exhaustive search.
import random
import ./dates { march }
import ./estimate { Need, Supply }
import ./ganging { PieceId, Waiting }
import ./job { Job }
import ./sheet { Shape }
import ./shops { Order, red_piece, sign_id }
import ./state { State }
import ./vinyl { Extent, Roll }

pub fn looks_enough(rolls: [Roll], pieces: [Waiting]) -> Bool {
  Need(pieces).is_met_by(Supply(rolls))
}

// `width` is between its margins.
pub fn roll(width: Extent, length: Extent) -> Roll {
  Roll { color: "red", batch: "A", width: width + 20, margin: 10, length }
}

pub fn shape(width: Extent, length: Extent, is_directional: Bool = true) -> Shape {
  Shape { width, length, is_directional }
}

pub fn job_of(pieces: [Waiting], is_begun: Bool) -> Job {
  Job { pieces, begun_on: if is_begun { some("A") } else { none } }
}

// Each job's sign has to have the id that goes with its position.
pub fn state_with(jobs: [Job], rolls: [Roll]) -> State {
  orders = jobs.map(job => Order {
    pieces: job.pieces.map(it => red_piece(it.due, it.shape)),
    begun_on: job.begun_on,
  })

  shops.state_of(rolls, orders)
}

pub type Side = Int where 1 <= it <= 4
pub type Day = Int where 1 <= it <= 3
pub type Sketches = List<(Side, Side, Bool, Day)> where 1 <= it.size <= 3
pub type Drawn = List<(Sketches, Bool)> where 1 <= it.size <= 3

pub fn jobs_from(drawn: Drawn) -> List<Job> {
  var jobs = List<Job>()
  for number, (sketches, is_begun) in drawn {
    pieces = List.filled_by(sketches.size, piece => {
      (width, length, is_directional, day) = sketches[piece]
      Waiting {
        id: PieceId { sign: sign_id(number), piece },
        due: march(day),
        shape: shape(width, length, is_directional),
      }
    })

    jobs.push(job_of(pieces, is_begun))
  }

  jobs
}

// Both rolls are partly used. The first has `length` left, and the second is a short end.
pub fn stock_of(width: Side, length: Extent, end: (Side, Side)?) -> List<Roll> {
  var rolls: List<Roll> = [Roll { ..roll(width + 1, length + 5), used: 5 }]
  if end is some((across, along)) { rolls.push(Roll { ..roll(across, along + 9), used: 9 }) }
  rolls
}

pub fn any_job(edit rng: random.Rng, sign: Str, is_begun: Bool) -> Job {
  pieces = List.filled_by(1 + rng.below(3), piece => Waiting {
    id: PieceId { sign, piece },
    due: march(1 + rng.below(3)),
    shape: shape(1 + rng.below(4), 1 + rng.below(4), rng.below(2) == 0),
  })

  job_of(pieces, is_begun)
}
