// Judges the hold in small drawn shops, by searching for room to finish the begun sign.
import random
import ./dates { march }
import ./ganging { Terms, Waiting }
import ./job { Job }
import ./planning
import ./search { holds }
import ./shops { sign_id }
import ./small_jobs { any_job, looks_enough, roll, state_with }
import ./vinyl { Roll }

// Returns what a layout on the first roll leaves of batch A, and of the first job.
fn after_claim(jobs: [Job], rolls: [Roll], terms: Terms) -> (List<Roll>, List<Waiting>) {
  gang = planning.plan(state_with(jobs, rolls), rolls[0], terms).gang
  var left = rolls.filter(it => it.batch == "A")
  left[0].used += gang.length
  (left, jobs[0].pieces.filter(piece => not gang.placements.any(placed => placed.id == piece.id)))
}

// If the first job could be finished with no other in the queue, the search has to find room for
// it.
fn expect_room_is_left(jobs: [Job], rolls: [Roll], terms: Terms) {
  (left_alone, rest_alone) = after_claim(jobs[..1], rolls, terms)
  (left, rest) = after_claim(jobs, rolls, terms)
  if looks_enough(left_alone, rest_alone) { expect holds(left, rest) }
}

test "new signs that another batch could do leave room to finish a begun one" {
  var rng = random.new(1)
  for _ in 0..5000 {
    jobs = List.filled_by(6, number => any_job(edit rng, sign_id(number), is_begun: number == 0))
    rolls = List.filled_by(1 + rng.below(3), _ => roll(2 + rng.below(5), 1 + rng.below(10)))
      + [Roll { ..roll(4, 100), batch: "B" }]
    expect_room_is_left(jobs, rolls, Terms { urgent_through: march(1 + rng.below(3)) })
  }
}

// The begun sign may be too wide for the long roll, and every new one fits it.
test "new signs that another roll of the same batch could do leave room to finish a begun one" {
  var rng = random.new(1)
  for _ in 0..5000 {
    var jobs =
      List.filled_by(6, number => any_job(edit rng, sign_id(number), is_begun: number == 0))
    for edit piece in jobs[0].pieces { piece.shape.width += rng.below(4) }
    rolls = List.filled_by(1 + rng.below(3), _ => roll(4 + rng.below(4), 1 + rng.below(10)))
      + [roll(4, 100)]
    expect_room_is_left(jobs, rolls, Terms { urgent_through: march(1 + rng.below(3)) })
  }
}
