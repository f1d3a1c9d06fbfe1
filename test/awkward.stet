// Queues that are slow to pack, as their pieces' widths and lengths. This isn't a script itself.
import random
import ./shop { Piece }

// Returns directional pieces of these sizes. All are urgent, and the first 1,000 are each due
// before the next, so they're packed in this order.
pub fn pieces_in_order(color: Str, sizes: [(Int, Int)]) -> List<Piece> {
  List.filled_by(sizes.size, i => Piece {
    color,
    due: "{1000 + min(i, 1000)}-01-01",
    width_mm: sizes[i].0,
    length_mm: sizes[i].1,
    directional: true,
  })
}

// These make two flights of steps that face each other, with a gap between every pair of steps.
pub fn facing_steps() -> List<(Int, Int)> {
  var sizes: List<(Int, Int)> = [(600, 3000), (200, 1)]
  for step in 0..400 { sizes.push((1, 2 + step)) }
  for step in 0..400 { sizes.push((601 + step, 1)) }
  sizes
}

// Draws strips that grow or shrink by a millimeter each.
fn any_flight(
  edit rng: random.Rng,
  count: Int,
  shortest: Int,
  lies_along: Bool,
) -> List<(Int, Int)> {
  grows = rng.below(2) == 0
  List.filled_by(count, step => {
    size = shortest + if grows { step } else { count - step }
    if lies_along { (1, size) } else { (size, 1) }
  })
}

// Draws a full queue. Two flights break the layout up, and 94 more signs are tried in its gaps.
// Their squares are placed last, so on a short roll each is nearly placed and then given up.
pub fn any_queue(edit rng: random.Rng) -> List<(Int, Int)> {
  var sizes: List<(Int, Int)> = if rng.below(2) == 0 { [(600, 1900)] } else { [] }
  for lies_along in [true, false] {
    (count, shortest) = (200 + rng.below(290), 1 + 600 * rng.below(2))
    sizes.append(any_flight(edit rng, count, shortest, lies_along))
  }

  sizes.grow_to(sizes.size.round_up(200), (5000, 5000))  // These fit nowhere.
  lies_along = rng.below(2) == 0
  crowd = any_flight(edit rng, 170, 301, lies_along) + List.filled(30, (300, 300))
  for _ in 0..94 { sizes.extend(crowd) }
  sizes.push((1, 1))  // So there's always some work.
  sizes
}
