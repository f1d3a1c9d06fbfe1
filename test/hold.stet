// Claims on the built server with full queues, whose usual layout would strand a begun sign.
import json { Json }
import random
import web
import ./awkward
import ./shop { Piece, Roll }

data Shown is Json { short_of_vinyl: List<Text> = [] }

// Begins a sign on a roll that has `spare` mm more than it needs, and enters signs of `sign_size`
// urgent pieces, which a long roll of `other_batch` could do. That's too narrow for the begun sign.
// They're withdrawn once a claim has been judged.
fn claim_with_hold(
  api: web.Client,
  color: Str,
  spare: Int,
  sign_size: Int,
  sizes: [(Int, Int)],
  other_batch: Str = "Z",
) {
  shop.enter_roll(api, Roll { id: color, color, length_mm: 1 + 5000 + spare })
  first = Piece { color, due: "1000-01-01", width_mm: 1200, length_mm: 1, directional: true }
  begun = shop.enter_sign(api, [first, Piece { ..first, due: "9000-01-01", length_mm: 5000 }])
  _ = shop.cut(api, color)

  full = Roll {
    id: "{color}-full",
    color,
    batch: other_batch,
    width_mm: 1219,
    length_mm: 1_000_000,
  }

  shop.enter_roll(api, full)
  signs = shop.enter_signs(api, awkward.pieces_in_order(color, sizes), sign_size)

  shown = shop.preview(api, color)
  layout = shop.cut(api, color)
  Console.print("{color}: {layout.length_mm} of {spare} mm")
  if layout.placements != shown.placements { panic("the claim didn't get what was shown") }
  if not api.get_json<Shown>("/signs/{begun}").short_of_vinyl.is_empty() {
    panic("the begun sign is stranded")
  }

  if layout.length_mm > spare { panic("no new sign got the spare vinyl") }
  shop.withdraw(api, signs + [begun])
}

fn main() {
  server = shop.start()
  api = shop.log_in()
  var rng = random.new(1)
  for number in 0..4 {
    sizes = awkward.any_queue(edit rng)
    claim_with_hold(api, "awkward-{number}", 2500, 200, sizes.first_items(shop.most_pieces - 2))
  }

  mixed = List.filled_by(shop.most_pieces - 2, _ => (10 + rng.below(300), 10 + rng.below(300)))
  claim_with_hold(api, "large-signs", 20_000, 200, mixed)

  // Every sign is weighed against each of these batches, and only the last is enough.
  for number in 0..shop.most_rolls - 12 {
    roll = Roll { id: "R{number}", color: "small-signs", batch: "B{number}", length_mm: 300 }
    shop.enter_roll(api, roll)
  }

  claim_with_hold(api, "small-signs", 15_000, 10, mixed)

  // Every piece is weighed against each of these ends of the loaded batch, and few fit any.
  for number in 0..shop.most_rolls - 12 {
    shop.retire(api, "R{number}")
    end = Roll { id: "end{number}", color: "one-batch", width_mm: 620, length_mm: 1 + number % 20 }
    if number >= 2 { shop.enter_roll(api, end) }
  }

  claim_with_hold(api, "one-batch", 15_000, 200, mixed, other_batch: "A")

  shop.stop(server)
}
