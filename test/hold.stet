// Claims on the built server with full queues, whose usual layout would strand a begun sign.
import exec
import json { Json }
import random
import web
import ./run { Layout, Piece, Placement, Roll, Saved, Sign }

data Shown is Json { short_of_vinyl: List<Text> = [] }
data Preview is Json { placements: List<Placement> }

fn enter_roll(
  api: web.Client,
  id: Str,
  color: Str,
  batch: Str,
  length_mm: Int,
  width_mm: Int = 1220,
) {
  _ = api.post_json<Saved>("/rolls", json.encode(Roll { id, color, batch, width_mm, length_mm }))
}

fn enter_sign(api: web.Client, pieces: [Piece]) -> Text {
  api.post_json<Saved>("/signs", json.encode(Sign { title: "Cafe", pieces })).id
}

fn cut(api: web.Client, roll: Str) -> Layout {
  layout = api.post_json<Layout>("/layouts", json.object().put("roll", roll).finish())
  _ = api.post_json<Saved>("/layouts/{layout.id}/finish", `{}`)
  layout
}

// Begins a sign on a roll that has `spare` mm more than it needs, and enters signs of `sign_size`
// urgent pieces, which a long roll of `other_batch` could do. That's too narrow for the begun sign.
// They're withdrawn once a claim has been judged.
fn claim_with_hold(
  api: web.Client,
  color: Str,
  spare: Int,
  sign_size: Int,
  sizes: [(Int, Int)],
  other_batch: Str = "Z",
) {
  enter_roll(api, color, color, "A", 1 + 5000 + spare)
  first = Piece { color, due: "1000-01-01", width_mm: 1200, length_mm: 1, directional: true }
  begun = enter_sign(api, [first, Piece { ..first, due: "9000-01-01", length_mm: 5000 }])
  _ = cut(api, color)

  enter_roll(api, "{color}-full", color, other_batch, 1_000_000, width_mm: 1219)
  pieces = List.filled_by(sizes.size, i => Piece {
    ..first,
    due: "{1000 + min(i, 1000)}-01-01",
    width_mm: sizes[i].0,
    length_mm: sizes[i].1,
  })

  var signs = List<Text>()
  for part in pieces.chunks(sign_size) { signs.push(enter_sign(api, part)) }

  shown_at = Clock.monotonic()
  shown = api.get_json<Preview>("/rolls/{color}/preview")
  Console.print("{color}: previewed in {Clock.monotonic() - shown_at}")

  began = Clock.monotonic()
  layout = cut(api, color)
  Console.print("{color}: {layout.length_mm} of {spare} mm in {Clock.monotonic() - began}")
  if layout.placements != shown.placements { panic("the claim didn't get what was shown") }
  if not api.get_json<Shown>("/signs/{begun}").short_of_vinyl.is_empty() {
    panic("the begun sign is stranded")
  }

  if layout.length_mm > spare { panic("no new sign got the spare vinyl") }
  for id in signs + [begun] {
    _ = api.request("/signs/{id}", web.Request { method: "DELETE" })
  }
}

fn main() {
  server = run.start()
  api = run.log_in()
  var rng = random.new(1)
  for number in 0..4 {
    sizes = run.any_awkward_queue(edit rng)
    claim_with_hold(api, "awkward-{number}", 2500, 200, sizes.first_items(run.most_pieces - 2))
  }

  mixed = List.filled_by(run.most_pieces - 2, _ => (10 + rng.below(300), 10 + rng.below(300)))
  claim_with_hold(api, "large-signs", 20_000, 200, mixed)

  // Every sign is weighed against each of these batches, and only the last is enough.
  for number in 0..run.most_rolls - 12 {
    enter_roll(api, "R{number}", "small-signs", "B{number}", 300)
  }

  claim_with_hold(api, "small-signs", 15_000, 10, mixed)

  // Every piece is weighed against each of these ends of the loaded batch, and few fit any.
  for number in 0..run.most_rolls - 12 {
    _ = api.post_json<Saved>("/rolls/R{number}/retire", `{}`)
    if number >= 2 {
      enter_roll(api, "end{number}", "one-batch", "A", 1 + number % 20, width_mm: 620)
    }
  }

  claim_with_hold(api, "one-batch", 15_000, 200, mixed, other_batch: "A")

  if exec.stop(server, :term, 10s) is not :exited(0) { panic("the server didn't stop cleanly") }
}
