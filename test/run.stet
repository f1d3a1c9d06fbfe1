// Runs the built server at the largest sizes that it allows, and kills it to see what's on the
// disk.
import exec
import json { Json }
import random
import web
import ./awkward
import ./shop { Layout, Piece, Roll, Saved, Sign, most_pieces, most_rolls }

data Signs is Json { signs: List<Saved> }
data Stock is Json { rolls: List<Roll> }

const longest_mm = 1_000_000

// Fills the queue with the largest signs, and returns their ids. The first few are urgent.
fn fill_queue(api: web.Client) -> List<Text> {
  var rng = random.new(1), ids = List<Text>()
  for number in 0..most_pieces / 200 {
    pieces = List.filled_by(200, _ => Piece {
      label: "x".repeat(200),
      color: "red",
      due: if number < 8 { "2020-01-01" } else { "2999-01-01" },
      width_mm: 10 + rng.below(300),
      length_mm: 10 + rng.below(300),
    })

    ids.push(shop.enter_sign(api, pieces))
  }

  ids
}

// Enters a largest sign, makes each of its pieces as large as one may be, and returns its id.
fn enter_and_resize(api: web.Client) -> Text {
  piece = Piece {
    label: "x".repeat(200),
    color: "red",
    due: "2999-01-01",
    width_mm: 1,
    length_mm: 1,
  }

  sign = shop.enter_sign(api, List.filled(200, piece))
  shop.timed("200 corrections", () => {
    for number in 0..200 {
      body =
        json.object().put("piece", number).put("width_mm", longest_mm).put("length_mm", longest_mm)
      _ = api.post_json<Saved>("/signs/{sign}/resize", body.finish())
    }
  })

  sign
}

// Cuts a layout, which mustn't waste much of its vinyl.
fn cut_with_little_waste(api: web.Client, roll: Str) -> Layout {
  layout = shop.cut(api, roll)
  percent =
    100 * layout.placements.sum(it => it.width_mm * it.length_mm) / (1200 * layout.length_mm)
  Console.print("{roll}: {layout.placements.size} pieces, {percent}% used")
  if percent < 85 { panic("the layout wastes too much") }
  layout
}

// Enters pieces of these widths and lengths, 200 to a sign, in a color of their own. A claim has to
// get a layout, and then they're all cleared away.
fn claim_awkward(api: web.Client, name: Str, roll_length: Int, sizes: [(Int, Int)]) {
  shop.enter_roll(api, Roll { id: name, color: name, length_mm: roll_length })
  signs = shop.enter_signs(api, awkward.pieces_in_order(name, sizes), 200)
  layout = shop.cut(api, name)
  Console.print("{name}: {layout.placements.size} pieces")

  shop.withdraw(api, signs)
  shop.retire(api, name)
}

fn main() {
  var server = shop.start()
  api = shop.log_in()

  claim_awkward(api, "steps", 50_000, awkward.facing_steps())
  var rng = random.new(1)
  for number in 0..48 {
    claim_awkward(
      api,
      "drawn-{number}",
      [2500, 3500, 1_000_000][number % 3],
      awkward.any_queue(edit rng),
    )
  }

  for number in 0..most_rolls {
    length_mm = if number == 0 { 1_000_000 } else { 500 }
    shop.enter_roll(api, Roll { id: "R{number}", color: "red", length_mm })
  }

  signs = fill_queue(api)
  layouts = [cut_with_little_waste(api, "R0"), cut_with_little_waste(api, "R0")]
  if layouts[0].placements.size != 1000 { panic("the first layout isn't full") }

  resized = enter_and_resize(api)

  _ = exec.stop(server, :kill, 0s)
  server = shop.start()
  remaining = api.get_json<Roll>("/rolls/R0").remaining_mm
  if remaining != 1_000_000 - layouts.sum(it => it.length_mm) {
    panic("the roll's length is wrong")
  }

  if api.get_json<Stock>("/rolls").rolls.size != most_rolls { panic("a roll is lost") }
  for id in signs { _ = api.get_json<Saved>("/signs/{id}") }
  if api.get_json<Sign>("/signs/{resized}").pieces.any(it => it.length_mm != longest_mm) {
    panic("a correction is lost")
  }

  if api.get_json<Signs>("/signs?status=released").signs.size != 8 {
    panic("the urgent signs aren't released")
  }

  shop.stop(server)
}
