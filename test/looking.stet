// Previews, and reads the board, on the built server with the queue and the stock both full.
import json { Json }
import random
import tasks
import web
import ./shop { Piece, Roll }

data Tally is Json { color: Text, waiting: Int, short_signs: Int }
data Board is Json { colors: List<Tally>, next: Text? }
data Choice is Json { roll: Text, code: Text }
data Ranking is Json { rolls: List<Choice>, untried: Int }

fn timed_get<T: Json + Owned + Copy>(api: web.Client, path: Url) -> T {
  shop.timed(Str(path).first_bytes(40), () => api.get_json<T>(path))
}

// Every piece has a long color of its own.
fn page_through_colors(api: web.Client) {
  colors = List.filled_by(shop.most_pieces, i => "x".repeat(195) + i.zero_pad(5))
  pieces = colors.map(color => Piece { color, due: "2020-01-01", width_mm: 1, length_mm: 1 })
  signs = shop.enter_signs(api, pieces, 200)

  first = timed_get<Board>(api, "/board?limit=200")
  second = timed_get<Board>(api, "/board?limit=200&from={first.next else panic("there's no more")}")
  if (first.colors + second.colors).map(it => copy it.color) != colors[..400] {
    panic("the pages are wrong")
  }

  shop.withdraw(api, signs)
}

// Each roll is a batch of its own, and only the last 16 are long enough for any piece.
fn fill_shop(api: web.Client) {
  for number in 0..shop.most_rolls - 1 {
    length_mm = if number < shop.most_rolls - 17 { 9 } else { 500_000 + number }
    shop.enter_roll(api, Roll { id: "R{number}", color: "red", batch: "B{number}", length_mm })
  }

  shop.enter_roll(api, Roll { id: "blue", color: "blue", length_mm: 9 })
  var rng = random.new(1)
  pieces = List.filled_by(shop.most_pieces - 1, _ => Piece {
    color: "red",
    due: "2020-01-01",
    width_mm: 10 + rng.below(300),
    length_mm: 10 + rng.below(300),
  })

  _ = shop.enter_signs(api, pieces, 10)
  _ = shop.enter_sign(api, [Piece { color: "blue", due: "2999-01-01", width_mm: 1, length_mm: 1 }])
}

fn main() {
  server = shop.start()
  api = shop.log_in()
  page_through_colors(api)
  fill_shop(api)

  red = timed_get<Board>(api, "/board").colors[0]
  if red.waiting != shop.most_pieces - 1 or red.short_signs != 0 { panic("the board is wrong") }

  // The list takes about a second, and the claim is sent soon after it.
  ((ranking, listed_at), claimed_at) = tasks.all(
    () => (timed_get<Ranking>(api, "/board/rolls?color=red"), Clock.monotonic()),
    () => {
      _ = tasks.sleep(50ms)
      _ = shop.claim_on(api, "blue")
      Clock.monotonic()
    },
  )
  if claimed_at >= listed_at { panic("the claim waited for the list") }
  if ranking.rolls.size != 16 or ranking.untried != shop.most_rolls - 17 {
    panic("the wrong rolls were tried")
  }

  Choice { roll, code } = ranking.rolls[0]
  shown = shop.preview(api, roll)
  if shown.code != code or shown.left_out_count < 1900 { panic("the preview is wrong") }
  if shop.claim_on(api, roll, code).placements != shown.placements {
    panic("the claim didn't get what was shown")
  }

  shop.stop(server)
}
