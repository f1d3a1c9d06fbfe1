// Previews, and reads the board, on the built server with the queue and the stock both full.
import exec
import json { Json }
import random
import tasks
import web
import ./run { Layout, Piece, Placement, Roll, Saved, Sign }

data Preview is Json { placements: List<Placement>, code: Text, left_out_count: Int }
data Tally is Json { color: Text, waiting: Int, short_signs: Int }
data Board is Json { colors: List<Tally>, next: Text? }
data Choice is Json { roll: Text, code: Text }
data Ranking is Json { rolls: List<Choice>, untried: Int }

fn timed_get<T: Json + Owned + Copy>(api: web.Client, path: Url) -> T {
  began = Clock.monotonic()
  shown = api.get_json<T>(path)
  Console.print("{Str(path).first_bytes(40)} in {Clock.monotonic() - began}")
  shown
}

fn enter_signs(api: web.Client, pieces: [Piece], sign_size: Int) -> List<Text> {
  pieces.chunks(sign_size).map(part => {
    api.post_json<Saved>("/signs", json.encode(Sign { title: "Cafe", pieces: part })).id
  })
}

// Every piece has a long color of its own.
fn page_through_colors(api: web.Client) {
  colors = List.filled_by(run.most_pieces, i => "x".repeat(195) + i.zero_pad(5))
  pieces = colors.map(color => Piece { color, due: "2020-01-01", width_mm: 1, length_mm: 1 })
  signs = enter_signs(api, pieces, 200)

  first = timed_get<Board>(api, "/board?limit=200")
  second = timed_get<Board>(api, "/board?limit=200&from={first.next else panic("there's no more")}")
  if (first.colors + second.colors).map(it => copy it.color) != colors[..400] {
    panic("the pages are wrong")
  }

  for id in signs {
    _ = api.request("/signs/{id}", web.Request { method: "DELETE" })
  }
}

// Each roll is a batch of its own, and only the last 16 are long enough for any piece.
fn fill_shop(api: web.Client) {
  for number in 0..run.most_rolls - 1 {
    length_mm = if number < run.most_rolls - 17 { 9 } else { 500_000 + number }
    roll = Roll { id: "R{number}", color: "red", batch: "B{number}", length_mm }
    _ = api.post_json<Saved>("/rolls", json.encode(roll))
  }

  _ = api.post_json<Saved>("/rolls", json.encode(Roll { id: "blue", color: "blue", length_mm: 9 }))
  var rng = random.new(1)
  pieces = List.filled_by(run.most_pieces - 1, _ => Piece {
    color: "red",
    due: "2020-01-01",
    width_mm: 10 + rng.below(300),
    length_mm: 10 + rng.below(300),
  })

  _ = enter_signs(api, pieces, 10)
  _ = enter_signs(api, [Piece { color: "blue", due: "2999-01-01", width_mm: 1, length_mm: 1 }], 1)
}

fn main() {
  server = run.start()
  api = run.log_in()
  page_through_colors(api)
  fill_shop(api)

  red = timed_get<Board>(api, "/board").colors[0]
  if red.waiting != run.most_pieces - 1 or red.short_signs != 0 { panic("the board is wrong") }

  // The list takes about a second, and the claim is sent soon after it.
  ((ranking, listed_at), claimed_at) = tasks.all(
    () => (timed_get<Ranking>(api, "/board/rolls?color=red"), Clock.monotonic()),
    () => {
      _ = tasks.sleep(50ms)
      _ = api.post_json<Layout>("/layouts", `{"roll":"blue"}`)
      Clock.monotonic()
    },
  )
  if claimed_at >= listed_at { panic("the claim waited for the list") }
  if ranking.rolls.size != 16 or ranking.untried != run.most_rolls - 17 {
    panic("the wrong rolls were tried")
  }

  Choice { roll, code } = ranking.rolls[0]
  shown = timed_get<Preview>(api, "/rolls/{roll}/preview")
  if shown.code != code or shown.left_out_count < 1900 { panic("the preview is wrong") }
  body = json.object().put("roll", roll).put("code", code).finish()
  if api.post_json<Layout>("/layouts", body).placements != shown.placements {
    panic("the claim didn't get what was shown")
  }

  if exec.stop(server, :term, 10s) is not :exited(0) { panic("the server didn't stop cleanly") }
}
