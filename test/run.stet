// Runs the built server at the largest sizes that it allows, and kills it to see what's on the
// disk. It's run in an empty folder, with the program's path in PROGRAM, a free port in PORT and
// its address in URL.
import exec
import json { Json }
import random
import settings
import web

data Session is Json { token: Text }
pub data Saved is Json { id: Text }
pub data Layout is Json { id: Text, length_mm: Int, placements: List<Placement> }
pub data Placement is Json { width_mm: Int, length_mm: Int }
data Signs is Json { signs: List<Saved> }
data Stock is Json { rolls: List<Roll> }

pub data Roll is Json {
  id: Text,
  color: Text,
  batch: Text = "A",
  width_mm: Int = 1220,
  margin_mm: Int = 10,
  length_mm: Int,
  remaining_mm: Int? = none,
}

pub data Piece is Json {
  label: Text = "",
  color: Text,
  due: Text,
  width_mm: Int,
  length_mm: Int,
  directional: Bool = false,
}

pub data Sign is Json { title: Text, pieces: List<Piece> }

pub const most_pieces = 20_000
pub const most_rolls = 1000
const longest_mm = 1_000_000

// Starts the server, and waits until it says that it's ready.
pub fn start() -> exec.Child {
  program = settings.program("PROGRAM") else panic("PROGRAM isn't set")
  options = exec.Start {
    output: :pipe,
    error: :inherit,
    overrides: exec.any_environment(),
    env: [
      exec.Variable { name: "MANAGER_NAME", value: "meg" },
      exec.Variable { name: "MANAGER_PASSWORD", value: "a long password" },
    ],
  }

  :started(server) = exec.start(program, options) else panic("the server didn't start")
  if Exec.stream(server, :output)?.next() is none { panic("the server didn't start") }
  server
}

// Fills the queue with the largest signs, and returns their ids. The first few are urgent.
fn fill_queue(api: web.Client) -> List<Text> {
  var rng = random.new(1), ids = List<Text>()
  for number in 0..most_pieces / 200 {
    pieces = List.filled_by(200, _ => Piece {
      label: "x".repeat(200),
      color: "red",
      due: if number < 8 { "2020-01-01" } else { "2999-01-01" },
      width_mm: 10 + rng.below(300),
      length_mm: 10 + rng.below(300),
    })

    ids.push(api.post_json<Saved>("/signs", json.encode(Sign { title: "Cafe", pieces })).id)
  }

  ids
}

// Enters a largest sign, makes each of its pieces as large as one may be, and returns its id.
fn enter_and_resize(api: web.Client) -> Text {
  piece = Piece {
    label: "x".repeat(200),
    color: "red",
    due: "2999-01-01",
    width_mm: 1,
    length_mm: 1,
  }

  order = Sign { title: "Cafe", pieces: List.filled(200, piece) }
  sign = api.post_json<Saved>("/signs", json.encode(order)).id

  began = Clock.monotonic()
  for number in 0..200 {
    body =
      json.object().put("piece", number).put("width_mm", longest_mm).put("length_mm", longest_mm)
    _ = api.post_json<Saved>("/signs/{sign}/resize", body.finish())
  }

  Console.print("200 corrections in {Clock.monotonic() - began}")
  sign
}

// Claims and finishes a layout, which mustn't waste much of its vinyl.
fn cut(api: web.Client, roll: Str) -> Layout {
  began = Clock.monotonic()
  layout = api.post_json<Layout>("/layouts", json.object().put("roll", roll).finish())
  percent =
    100 * layout.placements.sum(it => it.width_mm * it.length_mm) / (1200 * layout.length_mm)
  Console.print("{layout.placements.size} pieces, {percent}% used, in {Clock.monotonic() - began}")
  if percent < 85 { panic("the layout wastes too much") }

  _ = api.post_json<Saved>("/layouts/{layout.id}/finish", `{}`)
  layout
}

// Enters pieces of these widths and lengths, 200 to a sign, in a color of their own. The first
// 1,000 are each due before the next. A claim has to get a layout, and then they're all cleared
// away.
fn claim_awkward(api: web.Client, name: Str, roll_length: Int, sizes: [(Int, Int)]) {
  _ = api.post_json<Saved>("/rolls", json.encode(Roll {
    id: name,
    color: name,
    length_mm: roll_length,
  }))

  pieces = List.filled_by(sizes.size, i => Piece {
    color: name,
    due: "{1000 + min(i, 1000)}-01-01",
    width_mm: sizes[i].0,
    length_mm: sizes[i].1,
    directional: true,
  })

  var signs = List<Text>()
  for part in pieces.chunks(200) {
    signs.push(api.post_json<Saved>("/signs", json.encode(Sign { title: name, pieces: part })).id)
  }

  began = Clock.monotonic()
  layout = api.post_json<Layout>("/layouts", json.object().put("roll", name).finish())
  Console.print("{name}: {layout.placements.size} pieces in {Clock.monotonic() - began}")

  _ = api.post_json<Saved>("/layouts/{layout.id}/finish", `{}`)
  for id in signs {
    _ = api.request("/signs/{id}", web.Request { method: "DELETE" })
  }

  _ = api.post_json<Saved>("/rolls/{name}/retire", `{}`)
}

// These make two flights of steps that face each other, with a gap between every pair of steps.
fn facing_steps() -> List<(Int, Int)> {
  var sizes: List<(Int, Int)> = [(600, 3000), (200, 1)]
  for step in 0..400 { sizes.push((1, 2 + step)) }
  for step in 0..400 { sizes.push((601 + step, 1)) }
  sizes
}

// Draws strips that grow or shrink by a millimeter each.
fn any_flight(
  edit rng: random.Rng,
  count: Int,
  shortest: Int,
  lies_along: Bool,
) -> List<(Int, Int)> {
  grows = rng.below(2) == 0
  List.filled_by(count, step => {
    size = shortest + if grows { step } else { count - step }
    if lies_along { (1, size) } else { (size, 1) }
  })
}

// Draws a full queue. Two flights break the layout up, and 94 more signs are tried in its gaps.
// Their squares are placed last, so on a short roll each is nearly placed and then given up.
pub fn any_awkward_queue(edit rng: random.Rng) -> List<(Int, Int)> {
  var sizes: List<(Int, Int)> = if rng.below(2) == 0 { [(600, 1900)] } else { [] }
  for lies_along in [true, false] {
    (count, shortest) = (200 + rng.below(290), 1 + 600 * rng.below(2))
    sizes.append(any_flight(edit rng, count, shortest, lies_along))
  }

  sizes.grow_to(sizes.size.round_up(200), (5000, 5000))  // These fit nowhere.
  lies_along = rng.below(2) == 0
  crowd = any_flight(edit rng, 170, 301, lies_along) + List.filled(30, (300, 300))
  for _ in 0..94 { sizes.extend(crowd) }
  sizes.push((1, 1))  // So there's always some work.
  sizes
}

pub fn log_in() -> web.Client {
  url = settings.url("URL") else panic("URL isn't set")
  var api = web.Client { site: web.site(url) }
  token = api.post_json<Session>("/login", `{"name":"meg","password":"a long password"}`).token
  api.auth = web.bearer_from_secret(copy token, url)
  api
}

fn main() {
  var server = start()
  api = log_in()

  claim_awkward(api, "steps", 50_000, facing_steps())
  var rng = random.new(1)
  for number in 0..48 {
    claim_awkward(
      api,
      "drawn-{number}",
      [2500, 3500, 1_000_000][number % 3],
      any_awkward_queue(edit rng),
    )
  }

  for number in 0..most_rolls {
    roll = Roll {
      id: "R{number}",
      color: "red",
      length_mm: if number == 0 { 1_000_000 } else { 500 },
    }

    _ = api.post_json<Saved>("/rolls", json.encode(roll))
  }

  signs = fill_queue(api)
  layouts = [cut(api, "R0"), cut(api, "R0")]
  if layouts[0].placements.size != 1000 { panic("the first layout isn't full") }

  resized = enter_and_resize(api)

  _ = exec.stop(server, :kill, 0s)
  server = start()
  remaining = api.get_json<Roll>("/rolls/R0").remaining_mm
  if remaining != 1_000_000 - layouts.sum(it => it.length_mm) {
    panic("the roll's length is wrong")
  }

  if api.get_json<Stock>("/rolls").rolls.size != most_rolls { panic("a roll is lost") }
  for id in signs { _ = api.get_json<Saved>("/signs/{id}") }
  if api.get_json<Sign>("/signs/{resized}").pieces.any(it => it.length_mm != longest_mm) {
    panic("a correction is lost")
  }

  if api.get_json<Signs>("/signs?status=released").signs.size != 8 {
    panic("the urgent signs aren't released")
  }

  if exec.stop(server, :term, 10s) is not :exited(0) { panic("the server didn't stop cleanly") }
}
