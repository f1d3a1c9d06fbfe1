// What the scripts share, to run the built server and call it. This isn't a script itself. A script
// is run in an empty folder, with the program's path in PROGRAM, a free port in PORT and its
// address in URL.
import exec
import json { Json }
import settings
import web

data Session is Json { token: Text }
data Claim is Json { roll: Text, code: Text? }
pub data Saved is Json { id: Text }
pub data Layout is Json { id: Text, length_mm: Int, placements: List<Placement> }
pub data Placement is Json { width_mm: Int, length_mm: Int }
pub data Preview is Json { placements: List<Placement>, code: Text, left_out_count: Int }

pub data Roll is Json {
  id: Text,
  color: Text,
  batch: Text = "A",
  width_mm: Int = 1220,
  margin_mm: Int = 10,
  length_mm: Int,
  remaining_mm: Int? = none,
}

pub data Piece is Json {
  label: Text = "",
  color: Text,
  due: Text,
  width_mm: Int,
  length_mm: Int,
  directional: Bool = false,
}

pub data Sign is Json { title: Text, pieces: List<Piece> }

pub const most_pieces = 20_000
pub const most_rolls = 1000

// Starts the server, and waits until it says that it's ready.
pub fn start() -> exec.Child {
  program = settings.program("PROGRAM") else panic("PROGRAM isn't set")
  options = exec.Start {
    output: :pipe,
    error: :inherit,
    overrides: exec.any_environment(),
    env: [
      exec.Variable { name: "MANAGER_NAME", value: "meg" },
      exec.Variable { name: "MANAGER_PASSWORD", value: "a long password" },
    ],
  }

  :started(server) = exec.start(program, options) else panic("the server didn't start")
  if Exec.stream(server, :output)?.next() is none { panic("the server didn't start") }
  server
}

pub fn stop(take server: exec.Child) {
  if exec.stop(server, :term, 10s) is not :exited(0) { panic("the server didn't stop cleanly") }
}

pub fn log_in() -> web.Client {
  url = settings.url("URL") else panic("URL isn't set")
  var api = web.Client { site: web.site(url) }
  token = api.post_json<Session>("/login", `{"name":"meg","password":"a long password"}`).token
  api.auth = web.bearer_from_secret(copy token, url)
  api
}

// Prints how long some work took, and returns its result.
pub fn timed<T, E>(what: Str, work: fn() -> T fails E) -> T {
  began = Clock.monotonic()
  result = work()
  Console.print("{what} in {Clock.monotonic() - began}")
  result
}

pub fn enter_roll(api: web.Client, roll: Roll) {
  _ = api.post_json<Saved>("/rolls", json.encode(roll))
}

pub fn retire(api: web.Client, roll: Str) { _ = api.post_json<Saved>("/rolls/{roll}/retire", `{}`) }

// Returns the sign's id.
pub fn enter_sign(api: web.Client, pieces: [Piece]) -> Text {
  api.post_json<Saved>("/signs", json.encode(Sign { title: "Cafe", pieces })).id
}

// Enters the pieces as signs of `sign_size` each, and returns their ids.
pub fn enter_signs(api: web.Client, pieces: [Piece], sign_size: Int) -> List<Text> {
  pieces.chunks(sign_size).map(part => enter_sign(api, part))
}

pub fn withdraw(api: web.Client, signs: [Text]) {
  for id in signs {
    _ = api.request("/signs/{id}", web.Request { method: "DELETE" })
  }
}

pub fn preview(api: web.Client, roll: Str) -> Preview {
  timed("{roll}: previewed", () => api.get_json<Preview>("/rolls/{roll}/preview"))
}

pub fn claim_on(api: web.Client, roll: Str, code: Text? = none) -> Layout {
  body = json.encode(Claim { roll, code })
  timed("{roll}: claimed", () => api.post_json<Layout>("/layouts", body))
}

// Claims a layout, and finishes it with nothing spoiled.
pub fn cut(api: web.Client, roll: Str) -> Layout {
  layout = claim_on(api, roll)
  _ = api.post_json<Saved>("/layouts/{layout.id}/finish", `{}`)
  layout
}
