// Helpers for tests that run the real server on a simulated network, disk and clock. A scene begins
// on Monday 2027-03-01.
import json
import server/scenarios { Reply, TestClient, anonymous, as_user }
import ./dates { march }
import ./ganging { PieceId }
import ./main

pub fn with_server(scene: fn()) {
  settings = ["MANAGER_NAME=meg", "MANAGER_PASSWORD=meg password"]
  scenarios.run(main.main, settings: settings, scene)
}

pub fn log_in(name: Str) -> TestClient {
  as_user(name)
    .with_login(anonymous().post("/login", "name={name}&password={name}+password", :form))
}

pub fn manager() -> TestClient { log_in("meg") }

// Has the manager add someone in this role, and logs them in.
pub fn hire(name: Str, role: Str) -> TestClient {
  body = json.object().put("name", name).put("password", "{name} password").put("role", role)
  expect manager().post("/staff", body.finish()).status() == 201
  log_in(name)
}

// By default, the roll has 600 mm between its margins.
pub fn roll(
  id: Str,
  color: Str = "red",
  batch: Str = "A",
  width: Int = 620,
  margin: Int = 10,
  length: Int = 5000,
) -> Text {
  json.object()
    .put("id", id)
    .put("color", color)
    .put("batch", batch)
    .put("width_mm", width)
    .put("margin_mm", margin)
    .put("length_mm", length)
    .finish()
}

// By default it's due today, so it's urgent.
pub fn piece(
  width: Int,
  length: Int,
  color: Str = "red",
  day: Int = 1,
  directional: Bool = false,
) -> Text {
  json.object()
    .put("color", color)
    .put("due", march(day))
    .put("width_mm", width)
    .put("length_mm", length)
    .put("directional", directional)
    .finish()
}

// A piece that takes the whole width of a roll.
pub fn band(length: Int, day: Int) -> Text { piece(600, length, day: day, directional: true) }

pub fn sign(pieces: [Text], title: Str = "Cafe") -> Text {
  `{"title":` + json.quote(title) + `,"pieces":[` + pieces.join(",") + "]}"
}

pub fn stock(client: TestClient, rolls: [Text]) {
  for body in rolls { expect client.post("/rolls", body).status() == 201 }
}

// Returns the sign's id.
pub fn enter_sign(client: TestClient, pieces: [Text]) -> Text {
  client.post("/signs", sign(pieces)).text_at("id")
}

pub fn resize(client: TestClient, sign_id: Str, number: Int, width: Int, length: Int) -> Reply {
  body = json.object().put("piece", number).put("width_mm", width).put("length_mm", length)
  client.post("/signs/{sign_id}/resize", body.finish())
}

pub fn claim_on(client: TestClient, roll_id: Str) -> Reply {
  client.post("/layouts", json.object().put("roll", roll_id).finish())
}

pub fn claim_through(
  client: TestClient,
  roll_id: Str,
  day: Int,
  urgent_only: Bool = false,
) -> Reply {
  var body = json.object().put("roll", roll_id).put("urgent_through", march(day))
  if urgent_only { body = body.put("urgent_only", true) }
  client.post("/layouts", body.finish())
}

pub fn preview(client: TestClient, roll_id: Str, day: Int, more: Str = "") -> Reply {
  client.get("/rolls/{roll_id}/preview?urgent_through={march(day)}&{more}")
}

pub fn claim_with_code(client: TestClient, roll_id: Str, day: Int, code: Str) -> Reply {
  body = json.object().put("roll", roll_id).put("urgent_through", march(day)).put("code", code)
  client.post("/layouts", body.finish())
}

pub fn left_on(client: TestClient, roll_id: Str) -> Int {
  client.get("/rolls/{roll_id}").int_at("remaining_mm")
}

pub fn has_just(layout: Reply, pieces: [(Text, Int)]) -> Bool {
  placed = json.decode<List<PieceId>>(layout.json_at("placements"))
  placed.map(id => (copy id.sign, Int(id.piece))).sorted() == pieces.sorted()
}

// Each spoiled piece is its sign's id and its number.
pub fn report_on(client: TestClient, layout: Reply, spoiled: [(Text, Int)] = []) -> Reply {
  items = spoiled.map(((id, number)) => json.object().put("sign", id).put("piece", number).finish())
  client.post("/layouts/{layout.text_at("id")}/finish", `{"spoiled":[` + items.join(",") + "]}")
}

// Claims a layout, and finishes it with nothing spoiled.
pub fn cut_through(client: TestClient, roll_id: Str, day: Int) -> Reply {
  layout = claim_through(client, roll_id, day)
  expect report_on(client, layout).status() == 200
  layout
}

pub fn are_released(client: TestClient, sign_ids: [Text]) -> Bool {
  sign_ids.all(id => client.get("/signs/{id}").text_at("status") == "released")
}

pub fn short_colors(client: TestClient, sign: Str) -> Text {
  client.get("/signs/{sign}").json_at("short_of_vinyl")
}

data Listed is json.Json { roll: Text }

// Returns the ids on the list of red rolls, best first.
pub fn rolls_listed(client: TestClient, day: Int, more: Str = "") -> List<Text> {
  listed = client.get("/board/rolls?color=red&urgent_through={march(day)}&{more}").json_at("rolls")
  json.decode<List<Listed>>(listed).map(it => copy it.roll)
}
