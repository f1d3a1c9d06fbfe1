import server/scenarios { Reply, TestClient, anonymous, kill, start }
import ./scenes {
  band, claim_on, claim_through, enter_sign, has_just, hire, left_on, manager, piece, report_on,
  roll, stock, with_server,
}

with scenarios

fn short_signs(client: TestClient) -> Int { client.get("/board").int_at("colors.0.short_signs") }

test "a mistyped piece is shown and laid out at its new size, even after a restart" {
  with_server(() => {
    meg = manager()
    stock(meg, [roll("A", length: 1000)])
    x = enter_sign(meg, [band(6000, 1).replace("\{", `{"label":"CAFE",`)])
    expect meg.get("/signs/{x}").json_at("short_of_vinyl") == `["red"]`
    expect short_signs(meg) == 1 and claim_on(meg, "A").status() == 204

    reply = scenes.resize(meg, x, 0, 600, 600)
    expect reply.status() == 200 and reply.body == meg.get("/signs/{x}").body
    expect reply.text_at("id") == x and reply.json_at("short_of_vinyl") == "[]"
    expect reply.json_at("pieces.0")
      == `{"piece":0,"label":"CAFE","color":"red","due":"2027-03-01",`
        + `"width_mm":600,"length_mm":600,"directional":true,"status":"waiting"}`
    expect short_signs(meg) == 0

    kill()
    start([])
    expect claim_on(meg, "A").int_at("length_mm") == 600 and left_on(meg, "A") == 400
  })
}

fn is_not_waiting(reply: Reply) -> Bool {
  reply.status() == 409 and reply.text_at("error") == "not_waiting"
}

test "only a waiting piece can be resized, and its sign stays on its batch" {
  with_server(() => {
    meg = manager()
    stock(meg, [roll("A", length: 1000), roll("B", batch: "B", length: 50_000)])
    x = enter_sign(meg, [band(400, 1), band(200, 10)])
    first = claim_through(meg, "A", 1)
    expect has_just(first, [(x, 0)])

    expect scenes.resize(meg, x, 1, 600, 500).status() == 200
    for length in [300, 400] { expect is_not_waiting(scenes.resize(meg, x, 0, 600, length)) }
    expect report_on(meg, first).status() == 200
    for length in [300, 400] { expect is_not_waiting(scenes.resize(meg, x, 0, 600, length)) }

    expect claim_through(meg, "B", 10).status() == 204
    second = claim_through(meg, "A", 10)
    expect second.int_at("length_mm") == 500 and left_on(meg, "A") == 100
    expect report_on(meg, second).status() == 200
    expect meg.get("/signs/{x}").text_at("status") == "released"
  })
}

// Returns a layout's length and that of its first piece, as they're shown now.
fn lengths_of(client: TestClient, layout: Reply) -> (Int, Int) {
  shown = client.get("/layouts/{layout.text_at("id")}")
  (shown.int_at("length_mm"), shown.int_at("placements.0.length_mm"))
}

test "a spoiled piece can be resized, and its old layouts keep their sizes" {
  with_server(() => {
    meg = manager()
    stock(meg, [roll("A", length: 1000)])
    x = enter_sign(meg, [band(400, 1)])
    first = claim_on(meg, "A")
    expect report_on(meg, first, [(x, 0)]).status() == 200
    expect scenes.resize(meg, x, 0, 600, 300).status() == 200
    expect lengths_of(meg, first) == (400, 400) and left_on(meg, "A") == 600

    second = claim_on(meg, "A")
    expect second.int_at("length_mm") == 300 and left_on(meg, "A") == 300
    expect report_on(meg, second).status() == 200
    expect meg.post("/signs/{x}/spoil", `{"pieces":[0]}`).status() == 200
    expect scenes.resize(meg, x, 0, 600, 250).status() == 200

    kill()
    start([])
    expect lengths_of(meg, first) == (400, 400) and lengths_of(meg, second) == (300, 300)
    expect claim_on(meg, "A").status() == 201 and left_on(meg, "A") == 50
  })
}

test "a piece that's resized to be too wide is turned, unless it's directional" {
  with_server(() => {
    meg = manager()
    stock(meg, [roll("A", length: 1000)])
    directional = each(true, false)
    x = enter_sign(meg, [piece(300, 200, directional: directional)])

    reply = scenes.resize(meg, x, 0, 700, 200)
    expect reply.status() == 200
    expect reply.json_at("short_of_vinyl") == if directional { `["red"]` } else { "[]" }

    layout = claim_on(meg, "A")
    if directional {
      expect layout.status() == 204
    } else {
      expect layout.int_at("length_mm") == 700 and layout.json_at("placements.0.rotated") == "true"
    }
  })
}

test "a repeated correction doesn't undo a later one, and the sign keeps its place" {
  with_server(() => {
    meg = manager()
    (x, y) = (enter_sign(meg, [band(400, 1)]), enter_sign(meg, [band(400, 1)]))
    keyed = meg.with_header("idempotency-key", "first")
    first = scenes.resize(keyed, x, 0, 600, 300)
    expect first.int_at("pieces.0.length_mm") == 300
    expect scenes.resize(meg, x, 0, 600, 200).status() == 200

    repeat = scenes.resize(keyed, x, 0, 600, 300)
    expect repeat.status() == 200 and repeat.body == first.body
    expect meg.get("/signs/{x}").int_at("pieces.0.length_mm") == 200
    expect scenes.resize(meg, x, 0, 600, 200).status() == 200

    listed = meg.get("/signs")
    expect listed.text_at("signs.0.id") == x and listed.text_at("signs.1.id") == y
  })
}

test "a correction that's refused changes nothing" {
  with_server(() => {
    (meg, sam) = (manager(), hire("sam", "sales"))
    x = enter_sign(meg, [band(400, 1)])
    entered = meg.get("/signs/{x}")

    expect scenes.resize(anonymous(), x, 0, 600, 300).status() == 401
    expect scenes.resize(hire("oli", "operator"), x, 0, 600, 300).status() == 403
    expect scenes.resize(sam, "nothing", 0, 600, 300).status() == 404
    for (field, body) in [
      ("piece", `{"piece":1,"width_mm":600,"length_mm":300}`),
      ("piece", `{"piece":-1,"width_mm":600,"length_mm":300}`),
      ("piece", `{"width_mm":600,"length_mm":300}`),
      ("width_mm", `{"piece":0,"width_mm":0,"length_mm":300}`),
      ("width_mm", `{"piece":0,"length_mm":300}`),
      ("length_mm", `{"piece":0,"width_mm":600,"length_mm":1000001}`),
      ("length_mm", `{"piece":0,"width_mm":600}`),
    ] {
      reply = sam.post("/signs/{x}/resize", body)
      expect reply.status() == 400 and reply.text_at("field") == field
    }

    expect meg.get("/signs/{x}").body == entered.body
    expect scenes.resize(sam, x, 0, 1, 1).status() == 200
    expect scenes.resize(meg, x, 0, 1_000_000, 1_000_000).status() == 200
  })
}
