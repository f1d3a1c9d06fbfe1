// Vinyl is held for begun signs, if a new sign could be cut from another batch.
import json
import server/scenarios { Reply, TestClient }
import ./ganging { PieceId }
import ./scenes { enter_sign, manager, piece, report_on, roll, stock, with_server }

// A piece that takes the whole width of a roll.
fn band(length: Int, day: Int) -> Text { piece(600, length, day: day, directional: true) }

fn claim_through(client: TestClient, roll_id: Str, day: Int) -> Reply {
  through = "2027-03-{day.zero_pad(2)}"
  client.post(
    "/layouts",
    json.object().put("roll", roll_id).put("urgent_through", through).finish(),
  )
}

fn has_just(layout: Reply, pieces: [(Text, Int)]) -> Bool {
  placed = json.decode<List<PieceId>>(layout.json_at("placements"))
  placed.map(id => (copy id.sign, Int(id.piece))).sorted() == pieces.sorted()
}

fn short_colors(client: TestClient, sign: Str) -> Text {
  client.get("/signs/{sign}").json_at("short_of_vinyl")
}

fn full_roll_of_b(width: Int = 620) -> Text { roll("B", batch: "B", width: width, length: 50_000) }

// Begins a sign on roll A, and returns its id. It still needs 400 mm of the 600 that are left.
fn begin_x(client: TestClient, other_rolls: [Text] = [full_roll_of_b()]) -> Text {
  stock(client, other_rolls + [roll("A", length: 1000)])
  x = enter_sign(client, [band(400, 1), band(400, 10)])
  first = claim_through(client, "A", 1)
  expect has_just(first, [(x, 0)]) and report_on(client, first).status() == 200
  x
}

test "a new sign is left for another batch, and the begun sign is finished" with scenarios {
  with_server(() => {
    meg = manager()
    x = begin_x(meg)
    y = enter_sign(meg, [band(500, 2)])

    layout = claim_through(meg, "A", 2)
    expect has_just(layout, [(x, 1)]) and layout.int_at("length_mm") == 400
    expect has_just(claim_through(meg, "B", 2), [(y, 0)])
  })
}

test "vinyl beyond what's held goes to the earliest new sign" with scenarios {
  with_server(() => {
    meg = manager()
    _ = begin_x(meg)
    (y, z) = (enter_sign(meg, [band(200, 2)]), enter_sign(meg, [band(150, 3)]))

    expect has_just(claim_through(meg, "A", 3), [(y, 0)])
    expect meg.get("/rolls/A").int_at("remaining_mm") == 400
    expect has_just(claim_through(meg, "B", 3), [(z, 0)])
  })
}

type Trouble = never_entered | retired | too_narrow | other_color

test "a new sign that no other batch could do isn't held up" with scenarios {
  with_server(() => {
    (meg, trouble) = (manager(), each(Trouble.all))
    x = match trouble {
      :never_entered => begin_x(meg, [])
      :retired => begin_x(meg)
      :too_narrow => begin_x(meg, [full_roll_of_b(width: 320)])
      :other_color => begin_x(meg, [roll("B", "blue", batch: "B")])
    }

    if trouble is :retired { expect meg.post("/rolls/B/retire", "").status() == 200 }
    y = enter_sign(meg, [band(500, 2)])
    expect has_just(claim_through(meg, "A", 2), [(y, 0)]) and short_colors(meg, x) == `["red"]`
  })
}

test "nothing is held if another roll of the batch can finish the begun sign" with scenarios {
  with_server(() => {
    meg = manager()
    x = begin_x(meg, [full_roll_of_b(), roll("A2", length: 400)])
    y = enter_sign(meg, [band(500, 2)])
    expect has_just(claim_through(meg, "A", 2), [(y, 0)]) and short_colors(meg, x) == "[]"
  })
}

test "nothing is held for a sign whose only cut piece was spoiled" with scenarios {
  with_server(() => {
    meg = manager()
    x = begin_x(meg)
    y = enter_sign(meg, [band(500, 2)])
    expect meg.post("/signs/{x}/spoil", `{"pieces":[0]}`).status() == 200
    expect has_just(claim_through(meg, "A", 2), [(y, 0)])
  })
}

test "vinyl is held for all of the begun signs together" with scenarios {
  with_server(() => {
    meg = manager()
    stock(meg, [roll("A", length: 1400), full_roll_of_b()])
    pieces = [band(300, 1), band(300, 10)]
    (x, w) = (enter_sign(meg, pieces), enter_sign(meg, pieces))
    expect has_just(claim_through(meg, "A", 1), [(x, 0), (w, 0)])

    _ = enter_sign(meg, [band(400, 2)])
    layout = claim_through(meg, "A", 2)
    expect has_just(layout, [(x, 1), (w, 1)]) and layout.int_at("length_mm") == 600
  })
}

test "a new sign doesn't take the gap that a begun sign's last piece needs" with scenarios {
  with_server(() => {
    meg = manager()
    stock(meg, [roll("A", length: 500), full_roll_of_b()])
    halves = [2, 10].map(day => piece(300, 400, day: day, directional: true))
    x = enter_sign(meg, halves + [band(100, 1)])
    expect has_just(claim_through(meg, "A", 1), [(x, 2)])

    _ = enter_sign(meg, [piece(300, 400, day: 3, directional: true)])
    expect has_just(claim_through(meg, "A", 2), [(x, 0), (x, 1)])
  })
}
