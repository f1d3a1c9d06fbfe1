// Server scenes on which other stock a new sign may be left for.
import server/scenarios { TestClient }
import ./hold_scenes { begin_x, full_roll_of_b, holds_just }
import ./scenes {
  are_released, band, claim_through, cut_through, enter_sign, has_just, left_on, manager, piece,
  preview, roll, rolls_listed, stock, with_server,
}

with scenarios

// Begins X on roll A and Y on B. Each needs another 400 mm, beside which Q would fit, but Q is due
// sooner. A has 500 left. Returns X, Y and Q.
fn begin_one_on_each(client: TestClient, length_of_b: Int) -> List<Text> {
  stock(client, [roll("A", length: 900), roll("B", batch: "B", length: length_of_b)])
  var signs = List<Text>()
  for roll_id in ["A", "B"] {
    sign = enter_sign(client, [band(400, 1), piece(300, 400, day: 10, directional: true)])
    expect has_just(cut_through(client, roll_id, 1), [(sign, 0)])
    signs.push(sign)
  }

  signs + [enter_sign(client, [piece(300, 200, day: 2, directional: true)])]
}

test "two batches don't each pass an urgent sign over for the other" {
  with_server(() => {
    meg = manager()
    q = begin_one_on_each(meg, 900)[2]
    expect rolls_listed(meg, 2) == ["A", "B"]
    expect has_just(claim_through(meg, "A", 2, urgent_only: true), [(q, 0)])
  })
}

test "claims that take in later pieces finish a new sign and the one begun on each batch" {
  with_server(() => {
    meg = manager()
    signs = begin_one_on_each(meg, 900)
    for roll_id in ["A", "B"] { _ = cut_through(meg, roll_id, 10) }
    expect are_released(meg, signs)
  })
}

test "a new sign is left for a batch that could cut it before its own begun sign" {
  with_server(() => {
    meg = manager()
    q = begin_one_on_each(meg, 50_000)[2]
    expect holds_just(meg, "A", 2, q) and rolls_listed(meg, 2) == ["B"]
    expect has_just(claim_through(meg, "B", 2, urgent_only: true), [(q, 0)])
  })
}

// Begins a sign on roll B0, which it uses up, and stocks more rolls of that batch for the rest.
fn begin_y_on_b(client: TestClient, rest: [Text], lengths: [Int]) {
  stock(client, [roll("B0", batch: "B", length: 1)])
  for number, length in lengths {
    stock(client, [roll("B{number + 1}", batch: "B", length: length)])
  }

  y = enter_sign(client, [band(1, 1)] + rest)
  expect has_just(cut_through(client, "B0", 1), [(y, 0)])
}

test "a new sign is left for a batch that could cut it beside a piece that's now urgent too" {
  with_server(() => {
    meg = manager()
    _ = begin_x(meg, [])
    begin_y_on_b(meg, [piece(300, 400, day: 5, directional: true)], [500])
    q = enter_sign(meg, [piece(300, 300, day: 2, directional: true)])
    expect has_just(preview(meg, "A", 4), [(q, 0)]) and not has_just(preview(meg, "A", 5), [(q, 0)])
    expect preview(meg, "A", 5).text_at("left_out.0.reason") == "held"
  })
}

test "a new sign isn't left for rolls that have room for it only if no claim takes all of it" {
  with_server(() => {
    meg = manager()
    _ = begin_x(meg, [])
    begin_y_on_b(meg, [band(600, 10), band(600, 10)], [800, 800])
    q = enter_sign(meg, [band(200, 2), band(200, 2)])
    expect has_just(preview(meg, "A", 2), [(q, 0), (q, 1)])
  })
}

test "a new sign is left for a batch that could cut it once its own urgent work is done" {
  with_server(() => {
    meg = manager()
    _ = begin_x(meg, [])
    begin_y_on_b(meg, [band(400, 2), band(600, 10)], [400, 1050])
    q = enter_sign(meg, [band(450, 2)])
    expect preview(meg, "A", 2).json_at("left_out").contains(`"reason":"held"`)
    _ = cut_through(meg, "B1", 2)
    expect has_just(cut_through(meg, "B2", 2), [(q, 0)]) and left_on(meg, "B2") == 600
  })
}

test "a new sign is left for a batch that could cut it only in a longer run" {
  with_server(() => {
    meg = manager()
    _ = begin_x(meg, [full_roll_of_b(width: 320)])
    q = enter_sign(meg, [piece(600, 300, day: 2)])
    expect preview(meg, "A", 2, "max_length_mm=500").text_at("left_out.0.reason") == "held"
    expect preview(meg, "B", 2).int_at("length_mm") == 600
    expect rolls_listed(meg, 2, "max_length_mm=500") == [] and rolls_listed(meg, 2) == ["B"]
    expect has_just(cut_through(meg, "B", 2), [(q, 0)]) and left_on(meg, "B") == 49_400
  })
}

// Begins a sign that only roll W is wide enough for, and returns its id. It still needs 400 mm of
// the 600 that are left. Roll N is of the same batch.
fn begin_wide_x(client: TestClient) -> Text {
  stock(client, [roll("W", width: 1220, length: 1000), roll("N", length: 50_000)])
  x = enter_sign(client, [1, 10].map(day => piece(1200, 400, day: day, directional: true)))
  expect has_just(cut_through(client, "W", 1), [(x, 0)])
  x
}

test "narrow work is left for another roll of the same batch" {
  with_server(() => {
    meg = manager()
    x = begin_wide_x(meg)
    q = enter_sign(meg, [band(400, 2), band(400, 2)])

    expect holds_just(meg, "W", 2, q) and rolls_listed(meg, 2) == ["N"]
    expect has_just(cut_through(meg, "N", 2), [(q, 0), (q, 1)])
    expect has_just(cut_through(meg, "W", 10), [(x, 1)]) and are_released(meg, [x, q])
  })
}

test "narrow work isn't left for a retired roll of the same batch" {
  with_server(() => {
    meg = manager()
    _ = begin_wide_x(meg)
    expect meg.post("/rolls/N/retire", "").status() == 200
    q = enter_sign(meg, [band(400, 2), band(400, 2)])
    expect has_just(claim_through(meg, "W", 2), [(q, 0), (q, 1)])
  })
}
