// Server scenes in which vinyl is held for a begun sign, even one that the same layout begins.
// other_stock.tests has those on where else a new sign could go.
import tasks
import server/scenarios { TestClient }
import ./hold_scenes { begin_x, full_roll_of_b, holds_just }
import ./scenes {
  are_released, band, claim_through, cut_through, enter_sign, has_just, left_on, manager, piece,
  report_on, roll, short_colors, stock, with_server,
}

with scenarios

test "a new sign is left for another batch, and the begun sign is finished" {
  with_server(() => {
    meg = manager()
    x = begin_x(meg)
    y = enter_sign(meg, [band(500, 2)])

    layout = claim_through(meg, "A", 2)
    expect has_just(layout, [(x, 1)]) and layout.int_at("length_mm") == 400
    expect has_just(claim_through(meg, "B", 2), [(y, 0)])
  })
}

test "vinyl beyond what's held goes to the earliest new sign" {
  with_server(() => {
    meg = manager()
    _ = begin_x(meg)
    (y, z) = (enter_sign(meg, [band(200, 2)]), enter_sign(meg, [band(150, 3)]))

    expect has_just(claim_through(meg, "A", 3), [(y, 0)])
    expect meg.get("/rolls/A").int_at("remaining_mm") == 400
    expect has_just(claim_through(meg, "B", 3), [(z, 0)])
  })
}

type Trouble = never_entered | retired | too_narrow | other_color

test "a new sign that no other batch could do isn't held up" {
  with_server(() => {
    (meg, trouble) = (manager(), each(Trouble.all))
    x = match trouble {
      :never_entered => begin_x(meg, [])
      :retired => begin_x(meg)
      :too_narrow => begin_x(meg, [full_roll_of_b(width: 320)])
      :other_color => begin_x(meg, [roll("B", "blue", batch: "B")])
    }

    if trouble is :retired { expect meg.post("/rolls/B/retire", "").status() == 200 }
    y = enter_sign(meg, [band(500, 2)])
    expect has_just(claim_through(meg, "A", 2), [(y, 0)]) and short_colors(meg, x) == `["red"]`
  })
}

test "nothing is held if another roll of the batch can finish the begun sign" {
  with_server(() => {
    meg = manager()
    x = begin_x(meg, [full_roll_of_b(), roll("A2", length: 400)])
    y = enter_sign(meg, [band(500, 2)])
    expect has_just(claim_through(meg, "A", 2), [(y, 0)]) and short_colors(meg, x) == "[]"
  })
}

test "nothing is held for a sign whose only cut piece was spoiled" {
  with_server(() => {
    meg = manager()
    x = begin_x(meg)
    y = enter_sign(meg, [band(500, 2)])
    expect meg.post("/signs/{x}/spoil", `{"pieces":[0]}`).status() == 200
    expect has_just(claim_through(meg, "A", 2), [(y, 0)])
  })
}

test "vinyl is held for all of the begun signs together" {
  with_server(() => {
    meg = manager()
    stock(meg, [roll("A", length: 1400), full_roll_of_b()])
    pieces = [band(300, 1), band(300, 10)]
    (x, w) = (enter_sign(meg, pieces), enter_sign(meg, pieces))
    expect has_just(claim_through(meg, "A", 1), [(x, 0), (w, 0)])

    _ = enter_sign(meg, [band(400, 2)])
    layout = claim_through(meg, "A", 2)
    expect has_just(layout, [(x, 1), (w, 1)]) and layout.int_at("length_mm") == 600
  })
}

test "a new sign doesn't take the gap that a begun sign's last piece needs" {
  with_server(() => {
    meg = manager()
    stock(meg, [roll("A", length: 500), full_roll_of_b()])
    halves = [2, 10].map(day => piece(300, 400, day: day, directional: true))
    x = enter_sign(meg, halves + [band(100, 1)])
    expect has_just(claim_through(meg, "A", 1), [(x, 2)])

    _ = enter_sign(meg, [piece(300, 400, day: 3, directional: true)])
    expect has_just(claim_through(meg, "A", 2), [(x, 0), (x, 1)])
  })
}

test "claims on both batches at once finish the begun sign and the new one" {
  with_server(() => {
    meg = manager()
    x = begin_x(meg)
    y = enter_sign(meg, [band(500, 2)])

    ids = ["A", "B"]
    layouts = simulate(only: [], () => tasks.map_index(2, i => claim_through(meg, ids[i], 2)))
    expect has_just(layouts[0], [(x, 1)]) and has_just(layouts[1], [(y, 0)])
  })
}

// This is short of vinyl by the estimate's rows, though the packer can finish it.
test "a begun sign keeps the gap that it can only just be finished in" {
  with_server(() => {
    meg = manager()
    stock(meg, [roll("A", length: 700), full_roll_of_b()])
    quarter = piece(300, 200, day: 10, directional: true)
    x = enter_sign(meg, [
      band(100, 1),
      piece(300, 400, day: 2, directional: true),
      quarter,
      quarter,
    ])
    expect has_just(claim_through(meg, "A", 1), [(x, 0)])
    stock(meg, [roll("end", length: 400)])
    expect meg.post("/rolls/A/retire", "").status() == 200 and short_colors(meg, x) == `["red"]`

    _ = enter_sign(meg, [piece(300, 400, day: 3, directional: true)])
    expect has_just(claim_through(meg, "end", 2), [(x, 1), (x, 2), (x, 3)])
  })
}

// Returns X, which is begun and needs 400 mm of A's 1,000, and P, which is new and needs 500.
fn begin_x_and_enter_p(client: TestClient) -> (Text, Text) {
  stock(client, [roll("A", length: 1400), full_roll_of_b()])
  x = enter_sign(client, [band(400, 1), band(400, 5)])
  expect has_just(cut_through(client, "A", 1), [(x, 0)])
  (x, enter_sign(client, [band(100, 2), band(400, 10)]))
}

test "vinyl is held for a sign that the layout itself begins" {
  with_server(() => {
    meg = manager()
    (x, p) = begin_x_and_enter_p(meg)
    q = enter_sign(meg, [band(500, 2)])

    expect holds_just(meg, "A", 2, q)
    expect has_just(cut_through(meg, "A", 2), [(p, 0)]) and left_on(meg, "A") == 900
    expect has_just(cut_through(meg, "B", 2), [(q, 0)])
    expect cut_through(meg, "A", 10).int_at("length_mm") == 800 and are_released(meg, [x, p, q])
  })
}

test "vinyl that a just begun sign doesn't need goes to the next sign" {
  with_server(() => {
    meg = manager()
    (x, p) = begin_x_and_enter_p(meg)
    q = enter_sign(meg, [band(100, 2)])

    expect has_just(cut_through(meg, "A", 2), [(p, 0), (q, 0)]) and left_on(meg, "A") == 800
    _ = cut_through(meg, "A", 10)
    expect left_on(meg, "A") == 0 and are_released(meg, [x, p, q])
  })
}

test "vinyl is held for two signs that a layout begins, in whatever order they came" {
  with_server(() => {
    meg = manager()
    stock(meg, [roll("A", length: 1400), full_roll_of_b()])
    var orders: List<List<Text>> = List.filled(2, [band(100, 1), band(400, 10)])
    orders.insert(each(0..3), [band(600, 1)])
    signs = orders.map(pieces => enter_sign(meg, pieces))

    for day in [1, 10] {
      for roll_id in ["A", "B"] {
        layout = claim_through(meg, roll_id, day)
        if layout.status() != 204 { expect report_on(meg, layout).status() == 200 }
      }

      expect signs.all(id => meg.get("/signs/{id}").text_at("pieces.0.status") == "cut")
    }

    expect are_released(meg, signs)
  })
}
