import server/scenarios { day, wait }
import /src/scenes {
  band, claim_on, claim_through, cut_through, enter_sign, has_just, left_on, manager, piece,
  report_on, roll, stock, with_server,
}

with scenarios

test "a claim lays out urgent pieces, fills a gap and shortens the roll" {
  with_server(() => {
    meg = manager()
    stock(meg, [roll("R1")])
    later = enter_sign(meg, [piece(500, 200, day: 20)])
    _ = enter_sign(meg, [piece(600, 600, day: 3)])
    urgent =
      enter_sign(meg, [piece(10, 10, color: "blue"), piece(400, 500, day: 2, directional: true)])

    layout = claim_on(meg, "R1")
    expect layout.status() == 201 and layout.int_at("length_mm") == 500
    expect layout.int_at("placements.size") == 2
    expect layout.json_at("placements.0")
      == `{"sign":"`
        + urgent
        + `","piece":1,"title":"Cafe",`
        + `"label":"","x_mm":10,"y_mm":0,"width_mm":400,"length_mm":500,"rotated":false}`
    expect layout.text_at("placements.1.sign") == later
    expect layout.int_at("placements.1.x_mm") == 410
      and layout.json_at("placements.1.rotated") == "true"

    expect meg.get("/layouts/{layout.text_at("id")}").body == layout.body
    expect meg.get("/rolls/R1").int_at("remaining_mm") == 4500
    shown = meg.get("/signs/{urgent}")
    expect shown.text_at("pieces.0.status") == "waiting"
    expect shown.text_at("pieces.1.status") == "claimed" and shown.text_at("pieces.1.batch") == "A"
  })
}

test "what's urgent moves with the calendar, or with the claim" {
  with_server(() => {
    meg = manager()
    stock(meg, [roll("R1")])
    for due in 1..=9 { _ = enter_sign(meg, [piece(600, 100, day: due)]) }

    expect claim_on(meg, "R1").int_at("length_mm") == 200
    wait(day * 3)
    expect claim_on(meg, "R1").int_at("length_mm") == 300
    through_8th = `{"roll":"R1","urgent_through":"2027-03-08","max_length_mm":250}`
    expect meg.post("/layouts", through_8th).int_at("length_mm") == 200
  })
}

test "a claim with no work takes no vinyl, and a roll that's out of stock gets none" {
  with_server(() => {
    meg = manager()
    stock(meg, [roll("R1", length: 100), roll("R2")])
    _ = enter_sign(meg, [piece(601, 100, directional: true)])
    expect claim_on(meg, "R1").status() == 204
    expect meg.get("/rolls/R1").int_at("remaining_mm") == 100

    _ = enter_sign(meg, [piece(600, 100)])
    expect claim_on(meg, "R1").status() == 201 and meg.post("/rolls/R2/retire", "").status() == 200
    for id in ["R1", "R2"] { expect claim_on(meg, id).text_at("error") == "out_of_stock" }
    expect claim_on(meg, "R3").status() == 404
  })
}

test "the rest of a sign's color waits for the batch that it was begun on" {
  with_server(() => {
    meg = manager()
    stock(meg, [roll("A1"), roll("A2"), roll("B1", batch: "B"), roll("blue", "blue", batch: "C")])
    _ = enter_sign(meg, [piece(600, 100), piece(600, 100, day: 9), piece(9, 9, color: "blue")])

    expect claim_on(meg, "A1").int_at("placements.size") == 1
    expect claim_on(meg, "B1").status() == 204
    expect claim_on(meg, "A2").int_at("placements.0.piece") == 1
    expect claim_on(meg, "blue").int_at("placements.0.piece") == 2
  })
}

test "a spoiled piece is cut again, and only then is its sign released" {
  with_server(() => {
    meg = manager()
    stock(meg, [roll("R1"), roll("other", batch: "B"), roll("blue", "blue")])
    id = enter_sign(meg, [piece(600, 100), piece(600, 200), piece(50, 50, color: "blue")])
    expect report_on(meg, claim_on(meg, "blue")).status() == 200

    first = report_on(meg, claim_on(meg, "R1"), [(id, 0), (id, 0)])
    expect first.int_at("spoiled.size") == 1
    shown = meg.get("/signs/{id}")
    expect shown.text_at("status") == "open" and shown.int_at("cut_count") == 2
    expect claim_on(meg, "other").status() == 204

    again = claim_on(meg, "R1")
    expect again.int_at("placements.size") == 1 and again.int_at("placements.0.piece") == 0
    expect meg.get("/signs?status=released").int_at("signs.size") == 0
    expect meg.get("/layouts").text_at("layouts.0.id") == again.text_at("id")

    expect report_on(meg, again).status() == 200
    expect meg.get("/signs?status=released").text_at("signs.0.id") == id
    expect meg.get("/signs").int_at("signs.size") == 0
    expect meg.get("/layouts").int_at("layouts.size") == 0
    expect meg.get("/rolls/R1").int_at("remaining_mm") == 5000 - 300 - 100
  })
}

test "a layout is finished once, and only its own pieces can be spoiled" {
  with_server(() => {
    meg = manager()
    stock(meg, [roll("R1")])
    id = enter_sign(meg, [piece(600, 100), piece(50, 50, color: "blue")])
    layout = claim_on(meg, "R1")

    for stray in [(id, 1), (id, 2), ("nothing", 0)] {
      expect report_on(meg, layout, [(id, 0), stray]).status() == 400
    }

    expect meg.get("/signs/{id}").text_at("pieces.0.status") == "claimed"
    expect report_on(meg, layout).status() == 200
    expect report_on(meg, layout, [(id, 0)]).text_at("error") == "finished"
    expect meg.get("/signs/{id}").text_at("pieces.0.status") == "cut"
    expect meg.post("/layouts/nothing/finish", "\{}").status() == 404
  })
}

test "a sign isn't begun on a batch that couldn't finish it" {
  with_server(() => {
    meg = manager()
    stock(meg, [
      roll("end", length: 500),
      roll("narrow", batch: "B"),
      roll("wide", batch: "C", width: 920),
    ])
    _ = enter_sign(meg, [piece(600, 300), piece(600, 300)])
    expect claim_on(meg, "end").status() == 204

    // With more of the batch in stock, the end of the roll can be used.
    stock(meg, [roll("more")])
    expect claim_on(meg, "end").int_at("placements.size") == 1

    _ = enter_sign(meg, [piece(100, 100), piece(900, 100, directional: true)])
    expect claim_on(meg, "narrow").status() == 204
    expect claim_on(meg, "wide").int_at("placements.size") == 2
  })
}

test "an urgent piece doesn't take the end of a batch that its sign's later piece needs" {
  with_server(() => {
    meg = manager()
    stock(meg, [roll("end", length: 100)])
    _ = enter_sign(meg, [
      piece(300, 50, directional: true),
      piece(300, 100, day: 9, directional: true),
    ])

    layout = claim_on(meg, "end")
    expect layout.int_at("placements.size") == 2 and layout.int_at("length_mm") == 100
  })
}

test "at the end of a batch, a gap is filled only by a sign that it finishes" {
  with_server(() => {
    meg = manager()
    stock(meg, [roll("end", length: 500)])
    _ = enter_sign(meg, [piece(400, 500, directional: true)])
    _ = enter_sign(meg, [piece(200, 200, day: 8), piece(400, 400, day: 8)])
    small = enter_sign(meg, [piece(200, 200, day: 9), piece(200, 300, day: 9)])

    layout = claim_on(meg, "end")
    expect layout.int_at("placements.size") == 3
    expect layout.text_at("placements.1.sign") == small
      and layout.text_at("placements.2.sign") == small
  })
}

test "a begun sign that's short of vinyl still counts against the next one" {
  with_server(() => {
    meg = manager()
    stock(meg, [roll("end", length: 600), roll("wide", width: 920)])
    _ = enter_sign(meg, [
      piece(600, 100),
      piece(600, 400, day: 5, directional: true),
      piece(900, 100, day: 5, directional: true),
    ])
    expect claim_on(meg, "end").int_at("length_mm") == 100
    expect meg.post("/rolls/wide/retire", "").status() == 200

    // Of the 500 mm that are left, the first sign would take 400 between this one's two pieces.
    id = enter_sign(meg, [piece(600, 100), piece(600, 100, day: 9)])
    for _ in 0..3 { _ = claim_on(meg, "end") }
    expect meg.get("/signs/{id}").body.count(`"claimed"`) == 2
  })
}

test "a sign's first piece doesn't take the only roll that's wide enough for its next" {
  with_server(() => {
    meg = manager()
    stock(meg, [roll("narrow", length: 50_000), roll("wide", width: 920, length: 150)])
    _ = enter_sign(meg, [
      piece(600, 100, directional: true),
      piece(900, 100, day: 9, directional: true),
    ])

    expect claim_on(meg, "wide").status() == 204
    expect claim_on(meg, "narrow").int_at("placements.0.piece") == 0
    expect claim_on(meg, "wide").int_at("placements.0.piece") == 1
  })
}

test "a sign isn't begun on a layout whose other signs use up the batch" {
  with_server(() => {
    meg = manager()
    stock(meg, [roll("end", length: 400)])
    _ = enter_sign(meg, [
      piece(300, 100, directional: true),
      piece(200, 400, day: 9, directional: true),
    ])
    id = enter_sign(meg, [piece(100, 100, day: 2), piece(600, 100, day: 2)])

    expect claim_on(meg, "end").int_at("length_mm") == 400
    expect meg.get("/signs/{id}").body.count(`"waiting"`) == 2
  })
}

test "a layout goes on to 1,000 pieces" {
  with_server(() => {
    meg = manager()
    stock(meg, [roll("R1", length: 50_000)])
    for _ in 0..6 {
      _ = enter_sign(meg, List.filled(200, piece(20, 20, directional: true)))
    }

    expect claim_on(meg, "R1").int_at("placements.size") == 1000
  })
}

test "an urgent-only claim takes nothing until a piece is urgent, and then fills its gaps" {
  with_server(() => {
    meg = manager()
    stock(meg, [roll("A", length: 1000)])
    y = enter_sign(meg, [piece(300, 300, day: 10, directional: true)])
    expect claim_through(meg, "A", 1, urgent_only: true).status() == 204
    expect left_on(meg, "A") == 1000

    x = enter_sign(meg, [piece(300, 400, directional: true)])
    layout = claim_through(meg, "A", 1, urgent_only: true)
    expect has_just(layout, [(x, 0), (y, 0)]) and layout.int_at("length_mm") == 400
  })
}

test "an urgent piece that doesn't fit doesn't let an urgent-only claim take later ones" {
  with_server(() => {
    meg = manager()
    stock(meg, [roll("A", length: 1000)])
    _ = enter_sign(meg, [band(1001, 1)])
    y = enter_sign(meg, [band(300, 2)])
    expect claim_through(meg, "A", 1, urgent_only: true).status() == 204
    expect has_just(meg.post("/layouts", `{"roll":"A","urgent_only":true}`), [(y, 0)])
  })
}

test "a claim ignores terms that are in its URL" {
  with_server(() => {
    meg = manager()
    stock(meg, [roll("A", length: 1000)])
    _ = enter_sign(meg, [band(400, 10)])
    layout = meg.post(
      "/layouts?urgent_only=true&code=abc&max_length_mm=100",
      `{"roll":"A","urgent_through":"2027-03-01"}`,
    )
    expect layout.status() == 201 and layout.int_at("length_mm") == 400
    expect left_on(meg, "A") == 600
  })
}

test "a batch's name keeps its case, but not the spaces around it" {
  with_server(() => {
    meg = manager()
    for (id, batch) in [("R1", "A7"), ("R2", "a7"), ("R3", " A7 ")] {
      stock(meg, [roll(id, batch: batch, length: 50_000)])
    }

    x = enter_sign(meg, [band(400, 1), band(400, 10)])
    expect has_just(cut_through(meg, "R1", 1), [(x, 0)])
    expect claim_through(meg, "R2", 10).status() == 204
    expect has_just(cut_through(meg, "R3", 10), [(x, 1)])
  })
}
