import server/scenarios
import /src/scenes {
  are_released, band, claim_on, cut_through, enter_sign, has_just, hire, left_on, manager, piece,
  report_on, roll, sign, stock, with_server,
}

with scenarios

test "a sign is entered with its pieces waiting" {
  with_server(() => {
    sam = hire("sam", "sales")
    pieces = [piece(300, 200, day: 9), piece(50, 60, color: "Blue", day: 4, directional: true)]
    entered = sam.post("/signs", sign(pieces))
    expect entered.status() == 201

    shown = sam.get("/signs/{entered.text_at("id")}")
    expect shown.body == entered.body
    expect shown.text_at("status") == "open" and shown.text_at("due") == "2027-03-04"
    expect shown.json_at("pieces.1")
      == `{"piece":1,"label":"","color":"blue","due":"2027-03-04",`
        + `"width_mm":50,"length_mm":60,"directional":true,"status":"waiting"}`
    expect sam.get("/signs/nothing").status() == 404
    expect hire("oli", "operator").post("/signs", sign(pieces)).status() == 403
  })
}

test "a sign that makes no sense is refused" {
  with_server(() => {
    sam = hire("sam", "sales")
    for (field, body) in [
      ("pieces", sign([])),
      ("pieces", sign(List.filled(201, piece(1, 1)))),
      ("pieces[0].width_mm", sign([piece(0, 1)])),
      ("pieces[1].due", sign([piece(1, 1), piece(1, 1).replace("03-01", "03-32")])),
      ("pieces[0].color", sign([piece(1, 1, color: "")])),
    ] {
      reply = sam.post("/signs", body)
      expect reply.status() == 400 and reply.text_at("field") == field
    }
  })
}

test "open signs are listed in pages, with the earliest due first" {
  with_server(() => {
    sam = hire("sam", "sales")
    for day in [7, 3, 5] { _ = sam.post("/signs", sign([piece(10, 10, day: day)])) }

    first = sam.get("/signs?limit=2")
    expect first.text_at("signs.0.due") == "2027-03-03"
    expect first.text_at("signs.1.due") == "2027-03-05"
    second = sam.get("/signs?limit=2&from={first.text_at("next")}")
    expect second.int_at("signs.size") == 1 and second.text_at("signs.0.due") == "2027-03-07"
    expect sam.get("/signs?status=released").int_at("signs.size") == 0
  })
}

test "a full queue refuses another sign" {
  with_server(() => {
    (sam, largest) = (hire("sam", "sales"), sign(List.filled(200, piece(10, 10))))
    for _ in 0..100 { expect sam.post("/signs", largest).status() == 201 }
    expect sam.post("/signs", sign([piece(10, 10)])).text_at("error") == "queue_full"
  })
}

test "a sign can be withdrawn, except while it's being cut" {
  with_server(() => {
    meg = manager()
    stock(meg, [roll("R1")])
    id = enter_sign(meg, [piece(600, 100), piece(600, 100, day: 9)])
    layout = claim_on(meg, "R1")
    expect meg.delete("/signs/{id}").text_at("error") == "being_cut"

    expect report_on(meg, layout).status() == 200
    expect meg.delete("/signs/{id}").status() == 204 and meg.delete("/signs/{id}").status() == 404
    expect claim_on(meg, "R1").status() == 204
    expect meg.get("/layouts/{layout.text_at("id")}").text_at("placements.0.sign") == id
  })
}

test "a released sign can be withdrawn, and its layout stays without its title or label" {
  with_server(() => {
    meg = manager()
    stock(meg, [roll("A", length: 1000)])
    id = enter_sign(meg, [band(400, 1).replace(`"color"`, `"label":"OPEN","color"`)])
    layout = cut_through(meg, "A", 1)
    expect layout.text_at("placements.0.label") == "OPEN" and are_released(meg, [id])

    expect meg.delete("/signs/{id}").status() == 204
    expect meg.get("/signs?status=released").json_at("signs") == "[]"
    kept = meg.get("/layouts/{layout.text_at("id")}")
    expect kept.int_at("length_mm") == 400 and has_just(kept, [(id, 0)])
    expect not kept.contains(`"title"`) and not kept.contains(`"label"`)
    expect left_on(meg, "A") == 600
  })
}

test "a piece that's ruined later takes back the release, and spoiling a whole color frees it" {
  with_server(() => {
    meg = manager()
    stock(meg, [roll("A1", length: 200), roll("B1", batch: "B")])
    id = enter_sign(meg, [piece(600, 100), piece(600, 100)])
    path = "/signs/{id}/spoil"
    layout = claim_on(meg, "A1")
    expect meg.post(path, `{"pieces":[0]}`).text_at("error") == "not_cut"
    expect report_on(meg, layout).status() == 200
    expect meg.post(path, `{"pieces":[0,2]}`).status() == 400
    expect meg.get("/signs/{id}").text_at("status") == "released"

    expect meg.post(path, `{"pieces":[0,0]}`).text_at("status") == "open"
    expect claim_on(meg, "B1").status() == 204

    expect meg.post(path, `{"pieces":[1]}`).int_at("cut_count") == 0
    expect report_on(meg, claim_on(meg, "B1")).int_at("placements.size") == 2
    shown = meg.get("/signs/{id}")
    expect shown.text_at("status") == "released" and shown.text_at("pieces.1.batch") == "B"
  })
}

test "a sign says which of its colors no batch has enough of" {
  with_server(() => {
    meg = manager()
    stock(meg, [
      roll("A1", length: 150),
      roll("B1", batch: "B", length: 150),
      roll("dark", "red 2"),
    ])
    id = enter_sign(meg, [piece(600, 100), piece(600, 100, day: 9), piece(9, 9, color: "blue")])
    expect meg.get("/signs/{id}").json_at("short_of_vinyl") == `["red","blue"]`

    stock(meg, [roll("A2"), roll("blue", "blue")])
    expect meg.get("/signs/{id}").json_at("short_of_vinyl") == "[]"

    // It's begun on batch A, which then runs out, so the plenty of batch B is no help.
    expect claim_on(meg, "A1").status() == 201 and meg.post("/rolls/A2/retire", "").status() == 200
    stock(meg, [roll("B2", batch: "B")])
    expect meg.get("/signs/{id}").json_at("short_of_vinyl") == `["red"]`
  })
}
