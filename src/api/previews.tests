import server/scenarios { anonymous, day, wait }
import /src/scenes {
  band, claim_on, enter_sign, has_just, hire, left_on, manager, piece, preview, roll, stock,
  with_server,
}

with scenarios

test "a preview takes nothing, and a claim then gets what it showed" {
  with_server(() => {
    meg = manager()
    stock(meg, [roll("A", length: 1000)])
    x = enter_sign(meg, [band(400, 1)])
    _ = enter_sign(meg, [band(300, 10)])

    shown = preview(meg, "A", 1)
    expect shown.status() == 200 and shown.text_at("roll") == "A"
    expect has_just(shown, [(x, 0)]) and shown.int_at("length_mm") == 400
    expect left_on(meg, "A") == 1000 and meg.get("/layouts").int_at("layouts.size") == 0
    expect claim_on(meg, "A").json_at("placements") == shown.json_at("placements")
  })
}

test "an urgent-only preview is empty if the layout has nothing urgent" {
  with_server(() => {
    meg = manager()
    stock(meg, [roll("A", length: 1000)])
    y = enter_sign(meg, [piece(300, 300, day: 10, directional: true)])

    empty = preview(meg, "A", 1, "urgent_only=true")
    expect empty.status() == 200 and empty.int_at("length_mm") == 0 and has_just(empty, [])
    expect has_just(preview(meg, "A", 1), [(y, 0)])
  })
}

test "what a preview counts as urgent moves with the calendar, or with its query" {
  with_server(() => {
    meg = manager()
    stock(meg, [roll("A")])
    for due in 1..=9 { _ = enter_sign(meg, [band(100, due)]) }

    expect meg.get("/rolls/A/preview").int_at("length_mm") == 200
    wait(day * 3)
    expect meg.get("/rolls/A/preview").int_at("length_mm") == 500
    expect preview(meg, "A", 8).int_at("length_mm") == 800
    expect preview(meg, "A", 8, "max_length_mm=350").int_at("length_mm") == 300
  })
}

test "any of the staff may preview, and it fails as a claim would" {
  with_server(() => {
    meg = manager()
    stock(meg, [roll("A"), roll("retired"), roll("used", length: 100)])
    _ = enter_sign(meg, [band(100, 1)])
    expect claim_on(meg, "used").status() == 201
    expect meg.post("/rolls/retired/retire", "").status() == 200

    expect preview(hire("sam", "sales"), "A", 1).status() == 200
    expect preview(anonymous(), "A", 1).status() == 401
    for (id, status) in [("nothing", 404), ("retired", 409), ("used", 409)] {
      refused = preview(meg, id, 1)
      expect refused.status() == status and refused.body == claim_on(meg, id).body
    }

    for query in ["urgent_through=2030-02-30", "max_length_mm=0", "urgent_only=maybe"] {
      expect meg.get("/rolls/A/preview?{query}").status() == 400
    }
  })
}
