import json
import tasks
import server/scenarios { Reply, TestClient, anonymous, day, kill, start, wait }
import /src/scenes {
  band, claim_on, claim_with_code, report_on, enter_sign, has_just, hire, left_on, manager, piece,
  preview, resize, roll, stock, with_server,
}

with scenarios

test "a preview takes nothing, and a claim then gets what it showed" {
  with_server(() => {
    meg = manager()
    stock(meg, [roll("A", length: 1000)])
    x = enter_sign(meg, [band(400, 1)])
    _ = enter_sign(meg, [band(300, 10)])

    shown = preview(meg, "A", 1)
    expect shown.status() == 200 and shown.text_at("roll") == "A"
    expect has_just(shown, [(x, 0)]) and shown.int_at("length_mm") == 400
    expect left_on(meg, "A") == 1000 and meg.get("/layouts").int_at("layouts.size") == 0
    expect claim_on(meg, "A").json_at("placements") == shown.json_at("placements")
  })
}

test "an urgent-only preview is empty if the layout has nothing urgent" {
  with_server(() => {
    meg = manager()
    stock(meg, [roll("A", length: 1000)])
    y = enter_sign(meg, [piece(300, 300, day: 10, directional: true)])

    empty = preview(meg, "A", 1, "urgent_only=true")
    expect empty.status() == 200 and empty.int_at("length_mm") == 0 and has_just(empty, [])
    expect not empty.contains(`"code"`)
    expect has_just(preview(meg, "A", 1), [(y, 0)])
  })
}

test "what a preview counts as urgent moves with the calendar, or with its query" {
  with_server(() => {
    meg = manager()
    stock(meg, [roll("A")])
    for due in 1..=9 { _ = enter_sign(meg, [band(100, due)]) }

    expect meg.get("/rolls/A/preview").int_at("length_mm") == 200
    wait(day * 3)
    expect meg.get("/rolls/A/preview").int_at("length_mm") == 500
    expect preview(meg, "A", 8).int_at("length_mm") == 800
    expect preview(meg, "A", 8, "max_length_mm=350").int_at("length_mm") == 300
  })
}

test "any of the staff may preview, and it fails as a claim would" {
  with_server(() => {
    meg = manager()
    stock(meg, [roll("A"), roll("retired"), roll("used", length: 100)])
    _ = enter_sign(meg, [band(100, 1)])
    expect claim_on(meg, "used").status() == 201
    expect meg.post("/rolls/retired/retire", "").status() == 200

    expect preview(hire("sam", "sales"), "A", 1).status() == 200
    expect preview(anonymous(), "A", 1).status() == 401
    for (id, status) in [("nothing", 404), ("retired", 409), ("used", 409)] {
      refused = preview(meg, id, 1)
      expect refused.status() == status and refused.body == claim_on(meg, id).body
    }

    for query in ["urgent_through=2030-02-30", "max_length_mm=0", "urgent_only=maybe"] {
      expect meg.get("/rolls/A/preview?{query}").status() == 400
    }
  })
}

// Returns the ids of a sign that's due on the 1st and a later one, and the code for the first.
fn show_x(client: TestClient) -> (Text, Text, Text) {
  stock(client, [roll("A", length: 1000)])
  (x, y) = (enter_sign(client, [band(400, 1)]), enter_sign(client, [band(300, 10)]))
  (x, y, preview(client, "A", 1).text_at("code"))
}

fn is_changed(reply: Reply) -> Bool {
  reply.status() == 409 and reply.text_at("error") == "changed"
}

test "a code outlasts a restart, and takes its layout once" {
  with_server(() => {
    meg = manager()
    (_, _, code) = show_x(meg)
    shown = preview(meg, "A", 1)
    kill()
    start([])

    keyed = meg.with_header("idempotency-key", "first")
    layout = claim_with_code(keyed, "A", 1, code)
    expect layout.status() == 201 and layout.json_at("placements") == shown.json_at("placements")
    expect left_on(meg, "A") == 600

    expect is_changed(claim_with_code(meg, "A", 1, code))
    repeat = claim_with_code(keyed, "A", 1, code)
    expect repeat.status() == 201 and repeat.body == layout.body and left_on(meg, "A") == 600
  })
}

test "a code still works after changes that leave its layout alone" {
  with_server(() => {
    meg = manager()
    (x, _, code) = show_x(meg)
    _ = enter_sign(meg, [piece(600, 100, color: "blue")])
    _ = enter_sign(meg, [band(100, 20)])
    wait(day * 3)
    layout = claim_with_code(meg, "A", 1, code)
    expect has_just(layout, [(x, 0)])

    // The roll is shorter now, but the layout is the same.
    expect report_on(meg, layout, [(x, 0)]).status() == 200
    expect has_just(claim_with_code(meg, "A", 2, code), [(x, 0)]) and left_on(meg, "A") == 200
  })
}

test "a code still works if its pieces are placed in another order" {
  with_server(() => {
    meg = manager()
    stock(meg, [roll("A", length: 150)])
    _ = enter_sign(meg, [piece(300, 150, directional: true)])
    _ = enter_sign(meg, [piece(400, 100, directional: true)])
    _ = enter_sign(meg, [band(50, 3), piece(200, 100, day: 2, directional: true)])

    // The last sign is kept together, with its band first, until there's more of the batch.
    shown = preview(meg, "A", 3)
    stock(meg, [roll("more")])
    layout = claim_with_code(meg, "A", 3, shown.text_at("code"))
    expect layout.status() == 201 and layout.json_at("placements") != shown.json_at("placements")
  })
}

test "a code is refused once its piece is resized, and works again if that's undone" {
  with_server(() => {
    meg = manager()
    (x, _, code) = show_x(meg)

    // Each leaves the piece in the same spot, and the first leaves the layout as long.
    (width, length) = each((500, 400), (600, 300), (600, 500))
    expect resize(meg, x, 0, width, length).status() == 200
    expect is_changed(claim_with_code(meg, "A", 1, code)) and left_on(meg, "A") == 1000

    expect resize(meg, x, 0, 600, 400).status() == 200
    expect claim_with_code(meg, "A", 1, code).int_at("length_mm") == 400
  })
}

test "a resized piece's code outlasts a restart, and corrections that leave its layout alone" {
  with_server(() => {
    meg = manager()
    (x, y, _) = show_x(meg)
    expect resize(meg, x, 0, 600, 500).status() == 200
    earlier = preview(meg, "A", 1).text_at("code")
    expect resize(meg, x, 0, 600, 450).status() == 200
    code = preview(meg, "A", 1).text_at("code")
    expect meg.get("/board/rolls?color=red").text_at("rolls.0.code") == code

    expect resize(meg, x, 0, 600, 450).status() == 200
    expect resize(meg, y, 0, 600, 100).status() == 200
    kill()
    start([])
    expect is_changed(claim_with_code(meg, "A", 1, earlier))
    expect claim_with_code(meg, "A", 1, code).int_at("length_mm") == 450
  })
}

type Surprise = new_urgent_piece | other_roll | other_date | no_work | made_up | empty

test "a claim that wouldn't give the layout that was shown takes nothing" {
  with_server(() => {
    meg = manager()
    (x, y, code) = show_x(meg)
    stock(meg, [roll("twin", length: 1000)])
    refused = match each(Surprise.all) {
      :new_urgent_piece => {
        _ = enter_sign(meg, [band(200, 1)])
        claim_with_code(meg, "A", 1, code)
      }
      :other_roll => claim_with_code(meg, "twin", 1, code)
      :other_date => claim_with_code(meg, "A", 10, code)
      :no_work => {
        body = json.object().put("roll", "A").put("max_length_mm", 1).put("code", code)
        meg.post("/layouts", body.finish())
      }
      :made_up => claim_with_code(meg, "A", 1, "made up")
      :empty => claim_with_code(meg, "A", 1, "")
    }

    expect is_changed(refused) and meg.get("/layouts").int_at("layouts.size") == 0
    expect left_on(meg, "A") == 1000 and left_on(meg, "twin") == 1000
    for id in [x, y] {
      expect meg.get("/signs/{id}").text_at("pieces.0.status") == "waiting"
    }
  })
}

test "with a code, a roll that's unknown or out of stock fails as it does without" {
  with_server(() => {
    meg = manager()
    (_, _, code) = show_x(meg)
    expect meg.post("/rolls/A/retire", "").status() == 200
    expect claim_with_code(meg, "A", 1, code).text_at("error") == "out_of_stock"
    expect claim_with_code(meg, "nothing", 1, code).status() == 404
  })
}

test "of cutters who were shown the same piece and claim at once, just one gets it" {
  with_server(() => {
    meg = manager()
    (x, _, code) = show_x(meg)
    stock(meg, [roll("B", batch: "B", length: 1000)])
    (ids, codes) = (["A", "A", "B"], [code, code, preview(meg, "B", 1).text_at("code")])

    replies =
      simulate(only: [], () => tasks.map_index(3, i => claim_with_code(meg, ids[i], 1, codes[i])))
    expect replies.count(reply => is_changed(reply)) == 2
    expect replies.any(reply => reply.status() == 201 and has_just(reply, [(x, 0)]))
    expect left_on(meg, "A") + left_on(meg, "B") == 1600
  })
}
