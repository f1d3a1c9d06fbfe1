// Tests of the whole server. Each route's own tests are beside it, in api/.
import json
import tasks
import server/access_test { Customer }
import server/request_search
import server/scenarios { Reply, TestClient }
import ./scenes {
  band, claim_on, claim_with_code, preview, enter_sign, hire, log_in, manager, piece, report_on,
  resize, roll, sign, stock, with_server,
}

with scenarios

// Everyone works for the one shop, so this adds people to it, and takes some work through it. Each
// call has a color of its own, so that its claims don't pick up another's pieces.
fn set_up_shop(name: Str) -> Customer {
  (sales, operator) = (hire("{name}-sales", "sales"), hire("{name}-operator", "operator"))
  change =
    json.object().put("old_password", "{name}-spare password").put("new_password", "{name} again")
  _ = hire("{name}-spare", "sales").post("/password", change.finish())

  _ = operator.post("/rolls", roll("{name}-roll", color: name))
  order = sign([piece(300, 200, color: name), piece(100, 100, color: name, day: 9)], title: name)
  id = sales.post("/signs", order).text_at("id")
  _ = report_on(operator, claim_on(operator, "{name}-roll"), [(id, 0)])
  _ = operator.post("/signs/{id}/spoil", `{"pieces":[1]}`)
  _ = resize(sales, id, 1, 100, 150)
  code = preview(operator, "{name}-roll", 2).text_at("code")
  _ = claim_with_code(operator, "{name}-roll", 2, code)
  _ = sales.post("/signs", order)

  Customer {
    people: [manager(), operator, sales],
    refused: [
      (sales, "POST DELETE /* except /login /logout /password /signs /signs/:id /signs/:id/resize"),
      (operator, "POST /signs"),
      (operator, "DELETE /signs/:id"),
      (operator, "POST /signs/:id/resize"),
      (operator, "/staff/*"),
      (sales, "/staff/*"),
    ],
  }
}

test "each route refuses strangers, and staff whose job it isn't" {
  set_time_limit(5m)
  access_test.run(with_server, set_up_shop, [:shared("/*")])
}

// This sends thousands of generated requests, and fails if one breaks a rule in state.stet, causes
// a panic or gets a 500.
test "no sequence of requests breaks a rule" (seed: request_search.Seed) {
  set_time_limit(2m)
  request_search.run(with_server, seed, set_up_shop)
}

// `simulate` runs these many times. With `only: []`, just the order of the server's tasks changes.
test "cutters who claim at once never share a piece or mix a sign's batches" {
  with_server(() => {
    meg = manager()
    ids = ["A1", "A2", "B1"]
    stock(meg, ids.map(id => roll(id, batch: id[..1], length: 1000)))
    id = enter_sign(meg, [piece(600, 100), piece(600, 100, day: 9)])

    replies = simulate(only: [], () => tasks.map_index(3, i => claim_on(meg, ids[i])))
    layouts = replies.filter(reply => reply.status() == 201)
    expect replies.all(reply => reply.status() is 201 | 204)

    numbers = layouts.map(layout => layout.int_at("placements.0.piece")).sorted()
    on_b = replies[2].status() == 201
    expect numbers == if on_b { [0] } else { [0, 1] }
    expect meg.get("/signs/{id}").text_at("pieces.0.batch") == if on_b { "B" } else { "A" }
    expect ids.sum(it => meg.get("/rolls/{it}").int_at("remaining_mm")) == 3000 - 100 * layouts.size
  })
}

test "of two reports on one layout, only one counts" {
  with_server(() => {
    meg = manager()
    stock(meg, [roll("R1")])
    id = enter_sign(meg, [piece(600, 100)])
    layout = claim_on(meg, "R1")

    statuses = simulate(only: [], () => tasks.map_index(2, i => {
      report_on(meg, layout, List.filled(i, (id, 0))).status()
    }))

    expect statuses.sorted() == [200, 409]
    expect meg.get("/signs/{id}").text_at("status")
      == if statuses[0] == 200 { "released" } else { "open" }
  })
}

test "a sign is either withdrawn or claimed, and never both" {
  with_server(() => {
    meg = manager()
    stock(meg, [roll("R1")])
    id = enter_sign(meg, [piece(600, 100)])

    statuses = simulate(only: [], () => tasks.map_index(2, i => {
      if i == 0 { claim_on(meg, "R1").status() } else { meg.delete("/signs/{id}").status() }
    }))

    expect statuses == [201, 409] or statuses == [204, 204]
  })
}

test "a piece is resized before it's claimed, or not at all" {
  with_server(() => {
    meg = manager()
    stock(meg, [roll("R1")])
    id = enter_sign(meg, [band(100, 1)])

    replies = simulate(only: [], () => tasks.map_index(2, i => {
      if i == 0 { claim_on(meg, "R1") } else { resize(meg, id, 0, 600, 300) }
    }))

    length = replies[0].int_at("length_mm")
    expect (replies[1].status(), length) is (200, 300) | (409, 100)
    expect meg.get("/signs/{id}").int_at("pieces.0.length_mm") == length
  })
}

test "of a correction and a claim with an earlier code, just one goes ahead" {
  with_server(() => {
    meg = manager()
    stock(meg, [roll("R1")])
    id = enter_sign(meg, [band(100, 1)])
    code = preview(meg, "R1", 1).text_at("code")

    statuses = simulate(only: [], () => tasks.map_index(2, i => {
      if i == 0 {
        claim_with_code(meg, "R1", 1, code).status()
      } else {
        resize(meg, id, 0, 600, 300).status()
      }
    }))

    expect statuses == [201, 409] or statuses == [409, 200]
  })
}

test "corrections to one sign at once are all kept" {
  with_server(() => {
    meg = manager()
    id = enter_sign(meg, List.filled(3, band(100, 1)))
    statuses =
      simulate(only: [], () => tasks.map_index(3, i => resize(meg, id, i, 600, 200 + i).status()))
    expect statuses == [200, 200, 200]

    shown = meg.get("/signs/{id}")
    for i in 0..3 { expect shown.int_at("pieces.{i}.length_mm") == 200 + i }
  })
}

fn claim_with_key(client: TestClient, key: Int) -> Reply {
  client.with_header("idempotency-key", "key-{key}")
    .post("/layouts", `{"roll":"R1","max_length_mm":100}`)
}

// Each run has a different crash, power loss, full disk or failed sync.
test "whatever fails, an acknowledged layout is kept and a retry takes no more vinyl" {
  with_server(() => {
    meg = manager()
    stock(meg, [roll("R1")])
    id = enter_sign(meg, List.filled(5, piece(600, 100)))
    replies = simulate(() => tasks.map_index(2, key => claim_with_key(meg, key)))

    for key, reply in replies {
      retry = claim_with_key(meg, key)
      expect retry.status() == 201
      if reply.end is :status(201) { expect retry.body == reply.body }
    }

    expect meg.get("/layouts").int_at("layouts.size") == 2
    expect meg.get("/rolls/R1").int_at("remaining_mm") == 4800
    expect meg.get("/signs/{id}").body.count(`"claimed"`) == 2
  })
}
