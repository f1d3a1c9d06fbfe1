import server/scenarios { Reply, anonymous, day, kill, start, wait }
import /src/dates { march }
import /src/scenes {
  band, claim_through, enter_sign, hire, manager, piece, roll, stock, with_server,
}

with scenarios

// Each is a color and the day that it's due, and then its four numbers.
fn tallies(page: Reply) -> List<(Text, Int, List<Int>)> {
  json.decode<List<Tally>>(page.json_at("colors")).map(
    it => (copy it.color, Int(it.due.day), [it.waiting, it.urgent, it.stock_mm, it.short_signs])
  )
}

test "the board sums up each color that has work, earliest first" {
  with_server(() => {
    meg = manager()
    stock(meg, [
      roll("A", length: 1000),
      roll("B", batch: "B", length: 50_000),
      roll("C", batch: "C"),
      roll("blue", "blue", length: 2000),
      roll("idle", "white"),
    ])
    expect meg.post("/rolls/C/retire", "").status() == 200
    expect meg.get("/board").body == `{"colors":[]}`
    _ = enter_sign(meg, [band(400, 1), band(400, 10)])
    _ = enter_sign(
      meg,
      ["green", "blue"].map(color => piece(600, 100, color, 3, directional: true)),
    )

    path = "/board?urgent_through={march(2)}"
    others: List<(Text, Int, List<Int>)> = [
      ("blue", 3, [1, 0, 2000, 0]),
      ("green", 3, [1, 0, 0, 1]),
    ]
    expect tallies(meg.get(path)) == [("red", 1, [2, 1, 51_000, 0])] + others
    expect meg.get(path).json_at("colors.0")
      == `{"color":"red","due":"2027-03-01","waiting":2,"urgent":1,"stock_mm":51000,"short_signs":0}`

    expect claim_through(meg, "A", 1).status() == 201
    expect tallies(meg.get(path)) == others + [("red", 10, [1, 0, 50_600, 0])]

    // The sign is begun on A, so B is no use to it.
    expect meg.post("/rolls/A/retire", "").status() == 200
    expect tallies(meg.get(path)) == others + [("red", 10, [1, 0, 50_000, 1])]
  })
}

test "what the board counts as urgent moves with the calendar" {
  with_server(() => {
    meg = manager()
    _ = enter_sign(meg, List.filled_by(9, i => band(100, i + 1)))
    expect meg.get("/board").int_at("colors.0.urgent") == 2
    wait(day * 3)
    expect meg.get("/board").int_at("colors.0.urgent") == 5
  })
}

test "the board's pages go on from the last color, even after it's gone or a restart" {
  with_server(() => {
    meg = manager()
    colors = [("white", 1), ("a&b=c/é +", 2), ("blue", 2), ("green", 2), ("amber", 3)]
    ids = colors.map(((color, due)) => enter_sign(meg, [piece(9, 9, color, due)]))

    first = meg.get("/board?limit=2")
    expect meg.delete("/signs/{ids[1]}").status() == 204
    kill()
    start([])
    second = meg.get("/board?limit=2&from={first.text_at("next")}")
    last = meg.get("/board?limit=2&from={second.text_at("next")}")
    expect [first, second, last].flat_map(page => tallies(page)).map(it => copy it.0)
      == colors.map(it => "{it.0}")
    expect not last.contains(`"next"`) and not meg.get("/board?limit=4").contains(`"next"`)
    expect meg.get("/board?from=nonsense").body == meg.get("/board").body
  })
}

test "any of the staff may see the board" {
  with_server(() => {
    sam = hire("sam", "sales")
    expect sam.get("/board").status() == 200 and anonymous().get("/board").status() == 401
    for query in ["limit=0", "limit=201", "urgent_through=2030-02-30"] {
      expect sam.get("/board?{query}").status() == 400
    }
  })
}
