import server/scenarios { Reply, TestClient, anonymous }
import ./dates { march }
import ./scenes {
  band, claim_through, claim_with_code, enter_sign, hire, manager, piece, preview, report_on, roll,
  stock, with_server,
}

with scenarios

fn ranking(client: TestClient, day: Int, query: Str = "color=red") -> Ranking {
  json.decode<Ranking>(client.get("/board/rolls?urgent_through={march(day)}&{query}").body)
}

// Each is a roll, with its layout's length and its count of urgent pieces.
fn Ranking.rows(self) -> List<(Text, Int, Int)> {
  @rolls.map(it => (copy it.roll, it.length_mm, it.urgent))
}

fn Ranking.ids(self) -> List<Text> { @rolls.map(it => copy it.roll) }

fn own_batch(id: Str, length: Int, width: Int = 620) -> Text {
  roll(id, batch: id, width: width, length: length)
}

test "the roll that cuts most urgent pieces from least vinyl comes first, with its code" {
  with_server(() => {
    meg = manager()
    for due in [1, 2] { _ = enter_sign(meg, [band(400, due)]) }
    stock(meg, [
      own_batch("A", 500),
      roll("F", batch: "B", length: 50_000),
      own_batch("B", 50_000),
      own_batch("C", 900),
      own_batch("D", 50_000, width: 1220),
      own_batch("E", 300),
    ])

    all = ranking(meg, 2, "color=RED")
    expect all.rows() == [("D", 400, 2), ("C", 800, 2), ("B", 800, 2), ("A", 400, 1)]
    expect all.untried == 0 and all.rolls.all(it => it.batch == it.roll and it.due.day == 1)
    expect all.rolls.all(it => it.code == preview(meg, it.roll, 2).text_at("code"))
    expect ranking(meg, 2, "color=red&max_length_mm=799").ids() == ["D", "A", "C", "B"]

    expect claim_with_code(meg, "D", 2, all.rolls[0].code).status() == 201
    for color in ["red", "mauve"] {
      expect meg.get("/board/rolls?color={color}").body == `{"rolls":[],"untried":0}`
    }
  })
}

test "a roll whose vinyl is held for later work isn't listed" {
  with_server(() => {
    meg = manager()
    stock(meg, [own_batch("A", 1000), own_batch("B", 50_000)])
    _ = enter_sign(meg, [band(400, 1), band(400, 10)])
    expect report_on(meg, claim_through(meg, "A", 1)).status() == 200
    _ = enter_sign(meg, [band(500, 2)])
    expect ranking(meg, 2).rows() == [("B", 500, 1)]
  })
}

test "the earliest piece outranks any number of later ones, and gaps' pieces don't count" {
  with_server(() => {
    meg = manager()
    stock(meg, [own_batch("narrow", 5000), own_batch("wide", 100, width: 920)])
    _ = enter_sign(meg, [piece(700, 100, directional: true)])
    _ = enter_sign(meg, [band(100, 2), band(100, 2), band(100, 2)])
    _ = enter_sign(meg, [piece(200, 100, day: 3, directional: true)])

    expect meg.get("/rolls/wide/preview").int_at("placements.size") == 2
    usual = json.decode<Ranking>(meg.get("/board/rolls?color=red").body)
    expect usual.rows() == [("wide", 100, 1), ("narrow", 300, 3)]
    expect usual.rolls.map(it => it.due.day) == [1, 2]
  })
}

test "rolls count as one only if they're alike in batch, width, margin and length left" {
  with_server(() => {
    meg = manager()
    stock(meg, [roll("R2", length: 1100)])
    _ = enter_sign(meg, [band(100, 1)])
    expect claim_through(meg, "R2", 1).status() == 201
    stock(meg, [
      roll("R10", length: 1000),
      roll("R0", length: 1000),
      roll("batch", batch: "B", length: 1000),
      roll("width", width: 621, length: 1000),
      roll("margin", margin: 9, length: 1000),
      roll("length", length: 999),
      roll("color", "red2", length: 1000),
    ])
    expect meg.post("/rolls/R0/retire", "").status() == 200

    // The margins count as vinyl too.
    _ = enter_sign(meg, [band(100, 1)])
    expect ranking(meg, 1).ids() == ["length", "R10", "batch", "margin", "width"]
  })
}

test "only the 16 rolls with most left are tried" {
  with_server(() => {
    meg = manager()
    stock(meg, List.filled_by(18, i => own_batch("R{i + 1}", 1000 * (i + 1))))
    _ = enter_sign(meg, [band(400, 1)])
    expect ranking(meg, 1).ids() == List.filled_by(16, i => "R{i + 3}")
    expect ranking(meg, 1).untried == 2

    // A twin isn't counted, and a tie for the last place goes to the first id.
    stock(meg, [roll("twin", batch: "R18", length: 18_000), own_batch("Q", 3000)])
    expect ranking(meg, 1).ids()[..2] == ["Q", "R4"] and ranking(meg, 1).untried == 3
  })
}

test "any of the staff may list a color's rolls" {
  with_server(() => {
    sam = hire("sam", "sales")
    expect sam.get("/board/rolls?color=red").status() == 200
    expect anonymous().get("/board/rolls?color=red").status() == 401
    for query in [
      "", "color=", "color=+", "color=red&max_length_mm=0", "color=red&urgent_through=1",
    ] {
      expect sam.get("/board/rolls?{query}").status() == 400
    }
  })
}
