import server/scenarios { Reply }
import ./scenes {
  band, claim_through, enter_sign, has_just, manager, piece, preview, report_on, roll, stock,
  with_server,
}

with scenarios

data Listed is Json { sign: Text, due: Date, reason: Text }

// Returns each sign that a preview leaves out, with the day that it's due and the reason.
fn reasons(shown: Reply) -> List<(Text, Int, Text)> {
  listed = json.decode<List<Listed>>(shown.json_at("left_out"))
  expect shown.int_at("left_out_count") == listed.size
  listed.map(it => (copy it.sign, Int(it.due.day), copy it.reason))
}

test "a later sign isn't left out, and nor is one whose urgent pieces are all shown" {
  with_server(() => {
    meg = manager()
    stock(meg, [roll("A", length: 1000)])
    _ = enter_sign(meg, [band(400, 1), band(100, 9), piece(9, 9, color: "blue")])
    _ = enter_sign(meg, [band(300, 10)])
    expect reasons(preview(meg, "A", 1)) == []
  })
}

test "a sign is left out for the vinyl that's held, or for the batch that it's begun on" {
  with_server(() => {
    meg = manager()
    stock(meg, [roll("A", length: 1000), roll("B", batch: "B", length: 50_000)])
    x = enter_sign(meg, [band(400, 1), band(400, 10)])
    expect report_on(meg, claim_through(meg, "A", 1)).status() == 200
    y = enter_sign(meg, [band(500, 2)])

    usual = preview(meg, "A", 2)
    expect has_just(usual, [(x, 1)]) and reasons(usual) == [(y, 2, "held")]
    expect usual.json_at("left_out.0")
      == `{"sign":"` + y + `","title":"Cafe","due":"2027-03-02","reason":"held"}`
    urgent = preview(meg, "A", 2, "urgent_only=true")
    expect has_just(urgent, []) and reasons(urgent) == [(y, 2, "held")]

    other = preview(meg, "B", 10)
    expect has_just(other, [(y, 0)]) and reasons(other) == [(x, 10, "other_batch")]
    expect reasons(preview(meg, "B", 10, "max_length_mm=1"))
      == [(y, 2, "too_big"), (x, 10, "other_batch")]
  })
}

test "a sign is left out for its size, for lack of room, or for being kept together" {
  with_server(() => {
    meg = manager()
    stock(meg, [roll("A", length: 1000)])
    p = enter_sign(meg, [piece(700, 100, directional: true)])
    q = enter_sign(meg, [band(600, 1)])
    r = enter_sign(meg, [band(500, 2)])
    t = enter_sign(meg, [band(600, 2), band(600, 2)])

    long = preview(meg, "A", 2)
    expect has_just(long, [(q, 0)])
    expect reasons(long) == [(p, 1, "too_big"), (r, 2, "no_room"), (t, 2, "kept_together")]

    short = preview(meg, "A", 2, "max_length_mm=550")
    expect has_just(short, [(r, 0)])
    expect reasons(short) == [(p, 1, "too_big"), (q, 1, "too_big"), (t, 2, "too_big")]
  })
}

test "a sign that may be split has no room, and is due with its first piece that's left" {
  with_server(() => {
    meg = manager()
    stock(meg, [roll("A")])
    x = enter_sign(meg, [band(400, 3), band(400, 1), band(400, 2)])
    y = enter_sign(meg, [band(400, 2), band(400, 2)])
    expect reasons(preview(meg, "A", 3, "max_length_mm=400"))
      == [(x, 2, "no_room"), (y, 2, "no_room")]
  })
}

test "only an urgent piece is too big, and only if it can't be turned to fit" {
  with_server(() => {
    meg = manager()
    stock(meg, [roll("A", length: 700)])
    _ = enter_sign(meg, [band(700, 1)])
    turned = enter_sign(meg, [piece(700, 600, day: 2)])
    too_long = enter_sign(meg, [piece(701, 600, day: 2)])
    too_wide = enter_sign(meg, [piece(601, 601, day: 2), band(1, 2)])
    later = enter_sign(meg, [band(100, 2), band(701, 9)])
    expect reasons(preview(meg, "A", 2)) == [
      (turned, 2, "no_room"),
      (too_long, 2, "too_big"),
      (too_wide, 2, "too_big"),
      (later, 2, "kept_together"),
    ]
  })
}

// The batch looks enough for it, but its first piece would take the only roll that fits its next.
test "a sign is kept together if the layout would otherwise strand it" {
  with_server(() => {
    meg = manager()
    stock(meg, [roll("narrow", length: 50_000), roll("wide", width: 920, length: 150)])
    x = enter_sign(meg, [band(100, 1), piece(900, 100, day: 9, directional: true)])
    expect reasons(preview(meg, "wide", 1)) == [(x, 1, "kept_together")]
  })
}

test "the first 200 signs that are left out are listed, and all are counted" {
  with_server(() => {
    meg = manager()
    stock(meg, [roll("A", length: 10)])
    ids = List.filled_by(202, i => enter_sign(meg, [band(11, if i < 201 { 2 } else { 1 })]))

    shown = preview(meg, "A", 2)
    expect shown.int_at("left_out_count") == 202
    expect json.decode<List<Listed>>(shown.json_at("left_out")).map(it => copy it.sign)
      == ids[201..] + ids[..199]
  })
}
