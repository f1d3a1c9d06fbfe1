import server/scenarios { anonymous, kill, start }
import /src/scenes { manager, roll, with_server }

with scenarios

test "a roll is entered once, and survives a crash" {
  with_server(() => {
    meg = manager()
    added = meg.post("/rolls", roll("R1", color: " Cardinal Red", batch: "a7 "))
    expect added.status() == 201 and added.int_at("remaining_mm") == 5000
    expect added.text_at("color") == "cardinal red" and added.text_at("batch") == "a7"

    kill()
    start([])
    expect meg.post("/rolls", roll("R1")).status() == 409
    expect anonymous().post("/rolls", roll("R2")).status() == 401
  })
}

test "a roll that makes no sense is refused" {
  with_server(() => {
    meg = manager()
    for (field, body) in [
      ("id", roll("a/b")),
      ("color", roll("R1", color: " ")),
      ("margin_mm", roll("R1", margin: 310)),
      ("margin_mm", roll("R1", margin: -1)),
      ("length_mm", roll("R1", length: 0)),
      ("width_mm", roll("R1", width: 1_000_001)),
    ] {
      reply = meg.post("/rolls", body)
      expect reply.status() == 400 and reply.text_at("field") == field
    }
  })
}

test "the stock is listed by color, without the retired rolls" {
  with_server(() => {
    meg = manager()
    for (id, color) in [("R1", "red"), ("R2", "blue"), ("R3", "red")] {
      expect meg.post("/rolls", roll(id, color)).status() == 201
    }

    expect meg.post("/rolls/R1/retire", "").status() == 200
    stock = meg.get("/rolls")
    expect stock.int_at("rolls.size") == 2
    expect stock.text_at("rolls.0.id") == "R2" and stock.text_at("rolls.1.id") == "R3"
    expect meg.get("/rolls/R1").json_at("retired") == "true"
    expect meg.get("/rolls/R4").status() == 404 and meg.post("/rolls/R4/retire", "").status() == 404
  })
}

test "a full stock has room again once a roll is retired" {
  with_server(() => {
    meg = manager()
    for i in 0..1000 { expect meg.post("/rolls", roll("R{i}")).status() == 201 }
    expect meg.post("/rolls", roll("extra")).text_at("error") == "stock_full"
    expect meg.post("/rolls/R0/retire", "").status() == 200
    expect meg.post("/rolls", roll("extra")).status() == 201
  })
}
