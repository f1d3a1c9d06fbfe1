import server/scenarios { anonymous, kill, start }
import /src/scenes { manager, roll, with_server }

with scenarios

test "a roll is entered once, and survives a crash" {
  with_server(() => {
    meg = manager()
    added = meg.post("/rolls", roll("R1", color: " Cardinal Red", batch: "a7 "))
    expect added.status() == 201 and added.int_at("remaining_mm") == 5000
    expect added.text_at("color") == "cardinal red" and added.text_at("batch") == "a7"

    kill()
    start([])
    expect meg.post("/rolls", roll("R1")).status() == 409
    expect anonymous().post("/rolls", roll("R2")).status() == 401
  })
}

test "a roll that makes no sense is refused" {
  with_server(() => {
    meg = manager()
    for (field, body) in [
      ("id", roll("a/b")),
      ("color", roll("R1", color: " ")),
      ("margin_mm", roll("R1", margin: 310)),
      ("margin_mm", roll("R1", margin: -1)),
      ("length_mm", roll("R1", length: 0)),
      ("width_mm", roll("R1", width: 1_000_001)),
    ] {
      reply = meg.post("/rolls", body)
      expect reply.status() == 400 and reply.text_at("field") == field
    }
  })
}
