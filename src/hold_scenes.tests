// Helpers that the hold's server scenes share.
import server/scenarios { TestClient }
import ./scenes { band, claim_through, enter_sign, has_just, preview, report_on, roll, stock }

pub fn full_roll_of_b(width: Int = 620) -> Text {
  roll("B", batch: "B", width: width, length: 50_000)
}

// Begins a sign on roll A, and returns its id. It still needs 400 mm of the 600 that are left.
pub fn begin_x(client: TestClient, other_rolls: [Text] = [full_roll_of_b()]) -> Text {
  stock(client, other_rolls + [roll("A", length: 1000)])
  x = enter_sign(client, [band(400, 1), band(400, 10)])
  first = claim_through(client, "A", 1)
  expect has_just(first, [(x, 0)]) and report_on(client, first).status() == 200
  x
}

// Whether a preview leaves out just this sign, as held.
pub fn holds_just(client: TestClient, roll_id: Str, day: Int, sign: Str) -> Bool {
  shown = preview(client, roll_id, day)
  shown.int_at("left_out_count") == 1
    and shown.text_at("left_out.0.sign") == sign
    and shown.text_at("left_out.0.reason") == "held"
}
