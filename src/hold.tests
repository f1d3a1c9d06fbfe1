// Vinyl is held for begun signs, if a new sign could be cut from another batch.
import random
import tasks
import time { Date }
import server/scenarios { TestClient }
import ./cutting { Ticket }
import ./ganging { Terms }
import ./layout { Layout }
import ./scenes {
  are_released, band, claim_through, cut_through, enter_sign, has_just, left_on, manager, piece,
  preview, report_on, roll, rolls_listed, short_colors, stock, with_server,
}
import ./sheet { Shape }
import ./shops { Shop, any_shop, any_shop_with_holds, red_piece }
import ./sign { Piece }
import ./state { State }
import ./vinyl { Extent, Roll }

fn full_roll_of_b(width: Int = 620) -> Text { roll("B", batch: "B", width: width, length: 50_000) }

// Begins a sign on roll A, and returns its id. It still needs 400 mm of the 600 that are left.
fn begin_x(client: TestClient, other_rolls: [Text] = [full_roll_of_b()]) -> Text {
  stock(client, other_rolls + [roll("A", length: 1000)])
  x = enter_sign(client, [band(400, 1), band(400, 10)])
  first = claim_through(client, "A", 1)
  expect has_just(first, [(x, 0)]) and report_on(client, first).status() == 200
  x
}

test "a new sign is left for another batch, and the begun sign is finished" with scenarios {
  with_server(() => {
    meg = manager()
    x = begin_x(meg)
    y = enter_sign(meg, [band(500, 2)])

    layout = claim_through(meg, "A", 2)
    expect has_just(layout, [(x, 1)]) and layout.int_at("length_mm") == 400
    expect has_just(claim_through(meg, "B", 2), [(y, 0)])
  })
}

test "vinyl beyond what's held goes to the earliest new sign" with scenarios {
  with_server(() => {
    meg = manager()
    _ = begin_x(meg)
    (y, z) = (enter_sign(meg, [band(200, 2)]), enter_sign(meg, [band(150, 3)]))

    expect has_just(claim_through(meg, "A", 3), [(y, 0)])
    expect meg.get("/rolls/A").int_at("remaining_mm") == 400
    expect has_just(claim_through(meg, "B", 3), [(z, 0)])
  })
}

type Trouble = never_entered | retired | too_narrow | other_color

test "a new sign that no other batch could do isn't held up" with scenarios {
  with_server(() => {
    (meg, trouble) = (manager(), each(Trouble.all))
    x = match trouble {
      :never_entered => begin_x(meg, [])
      :retired => begin_x(meg)
      :too_narrow => begin_x(meg, [full_roll_of_b(width: 320)])
      :other_color => begin_x(meg, [roll("B", "blue", batch: "B")])
    }

    if trouble is :retired { expect meg.post("/rolls/B/retire", "").status() == 200 }
    y = enter_sign(meg, [band(500, 2)])
    expect has_just(claim_through(meg, "A", 2), [(y, 0)]) and short_colors(meg, x) == `["red"]`
  })
}

test "nothing is held if another roll of the batch can finish the begun sign" with scenarios {
  with_server(() => {
    meg = manager()
    x = begin_x(meg, [full_roll_of_b(), roll("A2", length: 400)])
    y = enter_sign(meg, [band(500, 2)])
    expect has_just(claim_through(meg, "A", 2), [(y, 0)]) and short_colors(meg, x) == "[]"
  })
}

test "nothing is held for a sign whose only cut piece was spoiled" with scenarios {
  with_server(() => {
    meg = manager()
    x = begin_x(meg)
    y = enter_sign(meg, [band(500, 2)])
    expect meg.post("/signs/{x}/spoil", `{"pieces":[0]}`).status() == 200
    expect has_just(claim_through(meg, "A", 2), [(y, 0)])
  })
}

test "vinyl is held for all of the begun signs together" with scenarios {
  with_server(() => {
    meg = manager()
    stock(meg, [roll("A", length: 1400), full_roll_of_b()])
    pieces = [band(300, 1), band(300, 10)]
    (x, w) = (enter_sign(meg, pieces), enter_sign(meg, pieces))
    expect has_just(claim_through(meg, "A", 1), [(x, 0), (w, 0)])

    _ = enter_sign(meg, [band(400, 2)])
    layout = claim_through(meg, "A", 2)
    expect has_just(layout, [(x, 1), (w, 1)]) and layout.int_at("length_mm") == 600
  })
}

test "a new sign doesn't take the gap that a begun sign's last piece needs" with scenarios {
  with_server(() => {
    meg = manager()
    stock(meg, [roll("A", length: 500), full_roll_of_b()])
    halves = [2, 10].map(day => piece(300, 400, day: day, directional: true))
    x = enter_sign(meg, halves + [band(100, 1)])
    expect has_just(claim_through(meg, "A", 1), [(x, 2)])

    _ = enter_sign(meg, [piece(300, 400, day: 3, directional: true)])
    expect has_just(claim_through(meg, "A", 2), [(x, 0), (x, 1)])
  })
}

test "claims on both batches at once finish the begun sign and the new one" with scenarios {
  with_server(() => {
    meg = manager()
    x = begin_x(meg)
    y = enter_sign(meg, [band(500, 2)])

    ids = ["A", "B"]
    layouts = simulate(only: [], () => tasks.map_index(2, i => claim_through(meg, ids[i], 2)))
    expect has_just(layouts[0], [(x, 1)]) and has_just(layouts[1], [(y, 0)])
  })
}

// This is short of vinyl by the estimate's rows, though the packer can finish it.
test "a begun sign keeps the gap that it can only just be finished in" with scenarios {
  with_server(() => {
    meg = manager()
    stock(meg, [roll("A", length: 700), full_roll_of_b()])
    quarter = piece(300, 200, day: 10, directional: true)
    x = enter_sign(meg, [
      band(100, 1),
      piece(300, 400, day: 2, directional: true),
      quarter,
      quarter,
    ])
    expect has_just(claim_through(meg, "A", 1), [(x, 0)])
    stock(meg, [roll("end", length: 400)])
    expect meg.post("/rolls/A/retire", "").status() == 200 and short_colors(meg, x) == `["red"]`

    _ = enter_sign(meg, [piece(300, 400, day: 3, directional: true)])
    expect has_just(claim_through(meg, "end", 2), [(x, 1), (x, 2), (x, 3)])
  })
}

// Whether a preview leaves out just this sign, as held.
fn holds_just(client: TestClient, roll_id: Str, day: Int, sign: Str) -> Bool {
  shown = preview(client, roll_id, day)
  shown.int_at("left_out_count") == 1
    and shown.text_at("left_out.0.sign") == sign
    and shown.text_at("left_out.0.reason") == "held"
}

// Returns X, which is begun and needs 400 mm of A's 1,000, and P, which is new and needs 500.
fn begin_x_and_enter_p(client: TestClient) -> (Text, Text) {
  stock(client, [roll("A", length: 1400), full_roll_of_b()])
  x = enter_sign(client, [band(400, 1), band(400, 5)])
  expect has_just(cut_through(client, "A", 1), [(x, 0)])
  (x, enter_sign(client, [band(100, 2), band(400, 10)]))
}

test "vinyl is held for a sign that the layout itself begins" with scenarios {
  with_server(() => {
    meg = manager()
    (x, p) = begin_x_and_enter_p(meg)
    q = enter_sign(meg, [band(500, 2)])

    expect holds_just(meg, "A", 2, q)
    expect has_just(cut_through(meg, "A", 2), [(p, 0)]) and left_on(meg, "A") == 900
    expect has_just(cut_through(meg, "B", 2), [(q, 0)])
    expect cut_through(meg, "A", 10).int_at("length_mm") == 800 and are_released(meg, [x, p, q])
  })
}

test "what that sign doesn't need goes to the next" with scenarios {
  with_server(() => {
    meg = manager()
    (x, p) = begin_x_and_enter_p(meg)
    q = enter_sign(meg, [band(100, 2)])

    expect has_just(cut_through(meg, "A", 2), [(p, 0), (q, 0)]) and left_on(meg, "A") == 800
    _ = cut_through(meg, "A", 10)
    expect left_on(meg, "A") == 0 and are_released(meg, [x, p, q])
  })
}

test "it's held for two that a layout begins, in whatever order they came" with scenarios {
  with_server(() => {
    meg = manager()
    stock(meg, [roll("A", length: 1400), full_roll_of_b()])
    var orders: List<List<Text>> = List.filled(2, [band(100, 1), band(400, 10)])
    orders.insert(each(0..3), [band(600, 1)])
    signs = orders.map(pieces => enter_sign(meg, pieces))

    for day in [1, 10] {
      for roll_id in ["A", "B"] {
        layout = claim_through(meg, roll_id, day)
        if layout.status() != 204 { expect report_on(meg, layout).status() == 200 }
      }

      expect signs.all(id => meg.get("/signs/{id}").text_at("pieces.0.status") == "cut")
    }

    expect are_released(meg, signs)
  })
}

// Begins X on roll A and Y on B. Each needs another 400 mm, beside which Q would fit, but Q is due
// sooner. A has 500 left. Returns X, Y and Q.
fn begin_one_on_each(client: TestClient, length_of_b: Int) -> List<Text> {
  stock(client, [roll("A", length: 900), roll("B", batch: "B", length: length_of_b)])
  var signs = List<Text>()
  for roll_id in ["A", "B"] {
    sign = enter_sign(client, [band(400, 1), piece(300, 400, day: 10, directional: true)])
    expect has_just(cut_through(client, roll_id, 1), [(sign, 0)])
    signs.push(sign)
  }

  signs + [enter_sign(client, [piece(300, 200, day: 2, directional: true)])]
}

test "two batches don't each pass an urgent sign over for the other" with scenarios {
  with_server(() => {
    meg = manager()
    q = begin_one_on_each(meg, 900)[2]
    expect rolls_listed(meg, 2) == ["A", "B"]
    expect has_just(claim_through(meg, "A", 2, urgent_only: true), [(q, 0)])
  })
}

test "claims that take in the later pieces finish all three" with scenarios {
  with_server(() => {
    meg = manager()
    signs = begin_one_on_each(meg, 900)
    for roll_id in ["A", "B"] { _ = cut_through(meg, roll_id, 10) }
    expect are_released(meg, signs)
  })
}

test "it's still passed over for a batch that could cut it first" with scenarios {
  with_server(() => {
    meg = manager()
    q = begin_one_on_each(meg, 50_000)[2]
    expect holds_just(meg, "A", 2, q) and rolls_listed(meg, 2) == ["B"]
    expect has_just(claim_through(meg, "B", 2, urgent_only: true), [(q, 0)])
  })
}

// Begins a sign on roll B0, which it uses up, and stocks more rolls of that batch for the rest.
fn begin_y_on_b(client: TestClient, rest: [Text], lengths: [Int]) {
  stock(client, [roll("B0", batch: "B", length: 1)])
  for number, length in lengths {
    stock(client, [roll("B{number + 1}", batch: "B", length: length)])
  }

  y = enter_sign(client, [band(1, 1)] + rest)
  expect has_just(cut_through(client, "B0", 1), [(y, 0)])
}

test "it's held for a batch that could cut it beside a piece that's now urgent too" with scenarios {
  with_server(() => {
    meg = manager()
    _ = begin_x(meg, [])
    begin_y_on_b(meg, [piece(300, 400, day: 5, directional: true)], [500])
    q = enter_sign(meg, [piece(300, 300, day: 2, directional: true)])
    expect has_just(preview(meg, "A", 4), [(q, 0)]) and not has_just(preview(meg, "A", 5), [(q, 0)])
    expect preview(meg, "A", 5).text_at("left_out.0.reason") == "held"
  })
}

test "it isn't held for rolls that have room for it only if no claim takes all of it"
    with scenarios {
  with_server(() => {
    meg = manager()
    _ = begin_x(meg, [])
    begin_y_on_b(meg, [band(600, 10), band(600, 10)], [800, 800])
    q = enter_sign(meg, [band(200, 2), band(200, 2)])
    expect has_just(preview(meg, "A", 2), [(q, 0), (q, 1)])
  })
}

test "it's held for a batch that could cut it once its own urgent work is done" with scenarios {
  with_server(() => {
    meg = manager()
    _ = begin_x(meg, [])
    begin_y_on_b(meg, [band(400, 2), band(600, 10)], [400, 1050])
    q = enter_sign(meg, [band(450, 2)])
    expect preview(meg, "A", 2).json_at("left_out").contains(`"reason":"held"`)
    _ = cut_through(meg, "B1", 2)
    expect has_just(cut_through(meg, "B2", 2), [(q, 0)]) and left_on(meg, "B2") == 600
  })
}

test "it's held for a batch that could cut it only in a longer run" with scenarios {
  with_server(() => {
    meg = manager()
    _ = begin_x(meg, [full_roll_of_b(width: 320)])
    q = enter_sign(meg, [piece(600, 300, day: 2)])
    expect preview(meg, "A", 2, "max_length_mm=500").text_at("left_out.0.reason") == "held"
    expect preview(meg, "B", 2).int_at("length_mm") == 600
    expect rolls_listed(meg, 2, "max_length_mm=500") == [] and rolls_listed(meg, 2) == ["B"]
    expect has_just(cut_through(meg, "B", 2), [(q, 0)]) and left_on(meg, "B") == 49_400
  })
}

// Either roll could cut Q, with the second begun sign's piece beside it. But the later sign would
// take that gap, and it has nowhere else to go.
test "two rolls don't each hold an urgent sign because of a later one" with scenarios {
  with_server(() => {
    meg = manager()
    stock(meg, [roll("A0", length: 2), roll("A1", length: 500), roll("A2", length: 400)])
    for last in [band(400, 3), piece(300, 200, day: 3, directional: true)] {
      _ = enter_sign(meg, [band(1, 1), last])
    }

    expect cut_through(meg, "A0", 1).int_at("placements.size") == 2
    q = enter_sign(meg, [piece(200, 400, day: 2, directional: true)])
    _ = enter_sign(meg, [piece(300, 400, day: 3, directional: true)])

    expect rolls_listed(meg, 2) == ["A2", "A1"]
    expect claim_through(meg, "A2", 2, urgent_only: true).text_at("placements.0.sign") == q
  })
}

// Begins a sign that only roll W is wide enough for, and returns its id. It still needs 400 mm of
// the 600 that are left. Roll N is of the same batch.
fn begin_wide_x(client: TestClient) -> Text {
  stock(client, [roll("W", width: 1220, length: 1000), roll("N", length: 50_000)])
  x = enter_sign(client, [1, 10].map(day => piece(1200, 400, day: day, directional: true)))
  expect has_just(cut_through(client, "W", 1), [(x, 0)])
  x
}

test "narrow work is left for another roll of the same batch" with scenarios {
  with_server(() => {
    meg = manager()
    x = begin_wide_x(meg)
    q = enter_sign(meg, [band(400, 2), band(400, 2)])

    expect holds_just(meg, "W", 2, q) and rolls_listed(meg, 2) == ["N"]
    expect has_just(cut_through(meg, "N", 2), [(q, 0), (q, 1)])
    expect has_just(cut_through(meg, "W", 10), [(x, 1)]) and are_released(meg, [x, q])
  })
}

test "it isn't left for one that's retired" with scenarios {
  with_server(() => {
    meg = manager()
    _ = begin_wide_x(meg)
    expect meg.post("/rolls/N/retire", "").status() == 200
    q = enter_sign(meg, [band(400, 2), band(400, 2)])
    expect has_just(claim_through(meg, "W", 2), [(q, 0), (q, 1)])
  })
}

// In the drawn shops below, every piece takes the whole width and each batch is one roll. So what a
// batch is enough for is a matter of adding lengths, with none of the server's estimate.
type Length = Int where 1 <= it <= 6
type Day = Int where 1 <= it <= 4
type Stock = Int where 1 <= it <= 24
type Batch = a | b
data Band { length: Length, day: Int }
data Order { bands: List<Band>, begun_on: Batch? = none }

fn date_of(day: Int) -> Date { time.date(Moment.epoch() + 24h * day) }

fn roll_of(batch: Batch, length: Extent) -> Roll {
  Roll { color: "red", batch: batch.name, width: 620, margin: 10, length }
}

fn state_with(orders: [Order], rolls: [Roll]) -> State {
  shops.state_of(rolls, orders.map(order => shops.Order {
    pieces: order.bands.map(it => it.piece()),
    begun_on: order.begun_on.map(batch => Text(batch.name)),
  }))
}

fn Band.piece(self) -> Piece {
  red_piece(date_of(@day), Shape { width: 600, length: @length, is_directional: true })
}

// Claims on a batch's roll. Batch A's has to come first in the shop, and then B's.
fn claim_on(edit state: State, batch: Batch, terms: Terms) -> Layout? {
  ticket = Ticket { layout_id: "L{state.layouts.size()}", operator: "oli", now: Moment.epoch() }
  cutting.claim_work(edit state, shops.roll_id(Int(batch)), terms, ticket)
}

// Claims on batch A's roll, and returns each piece as its sign's position and its own.
fn claim_on_a(orders: [Order], rolls: [Roll], terms: Terms) -> List<(Int, Int)> {
  var state = state_with(orders, rolls)
  layout = claim_on(edit state, :a, terms) else return []
  layout.placements.map(
    it => (it.id.sign.to_int() else panic("an id is a number"), Int(it.id.piece))
  )
}

// Cuts these pieces from a batch's roll, and shares the rest among its begun signs, earliest first.
// Returns what's left over, and the signs that are short, whether they were begun before or just
// now.
fn share_out(orders: [Order], batch: Batch, length: Int, cut: [(Int, Int)]) -> (Int, List<Int>) {
  var left = length - cut.sum(((sign, piece)) => orders[sign].bands[piece].length)
  var begun = List<(Int, List<Band>)>(), short = List<Int>()
  for sign, order in orders {
    var rest = List<Band>()
    for piece, it in order.bands {
      if not cut.has((sign, piece)) { rest.push(it) }
    }

    if not rest.is_empty() and (order.begun_on == batch or rest.size < order.bands.size) {
      begun.push((sign, rest.sorted_by(it => (it.day, -it.length))))
    }
  }

  for (sign, rest) in begun.sorted_by(it => it.1[0].day) {
    for it in rest {
      if it.length <= left { left -= it.length } else { short.push(sign) }
    }
  }

  (left, short)
}

fn expect_vinyl_is_held(orders: [Order], a: Stock, b: Stock, terms: Terms) {
  cut = claim_on_a(orders, [roll_of(:a, a), roll_of(:b, b)], terms)
  spare_of_b = share_out(orders, :b, b, []).0
  needs_a = (List.filled_by(orders.size, sign => sign)).filter(sign => {
    orders[sign].begun_on == :a or orders[sign].bands.sum(it => it.length) > spare_of_b
  })

  // Whoever is short would be without the pieces that batch B could have done.
  short_anyway = share_out(orders, :a, a, cut.filter(it => needs_a.has(it.0))).1
  expect share_out(orders, :a, a, cut).1.all(sign => short_anyway.has(sign))

  // A shop with no other batch holds nothing. That layout stands if it leaves nobody short, or if
  // none of it could move.
  unheld = claim_on_a(orders, [roll_of(:a, a)], terms)
  if share_out(orders, :a, a, unheld).1.is_empty() or unheld.all(it => needs_a.has(it.0)) {
    expect cut == unheld
  }

  // A begun sign's urgent piece waits only for lack of room.
  room = min(Int(a), terms.max_length else a) - cut.sum(it => orders[it.0].bands[it.1].length)
  for sign, order in orders {
    for piece, it in order.bands {
      if order.begun_on == :a and date_of(it.day) <= terms.urgent_through and it.length <= room {
        expect cut.has((sign, piece))
      }
    }
  }
}

// Sign 0 is begun, and needs 4 mm of batch A. The others have one piece each, given as its length,
// and are due on days 1, 2 and so on. They're all urgent. Returns the signs that a claim cuts.
fn signs_cut(a: Extent, b: Extent, lengths: [Length]) -> List<Int> {
  var orders: List<Order> = [Order { bands: [Band { length: 4, day: 30_000 }], begun_on: :a }]
  for i, length in lengths { orders.push(Order { bands: [Band { length, day: i + 1 }] }) }
  rolls = [roll_of(:a, a), roll_of(:b, b)]
  claim_on_a(orders, rolls, Terms { urgent_through: date_of(lengths.size) })
    .map(it => it.0)
    .sorted()
}

test "a sign that could move gives way to a later one that couldn't" {
  expect signs_cut(a: 8, b: 2, [2, 3]) == [2]

  // The begun sign is stranded either way, but not by the sign that had a choice.
  expect signs_cut(a: 6, b: 3, [3, 4]) == [2]
}

test "nothing is held for a begun sign that would be short anyway" {
  expect signs_cut(a: 3, b: 9, [2]) == [1]
  expect signs_cut(a: 8, b: 2, [5, 2]) == [1, 2]
}

test "a small sign at the end of a full queue gets the spare vinyl" {
  expect signs_cut(a: 6, b: 9, List.filled(19_997, Length(3)) + [2]) == [19_998]
}

test "a layout goes on to 1,000 pieces without the sign that's passed over" {
  expect signs_cut(a: 1004, b: 9, List.filled(999, Length(1)) + [2, 1, 1]).last() == 1001
}

test "vinyl is still held when there are too many signs to try" {
  cut = signs_cut(a: 905, b: 9, List.filled(900, Length(1)) + List.filled(19_000, Length(2)))
  expect cut == List.filled_by(900, i => i + 1)
}

type DrawnBands = List<(Length, Day)> where 1 <= it.size <= 3
type DrawnOrders = List<(DrawnBands, Batch?)> where it.size <= 8

test "no begun sign is left short by a new one that another batch could do" (
  drawn: DrawnOrders,
  a: Stock,
  b: Stock,
  through: Day,
  most: Stock?,
) {
  orders = drawn.map(((bands, begun_on)) => Order {
    bands: bands.map(((length, day)) => Band { length, day }),
    begun_on,
  })

  expect_vinyl_is_held(orders, a, b, Terms { urgent_through: date_of(through), max_length: most })
}

fn any_band(edit rng: random.Rng) -> Band {
  Band { length: 1 + rng.below(6), day: 1 + rng.below(4) }
}

test "nor is one in a crowded shop" {
  var rng = random.new(1)
  for _ in 0..5000 {
    orders = List.filled_by(2 + rng.below(8), _ => Order {
      bands: List.filled_by(1 + rng.below(3), _ => any_band(edit rng)),
      begun_on: match rng.below(8) {
        0 | 1 => Batch.a
        2 => Batch.b
        else => none
      },
    })

    expect_vinyl_is_held(orders, 1 + rng.below(24), 1 + rng.below(24), Terms {
      urgent_through: date_of(1 + rng.below(4)),
      max_length: if rng.below(4) == 0 { 1 + rng.below(12) } else { none },
    })
  }
}

// This knows nothing of the hold. It just claims on the short roll, and then clears the queue.
test "if there's plenty of another batch, every sign gets finished" {
  var rng = random.new(1)
  for _ in 0..2000 {
    var orders = List.filled_by(2 + rng.below(5), _ => Order {
      bands: List.filled_by(1 + rng.below(3), _ => any_band(edit rng)),
    })

    if rng.below(2) == 0 { orders[0].begun_on = Batch.a }
    needed = orders.filter(it => it.begun_on == :a).sum(it => it.bands.sum(band => band.length))
    var state = state_with(orders, [roll_of(:a, needed + 1 + rng.below(24)), roll_of(:b, 1000)])
    claims = [(Batch.a, 1 + rng.below(3)), (Batch.a, 1 + rng.below(3)), (Batch.a, 4), (Batch.b, 4)]
    for (batch, day) in claims {
      if state.rolls.get(shops.roll_id(Int(batch)))?.is_in_stock() == false { continue }
      _ = claim_on(edit state, batch, Terms { urgent_through: date_of(day) })
    }

    expect state.signs.count_by(it => it.waiting_for, "red") == 0
  }
}

test "every new sign that the spare vinyl stretches to is cut, earliest first" {
  var rng = random.new(1)
  for _ in 0..300 {
    (count, spare) = (1 + rng.below(150), rng.below(300))
    var orders = List.filled_by(count, sign => Order {
      bands: List.filled_by(1 + rng.below(3), _ => Band {
        ..any_band(edit rng),
        day: count - sign,
      }),
    })

    var expected = List<(Int, Int)>(), left = spare
    for sign, order in reverse orders {
      if order.bands.sum(it => it.length) > left { continue }
      left -= order.bands.sum(it => it.length)
      for piece in 0..order.bands.size { expected.push((sign, piece)) }
    }

    orders.push(Order { bands: List.filled(5, Band { length: 4, day: 999 }), begun_on: :a })
    rolls = [roll_of(:a, 20 + spare), roll_of(:b, 1000)]
    cut = claim_on_a(orders, rolls, Terms { urgent_through: date_of(count) })
    expect cut.filter(it => it.0 < count).sorted() == expected.sorted()
  }
}

fn has_urgent_work(shop: Shop) -> Bool {
  shop.previews().any(shown => shown.cuts.any(it => it.due <= shop.terms.urgent_through))
}

// These shops have pieces that can share a row, and several rolls to a batch.
test "an urgent sign is never held while no roll has urgent work" {
  set_time_limit(2m)
  var rng = random.new(1), holds = 0
  for number in 0..20_000 {
    shop = if number % 4 == 0 { any_shop(edit rng) } else { any_shop_with_holds(edit rng) }
    if not shop.previews().any(shown => shown.left_out.any(it => it.reason is :held)) { continue }
    holds += 1

    // It may be left for a cutter that can take a longer run.
    unlimited = Shop { ..shop, terms: Terms { ..shop.terms, max_length: none } }
    expect has_urgent_work(shop) or has_urgent_work(unlimited)
  }

  expect holds > 300
}
