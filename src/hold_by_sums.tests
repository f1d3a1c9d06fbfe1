// Judges the hold in shops where every piece takes the whole width and each batch is one roll. So
// what a batch is enough for is a matter of adding lengths, with none of the server's estimate.
import random
import time { Date }
import ./cutting { Ticket }
import ./ganging { Terms }
import ./layout { Layout }
import ./sheet { Shape }
import ./shops { red_piece }
import ./sign { Piece }
import ./state { State }
import ./vinyl { Extent, Roll }

type Length = Int where 1 <= it <= 6
type Day = Int where 1 <= it <= 4
type Stock = Int where 1 <= it <= 24
type Batch = a | b
data Band { length: Length, day: Int }
data Order { bands: List<Band>, begun_on: Batch? = none }

fn date_of(day: Int) -> Date { time.date(Moment.epoch() + 24h * day) }

fn roll_of(batch: Batch, length: Extent) -> Roll {
  Roll { color: "red", batch: batch.name, width: 620, margin: 10, length }
}

fn state_with(orders: [Order], rolls: [Roll]) -> State {
  shops.state_of(rolls, orders.map(order => shops.Order {
    pieces: order.bands.map(it => it.piece()),
    begun_on: order.begun_on.map(batch => Text(batch.name)),
  }))
}

fn Band.piece(self) -> Piece {
  red_piece(date_of(@day), Shape { width: 600, length: @length, is_directional: true })
}

// Claims on a batch's roll. Batch A's has to come first in the shop, and then B's.
fn claim_on(edit state: State, batch: Batch, terms: Terms) -> Layout? {
  ticket = Ticket { layout_id: "L{state.layouts.size()}", operator: "oli", now: Moment.epoch() }
  cutting.claim_work(edit state, shops.roll_id(Int(batch)), terms, ticket)
}

// Claims on batch A's roll, and returns each piece as its sign's position and its own.
fn claim_on_a(orders: [Order], rolls: [Roll], terms: Terms) -> List<(Int, Int)> {
  var state = state_with(orders, rolls)
  layout = claim_on(edit state, :a, terms) else return []
  layout.placements.map(
    it => (it.id.sign.to_int() else panic("an id is a number"), Int(it.id.piece))
  )
}

// Cuts these pieces from a batch's roll, and shares the rest among its begun signs, earliest first.
// Returns what's left over, and the signs that are short, whether they were begun before or just
// now.
fn share_out(orders: [Order], batch: Batch, length: Int, cut: [(Int, Int)]) -> (Int, List<Int>) {
  var left = length - cut.sum(((sign, piece)) => orders[sign].bands[piece].length)
  var begun = List<(Int, List<Band>)>(), short = List<Int>()
  for sign, order in orders {
    var rest = List<Band>()
    for piece, it in order.bands {
      if not cut.has((sign, piece)) { rest.push(it) }
    }

    if not rest.is_empty() and (order.begun_on == batch or rest.size < order.bands.size) {
      begun.push((sign, rest.sorted_by(it => (it.day, -it.length))))
    }
  }

  for (sign, rest) in begun.sorted_by(it => it.1[0].day) {
    for it in rest {
      if it.length <= left { left -= it.length } else { short.push(sign) }
    }
  }

  (left, short)
}

fn expect_vinyl_is_held(orders: [Order], a: Stock, b: Stock, terms: Terms) {
  cut = claim_on_a(orders, [roll_of(:a, a), roll_of(:b, b)], terms)
  spare_of_b = share_out(orders, :b, b, []).0
  needs_a = (List.filled_by(orders.size, sign => sign)).filter(sign => {
    orders[sign].begun_on == :a or orders[sign].bands.sum(it => it.length) > spare_of_b
  })

  // Whoever is short would be without the pieces that batch B could have done.
  short_anyway = share_out(orders, :a, a, cut.filter(it => needs_a.has(it.0))).1
  expect share_out(orders, :a, a, cut).1.all(sign => short_anyway.has(sign))

  // A shop with no other batch holds nothing. That layout stands if it leaves nobody short, or if
  // none of it could move.
  unheld = claim_on_a(orders, [roll_of(:a, a)], terms)
  if share_out(orders, :a, a, unheld).1.is_empty() or unheld.all(it => needs_a.has(it.0)) {
    expect cut == unheld
  }

  // A begun sign's urgent piece waits only for lack of room.
  room = min(Int(a), terms.max_length else a) - cut.sum(it => orders[it.0].bands[it.1].length)
  for sign, order in orders {
    for piece, it in order.bands {
      if order.begun_on == :a and date_of(it.day) <= terms.urgent_through and it.length <= room {
        expect cut.has((sign, piece))
      }
    }
  }
}

// Sign 0 is begun, and needs 4 mm of batch A. The others have one piece each, given as its length,
// and are due on days 1, 2 and so on. They're all urgent. Returns the signs that a claim cuts.
fn signs_cut(a: Extent, b: Extent, lengths: [Length]) -> List<Int> {
  var orders: List<Order> = [Order { bands: [Band { length: 4, day: 30_000 }], begun_on: :a }]
  for i, length in lengths { orders.push(Order { bands: [Band { length, day: i + 1 }] }) }
  rolls = [roll_of(:a, a), roll_of(:b, b)]
  claim_on_a(orders, rolls, Terms { urgent_through: date_of(lengths.size) })
    .map(it => it.0)
    .sorted()
}

test "a sign that could move gives way to a later one that couldn't" {
  expect signs_cut(a: 8, b: 2, [2, 3]) == [2]

  // The begun sign is stranded either way, but not by the sign that had a choice.
  expect signs_cut(a: 6, b: 3, [3, 4]) == [2]
}

test "nothing is held for a begun sign that would be short anyway" {
  expect signs_cut(a: 3, b: 9, [2]) == [1]
  expect signs_cut(a: 8, b: 2, [5, 2]) == [1, 2]
}

test "a small sign at the end of a full queue gets the spare vinyl" {
  expect signs_cut(a: 6, b: 9, List.filled(19_997, Length(3)) + [2]) == [19_998]
}

test "a layout goes on to 1,000 pieces without the sign that's passed over" {
  expect signs_cut(a: 1004, b: 9, List.filled(999, Length(1)) + [2, 1, 1]).last() == 1001
}

test "vinyl is still held when there are too many signs to try" {
  cut = signs_cut(a: 905, b: 9, List.filled(900, Length(1)) + List.filled(19_000, Length(2)))
  expect cut == List.filled_by(900, i => i + 1)
}

type DrawnBands = List<(Length, Day)> where 1 <= it.size <= 3
type DrawnOrders = List<(DrawnBands, Batch?)> where it.size <= 8

test "no begun sign is left short by a new one that another batch could do" (
  drawn: DrawnOrders,
  a: Stock,
  b: Stock,
  through: Day,
  most: Stock?,
) {
  orders = drawn.map(((bands, begun_on)) => Order {
    bands: bands.map(((length, day)) => Band { length, day }),
    begun_on,
  })

  expect_vinyl_is_held(orders, a, b, Terms { urgent_through: date_of(through), max_length: most })
}

fn any_band(edit rng: random.Rng) -> Band {
  Band { length: 1 + rng.below(6), day: 1 + rng.below(4) }
}

test "in a crowded shop, no begun sign is left short by a new one that another batch could do" {
  var rng = random.new(1)
  for _ in 0..5000 {
    orders = List.filled_by(2 + rng.below(8), _ => Order {
      bands: List.filled_by(1 + rng.below(3), _ => any_band(edit rng)),
      begun_on: match rng.below(8) {
        0 | 1 => Batch.a
        2 => Batch.b
        else => none
      },
    })

    expect_vinyl_is_held(orders, 1 + rng.below(24), 1 + rng.below(24), Terms {
      urgent_through: date_of(1 + rng.below(4)),
      max_length: if rng.below(4) == 0 { 1 + rng.below(12) } else { none },
    })
  }
}

// This knows nothing of the hold. It just claims on the short roll, and then clears the queue.
test "if there's plenty of another batch, every sign gets finished" {
  var rng = random.new(1)
  for _ in 0..2000 {
    var orders = List.filled_by(2 + rng.below(5), _ => Order {
      bands: List.filled_by(1 + rng.below(3), _ => any_band(edit rng)),
    })

    if rng.below(2) == 0 { orders[0].begun_on = Batch.a }
    needed = orders.filter(it => it.begun_on == :a).sum(it => it.bands.sum(band => band.length))
    var state = state_with(orders, [roll_of(:a, needed + 1 + rng.below(24)), roll_of(:b, 1000)])
    claims = [(Batch.a, 1 + rng.below(3)), (Batch.a, 1 + rng.below(3)), (Batch.a, 4), (Batch.b, 4)]
    for (batch, day) in claims {
      if state.rolls.get(shops.roll_id(Int(batch)))?.is_in_stock() == false { continue }
      _ = claim_on(edit state, batch, Terms { urgent_through: date_of(day) })
    }

    expect state.signs.count_by(it => it.waiting_for, "red") == 0
  }
}

test "every new sign that the spare vinyl stretches to is cut, earliest first" {
  var rng = random.new(1)
  for _ in 0..300 {
    (count, spare) = (1 + rng.below(150), rng.below(300))
    var orders = List.filled_by(count, sign => Order {
      bands: List.filled_by(1 + rng.below(3), _ => Band {
        ..any_band(edit rng),
        day: count - sign,
      }),
    })

    var expected = List<(Int, Int)>(), left = spare
    for sign, order in reverse orders {
      if order.bands.sum(it => it.length) > left { continue }
      left -= order.bands.sum(it => it.length)
      for piece in 0..order.bands.size { expected.push((sign, piece)) }
    }

    orders.push(Order { bands: List.filled(5, Band { length: 4, day: 999 }), begun_on: :a })
    rolls = [roll_of(:a, 20 + spare), roll_of(:b, 1000)]
    cut = claim_on_a(orders, rolls, Terms { urgent_through: date_of(count) })
    expect cut.filter(it => it.0 < count).sorted() == expected.sorted()
  }
}
