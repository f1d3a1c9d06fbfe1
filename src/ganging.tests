import random
import ./dates { march }

data Order { width: Extent, length: Extent, day: Int, is_directional: Bool = true }

// Gangs pieces, each in a lot of its own, onto a roll with 600 mm between its margins. Those due by
// the 2nd are urgent.
fn gang_of(orders: [Order], remaining: Extent = 5000, max_length: Extent? = none) -> Gang {
  var lots = List<Lot>()
  for piece, Order { width, length, day, is_directional } in orders {
    shape = Shape { width, length, is_directional }
    lots.push([Waiting { id: PieceId { sign: "S", piece }, due: march(day), shape }])
  }

  roll = Roll { color: "red", batch: "A", width: 620, margin: 10, length: remaining }
  gang(roll, lots, Terms { urgent_through: march(2), max_length })
}

fn order(width: Extent, length: Extent, day: Int) -> Order { Order { width, length, day } }

fn Gang.pieces(self) -> List<Int> { @placements.map(placed => Int(placed.id.piece)).sorted() }

test "urgent pieces set the length, and the earliest later ones fill the gaps" {
  result =
    gang_of([order(200, 500, 20), order(200, 501, 3), order(400, 500, 2), order(200, 500, 9)])
  expect result.pieces() == [2, 3] and result.length == 500
}

test "when the roll is too short for all the urgent pieces, the earliest go" {
  orders = [order(600, 400, 2), order(600, 300, 1), order(600, 200, 2)]
  expect gang_of(orders, remaining: 500).pieces() == [1, 2]
  expect gang_of(orders, max_length: 499).pieces() == [1]
  nothing = gang_of(orders, remaining: 199, max_length: 900)
  expect nothing.placements.is_empty() and nothing.length == 0
  expect nothing.urgent_through == march(2)
}

test "with no urgent piece that fits, the earliest date that does is urgent" {
  result = gang_of([order(601, 10, 1), order(600, 10, 9), order(600, 10, 9), order(600, 10, 10)])
  expect result.pieces() == [1, 2] and result.length == 20
}

test "pieces are turned whichever way takes less vinyl" {
  turnable = Order { width: 300, length: 500, day: 1, is_directional: false }
  expect gang_of([turnable]).length == 300
  expect gang_of([turnable, turnable]).length == 500
}

test "a layout stops at its most pieces" {
  expect gang_of(List.filled(1001, order(5, 5, 1))).placements.size == 1000
}

type Tenths = Int where 1 <= it <= 7
type Day = Int where 1 <= it <= 4
type Sketches = List<(Tenths, Tenths, Day, Bool)> where it.size <= 30

test "later pieces change nothing for the urgent ones" (sketches: Sketches, meters: Tenths) {
  // One urgent piece always fits, so no later date becomes urgent.
  orders = [order(100, 100, 1)]
    + sketches
      .map(((w, l, day, is_directional)) => Order {
        width: w * 100,
        length: l * 100,
        day,
        is_directional,
      })
      .sorted_by(sketch => sketch.day)
  alone = gang_of(orders.filter(sketch => sketch.day <= 2), meters * 300)
  filled = gang_of(orders, meters * 300)

  expect filled.length == alone.length
  expect filled.placements.first_items(alone.placements.size) == alone.placements[..]
  expect Set.of(filled.pieces()).size == filled.placements.size
  for placed in filled.placements {
    wanted = orders[placed.id.piece]
    expect placed.spot.shape.width == wanted.width and placed.spot.shape.length == wanted.length
  }
}

// Sizes are a hundred apart, give or take a millimeter, so pieces often just fit or just don't.
type Nudge = Int where -1 <= it <= 1
data Near { hundreds: Tenths, nudge: Nudge }
type DrawnLot = List<(Near, Near, Day, Bool)> where 1 <= it.size <= 3
type DrawnLots = List<DrawnLot> where it.size <= 12

fn Near.mm(self) -> Extent { @hundreds * 100 + @nudge }

fn lots_from(drawn: DrawnLots) -> List<Lot> {
  List.filled_by(drawn.size, number => List.filled_by(drawn[number].size, piece => {
    (width, length, day, is_directional) = drawn[number][piece]
    shape = Shape { width: width.mm(), length: length.mm(), is_directional }
    Waiting { id: PieceId { sign: "S{number}", piece }, due: march(day + 1), shape }
  }))
}

test "lots go whole, and later ones change nothing even if no urgent one fits" (
  drawn: DrawnLots,
  through: Day,
  meters: Tenths,
  most: Near?,
) {
  roll = Roll { color: "red", batch: "A", width: 620, margin: 10, length: meters * 300 }
  terms = Terms { urgent_through: march(through), max_length: most.map(it => it.mm()) }
  lots = lots_from(drawn)
  filled = gang(roll, lots, terms)

  for lot in lots {
    placed = filled.placements.count(it => it.id.sign == lot[0].id.sign)
    expect placed == 0 or placed == lot.size
  }

  would_fit = lots.filter(lot => not gang(roll, [lot], terms).placements.is_empty())
  earliest = would_fit.flat_map(lot => lot.map(piece => piece.due)).min()
  expect filled.placements.is_empty() == (earliest is none)

  cutoff = if earliest is some(date) and date > march(through) { date } else { march(through) }
  alone = gang(roll, lots.filter(lot => lot.any(piece => piece.due <= cutoff)), terms)
  expect filled.urgent_through == cutoff and filled.length == alone.length
  expect filled.placements.first_items(alone.placements.size) == alone.placements[..]
}

test "a full layout has no later piece in place of an urgent one" {
  orders = List.filled(5, order(5, 5, 9)) + List.filled(1000, order(5, 5, 1))
  expect gang_of(orders).pieces().first() == 5
}

// The claims let a layout end at 100 pieces once its effort is spent. This shows that it seldom is.
test "a full queue of everyday sizes takes under a quarter of a layout's effort" {
  var rng = random.new(1)
  (largest, urgent_count) = (each(40, 300, 600), each(400, 20_000))
  lots: List<Lot> = List.filled_by(20_000, piece => [
    Waiting {
      id: PieceId { sign: "S", piece },
      due: march(if piece < urgent_count { 1 + rng.below(2) } else { 3 + rng.below(20) }),
      shape: Shape {
        width: 10 + rng.below(largest),
        length: 10 + rng.below(largest),
        is_directional: rng.below(2) == 0,
      },
    },
  ])

  queue = queue_of(lots)
  area = Area { left: 10, right: 1510, start: 0, end: 1_000_000 }
  var draft = pack_urgent(area, each(Stance.all), queue, march(2), Effort {})
  draft.fill_gaps(queue)
  expect draft.effort.looks_left > Effort {}.looks_left * 3 / 4
}

test "a layout that takes too much effort ends early, and no later piece gets ahead" {
  // A pillar, a floor, and two flights of steps that face each other.
  var orders: List<Order> = [order(300, 3000, 1), order(50, 1, 1)]
  for step in 0..250 { orders.push(order(1, 2 + step, 1)) }
  for step in 0..250 { orders.push(order(301 + step, 1, 1)) }
  lots: List<Lot> = List.filled_by(orders.size, piece => [
    Waiting {
      id: PieceId { sign: "S", piece },
      due: time.date(Moment.epoch() + 24h * piece),
      shape: Shape {
        width: orders[piece].width,
        length: orders[piece].length,
        is_directional: true,
      },
    },
  ])

  roll = Roll { color: "red", batch: "A", width: 620, margin: 10, length: 5000 }
  placed = gang(roll, lots, Terms { urgent_through: march(1) }).pieces()
  expect 100 <= placed.size < orders.size and placed == List.filled_by(placed.size, i => i)
}
