// A sign that needs several rolls of a batch is cut, however it and they were entered.
import random
import server/scenarios { TestClient }
import ./scenes {
  are_released, band, claim_through, cut_through, enter_sign, has_just, left_on, manager, roll,
  short_colors, stock, with_server,
}
import ./shops { Order, Shop, any_shop }

test "a sign is shared evenly over two rolls, in whatever order its pieces were typed"
    with scenarios {
  with_server(() => {
    meg = manager()
    stock(meg, [roll("A1", length: 1150), roll("A2", length: 1150)])
    lengths = each(
      [400, 400, 600, 600],
      [400, 600, 400, 600],
      [400, 600, 600, 400],
      [600, 400, 400, 600],
      [600, 400, 600, 400],
      [600, 600, 400, 400],
    )
    sign = enter_sign(meg, lengths.map(length => band(length, 1)))

    for id in ["A1", "A2"] {
      expect cut_through(meg, id, 1).int_at("placements.size") == 2 and left_on(meg, id) == 150
    }

    expect are_released(meg, [sign])
  })
}

// Stocks two rolls of one batch, under each order of ids. Returns the shorter's and the longer's.
fn stock_two(client: TestClient, shorter: Int, longer: Int) -> (Text, Text) {
  ids = each(("A1", "A2"), ("A2", "A1"))
  stock(client, [roll(ids.0, length: shorter), roll(ids.1, length: longer)])
  (ids.0, ids.1)
}

fn is_shown_short(client: TestClient, sign: Str) -> Bool {
  client.get("/signs/{sign}").json_at("short_of_vinyl") != "[]"
    or client.get("/board").int_at("colors.0.short_signs") != 0
}

test "the longer roll is kept for the piece that needs it, whatever its id" with scenarios {
  with_server(() => {
    meg = manager()
    (shorter, longer) = stock_two(meg, 900, 1000)
    sign = enter_sign(meg, [band(150, 1), band(950, 10)])

    expect not is_shown_short(meg, sign)
    expect has_just(cut_through(meg, shorter, 1), [(sign, 0)])
    expect has_just(cut_through(meg, longer, 10), [(sign, 1)]) and are_released(meg, [sign])
  })
}

test "a sign that has to start on the shorter roll is cut, whatever its id" with scenarios {
  with_server(() => {
    meg = manager()
    (shorter, longer) = stock_two(meg, 700, 1000)
    sign = enter_sign(meg, [band(600, 1), band(450, 1), band(450, 1)])

    expect not is_shown_short(meg, sign)
    expect has_just(cut_through(meg, shorter, 1), [(sign, 0)])
    expect has_just(cut_through(meg, longer, 1), [(sign, 1), (sign, 2)])
    expect are_released(meg, [sign])
  })
}

test "a sign that has to start on the longer roll is cut, whatever its id" with scenarios {
  with_server(() => {
    meg = manager()
    (shorter, longer) = stock_two(meg, 700, 1000)
    sign = enter_sign(meg, [band(600, 1), band(400, 1), band(350, 1), band(350, 1)])

    expect not is_shown_short(meg, sign)
    expect has_just(cut_through(meg, longer, 1), [(sign, 0), (sign, 1)])
    expect has_just(cut_through(meg, shorter, 1), [(sign, 2), (sign, 3)])
    expect are_released(meg, [sign])
  })
}

// The next three are limits that README.md admits to.
test "a sign that fits two rolls only in an order that isn't tried is short, and waits"
    with scenarios {
  with_server(() => {
    meg = manager()
    (first, second) = stock_two(meg, 1000, 1000)
    sign = enter_sign(meg, [500, 400, 400, 300, 200, 200].map(length => band(length, 1)))

    expect short_colors(meg, sign) == `["red"]`
    for id in [first, second] { expect claim_through(meg, id, 1).status() == 204 }
  })
}

test "the longest roll is tried first only in a batch of up to 100" with scenarios {
  with_server(() => {
    meg = manager()
    stock(meg, [roll("A1", length: 700), roll("A2", length: 1000)])
    stock(meg, List.filled_by(98, number => roll("end{number}", length: 10)))
    sign = enter_sign(meg, [600, 400, 350, 350].map(length => band(length, 1)))
    expect short_colors(meg, sign) == "[]"

    stock(meg, [roll("end98", length: 10)])
    expect short_colors(meg, sign) == `["red"]`
  })
}

test "a begun sign's own piece can strand it, if it's cut from the wrong roll" with scenarios {
  with_server(() => {
    meg = manager()
    stock(meg, [roll("A1", length: 600), roll("A2", length: 1000)])
    x = enter_sign(meg, [band(100, 1), band(150, 2), band(950, 10)])
    expect has_just(cut_through(meg, "A1", 1), [(x, 0)]) and short_colors(meg, x) == "[]"
    expect has_just(cut_through(meg, "A2", 2), [(x, 1)]) and left_on(meg, "A2") == 850
    expect short_colors(meg, x) == `["red"]`
  })
}

test "the order of a sign's pieces changes no preview and no shortage" {
  var rng = random.new(1)
  for _ in 0..3000 {
    shop = any_shop(edit rng)
    var retyped = copy shop
    for edit order in retyped.orders { rng.shuffle(edit order.pieces) }
    expect retyped.shortages() == shop.shortages()
    expect retyped.previews() == shop.previews()
  }
}

test "the rolls' ids change no preview and no shortage" {
  var rng = random.new(1)
  for _ in 0..3000 {
    shop = any_shop(edit rng)
    var old_numbers = List.filled_by(shop.rolls.size, number => number)
    rng.shuffle(edit old_numbers)
    relabeled = Shop { ..shop, rolls: old_numbers.map(number => copy shop.rolls[number]) }

    previews = shop.previews()
    expect relabeled.shortages() == shop.shortages()
    expect relabeled.previews() == old_numbers.map(number => copy previews[number])
  }
}

// For other shapes, the packer may not find the room that the estimate did.
test "a sign of full-width pieces with one date is offered, unless it's shown as short" {
  var rng = random.new(1)
  for _ in 0..3000 {
    var shop = any_shop(edit rng), pieces = shop.orders.flat_map(it => copy it.pieces)
    for edit piece in pieces {
      piece.due = shop.terms.urgent_through
      piece.shape.width = 6
      piece.shape.is_directional = true
    }

    for edit vinyl in shop.rolls { vinyl.width = 8 }
    shop.orders = [Order { pieces, begun_on: none }]
    shop.terms.max_length = none
    expect shop.shortages() == [true] or shop.previews().any(it => not it.cuts.is_empty())
  }
}
