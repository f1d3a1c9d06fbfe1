// A sign that needs several rolls of a batch is cut, however it and they were entered.
import random
import server/scenarios
import ./scenes {
  are_released, band, cut_through, enter_sign, left_on, manager, roll, stock, with_server,
}
import ./shops { Order, Shop, any_shop }

test "each roll gives a 400 and a 600, in whatever order they were typed" with scenarios {
  with_server(() => {
    meg = manager()
    stock(meg, [roll("A1", length: 1150), roll("A2", length: 1150)])
    lengths = each(
      [400, 400, 600, 600],
      [400, 600, 400, 600],
      [400, 600, 600, 400],
      [600, 400, 400, 600],
      [600, 400, 600, 400],
      [600, 600, 400, 400],
    )
    sign = enter_sign(meg, lengths.map(length => band(length, 1)))

    for id in ["A1", "A2"] {
      expect cut_through(meg, id, 1).int_at("placements.size") == 2 and left_on(meg, id) == 150
    }

    expect are_released(meg, [sign])
  })
}

test "the order of a sign's pieces changes no preview and no shortage" {
  var rng = random.new(1)
  for _ in 0..3000 {
    shop = any_shop(edit rng)
    var retyped = copy shop
    for edit order in retyped.orders { rng.shuffle(edit order.pieces) }
    expect retyped.shortages() == shop.shortages()
    expect retyped.previews() == shop.previews()
  }
}

// For other shapes, the packer may not find the room that the estimate did.
test "a sign of full-width pieces with one date is offered, unless it's shown as short" {
  var rng = random.new(1)
  for _ in 0..3000 {
    var shop = any_shop(edit rng), pieces = shop.orders.flat_map(it => copy it.pieces)
    for edit piece in pieces {
      piece.due = shop.terms.urgent_through
      piece.shape.width = 6
      piece.shape.is_directional = true
    }

    for edit vinyl in shop.rolls { vinyl.width = 8 }
    shop.orders = [Order { pieces, begun_on: none }]
    shop.terms.max_length = none
    expect shop.shortages() == [true] or shop.previews().any(it => not it.cuts.is_empty())
  }
}
