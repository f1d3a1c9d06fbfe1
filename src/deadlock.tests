// The rolls never all hold an urgent sign for each other.
import random
import server/scenarios
import ./ganging { Terms }
import ./scenes {
  band, claim_through, cut_through, enter_sign, manager, piece, roll, rolls_listed, stock,
  with_server,
}
import ./shops { Shop, any_shop, any_shop_with_holds }

// Either roll could cut Q, with the second begun sign's piece beside it. But the later sign would
// take that gap, and it has nowhere else to go.
test "two rolls don't each hold an urgent sign because of a later one" with scenarios {
  with_server(() => {
    meg = manager()
    stock(meg, [roll("A0", length: 2), roll("A1", length: 500), roll("A2", length: 400)])
    for last in [band(400, 3), piece(300, 200, day: 3, directional: true)] {
      _ = enter_sign(meg, [band(1, 1), last])
    }

    expect cut_through(meg, "A0", 1).int_at("placements.size") == 2
    q = enter_sign(meg, [piece(200, 400, day: 2, directional: true)])
    _ = enter_sign(meg, [piece(300, 400, day: 3, directional: true)])

    expect rolls_listed(meg, 2) == ["A2", "A1"]
    expect claim_through(meg, "A2", 2, urgent_only: true).text_at("placements.0.sign") == q
  })
}

fn has_urgent_work(shop: Shop) -> Bool {
  shop.previews().any(shown => shown.cuts.any(it => it.due <= shop.terms.urgent_through))
}

// These shops have pieces that can share a row, and several rolls to a batch.
test "an urgent sign is never held while no roll has urgent work" {
  set_time_limit(2m)
  var rng = random.new(1), holds = 0
  for number in 0..20_000 {
    shop = if number % 4 == 0 { any_shop(edit rng) } else { any_shop_with_holds(edit rng) }
    if not shop.previews().any(shown => shown.left_out.any(it => it.reason is :held)) { continue }
    holds += 1

    // It may be left for a cutter that can take a longer run.
    unlimited = Shop { ..shop, terms: Terms { ..shop.terms, max_length: none } }
    expect has_urgent_work(shop) or has_urgent_work(unlimited)
  }

  expect holds > 300
}
