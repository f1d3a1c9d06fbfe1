// Builds a shop's state for tests that don't run the server. It also draws small shops that are
// tight for vinyl, and reads what their staff would be shown.
import random
import time { Date }
import ./dates { march }
import ./ganging { Terms }
import ./left_out { LeftOut }
import ./offering
import ./planning
import ./sheet { Shape, Spot }
import ./sign { Piece, Sign, Source }
import ./state { State }
import ./vinyl { Roll }

// A sign's waiting pieces, and the batch that it's begun on.
pub data Order { pieces: List<Piece>, begun_on: Text? = none }

pub fn red_piece(due: Date, shape: Shape) -> Piece { Piece { label: "", color: "red", due, shape } }

pub fn roll_id(number: Int) -> Text { "R{number}" }

// Like real ids, these sort in the order that the signs were entered.
pub fn sign_id(number: Int) -> Text { number.zero_pad(5) }

// A roll's or a sign's id comes from its position. To begin a sign, it's given one more piece after
// its order's, which is claimed from that batch and takes nothing off these rolls.
pub fn state_of(rolls: [Roll], orders: [Order]) -> State {
  var state = State {}
  for number, vinyl in rolls { state.rolls.insert(roll_id(number), vinyl) }
  for number, Order { pieces, begun_on } in orders {
    var sign = Sign("Cafe", pieces + if begun_on is none { [] } else { [pieces[0]] })
    if begun_on is some(batch) {
      sign.hand_out(pieces.size, Source { layout: "earlier", batch })
    }

    state.signs.insert(sign_id(number), sign)
  }

  state
}

pub data Shop { rolls: List<Roll>, orders: List<Order>, terms: Terms }

// Sizes are few, so that there are many ties.
fn any_piece(edit rng: random.Rng) -> Piece {
  width = [2, 3, 3, 6, 6, 6, 6, 8][rng.below(8)]
  shape = Shape { width, length: 1 + rng.below(6), is_directional: rng.below(4) > 0 }
  red_piece(march(1 + rng.below(3)), shape)
}

fn any_roll(edit rng: random.Rng) -> Roll {
  Roll {
    color: "red",
    batch: ["A", "A", "B"][rng.below(3)],
    width: if rng.below(4) == 0 { 10 } else { 8 },
    margin: 1,
    length: 2 + rng.below(14),
  }
}

pub fn any_shop(edit rng: random.Rng) -> Shop {
  rolls = List.filled_by(2 + rng.below(4), _ => any_roll(edit rng))
  orders = List.filled_by(1 + rng.below(5), _ => Order {
    pieces: List.filled_by(1 + rng.below(4), _ => any_piece(edit rng)),
    begun_on: if rng.below(2) == 0 { copy rolls[rng.below(rolls.size)].batch } else { none },
  })

  max_length = if rng.below(5) == 0 { some(1 + rng.below(8)) } else { none }
  Shop { rolls, orders, terms: Terms { urgent_through: march(1 + rng.below(3)), max_length } }
}

// Each roll has a begun sign, whose last piece isn't urgent and leaves little of it spare. The
// other signs are new.
pub fn any_shop_with_holds(edit rng: random.Rng) -> Shop {
  var shop = any_shop(edit rng)
  shop.terms.urgent_through = march(2)
  shop.orders = List.filled_by(1 + rng.below(3), _ => Order {
    pieces: List.filled_by(1 + rng.below(2), _ => any_piece(edit rng)),
    begun_on: none,
  })

  for edit vinyl in shop.rolls {
    last = Piece { ..any_piece(edit rng), due: march(3) }
    vinyl.length = last.shape.length + rng.below(4)
    shop.orders.push(Order { pieces: [last], begun_on: vinyl.batch })
  }

  shop
}

// A placed piece, without its number.
pub data Cut { sign: Text, due: Date, spot: Spot }

pub data Preview { cuts: List<Cut>, left_out: List<LeftOut> }

// Returns each roll's preview.
pub fn Shop.previews(self) -> List<Preview> {
  state = state_of(@rolls, @orders)
  List.filled_by(@rolls.size, number => {
    offer = offering.offer(state, roll_id(number), @terms) catch _ { panic("it's in stock") }
    cuts = offer.placements.map(it => Cut {
      sign: it.id.sign,
      due: offering.due_of_piece(state, it.id),
      spot: it.spot,
    })

    Preview { cuts, left_out: left_out.signs(state, offer, @terms) }
  })
}

// Returns whether each sign is shown as short of vinyl.
pub fn Shop.shortages(self) -> List<Bool> {
  state = state_of(@rolls, @orders)
  List.filled_by(@orders.size, number => {
    sign = state.signs.get(sign_id(number)) else panic("an order has a sign")
    not planning.colors_short_of_vinyl(state, sign_id(number), sign).is_empty()
  })
}
