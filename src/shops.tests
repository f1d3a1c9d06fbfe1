// Draws small shops that are tight for vinyl, and reads what their staff would be shown.
import random
import time { Date }
import ./ganging { Terms }
import ./left_out { LeftOut }
import ./offering
import ./planning
import ./sheet { Shape, Spot }
import ./sign { Piece, Sign, Source }
import ./state { State }
import ./vinyl { Roll }

// One that's begun has another piece besides these, which is claimed.
pub data Order { pieces: List<Piece>, begun_on: Text? }

// A roll's or a sign's id is its position.
pub data Shop { rolls: List<Roll>, orders: List<Order>, terms: Terms }

fn march(day: Int) -> Date { Date.of(2027, 3, day) else panic("that's a date") }

// Sizes are few, so that there are many ties.
fn any_piece(edit rng: random.Rng) -> Piece {
  width = [2, 3, 3, 6, 6, 6, 6, 8][rng.below(8)]
  shape = Shape { width, length: 1 + rng.below(6), is_directional: rng.below(4) > 0 }
  Piece { label: "", color: "red", due: march(1 + rng.below(3)), shape }
}

fn any_roll(edit rng: random.Rng) -> Roll {
  Roll {
    color: "red",
    batch: ["A", "A", "B"][rng.below(3)],
    width: if rng.below(4) == 0 { 10 } else { 8 },
    margin: 1,
    length: 2 + rng.below(14),
  }
}

pub fn any_shop(edit rng: random.Rng) -> Shop {
  rolls = List.filled_by(2 + rng.below(4), _ => any_roll(edit rng))
  orders = List.filled_by(1 + rng.below(5), _ => Order {
    pieces: List.filled_by(1 + rng.below(4), _ => any_piece(edit rng)),
    begun_on: if rng.below(2) == 0 { copy rolls[rng.below(rolls.size)].batch } else { none },
  })

  max_length = if rng.below(5) == 0 { some(1 + rng.below(8)) } else { none }
  Shop { rolls, orders, terms: Terms { urgent_through: march(1 + rng.below(3)), max_length } }
}

// Each roll has a begun sign, whose last piece isn't urgent and leaves little of it spare. The
// other signs are new.
pub fn any_shop_with_holds(edit rng: random.Rng) -> Shop {
  var shop = any_shop(edit rng)
  shop.terms.urgent_through = march(2)
  shop.orders = List.filled_by(1 + rng.below(3), _ => Order {
    pieces: List.filled_by(1 + rng.below(2), _ => any_piece(edit rng)),
    begun_on: none,
  })

  for edit vinyl in shop.rolls {
    last = Piece { ..any_piece(edit rng), due: march(3) }
    vinyl.length = last.shape.length + rng.below(4)
    shop.orders.push(Order { pieces: [last], begun_on: vinyl.batch })
  }

  shop
}

fn Shop.state(self) -> State {
  var state = State {}
  for number, vinyl in @rolls { state.rolls.insert("R{number}", vinyl) }
  for number, Order { pieces, begun_on } in @orders {
    var sign = Sign("Cafe", pieces + if begun_on is none { [] } else { [pieces[0]] })
    if begun_on is some(batch) {
      sign.hand_out(pieces.size, Source { layout: "earlier", batch })
    }

    state.signs.insert("S{number}", sign)
  }

  state
}

// A placed piece, without its number.
pub data Cut { sign: Text, due: Date, spot: Spot }

pub data Preview { cuts: List<Cut>, left_out: List<LeftOut> }

// Returns each roll's preview.
pub fn Shop.previews(self) -> List<Preview> {
  state = @state()
  List.filled_by(@rolls.size, number => {
    offer = offering.offer(state, "R{number}", @terms) catch _ { panic("it's in stock") }
    cuts = offer.placements.map(it => Cut {
      sign: it.id.sign,
      due: offering.due_of_piece(state, it.id),
      spot: it.spot,
    })

    Preview { cuts, left_out: left_out.signs(state, offer, @terms) }
  })
}

// Returns whether each sign is shown as short of vinyl.
pub fn Shop.shortages(self) -> List<Bool> {
  state = @state()
  List.filled_by(@orders.size, number => {
    sign = state.signs.get("S{number}") else panic("an order has a sign")
    not planning.colors_short_of_vinyl(state, "S{number}", sign).is_empty()
  })
}
