import random
import ./cutting { Ticket }
import ./dates { march }
import ./sign { Piece }
import ./vinyl { Extent }

fn shop_with(sign: Sign, length: Extent) -> State {
  var state = State {}
  state.rolls.insert("R", Roll { color: "red", batch: "A", width: 620, margin: 10, length })
  state.signs.insert("S", sign)
  state
}

// Gives a sign about the shortest roll that looks enough for it, claims until there's no more work,
// and returns whether any of it is left waiting.
fn is_stranded(sign: Sign) -> Bool {
  var length = 50
  while not colors_short_of_vinyl(shop_with(sign, length), "S", sign).is_empty() { length += 10 }

  var state = shop_with(sign, length)
  for number in 0..sign.pieces.size {
    ticket = Ticket { layout_id: "L{number}", operator: "oli", now: Moment.epoch() }
    _ = cutting.claim_work(edit state, "R", Terms { urgent_through: march(1) }, ticket) catch _ {
      break
    }  // The roll is used up.
  }

  state.signs.count_by(it => it.waiting_for, "red") > 0
}

// It isn't never, since the packer is a heuristic that now and then does worse than plain rows.
test "a sign that has its batch to itself is seldom stranded, even with nothing to spare" {
  var rng = random.new(1), stranded = 0
  for _ in 0..300 {
    pieces = List.filled_by(2 + rng.below(5), _ => Piece {
      label: "",
      color: "red",
      due: march(1 + rng.below(4)),
      shape: Shape {
        width: 50 + rng.below(500),
        length: 50 + rng.below(500),
        is_directional: rng.below(2) == 0,
      },
    })

    if is_stranded(Sign("Cafe", pieces)) { stranded += 1 }
  }

  expect stranded <= 2
}
