import ./sheet { Spot }
import ./sign { Piece, Sign }
import ./vinyl { Extent }

// Every piece was entered as 1 by 2.
fn shop() -> State {
  shape = Shape { width: 1, length: 2 }
  piece = Piece { label: "", color: "red", due: time.date(Moment.epoch()), shape }
  var state = State {}
  for id in ["S", "T", "U"] { state.signs.insert(id, Sign("Cafe", List.filled(12, piece))) }
  state
}

fn placed_at(sign: Str, piece: Size, x: Distance, y: Distance, is_rotated: Bool) -> Placement {
  shape = Shape { width: 1, length: 2 }
  Placement { id: PieceId { sign, piece }, spot: Spot { shape, x, y, is_rotated } }
}

test "a code changes with the roll, and with each piece, position and turn" {
  kept = placed_at("T", 0, 50, 50, false)
  codes = [
    code_of(shop(), "R", [kept, placed_at("S", 1, 1, 11, false)]),
    code_of(shop(), "Q", [kept, placed_at("S", 1, 1, 11, false)]),
    code_of(shop(), "R", [kept, placed_at("U", 1, 1, 11, false)]),
    code_of(shop(), "R", [kept, placed_at("S", 2, 1, 11, false)]),
    code_of(shop(), "R", [kept, placed_at("S", 1, 2, 11, false)]),
    code_of(shop(), "R", [kept, placed_at("S", 1, 1, 12, false)]),
    code_of(shop(), "R", [kept, placed_at("S", 1, 1, 11, true)]),
    code_of(shop(), "R", [kept, placed_at("S", 1, 11, 1, false)]),
    code_of(shop(), "R", [kept, placed_at("S", 11, 1, 1, false)]),
    code_of(shop(), "R", [kept]),
  ]

  expect codes.all(code => code is not none and codes.count(other => other == code) == 1)
  expect code_of(shop(), "R", []) is none
}

// Codes never expire, so a release mustn't change how they're made. This one is from sha256sum.
expect code_of(shop(), "R", [placed_at("T", 0, 50, 60, false), placed_at("S", 1, 2, 3, true)])
  == "d040dd4a073f3c5c537b931e1d789b896ac7ec22dbfc1708b4af959e54d2f658"

// Returns the code of that same layout, after each of these corrections to its piece of S.
fn code_after(sizes: [(Extent, Extent)]) -> Text? {
  var state = shop(), placed = placed_at("S", 1, 2, 3, true)
  for (width, length) in sizes {
    _ = state.signs.update("S", sign => sign.resize(1, width, length))
    placed.spot.shape = Shape { width, length }
  }

  code_of(state, "R", [placed_at("T", 0, 50, 60, false), placed])
}

test "a code goes by a piece's size, however it came to have it" (first: List<(Extent, Extent)>) {
  sizes: List<(Extent, Extent)> = [(1, 2), (2, 1), (1, 3), (3, 2), (1, 11), (11, 1)]
  for a in sizes {
    for b in sizes {
      expect (code_after(first + [a]) == code_after([b])) == (a == b)
    }
  }

  expect code_after(first + [(1, 2)]) == code_after([])
}

// This one is from sha256sum too.
expect code_after([(30, 40)]) == "01af958729d9b4b8d625a64031459e6b2391bfd207c77640cd19c189077ba478"
