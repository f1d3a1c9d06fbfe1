import ./sheet { Shape, Spot }

fn placed_at(sign: Str, piece: Size, x: Distance, y: Distance, is_rotated: Bool) -> Placement {
  shape = Shape { width: 1, length: 2 }
  Placement { id: PieceId { sign, piece }, spot: Spot { shape, x, y, is_rotated } }
}

test "a code changes with the roll, and with each piece, position and turn" {
  kept = placed_at("T", 0, 50, 50, false)
  codes = [
    code_of("R", [kept, placed_at("S", 1, 1, 11, false)]),
    code_of("Q", [kept, placed_at("S", 1, 1, 11, false)]),
    code_of("R", [kept, placed_at("U", 1, 1, 11, false)]),
    code_of("R", [kept, placed_at("S", 2, 1, 11, false)]),
    code_of("R", [kept, placed_at("S", 1, 2, 11, false)]),
    code_of("R", [kept, placed_at("S", 1, 1, 12, false)]),
    code_of("R", [kept, placed_at("S", 1, 1, 11, true)]),
    code_of("R", [kept, placed_at("S", 1, 11, 1, false)]),
    code_of("R", [kept, placed_at("S", 11, 1, 1, false)]),
    code_of("R", [kept]),
  ]

  expect codes.all(code => code is not none and codes.count(other => other == code) == 1)
  expect code_of("R", []) is none
}

// Codes never expire, so a release mustn't change how they're made. This one is from sha256sum.
expect code_of("R", [placed_at("T", 0, 50, 60, false), placed_at("S", 1, 2, 3, true)])
  == "d040dd4a073f3c5c537b931e1d789b896ac7ec22dbfc1708b4af959e54d2f658"
