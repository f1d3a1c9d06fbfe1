// Corrects the size of a piece that's still waiting.
import error
import ./ganging { PieceId }
import ./sign { Sign }
import ./state { State }
import ./vinyl { Extent }

pub fn resize(edit state: State, id: PieceId, width: Extent, length: Extent) -> Sign {
  var sign = error.found(state.signs.get(id.sign))
  piece = error.check_field("piece", sign.pieces.get(id.piece), "isn't one of this sign's pieces")
  if piece.progress is not :waiting {
    fail error.conflict("piece {id.piece} is claimed or cut", code: "not_waiting")
  }

  sign.resize(id.piece, width, length)
  state.signs.put(id.sign, sign)
  sign
}
