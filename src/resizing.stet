// Corrects the size of a piece that's still waiting.
import error
import ./ganging { PieceId }
import ./rules as checks
import ./sign { Sign }
import ./state { State }
import ./vinyl { Extent }

pub fn resize(edit state: State, id: PieceId, width: Extent, length: Extent) -> Sign {
  // It's refused only for an unknown piece or one that isn't waiting, and then nothing changes.
  claim succeeds == ((old state).piece(id)?.progress is some(:waiting))
  claim if fails { identical(state, old state) }

  // The piece has the size that was asked for, and is otherwise as it was.
  claim if succeeds {
    (old state).piece(id) is some(was)
      and state.piece(id) is some(now)
      and (now.shape.width, now.shape.length) == (width, length)
      and now.shape.is_directional == was.shape.is_directional
      and (now.label, now.color, now.due) == (was.label, was.color, was.due)
      and now.progress is :waiting
      and now.entered_shape() == was.entered_shape()
  }

  // The sign that's returned is the one that's saved, and keeps its title and its other pieces.
  claim if succeeds {
    state.signs.row(id.sign) == some(result)
      and (old state).signs.row(id.sign) is some(was)
      and (result.title, result.released_at) == (was.title, was.released_at)
      and result.pieces.size == was.pieces.size
      and every i in 0..was.pieces.size { i == id.piece or result.pieces[i] == was.pieces[i] }
  }

  // No other sign changes, and no roll or layout does.
  claim every other: Text {
    other == id.sign or state.signs.row(other) == (old state).signs.row(other)
  }

  claim identical(state, State { ..old state, signs: state.signs })
  claim if succeeds and (old state).is_valid() {
    state.is_valid() and checks.moves_are_explained(old state, state)
  }

  var sign = error.found(state.signs.get(id.sign))
  piece = error.check_field("piece", sign.pieces.get(id.piece), "isn't one of this sign's pieces")
  if piece.progress is not :waiting {
    fail error.conflict("piece {id.piece} is claimed or cut", code: "not_waiting")
  }

  sign.resize(id.piece, width, length)
  state.signs.put(id.sign, sign)
  sign
}
