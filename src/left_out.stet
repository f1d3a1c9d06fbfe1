// Says why urgent work would still be waiting after a claim.
import json { Json }
import time { Date }
import ./ganging { PieceId, Terms, Waiting }
import ./job
import ./offering { Offer }
import ./sheet { Shape, Spot, far_x, far_y }
import ./sign { Sign }
import ./state { State }
import ./vinyl { Roll }

pub type Reason = other_batch | too_big | held | kept_together | no_room

// `due` is that of the sign's earliest urgent piece that would still be waiting.
pub data LeftOut is Json { sign: Text, title: Text, due: Date, reason: Reason }

spec fn still_waits(state: State, offer: Offer, terms: Terms, id: PieceId) -> Bool {
  state.piece(id) is some(piece)
    and piece.progress is :waiting
    and piece.color == offer.roll.color
    and piece.due <= terms.urgent_through
    and not ganging.is_placed(offer.placements, id)
}

spec fn accounts_for(state: State, found: [LeftOut], id: PieceId) -> Bool {
  state.piece(id) is some(piece)
    and any listed in found { listed.sign == id.sign and listed.due <= piece.due }
}

spec fn is_rightly_listed(state: State, offer: Offer, terms: Terms, listed: LeftOut) -> Bool {
  any id: PieceId {
    id.sign == listed.sign
      and still_waits(state, offer, terms, id)
      and state.piece(id)?.due == some(listed.due)
  }
}

// Returns the signs with an urgent piece in the roll's color that isn't on offer, earliest first.
pub fn signs(state: State, offer: Offer, terms: Terms) -> List<LeftOut> {
  // No urgent piece waits without a word, or is due before its sign is said to be.
  claim every id: PieceId {
    if still_waits(state, offer, terms, id) { accounts_for(state, result, id) }
  }

  // A sign is listed only for such a piece, and with its date.
  claim every listed in result { is_rightly_listed(state, offer, terms, listed) }

  placed = Set.of(offer.placements.map(it => it.id))
  var found = List<LeftOut>()
  for row in state.signs.all_with_key(it => it.waiting_for, offer.roll.color) {
    invariant every piece: PieceId {
      if still_waits(state, offer, terms, piece) {
        accounts_for(state, found, piece) or _rest.rows_left().has(piece.sign)
      }
    }

    invariant every listed in found { is_rightly_listed(state, offer, terms, listed) }

    (id, sign) = (row.key(), row.value())
    pieces = job.waiting_pieces(id, sign, offer.roll.color)
      .filter(piece => piece.due <= terms.urgent_through and not placed.has(piece.id))
    if pieces.is_empty() { continue }

    prove every piece in pieces {
      still_waits(state, offer, terms, piece.id)
        and piece.id.sign == id
        and state.piece(piece.id)?.due == some(piece.due)
    }

    reason = reason_for(id, sign, pieces, offer, terms)
    found.push(LeftOut { sign: id, title: sign.title, due: ganging.earliest_due(pieces), reason })
  }

  // Ids sort by when their signs were entered.
  found.sorted_by(it => (it.due, it.sign[..]))
}

fn reason_for(id: Str, sign: Sign, pieces: [Waiting], offer: Offer, terms: Terms) -> Reason {
  if not sign.accepts_batch(offer.roll.color, offer.roll.batch) { return :other_batch }
  if not pieces.all(piece => fits_alone(piece.shape, offer.roll, terms)) { return :too_big }
  if offer.passed_over.has(id) { return :held }
  if offer.kept_together.has(id) { :kept_together } else { :no_room }
}

spec fn is_within(spot: Spot, roll: Roll, terms: Terms) -> Bool {
  not (spot.shape.is_directional and spot.is_rotated)
    and roll.margin <= spot.x
    and far_x(spot) <= roll.width - roll.margin
    and far_y(spot) <= roll.length - roll.used
    and (terms.max_length is not some(most) or far_y(spot) <= most)
}

fn fits_alone(shape: Shape, roll: Roll, terms: Terms) -> Bool {
  claim result == any spot: Spot { spot.shape == shape and is_within(spot, roll, terms) }

  end = min(roll.remaining(), terms.max_length else roll.remaining())
  for is_rotated in [false, true] {
    spot = Spot { shape, x: roll.margin, y: 0, is_rotated }
    if is_rotated and shape.is_directional { continue }
    if spot.right() <= roll.width - roll.margin and spot.end() <= end { return true }
  }

  false
}
