// Says why urgent work would still be waiting after a claim.
import json { Json }
import time { Date }
import ./ganging { Terms, Waiting }
import ./offering { Offer }
import ./planning
import ./sheet { Shape }
import ./sign { Sign }
import ./state { State }
import ./vinyl { Roll }

pub type Reason = other_batch | too_big | held | kept_together | no_room

// `due` is that of the sign's earliest urgent piece that would still be waiting.
pub data LeftOut is Json { sign: Text, title: Text, due: Date, reason: Reason }

// Returns the signs with an urgent piece in the roll's color that isn't on offer, earliest first.
pub fn signs(state: State, offer: Offer, terms: Terms) -> List<LeftOut> {
  placed = Set.of(offer.placements.map(it => it.id))
  var found = List<LeftOut>()
  for row in state.signs.all_with_key(it => it.waiting_for, offer.roll.color) {
    (id, sign) = (row.key(), row.value())
    pieces = planning.waiting_pieces(id, sign, offer.roll.color)
      .filter(piece => piece.due <= terms.urgent_through and not placed.has(piece.id))
    if pieces.is_empty() { continue }

    reason = reason_for(id, sign, pieces, offer, terms)
    found.push(LeftOut { sign: id, title: sign.title, due: ganging.due_of(pieces), reason })
  }

  // Ids sort by when their signs were entered.
  found.sorted_by(it => (it.due, it.sign[..]))
}

fn reason_for(id: Str, sign: Sign, pieces: [Waiting], offer: Offer, terms: Terms) -> Reason {
  if not sign.accepts_batch(offer.roll.color, offer.roll.batch) { return :other_batch }
  if not pieces.all(piece => fits_alone(piece.shape, offer.roll, terms)) { return :too_big }
  if offer.passed_over.has(id) { return :held }
  if offer.kept_together.has(id) { :kept_together } else { :no_room }
}

fn fits_alone(shape: Shape, roll: Roll, terms: Terms) -> Bool {
  across = roll.width - 2 * roll.margin
  along = min(roll.remaining(), terms.max_length else roll.remaining())
  (shape.width <= across and shape.length <= along)
    or (not shape.is_directional and shape.length <= across and shape.width <= along)
}
