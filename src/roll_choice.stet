// Ranks a color's rolls by the urgent work that a claim on each would get.
import json { Json }
import time { Date }
import ./ganging { Terms }
import ./offering
import ./state { State }
import ./vinyl { Extent, Roll }

// Each takes as long as a claim.
const most_rolls_tried = 16

// A roll's urgent-only preview. `urgent` counts its urgent pieces, and `due` is their earliest.
pub data Choice is Json {
  roll: Text,
  batch: Text,
  length_mm: Int,
  urgent: Int,
  due: Date,
  code: Text,
}

pub data Ranking is Json { rolls: List<Choice>, untried: Int }

pub fn rank(state: State, color: Str, urgent_through: Date, max_length: Extent?) -> Ranking {
  terms = Terms { urgent_through, max_length }
  rolls = unlike_rolls(state, color)
  tried = rolls.first_items(most_rolls_tried)

  var found = List<(Choice, Roll)>()
  for (id, roll) in tried {
    if choice_of(state, id, terms) is some(choice) { found.push((choice, roll)) }
  }

  found.sort_by(((choice, roll)) => {
    (choice.due, -choice.urgent, choice.length_mm * roll.width, roll.remaining(), choice.roll[..])
  })

  Ranking { rolls: found.map(it => copy it.0), untried: rolls.size - tried.size }
}

// Returns the rolls in stock, with the most left first. Of those that are alike, it keeps the
// first.
fn unlike_rolls(state: State, color: Str) -> List<(Text, Roll)> {
  var rolls = state.rolls.all_by(it => it.in_stock).under(color).to_list()
  rolls.sort_by(((id, roll)) => (-roll.remaining(), id[..]))

  var seen = Set<(Text, Int, Int, Int)>()
  rolls.filter(((_, roll)) => seen.add((roll.batch, roll.width, roll.margin, roll.remaining())))
}

fn choice_of(state: State, roll_id: Str, terms: Terms) -> Choice? {
  offer = offering.offer(state, roll_id, terms, is_urgent_only: true)
  code = try offering.code_of(state, roll_id, offer.placements)
  urgent = offer.placements
    .map(placed => offering.due_of_piece(state, placed.id))
    .filter(due => due <= terms.urgent_through)
  Choice {
    roll: roll_id,
    batch: offer.roll.batch,
    length_mm: offer.length,
    urgent: urgent.size,
    due: urgent.min() else panic("an urgent-only layout has an urgent piece"),
    code,
  }
}
