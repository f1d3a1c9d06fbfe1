// Sums up the waiting work by color.
import json { Json }
import time { Date }
import server/store
import ./dye_batch { Stock }
import ./ganging { Lot }
import ./planning
import ./state { State }

// One sign's waiting pieces in a color, and the batch that it's begun on.
pub data Work { pieces: Lot, batch: Text? }

// Each color that has work, by its earliest date. It's a table so that it's paged as other lists
// are.
pub type Colors = store.Table<(Date, Text), List<Work>, store.Unsaved>

pub fn colors(state: State) -> Colors {
  var sorted: Colors = store.Table()
  for color, work in work_by_color(state) { sorted.insert((due_of(work), color), work) }
  sorted
}

// A sign is read once, however many colors it has.
fn work_by_color(state: State) -> Map<Text, List<Work>> {
  var by_color = Map<Text, List<Work>>()
  for row in state.signs.all_by(it => it.open) {
    sign = row.value()
    for color in sign.colors_waiting() {
      pieces = planning.waiting_pieces(row.key(), sign, color)
      by_color.get_or_insert(color, []).push(Work { pieces, batch: sign.batch_of(color) })
    }
  }

  by_color
}

fn due_of(work: [Work]) -> Date {
  work.map(it => ganging.due_of(it.pieces)).min() else panic("a listed color has work")
}

pub data Tally is Json {
  color: Text,
  due: Date,
  waiting: Int,
  urgent: Int,
  stock_mm: Int,
  short_signs: Int,
}

pub fn tally(state: State, color: Str, work: [Work], urgent_through: Date) -> Tally {
  rolls = state.rolls.all_by(it => it.in_stock).under(color).values()
  stock = Stock(rolls)
  Tally {
    color,
    due: due_of(work),
    waiting: work.sum(it => it.pieces.size),
    urgent: work.sum(it => it.pieces.count(piece => piece.due <= urgent_through)),
    stock_mm: rolls.sum(roll => roll.remaining()),
    short_signs: work.count(it => not stock.covers(it.pieces, it.batch)),
  }
}
