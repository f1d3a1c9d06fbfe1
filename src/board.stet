// Sums up the waiting work by color.
import json { Json }
import time { Date }
import server/store
import ./estimate { Stock }
import ./job { Job }
import ./planning
import ./state { State }

// Each color that has work, by its earliest date. It's a table so that it's paged as other lists
// are.
pub type Colors = store.Table<(Date, Text), List<Job>, store.Unsaved>

pub fn colors(state: State) -> Colors {
  var sorted: Colors = store.Table()
  for color, jobs in planning.jobs_by_color(state) {
    due = jobs.map(job => job.due()).min() else panic("a listed color has a job")
    sorted.insert((due, color), jobs)
  }

  sorted
}

pub data Tally is Json {
  color: Text,
  due: Date,
  waiting: Int,
  urgent: Int,
  stock_mm: Int,
  short_signs: Int,
}

pub fn tally(state: State, color: Str, due: Date, jobs: [Job], urgent_through: Date) -> Tally {
  rolls = planning.rolls_in_stock(state, color)
  stock = Stock(rolls)
  Tally {
    color,
    due,
    waiting: jobs.sum(job => job.pieces.size),
    urgent: jobs.sum(job => job.pieces.count(piece => piece.due <= urgent_through)),
    stock_mm: rolls.sum(roll => roll.remaining()),
    short_signs: jobs.count(job => stock.is_short_for(job)),
  }
}
