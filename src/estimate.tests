import ./dates { march }
import ./ganging { PieceId }
import ./search { holds }
import ./small_jobs { Side, Sketches, jobs_from, looks_enough, roll, shape, stock_of }

fn due_on(day: Int, shape: Shape) -> Waiting {
  Waiting { id: PieceId { sign: "S", piece: 0 }, due: march(day), shape }
}

fn looks_enough_for(rolls: [Roll], shapes: [Shape]) -> Bool {
  looks_enough(rolls, shapes.map(it => due_on(1, it)))
}

test "the estimate shares rows, turns shapes and goes on to other rolls" {
  expect looks_enough_for([roll(600, 200)], [shape(300, 100); 4])
  expect not looks_enough_for([roll(600, 200)], [shape(300, 100); 5])
  expect looks_enough_for([roll(600, 200), roll(300, 100)], [shape(300, 100); 5])
  expect looks_enough_for([roll(600, 700)], [shape(700, 100, is_directional: false)])
  expect not looks_enough_for([roll(600, 700)], [shape(700, 100)])
  expect looks_enough_for([roll(900, 100), roll(600, 100)], [shape(600, 100), shape(900, 100)])
  expect not looks_enough_for([], [shape(1, 1)])
}

test "a later piece shares an earlier one's row only if it's no longer" {
  expect looks_enough([roll(600, 100)], [due_on(9, shape(300, 50)), due_on(1, shape(300, 100))])
  short_first = [due_on(9, shape(300, 100)), due_on(1, shape(300, 50))]
  expect looks_enough([roll(600, 150)], short_first)
    and not looks_enough([roll(600, 149)], short_first)
}

test "a batch that the estimate calls enough really holds the pieces" (
  first: Sketches,
  second: Sketches,
  width: Side,
  end: (Side, Side)?,
) {
  pieces = jobs_from([(first, false), (second, false)]).flat_map(it => copy it.pieces)
  for length in 1..=24 {
    rolls = stock_of(width, length, end)
    if looks_enough(rolls, pieces) {
      expect holds(rolls, pieces)
      return
    }
  }

  // The last roll was long enough for a row each, so only a piece's width may be the trouble.
  expect pieces.any(it => not holds(stock_of(width, 24, none), [it]))
}
