import time { Date }
import ./ganging { PieceId }
import ./vinyl { Extent }

fn roll(width: Extent, length: Extent) -> Roll {
  Roll { color: "red", batch: "A", width: width + 20, margin: 10, length }
}

fn shape(width: Extent, length: Extent, is_directional: Bool = true) -> Shape {
  Shape { width, length, is_directional }
}

fn march(day: Int) -> Date { Date.of(2027, 3, day) else panic("that's a date") }

fn due_on(day: Int, shape: Shape) -> Waiting {
  Waiting { id: PieceId { sign: "S", piece: 0 }, due: march(day), shape }
}

fn covers_shapes(rolls: [Roll], shapes: [Shape]) -> Bool {
  covers(rolls, shapes.map(it => due_on(1, it)))
}

test "the estimate shares rows, turns shapes and goes on to other rolls" {
  expect covers_shapes([roll(600, 200)], [shape(300, 100); 4])
  expect not covers_shapes([roll(600, 200)], [shape(300, 100); 5])
  expect covers_shapes([roll(600, 200), roll(300, 100)], [shape(300, 100); 5])
  expect covers_shapes([roll(600, 700)], [shape(700, 100, is_directional: false)])
  expect not covers_shapes([roll(600, 700)], [shape(700, 100)])
  expect covers_shapes([roll(900, 100), roll(600, 100)], [shape(600, 100), shape(900, 100)])
  expect not covers_shapes([], [shape(1, 1)])
}

test "a later piece shares an earlier one's row only if it's no longer" {
  expect covers([roll(600, 100)], [due_on(9, shape(300, 50)), due_on(1, shape(300, 100))])
  short_first = [due_on(9, shape(300, 100)), due_on(1, shape(300, 50))]
  expect covers([roll(600, 150)], short_first) and not covers([roll(600, 149)], short_first)
}

// Each job takes 200 mm of a roll that's 600 wide.
fn job(sign: Str, day: Int, is_begun: Bool = false) -> Job {
  due = march(day)
  pieces =
    List.filled_by(2, piece => Waiting { id: PieceId { sign, piece }, due, shape: shape(600, 100) })
  Job { pieces, is_begun }
}

fn kept_whole(jobs: [Job], length: Extent) -> List<Text> {
  lots_for(jobs, [roll(600, length)]).filter(lot => lot.size > 1).map(lot => copy lot[0].id.sign)
}

test "vinyl goes to begun jobs and then to the earliest, and the others are kept whole" {
  jobs = [job("late", 9), job("early", 2), job("begun", 20, is_begun: true)]
  expect kept_whole(jobs, 600).is_empty()
  expect kept_whole(jobs, 599) == ["late"]
  expect kept_whole(jobs, 399) == ["early", "late"]
  expect kept_whole(jobs, 1) == ["early", "late"]
}
