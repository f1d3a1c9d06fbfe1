// An exhaustive search for room on some rolls, by which other tests judge the estimate's answers.
import ./ganging { Waiting }
import ./sheet { Shape }
import ./vinyl { Roll }

data Patch { roll: Int, x: Int, y: Int, across: Int, along: Int }

// Tries every position and turn of every shape, on every roll. It shares no code with the estimate
// or the packer.
fn can_be_cut(rolls: [Roll], shapes: [Shape], taken: [Patch] = []) -> Bool {
  Shape { width, length, is_directional } = shapes.first() else return true
  for number, vinyl in rolls {
    for (across, along) in [(width, length), (length, width)].first_items(
      if is_directional { 1 } else { 2 }
    ) {
      for y in 0..vinyl.length - vinyl.used - along + 1 {
        for x in vinyl.margin..vinyl.width - vinyl.margin - across + 1 {
          is_taken = taken.any(
            it => it.roll == number
              and it.x < x + across
              and x < it.x + it.across
              and it.y < y + along
              and y < it.y + it.along
          )
          patch = Patch { roll: number, x, y, across, along }
          if not is_taken and can_be_cut(rolls, shapes[1..], taken + [patch]) { return true }
        }
      }
    }
  }

  false
}

pub fn holds(rolls: [Roll], pieces: [Waiting]) -> Bool {
  can_be_cut(rolls, pieces.map(it => it.shape).sorted_by(it => -it.width * it.length))
}
