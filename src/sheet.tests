fn shape(width: Extent, length: Extent, is_directional: Bool = false) -> Shape {
  Shape { width, length, is_directional }
}

// 600 mm wide between margins of 10.
fn empty_sheet(stance: Stance = :lying) -> Sheet {
  Sheet(Area { left: 10, right: 610, start: 0, end: 1000 }, stance)
}

fn Sheet.corners(self) -> List<(Int, Int)> { @spots.map(spot => (Int(spot.x), Int(spot.y))) }

fn Sheet.add(edit self, shapes: [Shape], reach: Reach) -> Bool {
  var effort = Effort {}
  @place_all(shapes, reach, edit effort)
}

test "shapes go across the width before they go along the roll" {
  var sheet = empty_sheet()
  expect sheet.add([shape(300, 300); 3], :anywhere)
  expect sheet.corners() == [(10, 0), (310, 0), (10, 300)] and sheet.length == 600
}

test "a shape that's too wide is turned, unless it's directional" {
  var sheet = empty_sheet(each(Stance.all))
  expect not sheet.add([shape(601, 100, is_directional: true)], :anywhere)
  expect sheet.add([shape(601, 100)], :anywhere)
  expect sheet.spots[0].is_rotated and sheet.length == 601
}

test "a filler takes a gap but adds no length" {
  var sheet = empty_sheet(each(Stance.all))
  expect not sheet.add([shape(1, 1)], :gaps_only)
  expect sheet.add([shape(400, 500, is_directional: true)], :anywhere)
  expect not sheet.add([shape(200, 501)], :gaps_only)
  expect sheet.add([shape(500, 200)], :gaps_only) and sheet.length == 500
}

test "shapes that go together are all placed or all left" {
  var sheet = empty_sheet()
  expect not sheet.add([shape(600, 600); 2], :anywhere)
  expect sheet == empty_sheet()
}

test "wherever the effort runs out, several shapes are all placed or all left, and one is placed" {
  var sheet = empty_sheet(), effort = Effort { looks_left: each(0..40) }
  is_placed = sheet.place_all([shape(200, 100); 3], :anywhere, edit effort)
  expect if is_placed {
    sheet.spots.size == 3
  } else {
    effort.is_spent() and sheet == empty_sheet()
  }

  expect sheet.place_all([shape(200, 100)], :anywhere, edit effort)
}

type Side = Int where 1 <= it <= 7
data Attempt { width: Side, length: Side, is_directional: Bool, reach: Reach }

// Whether every square millimeter of a rectangle is free, on a roll of 8 by 12 with margins of 1.
fn is_free(taken: Set<(Int, Int)>, x: Int, y: Int, across: Int, along: Int) -> Bool {
  for i in 0..across {
    for j in 0..along {
      if taken.has((x + i, y + j)) { return false }
    }
  }

  x >= 1 and x + across <= 7 and y + along <= 12
}

test "a shape is placed just when a grid of squares has room" (
  attempts: List<Attempt>,
  stance: Stance,
) {
  var sheet = Sheet(Area { left: 1, right: 7, start: 0, end: 12 }, stance)
  var taken = Set<(Int, Int)>(), length = 0
  for Attempt { width: w, length: l, is_directional, reach } in attempts {
    var has_room = false
    for (across, along) in [(w, l), if is_directional { (w, l) } else { (l, w) }] {
      for x in 0..8 {
        for y in 0..12 {
          is_allowed = reach is :anywhere or y + along <= length
          if is_allowed and is_free(taken, x, y, across, along) { has_room = true }
        }
      }
    }

    expect sheet.add([shape(w, l, is_directional)], reach) == has_room
    if has_room and sheet.spots.last() is some(spot) {
      (across, along) = if spot.is_rotated { (l, w) } else { (w, l) }
      expect is_free(taken, spot.x, spot.y, across, along)
      expect not (is_directional and spot.is_rotated)
      for i in 0..across {
        for j in 0..along { _ = taken.add((spot.x + i, spot.y + j)) }
      }

      length = max(length, spot.y + along)
    }

    expect sheet.length == length
  }
}
