// Packs rectangles onto the next stretch of a roll. x runs across the roll from its left edge, and
// y runs along it from where the stretch begins.
//
// A Sheet keeps every largest empty rectangle, and puts each shape in the near left corner of one
// of them, a method that's known as MaxRects.
import ./vinyl { Distance, Extent }

// Unless it's rotated, a shape's width lies across the roll.
pub data Shape { width: Extent, length: Extent, is_directional: Bool = false }

pub data Spot { shape: Shape, x: Distance, y: Distance, is_rotated: Bool }

pub fn Spot.across(self) -> Extent {
  if @is_rotated { @shape.length } else { @shape.width }
}

pub fn Spot.along(self) -> Extent {
  if @is_rotated { @shape.width } else { @shape.length }
}

pub fn Spot.right(self) -> Int { @x + @across() }
pub fn Spot.end(self) -> Int { @y + @along() }

// The part of a roll that may be cut.
pub data Area { left: Int, right: Int, start: Int, end: Int }
  where 0 <= left < right <= 1_000_000 and 0 <= start < end <= 1_000_000

fn Area.contains(self, other: Area) -> Bool {
  @left <= other.left and other.right <= @right and @start <= other.start and other.end <= @end
}

fn Area.holds(self, spot: Spot) -> Bool {
  @left <= spot.x and spot.right() <= @right and @start <= spot.y and spot.end() <= @end
}

fn Area.is_clear_of(self, spot: Spot) -> Bool {
  @right <= spot.x or spot.right() <= @left or @end <= spot.y or spot.end() <= @start
}

// Which way to turn a shape that fits both ways. Neither always packs tighter.
pub type Stance = lying | standing

// Whether a shape may make the sheet longer.
pub type Reach = anywhere | gaps_only

pub type Sheet {
  pub readonly area: Area,
  stance: Stance,
  gaps: List<Area>,
  pub readonly spots: List<Spot> = [],
  pub readonly length: Distance = 0,
}

pub fn Sheet.new(area: Area, stance: Stance) -> Sheet { Sheet { area, stance, gaps: [area] } }

// Adds a spot for each shape, in order. If one doesn't fit, adds none and returns false.
pub fn Sheet.place_all(edit self, shapes: [Shape], reach: Reach) -> Bool {
  // Most of a long queue doesn't fit, and this saves copying the sheet to find that out.
  if shapes.first() is some(first) and @best_spot(first, reach) is none { return false }

  var trial = copy self
  for shape in shapes {
    if not trial.place(shape, reach) { return false }
  }

  self = trial
  true
}

fn Sheet.place(edit self, shape: Shape, reach: Reach) -> Bool {
  spot = @best_spot(shape, reach) else return false
  @gaps = gaps_around(spot, @gaps)
  @spots.push(spot)
  @length = max(@length, spot.end())
  true
}

fn Sheet.best_spot(self, shape: Shape, reach: Reach) -> Spot? {
  var best: Spot? = none
  for gap in @gaps {
    for is_rotated in [false, true] {
      spot = Spot { shape, x: gap.left, y: gap.start, is_rotated }
      if not gap.holds(spot) or (is_rotated and shape.is_directional) { continue }
      if reach is :gaps_only and spot.end() > @length { continue }
      if best is some(rival) and cost(rival, @stance) <= cost(spot, @stance) { continue }
      best = spot
    }
  }

  best
}

fn cost(spot: Spot, stance: Stance) -> (Int, Int, Int) {
  match stance {
    :lying => (spot.end(), spot.y, spot.x)
    :standing => (spot.y, spot.across(), spot.x)
  }
}

// Returns the gaps that are left once `spot` is taken.
fn gaps_around(spot: Spot, gaps: [Area]) -> List<Area> {
  var left_over = List<Area>(), parts = List<Area>()
  for gap in gaps {
    if gap.is_clear_of(spot) { left_over.push(gap) } else { parts.append(parts_around(spot, gap)) }
  }

  // With the largest first, a part that's inside another always comes after it.
  parts.sort_by(part => -(part.right - part.left) * (part.end - part.start))
  for part in parts {
    if not left_over.any(gap => gap.contains(part)) { left_over.push(part) }
  }

  left_over
}

// Returns what's on each side of a spot, in a gap that it cuts into. The parts overlap at corners.
fn parts_around(spot: Spot, gap: Area) -> List<Area> {
  require not gap.is_clear_of(spot)

  var parts = List<Area>()
  if gap.left < spot.x { parts.push(Area { ..gap, right: spot.x }) }
  if spot.right() < gap.right { parts.push(Area { ..gap, left: spot.right() }) }
  if gap.start < spot.y { parts.push(Area { ..gap, end: spot.y }) }
  if spot.end() < gap.end { parts.push(Area { ..gap, start: spot.end() }) }
  parts
}
