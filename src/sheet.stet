// Packs rectangles onto the next stretch of a roll. x runs across the roll from its left edge, and
// y runs along it from where the stretch begins.
//
// A Sheet keeps every largest empty rectangle, and puts each shape in the near left corner of one
// of them, a method that's known as MaxRects.
import ./vinyl { Distance, Extent }

// Unless it's rotated, a shape's width lies across the roll.
pub data Shape { width: Extent, length: Extent, is_directional: Bool = false }

// Returns its sizes across and along for each way that it may lie, with the shorter way first.
pub fn Shape.ways_to_lie(self) -> [(Int, Int); 2] {
  (width, length) = (Int(@width), Int(@length))
  if @is_directional { return [(width, length); 2] }
  (long, short) = (max(width, length), min(width, length))
  [(long, short), (short, long)]
}

pub data Spot { shape: Shape, x: Distance, y: Distance, is_rotated: Bool }

pub fn Spot.across(self) -> Extent {
  if @is_rotated { @shape.length } else { @shape.width }
}

pub fn Spot.along(self) -> Extent {
  if @is_rotated { @shape.width } else { @shape.length }
}

pub fn Spot.right(self) -> Int { @x + @across() }
pub fn Spot.end(self) -> Int { @y + @along() }

// The part of a roll that may be cut.
pub data Area { left: Int, right: Int, start: Int, end: Int }
  where 0 <= left < right <= 1_000_000 and 0 <= start < end <= 1_000_000

fn Area.contains(self, other: Area) -> Bool {
  @left <= other.left and other.right <= @right and @start <= other.start and other.end <= @end
}

fn Area.holds(self, spot: Spot) -> Bool {
  @left <= spot.x and spot.right() <= @right and @start <= spot.y and spot.end() <= @end
}

fn Area.is_clear_of(self, spot: Spot) -> Bool {
  @right <= spot.x or spot.right() <= @left or @end <= spot.y or spot.end() <= @start
}

// The claims' own words for the rules, which share no code with the packer.
pub spec fn far_x(spot: Spot) -> Int {
  spot.x + if spot.is_rotated { spot.shape.length } else { spot.shape.width }
}

pub spec fn far_y(spot: Spot) -> Int {
  spot.y + if spot.is_rotated { spot.shape.width } else { spot.shape.length }
}

pub spec fn overlap(a: Spot, b: Spot) -> Bool {
  max(a.x, b.x) < min(far_x(a), far_x(b)) and max(a.y, b.y) < min(far_y(a), far_y(b))
}

// Whether a spot is inside an area, and is turned in a way that its shape allows.
pub spec fn is_allowed(spot: Spot, area: Area) -> Bool {
  area.left <= spot.x
    and far_x(spot) <= area.right
    and area.start <= spot.y
    and far_y(spot) <= area.end
    and not (spot.shape.is_directional and spot.is_rotated)
}

// Which way to turn a shape that fits both ways. Neither always packs tighter.
pub type Stance = lying | standing

// Whether a shape may make the sheet longer.
pub type Reach = anywhere | gaps_only

// How many more times a packing may look at a gap. Some shapes leave far more gaps than there are
// pieces, and lots can be tried and given up, so a limit on pieces doesn't limit the time.
pub data Effort { looks_left: Size = 100_000_000 }

pub fn Effort.is_spent(self) -> Bool { @looks_left == 0 }

pub fn Effort.spend(edit self, looks: Size) { @looks_left = max(@looks_left - looks, 0) }

fn Effort.look_at(edit self, gaps: [Area]) { @spend(gaps.size) }

pub type Sheet {
  pub readonly area: Area,
  stance: Stance,
  gaps: List<Area>,
  pub readonly spots: List<Spot> = [],
  pub readonly length: Distance = 0,
}
  // No two spots overlap, and none leaves the area.
  claim every i in 0..@spots.size {
    every j in 0..i { not overlap(@spots[i], @spots[j]) }
  }
  claim every spot in @spots { @area.left <= spot.x and far_x(spot) <= @area.right }
  claim every spot in @spots { far_y(spot) <= @length }
  claim @length <= @area.end
  // The sheet ends exactly where its last spot does.
  claim @length == 0 or any spot in @spots { far_y(spot) == @length }
  // A directional shape is never rotated.
  claim every spot in @spots { not (spot.shape.is_directional and spot.is_rotated) }
  // A gap really is empty.
  claim every gap in @gaps { @area.contains(gap) }
  claim every gap in @gaps {
    every spot in @spots { gap.is_clear_of(spot) }
  }
  // No room is forgotten.
  claim every spot: Spot { not is_open(spot, @area, @spots) or is_in_a_gap(spot, @gaps) }

spec fn is_in_a_gap(spot: Spot, gaps: [Area]) -> Bool {
  any gap in gaps { gap.holds(spot) }
}

pub spec fn is_open(spot: Spot, area: Area, taken: [Spot]) -> Bool {
  is_allowed(spot, area) and every other in taken { not overlap(spot, other) }
}

// Whether a shape could go anywhere at all, turned either way, without passing `end`.
pub spec fn Sheet.has_room(self, shape: Shape, end: Int) -> Bool {
  any spot: Spot {
    spot.shape == shape and far_y(spot) <= end and is_open(spot, @area, @spots)
  }
}

pub spec fn Sheet.limit(self, reach: Reach) -> Int {
  if reach is :gaps_only { @length } else { @area.end }
}

pub fn Sheet.new(area: Area, stance: Stance) -> Sheet { Sheet { area, stance, gaps: [area] } }

// Whether it still has all of an earlier sheet's spots, just where they were.
pub spec fn Sheet.extends(self, earlier: Sheet) -> Bool {
  earlier.spots.size <= @spots.size and every i, spot in earlier.spots { @spots[i] == spot }
}

// Adds a spot for each shape, in order. Adds none and returns false if one doesn't fit, or if there
// are several and the effort runs out.
pub fn Sheet.place_all(edit self, shapes: [Shape], reach: Reach, edit effort: Effort) -> Bool {
  claim @area == old @area and @extends(old self)
  claim if not result { identical(self, old self) }
  claim if result {
    @spots.map(spot => spot.shape) == (old @spots).map(spot => spot.shape) + shapes
  }

  claim if reach is :gaps_only { @length == old @length }

  // A single shape is turned away only if there's no room for it.
  claim if shapes is [shape] and not result { not @has_room(shape, @limit(reach)) }

  // These two save copying the sheet, since most lots have one shape and most of a long queue
  // doesn't fit.
  if shapes is [only] { return @place(only, reach, edit effort) }
  for shape in shapes {
    effort.look_at(@gaps)
    if effort.is_spent() or @best_spot(shape, reach) is none { return false }
  }

  var trial = copy self
  for shape in shapes {
    if effort.is_spent() or not trial.place(shape, reach, edit effort) { return false }
  }

  self = trial
  true
}

fn Sheet.place(edit self, shape: Shape, reach: Reach, edit effort: Effort) -> Bool {
  effort.look_at(@gaps)
  spot = @best_spot(shape, reach) else return false
  @gaps = gaps_around(spot, @gaps, edit effort)
  @spots.push(spot)
  @length = max(@length, spot.end())
  true
}

fn Sheet.best_spot(self, shape: Shape, reach: Reach) -> Spot? {
  claim if result is some(spot) { @is_offered(spot, shape, reach) }
  claim if result is none { not @has_room(shape, @limit(reach)) }

  var best: Spot? = none
  for at, gap in @gaps {
    invariant best is not none or every spot: Spot {
      not (spot.shape == shape
        and far_y(spot) <= @limit(reach)
        and is_allowed(spot, @area)
        and is_in_a_gap(spot, @gaps[..at]))
    }

    for is_rotated in [false, true] {
      spot = Spot { shape, x: gap.left, y: gap.start, is_rotated }
      if not gap.holds(spot) or (is_rotated and shape.is_directional) { continue }
      if reach is :gaps_only and spot.end() > @length { continue }
      if best is some(rival) and cost(rival, @stance) <= cost(spot, @stance) { continue }
      best = spot
    }
  }

  best
}

spec fn Sheet.is_offered(self, spot: Spot, shape: Shape, reach: Reach) -> Bool {
  spot.shape == shape
    and not (shape.is_directional and spot.is_rotated)
    and (reach is :anywhere or spot.end() <= @length)
    and any gap in @gaps { gap.holds(spot) }
}

fn cost(spot: Spot, stance: Stance) -> (Int, Int, Int) {
  match stance {
    :lying => (spot.end(), spot.y, spot.x)
    :standing => (spot.y, spot.across(), spot.x)
  }
}

// Returns the gaps that are left once `spot` is taken.
fn gaps_around(spot: Spot, gaps: [Area], edit effort: Effort) -> List<Area> {
  claim every part in result { is_still_free(part, spot, gaps) }
  claim every other: Spot {
    if is_in_a_gap(other, gaps) and not overlap(other, spot) { is_in_a_gap(other, result) }
  }

  var left_over = List<Area>(), parts = List<Area>()
  for at, gap in gaps {
    invariant every other: Spot {
      if is_in_a_gap(other, gaps[..at]) and not overlap(other, spot) {
        is_in_a_gap(other, left_over) or is_in_a_gap(other, parts)
      }
    }

    invariant every part in parts { is_still_free(part, spot, gaps) }

    if gap.is_clear_of(spot) { left_over.push(gap) } else { parts.append(parts_around(spot, gap)) }
  }

  // With the largest first, a part that's inside another always comes after it.
  parts.sort_by(part => -(part.right - part.left) * (part.end - part.start))
  for at, part in parts {
    invariant every other: Spot {
      if is_in_a_gap(other, gaps) and not overlap(other, spot) {
        is_in_a_gap(other, left_over) or any i in at..parts.size { parts[i].holds(other) }
      }
    }

    effort.look_at(left_over)
    if not left_over.any(gap => gap.contains(part)) { left_over.push(part) }
  }

  left_over
}

spec fn is_still_free(part: Area, spot: Spot, gaps: [Area]) -> Bool {
  part.is_clear_of(spot) and any gap in gaps { gap.contains(part) }
}

// Returns what's on each side of a spot, in a gap that it cuts into. The parts overlap at corners.
fn parts_around(spot: Spot, gap: Area) -> List<Area> {
  require not gap.is_clear_of(spot)
  claim every part in result { part.is_clear_of(spot) and gap.contains(part) }
  claim every other: Spot {
    if gap.holds(other) and not overlap(other, spot) { is_in_a_gap(other, result) }
  }

  var parts = List<Area>()
  if gap.left < spot.x { parts.push(Area { ..gap, right: spot.x }) }
  if spot.right() < gap.right { parts.push(Area { ..gap, left: spot.right() }) }
  if gap.start < spot.y { parts.push(Area { ..gap, end: spot.y }) }
  if spot.end() < gap.end { parts.push(Area { ..gap, start: spot.end() }) }
  parts
}
