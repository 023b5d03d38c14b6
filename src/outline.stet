// The polygons of a shoe file, and exact tests of their shape.
import ./grid { Point, Side, sides_of }

// In the largest size, no corner of a part is further than this from where the cursor holds it.
pub const max_radius_mm = 400

// How far outside its part a face's corner may be.
pub const max_overhang_mm = 1

// Anything larger is too far in every size, and could overflow the arithmetic below.
pub type Millimeters = Int
  where -max_radius_mm - max_overhang_mm <= it <= max_radius_mm + max_overhang_mm,
    "is over 400 mm from [0,0]"

// Its corners as the file gives them, each as [x, y].
pub type Outline = List<(Millimeters, Millimeters)>
  where 3 <= it.size <= 100, "must have 3 to 100 corners"

pub fn corners_of(outline: Outline) -> List<Point> { outline.map(((x, y)) => Point { x, y }) }

pub fn squared_distance(a: Point, b: Point) -> Int { (a.x - b.x).pow(2) + (a.y - b.y).pow(2) }

// How far a point is from the side's line, times the side's length. The sign says on which hand.
fn across(side: Side, point: Point) -> Int {
  (from, to) = (side.from, side.to)
  (to.x - from.x) * (point.y - from.y) - (to.y - from.y) * (point.x - from.x)
}

// How far along the side a point is, times the side's length.
fn along(side: Side, point: Point) -> Int {
  (from, to) = (side.from, side.to)
  (to.x - from.x) * (point.x - from.x) + (to.y - from.y) * (point.y - from.y)
}

fn is_within(side: Side, mm: Int, point: Point) -> Bool {
  (reached, squared_length) = (along(side, point), squared_distance(side.from, side.to))
  if reached <= 0 { return squared_distance(side.from, point) <= mm * mm }
  if reached >= squared_length { return squared_distance(side.to, point) <= mm * mm }
  across(side, point).pow(2) <= mm * mm * squared_length
}

// Few points are even on the side's line, and that's the quicker test.
fn is_on(side: Side, point: Point) -> Bool {
  across(side, point) == 0 and is_within(side, 0, point)
}

// Whether the other side has an end on each hand of this one's line.
fn divides(side: Side, other: Side) -> Bool {
  across(side, other.from) * across(side, other.to) < 0
}

// Two sides that cross or touch, apart from where one ends and the next begins. An outline that has
// none encloses some area.
pub fn meeting_sides(corners: [Point]) -> (Int, Int)? {
  sides = sides_of(corners)
  for i, side in sides {
    for j, other in sides {
      is_own_corner = j == i or j == (i + 1) % sides.size
      if (is_on(side, other.from) and not is_own_corner)
          or (divides(side, other) and divides(other, side)) {
        return (min(i, j), max(i, j))
      }
    }
  }

  none
}

pub fn is_strictly_inside(corners: [Point], point: Point) -> Bool {
  sides = sides_of(corners)
  crossed_to_the_right = sides.count(side => {
    (side.from.y <= point.y < side.to.y and across(side, point) > 0)
      or (side.to.y <= point.y < side.from.y and across(side, point) < 0)
  })

  crossed_to_the_right % 2 == 1 and not sides.any(side => is_on(side, point))
}

pub fn overhangs(corners: [Point], point: Point) -> Bool {
  not (is_strictly_inside(corners, point)
    or sides_of(corners).any(side => is_within(side, max_overhang_mm, point)))
}
