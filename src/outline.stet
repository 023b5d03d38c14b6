// The polygons of a shoe file, and exact tests of their shape.

// In the largest size, no corner of a part is further than this from where the cursor holds it.
pub const max_radius_mm = 400

// How far outside its part a face's corner may be.
pub const max_overhang_mm = 1

// Anything larger is too far in every size, and could overflow the arithmetic below.
pub type Millimeters = Int
  where -max_radius_mm - max_overhang_mm <= it <= max_radius_mm + max_overhang_mm,
    "is over 400 mm from [0,0]"

// x grows to the right, and y grows downward.
pub type Corner = (Millimeters, Millimeters)

pub type Outline = List<Corner> where 3 <= it.size <= 100, "must have 3 to 100 corners"

data Side { from: Corner, to: Corner }

// Each side has the position of the corner that it starts from.
fn sides_of(outline: Outline) -> List<Side> {
  List.filled_by(outline.size, i => Side { from: outline[i], to: outline[(i + 1) % outline.size] })
}

pub fn squared_distance(a: Corner, b: Corner) -> Int { (a.0 - b.0).pow(2) + (a.1 - b.1).pow(2) }

// How far a point is from the side's line, times the side's length. The sign says on which hand.
fn Side.across(self, point: Corner) -> Int {
  (@to.0 - @from.0) * (point.1 - @from.1) - (@to.1 - @from.1) * (point.0 - @from.0)
}

// How far along the side a point is, times the side's length.
fn Side.along(self, point: Corner) -> Int {
  (@to.0 - @from.0) * (point.0 - @from.0) + (@to.1 - @from.1) * (point.1 - @from.1)
}

fn Side.is_within(self, mm: Int, point: Corner) -> Bool {
  squared_length = squared_distance(@from, @to)
  if @along(point) <= 0 { return squared_distance(@from, point) <= mm * mm }
  if @along(point) >= squared_length { return squared_distance(@to, point) <= mm * mm }
  @across(point).pow(2) <= mm * mm * squared_length
}

fn Side.has(self, point: Corner) -> Bool { @is_within(0, point) }

// Whether the other side has an end on each hand of this one's line.
fn Side.divides(self, other: Side) -> Bool { @across(other.from) * @across(other.to) < 0 }

// Two sides that cross or touch, apart from where one ends and the next begins. An outline that has
// none encloses some area.
pub fn meeting_sides(outline: Outline) -> (Int, Int)? {
  sides = sides_of(outline)
  for i, side in sides {
    for j, other in sides {
      is_own_corner = j == i or j == (i + 1) % sides.size
      if (side.has(other.from) and not is_own_corner)
          or (side.divides(other) and other.divides(side)) {
        return (min(i, j), max(i, j))
      }
    }
  }

  none
}

fn is_near_edge(outline: Outline, mm: Int, point: Corner) -> Bool {
  sides_of(outline).any(side => side.is_within(mm, point))
}

pub fn is_strictly_inside(outline: Outline, point: Corner) -> Bool {
  crossed_to_the_right = sides_of(outline).count(side => {
    (side.from.1 <= point.1 < side.to.1 and side.across(point) > 0)
      or (side.to.1 <= point.1 < side.from.1 and side.across(point) < 0)
  })

  crossed_to_the_right % 2 == 1 and not is_near_edge(outline, 0, point)
}

pub fn overhangs(outline: Outline, point: Corner) -> Bool {
  not (is_strictly_inside(outline, point) or is_near_edge(outline, max_overhang_mm, point))
}
