// The cutting table is a grid of square cells. This module finds the cells that a shape touches.

pub const cell_mm = 5
pub const cells_per_cm = 10 / cell_mm

// x grows to the right, and y grows downward.
pub data Point { x: Int, y: Int }

pub data Side { from: Point, to: Point }

// A polygon's sides. Each has the position of the corner that it starts from.
pub fn sides_of(corners: [Point]) -> List<Side> {
  List.filled_by(corners.size, i => Side { from: corners[i], to: corners[(i + 1) % corners.size] })
}

pub table Direction | dx: Int | dy: Int {
  left              | -1      | 0
  right             | 1       | 0
  up                | 0       | -1
  down              | 0       | 1
}

// Cells that are side by side in one row, including both ends. The spans of a shape may overlap.
pub data Span { y: Int, first: Int, last: Int }

pub fn Span.moved_by(self, dx: Int, dy: Int) -> Span {
  Span { y: @y + dy, first: @first + dx, last: @last + dx }
}

pub spec fn includes(spans: [Span], x: Int, y: Int) -> Bool {
  any span in spans { span.y == y and span.first <= x <= span.last }
}

// The same cells, with the spans that overlap or touch joined into one.
pub fn joined(spans: [Span]) -> List<Span> {
  claim every y: Int {
    every x: Int { includes(result, x, y) == includes(spans, x, y) }
  }

  in_order = spans.sorted_by(span => (span.y, span.first))
  var wholes = List<Span>()
  for done, span in in_order {
    invariant every y: Int {
      every x: Int { includes(wholes, x, y) == includes(in_order[..done], x, y) }
    }

    if edit wholes.last() is some(whole)
        and whole.y == span.y
        and whole.first <= span.first <= whole.last + 1 {
      whole.last = max(whole.last, span.last)
    } else {
      wholes.push(span)
    }
  }

  wholes
}

// Where a side that isn't level is at this height. It's rounded down.
fn crossing(side: Side, y: Int) -> Int {
  (a, b) = (side.from, side.to)
  a.x + ((b.x - a.x) * (y - a.y)).floor_div(b.y - a.y)
}

fn span_between(y: Int, a: Int, b: Int, scale: Int) -> Span {
  Span { y, first: min(a, b).floor_div(scale), last: max(a, b).floor_div(scale) }
}

// The cells that a straight line passes through. A cell is `scale` of the points' units wide.
fn line(side: Side, scale: Int) -> List<Span> {
  (a, b) = (side.from, side.to)
  if a.y == b.y { return [span_between(a.y.floor_div(scale), a.x, b.x, scale)] }

  (top, bottom) = (min(a.y, b.y), max(a.y, b.y))
  var spans = List<Span>()
  for y in top.floor_div(scale)..=bottom.floor_div(scale) {
    enters = crossing(side, max(top, y * scale))
    leaves = crossing(side, min(bottom, (y + 1) * scale))
    spans.push(span_between(y, enters, leaves, scale))
  }

  spans
}

// Every cell that any part of a polygon touches, however slightly. Its sides may cross, and what
// they go around twice is still inside.
pub fn polygon(corners: [Point], scale: Int) -> List<Span> {
  heights = corners.map(corner => corner.y.floor_div(scale))
  (some(top), some(bottom)) = (heights.min(), heights.max()) else return []
  sides = sides_of(corners)
  var spans = sides.flat_map(side => line(side, scale))

  // A cell that no side passes through is wholly inside or outside, so its middle decides.
  for y in top..=bottom {
    middle = y * scale + scale / 2
    crossed = sides.filter(side => (side.from.y <= middle) != (side.to.y <= middle))
    crossings =
      crossed.map(side => (crossing(side, middle), (side.to.y - side.from.y).sign())).sorted()

    // How many times the sides go around what's between one crossing and the next.
    var laps = 0, previous = 0
    for (x, direction) in crossings {
      if laps != 0 { spans.push(span_between(y, previous, x, scale)) }
      (laps, previous) = (laps + direction, x)
    }
  }

  spans
}

// In half cells.
fn middle_of(cell: Point) -> Point { Point { x: 2 * cell.x + 1, y: 2 * cell.y + 1 } }

// The cells on and inside a loop through these cells.
pub fn within(cells: [Point]) -> List<Span> { polygon(cells.map(middle_of), 2) }

// The cells on a loop through these cells.
pub fn around(cells: [Point]) -> List<Span> {
  sides_of(cells.map(middle_of)).flat_map(side => line(side, 2))
}

// The area of a polygon whose sides don't cross, in its own units and rounded down.
pub fn area(corners: [Point]) -> Int {
  sides_of(corners).sum(side => side.from.x * side.to.y - side.to.x * side.from.y).abs() / 2
}

// A round patch of cells. With a radius of 0 it's the one cell.
pub fn disc(center: Point, radius: Size) -> List<Span> {
  List.filled_by(2 * radius + 1, row => {
    dy = row - radius
    reach = (radius * (radius + 1) - dy * dy).isqrt()
    Span { y: center.y + dy, first: center.x - reach, last: center.x + reach }
  })
}
