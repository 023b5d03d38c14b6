import math
import ./helpers { points }

fn has_cell(spans: [Span], x: Int, y: Int) -> Bool {
  spans.any(span => span.y == y and span.first <= x <= span.last)
}

fn picture(spans: [Span], width: Size, height: Size) -> Text {
  List
    .filled_by(height, y => {
      List.filled_by(width, x => if has_cell(spans, x, y) { "#" } else { "." }).join("")
    })
    .join(" ")
}

test "a notch in a polygon stays empty" {
  corners = points([(5, 5), (15, 5), (15, 25), (35, 25), (35, 5), (45, 5), (45, 35), (5, 35)])
  expect picture(polygon(corners, 10), 6, 5) == "##.##. ##.##. #####. #####. ......"
  expect area(corners) == 800 and area(corners.reversed()) == 800
}

test "a sliver touches cells even though it misses their middles" {
  expect picture(polygon(points([(1, 1), (39, 1), (39, 2)]), 10), 5, 2) == "####. ....."
}

test "no corners give nothing, one gives a cell, and two give a line" {
  expect polygon([], 10).is_empty()
  expect picture(polygon(points([(15, 5)]), 10), 3, 2) == ".#. ..."
  expect picture(polygon(points([(5, 5), (45, 15)]), 10), 5, 2) == "###.. ..###"
}

test "a disc is round" {
  expect picture(disc(Point { x: 1, y: 0 }, 0), 3, 2) == ".#. ..."
  expect picture(disc(Point { x: 2, y: 2 }, 2), 5, 5) == ".###. ##### ##### ##### .###."
}

type Near = Int where -60 <= it <= 60

test "every point of a triangle is in one of its cells" (
  a: (Near, Near),
  b: (Near, Near),
  c: (Near, Near),
) {
  spans = polygon(points([(a.0, a.1), (b.0, b.1), (c.0, c.1)]), 10)
  for i in 0..=12 {
    for j in 0..=12 - i {
      x = a.0 * i + b.0 * j + c.0 * (12 - i - j)
      y = a.1 * i + b.1 * j + c.1 * (12 - i - j)
      expect has_cell(spans, x.floor_div(120), y.floor_div(120))
    }
  }
}

// How many times a loop goes around a cell that it doesn't pass through, in either direction.
fn laps_around(cell: Point, pins: [Point]) -> F64 {
  angle = sides_of(pins).sum(side => {
    (from, to) = (side.from, side.to)
    (ax, ay, bx, by) = (from.x - cell.x, from.y - cell.y, to.x - cell.x, to.y - cell.y)
    F64(ax * by - ay * bx).atan2(F64(ax * bx + ay * by))
  })

  (angle / math.tau).abs().round()
}

test "any outline fills just its own trail and all that it goes around" (corners: List<(u8, u8)>) {
  pins = corners.first_items(12).map(((x, y)) => Point { x: x % 16, y: y % 16 })
  (filled, trail) = (within(pins), around(pins))
  for y in -1..=16 {
    for x in -1..=16 {
      expect has_cell(filled, x, y)
        == (has_cell(trail, x, y) or laps_around(Point { x, y }, pins) > 0.0)
    }
  }
}

test "spans that overlap or touch are joined, and those with a gap aren't" {
  spans = [(1, 0, 1), (0, 6, 6), (0, 0, 3), (0, 1, 2), (0, 4, 4)].map(((y, first, last)) => Span {
    y,
    first,
    last,
  })

  expect joined(spans).map(span => (span.y, span.first, span.last))
    == [(0, 0, 4), (0, 6, 6), (1, 0, 1)]
}

test "joining spans gains and loses no cell" (drawn: List<(u8, u8, u8)>) {
  spans = drawn.map(((x, y, more)) => Span { y: y % 2, first: x % 4, last: x % 4 + more % 3 })
  expect picture(joined(spans), 7, 3) == picture(spans, 7, 3)
}
