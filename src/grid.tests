fn has_cell(spans: [Span], x: Int, y: Int) -> Bool {
  spans.any(span => span.y == y and span.first <= x <= span.last)
}

fn picture(spans: [Span], width: Size, height: Size) -> Text {
  List
    .filled_by(height, y => {
      List.filled_by(width, x => if has_cell(spans, x, y) { "#" } else { "." }).join("")
    })
    .join(" ")
}

test "a notch in a polygon stays empty" {
  corners = points([(5, 5), (15, 5), (15, 25), (35, 25), (35, 5), (45, 5), (45, 35), (5, 35)])
  expect picture(polygon(corners, 10), 6, 5) == "##.##. ##.##. #####. #####. ......"
  expect area(corners) == 800 and area(corners.reversed()) == 800
}

test "a sliver touches cells even though it misses their middles" {
  expect picture(polygon(points([(1, 1), (39, 1), (39, 2)]), 10), 5, 2) == "####. ....."
}

test "no corners give nothing, one gives a cell, and two give a line" {
  expect polygon([], 10).is_empty()
  expect picture(polygon(points([(15, 5)]), 10), 3, 2) == ".#. ..."
  expect picture(polygon(points([(5, 5), (45, 15)]), 10), 5, 2) == "###.. ..###"
}

test "a disc is round" {
  expect picture(disc(Point { x: 1, y: 0 }, 0), 3, 2) == ".#. ..."
  expect picture(disc(Point { x: 2, y: 2 }, 2), 5, 5) == ".###. ##### ##### ##### .###."
}

type Near = Int where -60 <= it <= 60

test "every point of a triangle is in one of its cells" (
  a: (Near, Near),
  b: (Near, Near),
  c: (Near, Near),
) {
  spans = polygon(points([(a.0, a.1), (b.0, b.1), (c.0, c.1)]), 10)
  for i in 0..=12 {
    for j in 0..=12 - i {
      x = a.0 * i + b.0 * j + c.0 * (12 - i - j)
      y = a.1 * i + b.1 * j + c.1 * (12 - i - j)
      expect has_cell(spans, x.floor_div(120), y.floor_div(120))
    }
  }
}
