import ./helpers { points }

// A U, whose notch is from x = -10 to 10 and open at the top.
const notched = corners_of([
  (-30, -20),
  (-10, -20),
  (-10, 10),
  (10, 10),
  (10, -20),
  (30, -20),
  (30, 20),
  (-30, 20),
])

test "an outline may go either way around, bend inward and have a corner in a straight side" {
  expect meeting_sides(notched) is none and meeting_sides(notched.reversed()) is none
  expect meeting_sides(points([(0, 0), (5, 0), (10, 0), (0, 10)])) is none
}

test "an outline may not cross itself, touch itself, double back or repeat a corner" {
  expect meeting_sides(points([(0, 0), (10, 0), (0, 10), (10, 10)])) == (1, 3)
  expect meeting_sides(points([(0, 0), (10, 0), (10, 10), (5, 0), (0, 10)])) == (0, 3)
  expect meeting_sides(points([(0, 0), (10, 0), (5, 0), (0, 10)])) == (0, 2)
  expect meeting_sides(points([(0, 0), (10, 0), (0, 10), (0, 0)])) == (0, 3)
  expect meeting_sides(points([(0, 0), (5, 5), (10, 10)])) is not none
  expect meeting_sides(points([(1, 1), (1, 1), (1, 1)])) is not none
}

test "neither an edge nor a notch is strictly inside" {
  expect is_strictly_inside(notched, each(points([(0, 11), (-20, 10), (20, 10), (29, -19)])))
  expect not is_strictly_inside(notched, each(points([
    (0, 0),
    (0, 10),
    (-30, 0),
    (30, 20),
    (-40, 10),
    (0, -20),
  ])))
}

test "an overhang is measured in a straight line to the nearest side" {
  expect not overhangs(notched, each(points([(31, 20), (30, 21), (0, 9), (20, 0)])))
  expect overhangs(notched, each(points([(32, 0), (31, 21), (0, 8)])))

  // These are 1 mm and 1.2 mm beyond the slanting side.
  triangle = points([(0, 0), (40, 0), (0, 30)])
  expect not overhangs(triangle, Point { x: 19, y: 17 })
  expect overhangs(triangle, Point { x: 22, y: 15 })
}

// With corners from 0 to 3, sides only meet at a fraction of their length whose denominator is at
// most 18, so walking along them in steps of each such fraction finds every meeting.
fn visits_twice(outline: Outline) -> Bool {
  var visited = Set<(Int, Int)>()
  common = 12_252_240  // 1 to 18 all divide this.
  for index, from in outline {
    to = outline[(index + 1) % outline.size]
    for steps in 1..=18 {
      for step in 0..steps {
        if step.gcd(steps) != 1 { continue }
        gone = common / steps * step
        spot = (from.0 * (common - gone) + to.0 * gone, from.1 * (common - gone) + to.1 * gone)
        if not visited.add(spot) { return true }
      }
    }
  }

  false
}

test "sides meet just when a walk around the outline passes somewhere twice" (
  corners: [(u8, u8); 6],
) {
  spread =
    List.filled_by(6, i => ((Int(corners[i].0) + i) % 4, (Int(corners[i].1) + i * i / 3) % 4))
  for count in 3..=6 {
    outline: Outline = spread[..count].map(((x, y)) => (Millimeters(x), Millimeters(y)))
    expect (meeting_sides(corners_of(outline)) is not none) == visits_twice(outline)
    if meeting_sides(corners_of(outline)) is none {
      expect grid.area(spread[..count].map(((x, y)) => Point { x: 2 * x, y })) > 0
    }
  }
}
