fn stripe(grade: Grade, first: Int, last: Int) -> FaceCells {
  FaceCells { grade, spans: [Span { y: 0, first, last }] }
}

test "the best grade applies where faces meet, whatever their order" {
  faces = [stripe(:a, 0, 0), stripe(:b, -1, 2)]
  footprint = Footprint.new(
    [Span { y: 0, first: -2, last: 2 }],
    if each(false, true) { faces.reversed() } else { copy faces[..] },
  )
  expect [-3, -2, -1, 0, 1, 2, 3].map(x => footprint.need_at(x, 0))
    == [none, :scarred, :b, :a, :b, :b, none]
}

test "a face adds no cell to the outline, however far it runs" {
  outline = [Span { y: 0, first: -2, last: -1 }, Span { y: 0, first: 1, last: 1 }]
  face = FaceCells { grade: :a, spans: grid.disc(grid.Point { x: 0, y: 0 }, 90) }
  footprint = Footprint.new(outline, [face])
  expect footprint.reach == 2 and footprint.need_at(1, 1) is none
  expect [-3, -2, -1, 0, 1, 2].map(x => footprint.need_at(x, 0)) == [none, :a, :a, none, :a, none]
}

test "it reaches as far as its furthest cell, in any direction" {
  (x, y) = each((81, 3), (-81, 3), (3, 81), (3, -81))
  spans = [Span { y, first: x, last: x }]
  footprint = Footprint.new(spans, [FaceCells { grade: :c, spans }])
  expect footprint.reach == 81 and footprint.need_at(x, y) == :c
}
