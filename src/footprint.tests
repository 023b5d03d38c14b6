fn stripe(grade: Grade, first: Int, last: Int) -> Layer {
  Layer { grade, spans: [Span { y: 0, first, last }] }
}

test "the best grade applies where layers meet, whatever their order" {
  layers = [stripe(:scarred, -2, 1), stripe(:a, 0, 0), stripe(:b, -1, 2)]
  footprint = Footprint.new(if each(false, true) { layers.reversed() } else { copy layers[..] })
  expect [-3, -2, -1, 0, 1, 2, 3].map(x => footprint.need_at(x, 0))
    == [none, :scarred, :b, :a, :b, :b, none]
}

test "it reaches as far as its furthest cell, in any direction" {
  (x, y) = each((81, 3), (-81, 3), (3, 81), (3, -81))
  footprint = Footprint.new([Layer { grade: :c, spans: [Span { y, first: x, last: x }] }])
  expect footprint.reach == 81 and footprint.need_at(x, y) == :c
}
