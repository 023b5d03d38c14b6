fn cell_after(paints: [Paint]) -> Leather? {
  var hide = Hide.new(2, 2)
  for paint in paints { hide.paint(hide.whole_table(), paint) }
  hide.at(1, 1)
}

test "newly traced leather is grade C, with no stretch marked" {
  expect cell_after([:leather]) == Leather { zone: :c, is_scarred: false, stretch: none }
}

test "only tracing makes leather" {
  expect cell_after([:zone(:a), :scar, :no_scar, :stretch(90)]) is none
}

test "tracing again keeps what was painted, and a hole loses it" {
  expect cell_after([:leather, :zone(:a), :stretch(45), :leather])
    == Leather { zone: :a, stretch: 45 }
  expect cell_after([:leather, :zone(:a), :hole, :leather]) == Leather {}
}

test "a zone doesn't cover up a scar" {
  expect cell_after([:leather, :scar, :zone(:a)])?.grade() == :scarred
  expect cell_after([:leather, :scar, :zone(:a), :no_scar])?.grade() == :a
}

test "paint changes just the cells of its span" (y: i8, first: i8, last: i8) {
  var hide = Hide.new(6, 4)
  hide.paint([Span { y, first, last }], :leather)
  for row in -1..5 {
    for x in -1..7 {
      is_on_table = 0 <= x < 6 and 0 <= row < 4
      expect (hide.at(x, row) is not none) == (is_on_table and row == y and first <= x <= last)
    }
  }
}

test "a hide knows whether paint would change it" (strokes: List<(i8, i8, i8, Paint)>) {
  var hide = Hide.new(6, 4)
  for (y, first, last, paint) in strokes {
    (before, spans) = (copy hide, [Span { y: y % 6, first: first % 8, last: last % 8 }])
    hide.paint(spans, paint)
    expect before.is_changed_by(spans, paint) == (hide != before)
  }
}

test "painting a copy leaves the original alone, though they share their rows" {
  bare = Hide.new(3, 3)
  var traced = copy bare
  traced.paint([Span { y: 1, first: 0, last: 1 }, Span { y: 1, first: 1, last: 2 }], :leather)
  expect bare.area() == 0 and traced.area() == 3 * 25
}

test "the area counts scars but not holes" {
  var hide = Hide.new(4, 2)
  hide.paint(hide.whole_table(), :leather)
  hide.paint([Span { y: 0, first: 0, last: 1 }], :scar)
  hide.paint([Span { y: 1, first: 0, last: 0 }], :hole)
  expect hide.area() == 7 * 25
}
