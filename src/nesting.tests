import ./derby { DerbyKind }
import ./helpers {
  bare_layout, derby_layout, derby_part, left_piece, one_cell, points, sandal_layout,
}
import ./hide { Paint }

// An unturned left tongue of size 40 covers 11 cells to the left of its middle, 10 to the right, 6
// above and 7 below.
test "a piece slides up to its neighbor, and doesn't jump over it" {
  var layout = derby_layout(140, 40)
  layout.place(left_piece(:tongue, 60, 20))
  expect slide(layout, left_piece(:tongue, 120, 20), :left) == left_piece(:tongue, 82, 20)
}

test "a piece slides up to the hide's edge" {
  (layout, tongue) = (derby_layout(60, 40), left_piece(:tongue, 30, 20))
  expect slide(layout, tongue, :left) == left_piece(:tongue, 11, 20)
  expect slide(layout, tongue, :right) == left_piece(:tongue, 49, 20)
  expect slide(layout, tongue, :up) == left_piece(:tongue, 30, 6)
  expect slide(layout, tongue, :down) == left_piece(:tongue, 30, 32)
}

test "a piece that's already against a pinhole stays there, though there's room beyond it" {
  var layout = derby_layout(90, 40)
  layout.paint(one_cell(41, 20), :hole)
  tongue = left_piece(:tongue, 30, 20)
  expect slide(layout, tongue, :right) == tongue
}

test "a hidden edge slides over a scar, and the face stops at it" {
  var layout = derby_layout(90, 60)
  layout.paint(one_cell(60, 30), :scar)
  expect slide(layout, left_piece(:toe_cap, 20, 30), :right) == left_piece(:toe_cap, 53, 30)
}

test "a piece that's on another slides just clear of it, if there's room" {
  var layout = derby_layout(140, 30)
  tongue = left_piece(:tongue, 60, 15)
  layout.place(tongue)
  expect slide(layout, tongue, :right) == left_piece(:tongue, 82, 15)
  expect slide(layout, tongue, :up) is none
}

test "a piece is turned only as far as it takes to find room" {
  var layout = derby_layout(60, 60)
  expect find_room(layout, left_piece(:tongue, 30, 30)) == left_piece(:tongue, 11, 6)
  layout.paint(layout.hide.whole_table(), :stretch(30))
  expect find_room(layout, left_piece(:toe_cap, 30, 30))?.turn == 310
}

test "if turning either way finds room, the place that's further left is chosen" {
  (left_axis, right_axis, turn): (u8, u8, Int) = each((60, 120, 340), (120, 60, 20))
  var layout = derby_layout(100, 50)
  layout.paint(layout.hide.whole_table(), :stretch(right_axis))
  layout.paint(grid.within(points([(0, 0), (49, 0), (49, 49), (0, 49)])), :stretch(left_axis))
  expect find_room(layout, left_piece(:toe_cap, 50, 25)) is some(found)
    and found.turn == turn
    and found.x < 25
}

test "the search finds what trying every place would" (flaws: [(u8, u8, Paint); 5]) {
  var layout = derby_layout(40, 36)
  layout.place(left_piece(:tongue, 11, 6))
  for (x, y, paint) in flaws {
    layout.paint(one_cell((Int(x) + 20) % 40, (Int(y) + 20) % 36), paint)
  }

  tongue = left_piece(:tongue, 0, 0, 15)
  places = List.filled_by(40 * 36, index => tongue.moved_to(index / 36, index % 36))
  expect leftmost_place(offcut(layout), tongue)
    == places.first_where(place => layout.refusal(place) is none)
}

test "there's no room for a toe cap without grade A" {
  var layout = derby_layout(60, 60)
  layout.paint(layout.hide.whole_table(), :zone(:b))
  expect find_room(layout, left_piece(:toe_cap, 30, 30)) is none
}

test "a scrap that's exactly a piece's shape has room for it, until it loses one cell" {
  part = derby_part(each(DerbyKind.all), :right, 37)
  target = Piece.new(part, each(5, 180, 250), 26, 26)
  var scrap = bare_layout(53, 53)
  shape = target.cells().flat_map(((cell, _)) => one_cell(cell.x, cell.y))
  for paint in [Paint.leather, :zone(:a), :stretch(target.stretch)] { scrap.paint(shape, paint) }

  in_hand = Piece.new(part, 0, 0, 0)
  expect find_room(scrap, in_hand) == target
  scrap.paint(shape[..1], :hole)
  expect find_room(scrap, in_hand) is none
}

test "a turn is tried if any leather stretches its way, even just a scarred patch" {
  var layout = sandal_layout()
  patch = grid.within(points([(100, 100), (199, 100), (199, 119), (100, 119)]))
  layout.paint(layout.hide.whole_table(), :hole)
  for paint in [Paint.leather, :scar, :stretch(30)] { layout.paint(patch, paint) }
  for paint in [Paint.leather, :stretch(90)] { layout.paint(one_cell(0, 0), paint) }

  // A strap is all hidden edge.
  strap = Part { shoe: layout.shoe, kind: 1, foot: :left, size: 40 }
  expect layout.hide.leathers().size == 2
  expect find_room(layout, Piece.new(strap, 90, 0, 0)) == Piece.new(strap, 175, 140, 105)
}
