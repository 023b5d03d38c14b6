import ./helpers { left_piece, one_cell, perfect_layout }

fn in_letters(picture: Picture) -> Text {
  var frame = Frame.new((picture.width, picture.height / 2))
  picture.draw(edit frame, :letters)
  frame.text()
}

test "zones, scars, holes and stretch are all drawn" {
  var layout = perfect_layout(8, 4)
  layout.paint(one_cell(1, 0), :zone(:b))
  layout.paint(one_cell(2, 1), :zone(:c))
  layout.paint(one_cell(3, 2), :scar)
  layout.paint(one_cell(4, 3), :hole)
  layout.paint(one_cell(6, 0), :stretch(45))
  expect in_letters(Picture.new(layout, Camera { scale: 1 }, 8, 2)).lines()
    == ["|:~.../.", "...x ..."]
}

test "the smallest scar shows at every zoom" {
  var layout = perfect_layout(40, 40)
  layout.paint(one_cell(each(0, 13, 39), 12), :scar)
  camera = Camera { scale: each(1, 2, 4, 32) }
  expect in_letters(Picture.new(layout, camera, 40, 20)).count("x") == 1
}

test "a piece shows its foot and its size" {
  var layout = perfect_layout(40, 40)
  layout.place(left_piece(:tongue, 20, 20))
  expect in_letters(Picture.new(layout, Camera {}, 20, 10)).contains("<<40<<")
}

test "in color, a character shows two pixels" {
  var layout = perfect_layout(1, 2), frame = Frame.new((1, 1))
  layout.paint(one_cell(0, 1), :scar)
  Picture.new(layout, Camera { scale: 1 }, 1, 1).draw(edit frame, :colors)
  style = Style { color: :numbered(Ink.grade_a.color), background: :numbered(Ink.scar.color) }
  expect frame.runs() == [[tui.Run { text: "▀", style }]]
}

test "the piece in hand is marked just where it breaks a rule" {
  var layout = perfect_layout(40, 40)
  layout.paint(one_cell(20, 20) + one_cell(30, 20), :scar)
  var picture = Picture.new(layout, Camera { scale: 1 }, 40, 20)
  picture.add_held(left_piece(:tongue, 20, 20), layout)
  expect in_letters(picture).count("!") == 1 and in_letters(picture).contains("#!#######+++.")
}
