import ./design { Pattern }
import ./helpers {
  derby_layout, grade_a_hide, layout_for, left_piece, one_cell, plain_pattern, sandal, shoe_of,
}
import ./keyboard { User }
import ./shoe { Foot, Part }

fn frame_of(picture: Picture, look: Look) -> Frame {
  var frame = Frame.new((picture.width, picture.height / 2))
  picture.draw(edit frame, look)
  frame
}

fn in_letters(picture: Picture) -> Text { frame_of(picture, :letters).text() }

test "zones, scars, holes and stretch are all drawn" {
  var layout = derby_layout(8, 4)
  layout.paint(one_cell(1, 0), :zone(:b))
  layout.paint(one_cell(2, 1), :zone(:c))
  layout.paint(one_cell(3, 2), :scar)
  layout.paint(one_cell(4, 3), :hole)
  layout.paint(one_cell(6, 0), :stretch(45))
  expect in_letters(Picture.new(layout, Camera { scale: 1 }, 8, 2)).lines()
    == ["|:~.../.", "...x ..."]
}

test "the smallest scar shows at every zoom" {
  var layout = derby_layout(40, 40)
  layout.paint(one_cell(each(0, 13, 39), 12), :scar)
  camera = Camera { scale: each(1, 2, 4, 32) }
  expect in_letters(Picture.new(layout, camera, 40, 20)).count("x") == 1
}

test "a piece shows its foot and its size" {
  var layout = derby_layout(40, 40)
  layout.place(left_piece(:tongue, 20, 20))
  expect in_letters(Picture.new(layout, Camera {}, 20, 10)).contains("<<40<<")
}

test "in color, a character shows two pixels" {
  var layout = derby_layout(1, 2), frame = Frame.new((1, 1))
  layout.paint(one_cell(0, 1), :scar)
  Picture.new(layout, Camera { scale: 1 }, 1, 1).draw(edit frame, :colors)
  style = Style { color: :numbered(Ink.grade_a.color), background: :numbered(Ink.scar.color) }
  expect frame.runs() == [[tui.Run { text: "▀", style }]]
}

test "the piece in hand is marked just where it breaks a rule" {
  var layout = derby_layout(40, 40)
  layout.paint(one_cell(20, 20) + one_cell(30, 20), :scar)
  var picture = Picture.new(layout, Camera { scale: 1 }, 40, 20)
  picture.add_held(left_piece(:tongue, 20, 20), layout)
  expect in_letters(picture).count("!") == 1 and in_letters(picture).contains("#!#######+++.")
}

data Try { kind: u8, foot: Foot, turn: piece.Turn, x: u8, y: u8 }

// Thin, tiny, broad and hollow pieces, wherever they fit on leather that has a hole and a scar.
fn odd_pieces(tries: [Try]) -> Layout {
  parts = [
    plain_pattern("piping", [(-90, -2), (90, -2), (90, 2), (-90, 2)]),
    plain_pattern("speck", [(-1, -1), (1, 0), (0, 1)]),
    plain_pattern("tab", [(-30, -20), (30, -20), (30, 20), (-30, 20)]),
    plain_pattern("U", [
      (-5, -40),
      (70, -40),
      (70, -35),
      (5, -35),
      (5, 35),
      (70, 35),
      (70, 40),
      (-5, 40),
    ]),
  ]

  odd_shoe = shoe_of(parts.map(part => Pattern { ..part, tolerance: 90 }))
  var layout = Layout.new(grade_a_hide(70, 70), odd_shoe)
  layout.paint(one_cell(9, 60), :hole)
  layout.paint(one_cell(35, 35), :scar)
  for drawn in tries {
    part = Part { shoe: odd_shoe, kind: drawn.kind % 4, foot: drawn.foot, size: 40 }
    layout.place(Piece.new(part, drawn.turn, 10 + drawn.x % 50, 10 + drawn.y % 50)) catch _ {
      continue
    }
  }

  layout
}

// Which of the pieces have a cell in each pixel.
fn pieces_by_pixel(layout: Layout, camera: Camera) -> Map<Point, Set<Int>> {
  var found = Map<Point, Set<Int>>()
  for index, piece in layout.pieces {
    for (cell, _) in piece.cells() { found.get_or_insert(camera.pixel_of(cell), Set()).add(index) }
  }

  found
}

// Each character's text and style, row by row.
fn characters(frame: Frame) -> List<List<tui.Run>> {
  frame.runs().map(runs => {
    runs.flat_map(run => run.text.chars.map(letter => tui.Run {
      text: "{letter}",
      style: run.style,
    }))
  })
}

const piece_inks = [Ink.left_piece, :right_piece, :left_rim, :right_rim]

test "a spot shows a piece just if it holds any cell of one, unless it holds the hole" (
  tries: [Try; 12],
  left: u8,
  top: u8,
) {
  (layout, scale) = (odd_pieces(tries), each(1, 2, 4, 8, 16, 32))

  // Pieces may run off any side of the view.
  camera = Camera { scale, left: left % 32 / scale - 1, top: top % 32 / scale - 1 }
  picture = Picture.new(layout, camera, 30, 15)
  letters = characters(frame_of(picture, :letters))
  colors = characters(frame_of(picture, :colors))
  (taken, hole) = (pieces_by_pixel(layout, camera), camera.pixel_of(Point { x: 9, y: 60 }))
  for row in 0..15 {
    for x in 0..30 {
      (upper, lower) = (Point { x, y: 2 * row }, Point { x, y: 2 * row + 1 })
      letter = letters[row].get(x)?.text else " "
      expect "<>o40".contains(letter)
        == ((taken.has(upper) or taken.has(lower)) and hole != upper and hole != lower)

      drawn = colors[row][x]
      upper_color = if drawn.text == "▀" { drawn.style.color } else { drawn.style.background }
      for (pixel, color) in [(upper, upper_color), (lower, drawn.style.background)] {
        expect piece_inks.any(ink => color == :numbered(ink.color))
          == (taken.has(pixel) and hole != pixel)
      }
    }
  }
}

test "a rim lies between any two pieces, across and down, however they touch" (tries: [Try; 24]) {
  (layout, camera) = (odd_pieces(tries), Camera { scale: each(1, 2, 4, 8) })
  (picture, taken) = (Picture.new(layout, camera, 70, 35), pieces_by_pixel(layout, camera))
  for pixel, pieces in taken {
    if picture.ink_at(pixel.x, pixel.y) is not some(:left_piece | :right_piece) { continue }

    // With no rim here, every piece in this pixel goes on into the next.
    for next in [Point { ..pixel, x: pixel.x + 1 }, Point { ..pixel, y: pixel.y + 1 }] {
      expect taken.get(next) is some(there) and there.has_all(pieces)
    }
  }
}

test "the view follows the cursor to the table's corners" {
  var user = User.new(derby_layout(200, 200))
  expect user.press("+" + "sd".repeat(13)).contains("@") and user.app.cursor.x == 199
  expect user.press("---wawawawa+++").starts_with(" Placing") and user.app.cursor.y == 0
  expect user.press("").lines()[1].starts_with("@")
}

// The rows of the user's picture that have the cursor or any piece in them, with a piece as o and
// anything else as a space.
fn pieces_drawn(edit user: User) -> List<Text> {
  frame = user.frame_after("")

  // The title bar is above the picture, and the status and the hint are below it. The side panel
  // begins with "Shoe", and the picture never has an S.
  lines = characters(frame)[1..frame.rows - 2]
  width = lines[0].find_where(drawn => drawn.text == "S") else panic("there's no side panel")
  var rows = List<Text>()
  for line in lines {
    row = line.first_items(width).map(mark_for).join("")
    if not row.is_blank() { rows.push(row.trim()) }
  }

  rows
}

fn mark_for(drawn: tui.Run) -> Text {
  colors = [drawn.style.color, drawn.style.background]
  if drawn.text == "@" or colors.has(:numbered(Ink.cursor.color)) { return "@" }

  is_piece = piece_inks.any(ink => drawn.text == ink.letter or colors.has(:numbered(ink.color)))
  if is_piece { "o" } else { " " }
}

test "thin strips show at the opening zoom, and further out" {
  piping = plain_pattern("piping", [(-150, -2), (150, -2), (150, 2), (-150, 2)])
  var user = User.new(layout_for(shoe_of([piping])))
  _ = user.press("{each("", "v")}\rw\rw\rh")
  (half, strip) = ("o".repeat(15), "o".repeat(31))
  expect pieces_drawn(edit user) == ["{half}@{half}", strip, strip]
  _ = user.press("-")
  expect pieces_drawn(edit user).map(row => row.size) == [16, 16, 16]
}

test "the sandal's straps show when a whole side is in view" {
  var layout = Layout.new(grade_a_hide(480, 280), sandal())
  layout.paint(layout.hide.whole_table(), :stretch(30))
  var user = User.new(layout)
  _ = user.press("{each("", "v")}2\r{"2s\r".repeat(5)}h---")
  expect pieces_drawn(edit user) == ["oooooo", "oooooo", "ooo@oo"]
}
