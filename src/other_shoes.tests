// Cutting shoes other than the derby, at the keyboard.
import ./design { Design, Face, FaceGrade, Faces, Pattern, PerFoot, Stretch, Tolerance }
import ./document
import ./grid { Point }
import ./helpers {
  grade_a_hide, layout_for, one_cell, plain_pattern, points, sandal, sandal_layout, sandal_with,
  shoe_of,
}
import ./keyboard { User, some_keys }
import ./layout { Layout }
import ./outline { Millimeters, Outline }
import ./shoe { Shoe }

test "a pair of sandals takes two straps for each foot" {
  var user = User.new(sandal_layout())
  expect user.report_after(3) == [
    "0 pairs from 60.0 dm²: yield 0.0%, used 4.5%",
    "Size 40: 0 pairs. The next needs: left strap, right strap ×2",
    "Shoe: Dép quai",
  ]
  expect user.press("").contains("left strap + 2 more") and user.app.part.title() == "left strap"
  expect user.report_after(2)[..2] == [
    "0 pairs from 60.0 dm²: yield 0.0%, used 7.2%",
    "Size 40: 0 pairs. The next needs: right strap",
  ]
  expect user.report_after(1) == [
    "1 pair from 60.0 dm²: yield 8.5%, used 8.5%",
    "Size 40: 1 pair. The next needs: left mũi, right mũi, left strap ×2, right strap ×2",
    "Shoe: Dép quai",
  ]
}

test "a right piece's stretch is the left's mirrored" {
  (keys, fitting, found) =
    each(("2", [55, 60, 65, 235, 240, 245], 55), ("2m", [115, 120, 125, 295, 300, 305], 305))

  var user = User.new(sandal_layout())
  _ = user.press(keys)
  for turn in 5..=360 by 5 {
    expect user.press(",").contains("It fits here.") == fitting.has(turn)
  }

  _ = user.press("f3")
  expect user.app.turn == found and user.app.part.pattern().name == "strap"
}

test "each face needs its own grade, and the best where they meet, in either order" {
  var design = copy sandal().design.value
  if each(false, true) { design.parts[0].faces.reverse() }
  var layout = layout_for(Shoe.new(design))
  layout.paint(grid.within(points([(0, 0), (99, 0), (99, 119), (0, 119)])), :zone(:b))

  var user = User.new(layout)
  expect user.press("").contains("It fits here.")
  expect user.press("t\r").contains("Refused: it needs grade A but lies on grade B.")
  _ = user.press("tA")
  expect user.app.cursor == Point { x: 98, y: 60 }
  for (x, status) in [(111, "It fits here."), (110, "it needs grade A but lies on a scar.")] {
    layout.paint(one_cell(x, 60), :scar)
    user = User.new(layout)
    expect user.press("").contains(status)
  }
}

// A U that's open to the right, and a tab that fits in its hollow.
fn u_and_tab(faces_of_u: Faces) -> Shoe {
  u = plain_pattern("U", [
    (-20, -100),
    (200, -100),
    (200, -80),
    (20, -80),
    (20, 80),
    (200, 80),
    (200, 100),
    (-20, 100),
  ])

  tab = plain_pattern("tab", [(-10, -10), (10, -10), (10, 10), (-10, 10)])
  shoe_of([Pattern { ..u, faces: faces_of_u }, tab])
}

test "f finds room in a placed piece's hollow" {
  var user = User.new(Layout.new(grade_a_hide(45, 41), u_and_tab([])))
  _ = user.press("f\r2f\r")
  expect user.app.layout().pieces.map(piece => (piece.part.title(), piece.x, piece.y, piece.turn))
    == [("left U", 4, 20, 0), ("right tab", 11, 7, 0)]
  expect user.press("1f").contains("There's no room left for a right U in size 40.")
}

test "a face that's drawn across a hollow neither takes it nor needs its grade there" {
  across = Face { grade: :a, outline: [(-10, -90), (190, -90), (190, 90), (-10, 90)] }
  layout = layout_for(u_and_tab([across]))
  var user = User.new(layout)
  expect user.press("\r2d\r").contains("Placed the right tab.")
  expect user.report_after(0)[0] == "0 pairs from 60.0 dm²: yield 0.0%, used 2.6%"
  for (keys, status) in [
    ("d\t5\r\ta\r", "Placed the left U."),
    ("\t5\r\t\r", "Refused: it needs grade A but lies on a scar."),
  ] {
    user = User.new(layout)
    expect user.press(keys).contains(status)
  }
}

test "a shoe has its own sizes, and work starts in the one that it's drawn in" {
  var user = User.new(sandal_layout())
  expect not user.press("[".repeat(10)).contains("Sizes run")
  expect user.press("[").contains("Sizes run from 30 to 44.")
  expect user.report_after(6)[0] == "1 pair from 60.0 dm²: yield 4.8%, used 4.8%"

  user = User.new(layout_for(shoe.decode(sandal_with(`"size": 40`, `"size": 30`))))
  expect user.press("").contains("left mũi, size 30")
  expect user.report_after(6)[0] == "1 pair from 60.0 dm²: yield 8.5%, used 8.5%"
}

// A part with a corner on each of eight spokes, and with faces that fill overlapping wedges of it.
data Star {
  spokes: [u8; 8],
  grades: [FaceGrade; 2],
  per_foot: PerFoot,
  stretch: Stretch,
  tolerance: Tolerance,
}

fn Star.pattern(self, name: Str) -> Pattern {
  directions = [(1, 0), (1, 1), (0, 1), (-1, 1), (-1, 0), (-1, -1), (0, -1), (1, -1)]
  corners: Outline = List.filled_by(8, index => {
    length = 1 + Int(@spokes[index]) % 40
    (Millimeters(directions[index].0 * length), Millimeters(directions[index].1 * length))
  })

  faces = List.filled_by(2, index => Face {
    grade: @grades[index],
    outline: [(0, 0), corners[index], corners[index + 2]],
  })

  Pattern {
    name,
    per_foot: @per_foot,
    stretch: @stretch,
    tolerance: @tolerance,
    outline: corners,
    faces,
  }
}

test "with any shoe and any keys, no leather is cut twice or overcounted, and it all reopens" (
  stars: [Star; 2],
  choices: [u8; 12],
) {
  parts = List.filled_by(2, kind => stars[kind].pattern("sao {kind}"))
  starry = Shoe.new(Design { name: "sao", size: 40, smallest: 39, largest: 41, parts })
  var layout = Layout.new(grade_a_hide(50, 40), starry)
  layout.paint(layout.hide.whole_table(), :stretch(u8(stars[0].stretch)))
  var user = User.new(layout)
  _ = user.press("f\r".repeat(4))
  expect not user.app.layout().pieces.is_empty()
  for choice in choices { _ = user.press("{Char(some_keys[choice % some_keys.size])}") }

  layout = user.app.layout()
  cut = layout.pieces.flat_map(piece => piece.cells().map(((cell, _)) => cell))
  totals = user.app.tally()
  expect Set.of(cut).size == cut.size
  expect totals.pairs_mm2 <= totals.pieces_mm2 <= 25 * cut.size <= totals.hide_mm2
  expect document.reads_back(layout) and shoe.reads_back(starry)
}
