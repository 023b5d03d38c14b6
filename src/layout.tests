import ./derby { DerbyKind }
import ./grid { Point }
import ./helpers {
  DerbyPart, bare_layout, derby_layout, grade_a_hide, left_piece, one_cell, sandal_pair,
  sandal_with,
}

// Why a piece at (30, 30) is refused, once the cell at (x, 30) has been painted.
fn refusal_over(kind: DerbyKind, x: Int, paint: Paint) -> Refusal? {
  var layout = derby_layout(60, 60)
  layout.paint(one_cell(x, 30), paint)
  layout.refusal(left_piece(kind, 30, 30))
}

test "toe pieces need the best leather, and the others less" {
  expect refusal_over(each(DerbyKind.toe_cap, DerbyKind.vamp), 30, :zone(:b))
    == :poor_leather(:a, :b)
  expect refusal_over(:outer_quarter, 30, :zone(:b)) is none
  expect refusal_over(:outer_quarter, 30, :zone(:c)) == :poor_leather(:b, :c)
  expect refusal_over(:tongue, 30, :zone(:c)) is none
  expect refusal_over(:tongue, 30, :scar) == :poor_leather(:c, :scarred)
}

test "each part's face takes its own grade, and not the next one down" {
  (kind, enough, too_poor, refusal): (DerbyKind, Paint, Paint, Refusal) = each(
    (:vamp, :zone(:a), :zone(:b), :poor_leather(:a, :b)),
    (:toe_cap, :zone(:a), :zone(:b), :poor_leather(:a, :b)),
    (:outer_quarter, :zone(:b), :zone(:c), :poor_leather(:b, :c)),
    (:inner_quarter, :zone(:b), :zone(:c), :poor_leather(:b, :c)),
    (:heel, :zone(:c), :scar, :poor_leather(:c, :scarred)),
    (:tongue, :zone(:c), :scar, :poor_leather(:c, :scarred)),
  )
  expect refusal_over(kind, 30, enough) is none and refusal_over(kind, 30, too_poor) == refusal
}

test "a hidden edge takes a scar, but not a hole" {
  // The toe cap's face ends 30 mm from its middle, and its edge 45 mm.
  expect refusal_over(:toe_cap, 36, :scar) == :poor_leather(:a, :scarred)
  expect refusal_over(:toe_cap, each(37..=39), :scar) is none
  expect refusal_over(:toe_cap, 39, :hole) == :off_leather
  expect refusal_over(:toe_cap, 40, :hole) is none
}

test "a piece can't hang off the table" {
  (x, y) = each((2, 30), (57, 30), (30, 2), (30, 57))
  expect derby_layout(60, 60).refusal(left_piece(:tongue, x, y)) == :off_leather
}

test "a piece may be turned as far as its tolerance, either way up" {
  layout = derby_layout(60, 60)
  for turn in [0, 10, 170, 180, 190, 350] {
    expect layout.refusal(left_piece(:toe_cap, 30, 30, turn)) is none
  }

  for turn in [11, 169, 191, 349] {
    expect layout.refusal(left_piece(:toe_cap, 30, 30, turn)) == :turned_too_far(11, 10)
  }
}

test "each part is refused one degree past its tolerance, whichever way the leather stretches" {
  (kind, tolerance): (DerbyKind, Int) = each(
    (:vamp, 15),
    (:toe_cap, 10),
    (:outer_quarter, 20),
    (:inner_quarter, 25),
    (:heel, 30),
    (:tongue, 45),
  )

  var layout = derby_layout(62, 62)
  for (axis, aligned) in [(90, 0), (0, 90), (35, 125), (179, 89)] {
    layout.paint(layout.hide.whole_table(), :stretch(u8(axis)))
    for (turn, sense) in [(aligned, 1), (aligned, -1), (aligned + 180, 1), (aligned + 180, -1)] {
      at_limit = left_piece(kind, 30, 30, (turn + sense * tolerance).floor_mod(360))
      past_limit = left_piece(kind, 30, 30, (turn + sense * (tolerance + 1)).floor_mod(360))
      expect layout.refusal(at_limit) is none
      expect layout.refusal(past_limit) == :turned_too_far(tolerance + 1, tolerance)
    }
  }
}

test "one cell that stretches another way is enough to refuse a piece" {
  expect refusal_over(:toe_cap, 38, :stretch(0)) == :turned_too_far(90, 10)
}

test "leather with no stretch marked takes no piece" {
  var layout = bare_layout(60, 60)
  layout.paint(layout.hide.whole_table(), :leather)
  expect layout.place(left_piece(:tongue, 30, 30)) fails :stretch_unmarked
}

test "pieces may touch but not overlap, and lifting one frees its place" {
  var layout = derby_layout(90, 60)
  layout.place(left_piece(:tongue, 30, 30))
  expect layout.place(left_piece(:tongue, 51, 30)) fails :overlaps(Part { kind: 5, .. })
  layout.place(left_piece(:tongue, 52, 30))
  expect layout.lift(0, 0) is none
  expect layout.lift(35, 31) == left_piece(:tongue, 30, 30)
  expect layout.pieces == [left_piece(:tongue, 52, 30)]
  layout.place(left_piece(:tongue, 29, 30))
}

test "the piece that's lifted is the one on that cell, and not the nearest or the last" {
  var layout = derby_layout(90, 60)
  (vamp, tongue) = (left_piece(:vamp, 50, 30), left_piece(:tongue, 31, 30))
  layout.place(vamp)
  layout.place(tongue)

  // The tongue lies between the vamp's wings. This cell is in a wing, nearer the tongue's middle.
  expect layout.lift(35, 44) == vamp
  expect layout.pieces == [tongue] and layout.hide == grade_a_hide(90, 60)
}

test "a new scar lifts just the piece whose face is on it" {
  var layout = derby_layout(90, 60)
  layout.place(left_piece(:tongue, 30, 30))
  layout.place(left_piece(:tongue, 60, 30))
  layout.paint(one_cell(30, 30) + one_cell(70, 30), :scar)
  expect layout.pieces == [left_piece(:tongue, 60, 30)]
}

test "no leather is ever cut twice" (tries: [(DerbyPart, u8, u8); 12]) {
  var layout = derby_layout(120, 120), cut = Set<Point>()
  for (drawn, x, y) in tries {
    piece = Piece.new(drawn.part(), 0, 30 + x % 60, 30 + y % 60)
    cells = piece.cells().map(((cell, _)) => cell)
    if cells.any(cell => cut.has(cell)) {
      expect layout.place(piece) fails :overlaps(_)
    } else {
      layout.place(piece)
      cut.extend(cells)
    }
  }
}

fn places(pieces: [Piece]) -> List<Text> {
  pieces.map(
    piece => "{piece.part.title()} {piece.part.size}, {piece.turn}° at {piece.x},{piece.y}"
  )
}

test "a layout that's carried over to its own shoe is the same" {
  layout = sandal_pair()
  expect layout.carried_over(layout.shoe) == layout
}

test "a piece that's carried over has the new shoe's shape, in its old place" {
  layout = sandal_pair()
  narrower = shoe.decode(sandal_with("[-200,-10],[200,-10]", "[-200,-2],[200,-2]"))
  carried = layout.carried_over(narrower)
  expect carried.shoe == narrower and carried.hide == layout.hide
  expect places(carried.pieces) == places(layout.pieces)
  expect carried.pieces[2].cells().size < layout.pieces[2].cells().size
}

test "names match however their accents are written, but not in other capitals" {
  (name, kept) = each((`mu\u0303i`, 6), ("Mũi", 4), ("mui", 4), ("mũi ", 4))
  carried = sandal_pair().carried_over(shoe.decode(sandal_with("mũi", name)))
  expect carried.pieces.size == kept
  expect carried.carried_over(sandal_pair().shoe).pieces == sandal_pair().pieces.last_items(kept)
}

test "a piece is left out if its corrected part would break a rule where it lies" {
  (from, to, kept): (Str, Str, List<Int>) = each(
    // The left mũi grows into the right, which was placed after it.
    ("[60,40],[-60,40]", "[60,45],[-60,45]", [0, 2, 3, 4, 5]),
    // The left mũi grows off the table, and the right takes the place of the first strap.
    ("[-60,-40],[60,-40]", "[-60,-80],[60,-80]", [1, 3, 4, 5]),
    // The straps were turned as little as their tolerance allowed.
    (`"tolerance": 5`, `"tolerance": 4`, [0, 1]),
    (`"stretch": 90`, `"stretch": 101`, [2, 3, 4, 5]),
    // The left mũi has a cell of grade B under this face.
    (`"grade": "B"`, `"grade": "A"`, [1, 2, 3, 4, 5]),
  )

  var layout = sandal_pair()
  layout.paint(one_cell(6, 8), :zone(:b))
  expect places(layout.carried_over(shoe.decode(sandal_with(from, to))).pieces)
    == places(kept.map(index => layout.pieces[index]))
}

test "a piece that's left out doesn't keep a later one out" {
  layout = sandal_pair()

  // The left mũi would hang off the table and reach into the right, which has room without it.
  taller = sandal_with(
    "[-60,-40],[60,-40],[60,40],[-60,40]",
    "[-60,-45],[-50,-40],[60,-40],[60,45],[-60,45]",
  )
  expect places(layout.carried_over(shoe.decode(taller)).pieces) == places(layout.pieces[1..])
}
