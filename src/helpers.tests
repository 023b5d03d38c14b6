import json
import ./derby { DerbyKind }
import ./design { Design, Pattern, Patterns }
import ./document
import ./grid { Point, Span }
import ./hide { Extent, Hide, Paint }
import ./layout { Layout }
import ./nesting
import ./outline { Outline }
import ./piece { Piece, Position, Turn }
import ./sample
import ./shoe { Foot, Part, Shoe }
import ./tally

// A table that's covered by grade A leather, with its stretch at 90°.
pub fn grade_a_hide(width: Extent, height: Extent) -> Hide {
  var hide = Hide.new(width, height)
  for paint in [Paint.leather, :zone(:a), :stretch(90)] { hide.paint(hide.whole_table(), paint) }
  hide
}

// The derby on grade A, which suits any of its pieces that isn't turned.
pub fn derby_layout(width: Extent, height: Extent) -> Layout {
  Layout.new(grade_a_hide(width, height), derby.built_in())
}

// The derby on a table that has no leather yet.
pub fn bare_layout(width: Extent, height: Extent) -> Layout {
  Layout.new(Hide.new(width, height), derby.built_in())
}

pub type DerbySize = Int where 35 <= it <= 46
pub data DerbyPart { kind: DerbyKind, foot: Foot, size: DerbySize }

pub fn DerbyPart.part(self) -> Part { derby_part(@kind, @foot, @size) }

pub fn derby_part(kind: DerbyKind, foot: Foot, size: DerbySize = 40) -> Part {
  Part { shoe: derby.built_in(), kind: Int(kind), foot, size }
}

pub fn left_piece(kind: DerbyKind, x: Position, y: Position, turn: Turn = 0) -> Piece {
  Piece.new(derby_part(kind, :left), turn, x, y)
}

pub fn points(pairs: [(Int, Int)]) -> List<Point> { pairs.map(((x, y)) => Point { x, y }) }

pub fn one_cell(x: Int, y: Int) -> List<Span> { [Span { y, first: x, last: x }] }

// The text with each `from` changed to `to`. The test fails if there's none to change.
pub fn edited(text: Str, from: Str, to: Str) -> Text {
  expect text.contains(from)
  text.replace(from, to)
}

pub const sandal_json: Str = embed "../examples/sandal.json"

pub fn sandal() -> Shoe { shoe.decode(sandal_json) }

// The sandal's shoe file, with one edit.
pub fn sandal_with(from: Str, to: Str) -> Text { edited(sandal_json, from, to) }

// One for each foot, which suits `grade_a_hide` when it isn't turned, and is all hidden edge.
pub fn plain_pattern(name: Str, outline: Outline) -> Pattern {
  Pattern { name, per_foot: 1, stretch: 90, tolerance: 10, outline, faces: [] }
}

// A shoe with these parts, and with the sandal's name and sizes.
pub fn shoe_of(parts: Patterns) -> Shoe { Shoe.new(Design { ..sandal().design.value, parts }) }

// This shoe on 100 by 60 cm of grade A.
pub fn layout_for(shoe: Shoe) -> Layout { Layout.new(grade_a_hide(200, 120), shoe) }

pub fn sandal_layout() -> Layout { layout_for(sandal()) }

// That layout once `f` and Enter have placed a pair of sandals.
pub fn sandal_pair() -> Layout {
  var layout = sandal_layout(), turn: Turn = 0
  for _ in 0..6 {
    in_hand = Piece.new(tally.holding_back(layout.shoe, layout.pieces, 40), turn, 0, 0)
    found = nesting.find_room(layout, in_hand) else panic("there's room for a pair")
    layout.place(found)
    turn = found.turn
  }

  layout
}

// Where the first version's `f` put a pair on the practice hide, left before right.
pub const first_pair = [
  ("vamp", 22, 28, 49, 25),
  ("toe_cap", 40, 60, 56, 61),
  ("outer_quarter", 47, 88, 80, 26),
  ("inner_quarter", 80, 76, 81, 97),
  ("heel", 79, 56, 85, 116),
  ("tongue", 16, 55, 18, 70),
]

// That layout, as the first version saved it.
pub fn first_version_pair() -> Text {
  var parts = List<Text>(), pieces = List<Text>()
  for (kind, left_x, left_y, right_x, right_y) in first_pair {
    for (foot, x, y) in [("left", left_x, left_y), ("right", right_x, right_y)] {
      part = json.object().put("kind", kind).put("foot", foot).put("size", 40).finish()
      parts.push(part)
      pieces.push("\{\"part\":{part},\"turn\":0,\"x\":{x},\"y\":{y}}")
    }
  }

  bare = json.parse(document.encode(Layout.new(sample.calf_side(), derby.built_in())))
  rows = bare.at("rows").json()
  [
    `{"yield":"24.7%","tally":{"pairs":1,"hide_mm2":559625,"pieces_mm2":138466,"pairs_mm2":138466,`,
    `"sizes":[{"size":40,"pairs":1,"next_pair_needs":[PARTS]}]},`,
    `"pieces":[PIECES],"width":208,"rows":ROWS}`,
  ].join("")
    .replace("PARTS", parts.join(","))
    .replace("PIECES", pieces.join(","))
    .replace("ROWS", rows)
}
