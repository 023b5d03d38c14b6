// Compares pieces' cells with their true shapes: for every piece of the derby that can be made, and
// for an awkward shoe's in its extreme sizes. Every rule about placing rests on those cells.
//
// The true shape is worked out in floats, a cell at a time, and shares nothing with src/grid.stet.
import /src/derby
import /src/design { Design, Face, Pattern }
import /src/grid { Point }
import /src/hide { Grade }
import /src/outline { Outline }
import /src/piece { Piece, Turn }
import /src/shoe { Foot, Part, Shoe }
import /src/tally

const cell_mm = 5.0

// The program rounds its sines to four places, which can move a corner by about half of this. It
// grows with the corner's distance from the middle.
const derby_slack_mm = 0.02
const largest_slack_mm = 0.05

// No part of the derby reaches further than this many cells from its middle.
const derby_reach = 30

// In millimeters from the piece's middle. y grows downward.
data Spot { x: F64, y: F64 }

fn true_shape(corners: Outline, part: Part, turn: Turn) -> List<Spot> {
  corners.map(corner => {
    upward = F64(if part.foot is :left { -corner.1 } else { corner.1 })
    angle = upward.atan2(F64(corner.0)) + F64(turn).to_radians()
    radius = F64(corner.0).hypot(upward) * F64(part.size) / F64(part.shoe.design.size)
    Spot { x: radius * angle.cos(), y: -radius * angle.sin() }
  })
}

// Whether a shape touches a cell that has been widened by this margin on every side.
fn touches(shape: [Spot], cell: Point, margin: F64) -> Bool {
  (x, y, half) = (F64(cell.x) * cell_mm, F64(cell.y) * cell_mm, cell_mm / 2.0 + margin)
  var winding = 0, previous = shape[shape.size - 1]
  for corner in shape {
    a = Spot { x: previous.x - x, y: previous.y - y }
    b = Spot { x: corner.x - x, y: corner.y - y }
    previous = corner
    if min(a.y, b.y) > half or max(a.y, b.y) < -half { continue }

    cross = a.x * b.y - b.x * a.y
    is_line_near = cross.abs() <= half * ((b.x - a.x).abs() + (b.y - a.y).abs())
    if is_line_near and min(a.x, b.x) <= half and max(a.x, b.x) >= -half { return true }
    if a.y <= 0.0 < b.y and cross > 0.0 { winding += 1 }
    if b.y <= 0.0 < a.y and cross < 0.0 { winding -= 1 }
  }

  winding != 0
}

// A cell has to need a grade if both the outline and one of that grade's shapes reach into it, and
// mustn't if the outline stays clear of it, or all those shapes do.
fn agrees(
  outline: [Spot],
  shapes: [List<Spot>],
  cell: Point,
  is_needed: Bool,
  slack_mm: F64,
) -> Bool {
  margin = if is_needed { slack_mm } else { -slack_mm }
  is_needed
    == (shapes.any(shape => touches(shape, cell, margin)) and touches(outline, cell, margin))
}

// The first and last of the columns, or rows, that these coordinates fall in.
fn cells_spanned(coordinates: [F64]) -> (Int, Int) {
  cells = coordinates.map(mm => (mm / cell_mm).round().to_int() else panic("it's finite")).sorted()
  (cells[0], cells[cells.size - 1])
}

// The shapes that need this grade or better.
fn shapes_needing(piece: Piece, grade: Grade) -> List<List<Spot>> {
  pattern = piece.part.pattern()
  var outlines =
    pattern.faces.filter(face => Int(face.grade.need) >= Int(grade)).map(face => copy face.outline)
  if grade is :scarred { outlines.push(pattern.outline) }
  outlines.map(corners => true_shape(corners, piece.part, piece.turn))
}

// The piece is at (0, 0).
fn fault_in(piece: Piece, is_derby: Bool) -> Text? {
  slack_mm = if is_derby { derby_slack_mm } else { largest_slack_mm }
  outline = true_shape(piece.part.pattern().outline, piece.part, piece.turn)
  by_grade = Grade.all.map(grade => shapes_needing(piece, grade))
  corners = by_grade[Int(Grade.scarred)].flat_map(shape => copy shape)
  (left, right) = cells_spanned(corners.map(corner => corner.x))
  (top, bottom) = cells_spanned(corners.map(corner => corner.y))
  furthest = max(max(-left, right), max(-top, bottom))
  if is_derby and furthest > derby_reach { return "it's larger than `derby_reach`" }

  reach = max(furthest, piece.reach())
  var covered = 0
  for y in -reach..=reach {
    for x in -reach..=reach {
      (cell, need) = (Point { x, y }, piece.need_at(x, y))
      if need is none and not (left <= x <= right and top <= y <= bottom) { continue }

      for grade in Grade.all {
        is_needed = need is some(best) and Int(best) >= Int(grade)
        if not agrees(outline, by_grade[Int(grade)], cell, is_needed, slack_mm) {
          return "its need for {grade.title} is wrong at {x}, {y}"
        }
      }

      covered += Int(need is not none)
    }
  }

  if piece.part.area() > covered * 25 { return "its area is more than that of its cells" }
  if not piece.covers(0, 0) { return "it doesn't cover its own middle" }
  none
}

// A saved piece is placed again when its file is opened. So if any piece's cells change, even
// within the slack, layouts that trainees have already saved may no longer open. Only update this
// number if that's meant.
const released_fingerprint: u64 = 13_570_742_443_348_489_776

fn add_to_fingerprint(edit fingerprint: u64, piece: Piece) {
  for y in -derby_reach..=derby_reach {
    for x in -derby_reach..=derby_reach {
      fingerprint =
        fingerprint *% 1_000_003 +% u64(piece.need_at(x, y).map(need => Int(need) + 1) else 0)
    }
  }
}

// It's drawn in the smallest size, so that its faces overhang the most in the largest.
fn awkward_shoe() -> Shoe {
  spike = Pattern {
    name: "spike",
    per_foot: 1,
    stretch: 0,
    tolerance: 0,
    outline: [(128, 0), (-127, 2), (-127, -1)],
    faces: [Face { grade: :a, outline: [(129, 0), (120, 1), (120, -1)] }],
  }

  // Its faces overlap, and one of them bridges its notch.
  horseshoe = Pattern {
    ..spike,
    name: "horseshoe",
    outline: [
      (-30, -40),
      (-12, -38),
      (-10, -4),
      (10, -4),
      (14, -40),
      (30, -36),
      (28, 12),
      (-30, 8),
    ],
    faces: [
      Face { grade: :b, outline: [(-25, -30), (25, -30), (25, -20), (-25, -20)] },
      Face { grade: :a, outline: [(-28, -35), (-15, -25), (-20, 5)] },
      Face { grade: :c, outline: [(-28, 6), (-28, -22), (26, 8)] },
      Face { grade: :b, outline: [(20, -25), (26, -25), (22, 10)] },
    ],
  }

  speck = Pattern { ..spike, name: "speck", outline: [(-1, -1), (1, 0), (0, 1)], faces: [] }
  Shoe.new(Design {
    name: "awkward",
    size: 16,
    smallest: 16,
    largest: 50,
    parts: [spike, horseshoe, speck],
  })
}

fn checked_piece(part: Part, turn: Turn, is_derby: Bool) -> Piece {
  piece = Piece.new(part, turn, 0, 0)
  if fault_in(piece, is_derby) is some(fault) {
    panic("{part.title()} in size {part.size} at {turn}°: {fault}")
  }

  piece
}

fn check_derby() {
  var fingerprint: u64 = 0
  shoe = derby.built_in()
  for kind in 0..6 {
    for foot in Foot.all {
      for size in 35..=46 {
        for turn in 0..360 {
          add_to_fingerprint(
            edit fingerprint,
            checked_piece(Part { shoe, kind, foot, size }, turn, is_derby: true),
          )
        }
      }
    }
  }

  if fingerprint != released_fingerprint { panic("the cells' fingerprint is now {fingerprint}") }
}

fn main() {
  check_derby()
  shoe = awkward_shoe()
  for size in [16, 20, 49, 50] {
    for part in tally.parts_of_pair(shoe, size) {
      for turn in 0..360 { _ = checked_piece(part, turn, is_derby: false) }
    }
  }
}
