// Compares the cells of every piece that can be made with its true shape: each part, for each foot,
// in each size, at each turn. Every rule about placing rests on those cells.
//
// The true shape is worked out in floats, a cell at a time, and shares nothing with src/grid.stet.
import /src/derby
import /src/grid { Point }
import /src/outline { Outline }
import /src/piece { Piece, Turn }
import /src/shoe { Foot, Part }

const cell_mm = 5.0

// No part of the derby reaches further than this many cells from its middle.
const reach = 30

// The program rounds its sines to four places, which can move a corner by about half of this.
const slack_mm = 0.02

// Patterns are drawn in whole millimeters, so a face's corner that's meant to be on a slanting side
// can be this far outside it. The piece takes those cells too.
const drawing_mm = 0.5

// In millimeters from the piece's middle. y grows downward.
data Spot { x: F64, y: F64 }

fn true_shape(corners: Outline, part: Part, turn: Turn) -> List<Spot> {
  corners.map(corner => {
    upward = F64(if part.foot is :left { -corner.1 } else { corner.1 })
    angle = upward.atan2(F64(corner.0)) + F64(turn).to_radians()
    radius = F64(corner.0).hypot(upward) * F64(part.size) / 40.0
    Spot { x: radius * angle.cos(), y: -radius * angle.sin() }
  })
}

// Whether a shape touches a cell that has been widened by this margin on every side.
fn touches(shape: [Spot], cell: Point, margin: F64) -> Bool {
  (x, y, half) = (F64(cell.x) * cell_mm, F64(cell.y) * cell_mm, cell_mm / 2.0 + margin)
  var winding = 0, previous = shape[shape.size - 1]
  for corner in shape {
    a = Spot { x: previous.x - x, y: previous.y - y }
    b = Spot { x: corner.x - x, y: corner.y - y }
    previous = corner
    if min(a.y, b.y) > half or max(a.y, b.y) < -half { continue }

    cross = a.x * b.y - b.x * a.y
    is_line_near = cross.abs() <= half * ((b.x - a.x).abs() + (b.y - a.y).abs())
    if is_line_near and min(a.x, b.x) <= half and max(a.x, b.x) >= -half { return true }
    if a.y <= 0.0 < b.y and cross > 0.0 { winding += 1 }
    if b.y <= 0.0 < a.y and cross < 0.0 { winding -= 1 }
  }

  winding != 0
}

// A cell has to be taken if the shape reaches into it, and left if the shape stays clear of it.
fn agrees(shape: [Spot], cell: Point, is_taken: Bool) -> Bool {
  is_taken == touches(shape, cell, if is_taken { slack_mm } else { -slack_mm })
}

// The first and last of the columns, or rows, that these coordinates fall in.
fn cells_spanned(coordinates: [F64]) -> (Int, Int) {
  cells = coordinates.map(mm => (mm / cell_mm).round().to_int() else panic("it's finite")).sorted()
  (cells[0], cells[cells.size - 1])
}

// The piece is at (0, 0).
fn fault_in(piece: Piece) -> Text? {
  pattern = piece.part.pattern()
  outline = true_shape(pattern.outline, piece.part, piece.turn)
  face = true_shape(pattern.faces[0].outline, piece.part, piece.turn)
  (left, right) = cells_spanned((outline + face).map(corner => corner.x))
  (top, bottom) = cells_spanned((outline + face).map(corner => corner.y))
  if [left, right, top, bottom].any(end => end.abs() > reach) { return "it's larger than `reach`" }

  var covered = 0
  for y in -reach..=reach {
    for x in -reach..=reach {
      (cell, need) = (Point { x, y }, piece.need_at(x, y))
      if need is none and not (left <= x <= right and top <= y <= bottom) { continue }

      is_face = need == piece.part.pattern().faces[0].grade.need
      if not agrees(face, cell, is_face) { return "its face is wrong at {x}, {y}" }
      if not is_face and not agrees(outline, cell, need is not none) {
        return "its hidden edge is wrong at {x}, {y}"
      }

      if is_face and not touches(outline, cell, drawing_mm) {
        return "its face is outside its outline at {x}, {y}"
      }

      covered += Int(need is not none)
    }
  }

  if piece.part.area() > covered * 25 { return "its area is more than that of its cells" }
  if not piece.covers(0, 0) { return "it doesn't cover its own middle" }
  none
}

// A saved piece is placed again when its file is opened. So if any piece's cells change, even
// within the slack, layouts that trainees have already saved may no longer open. Only update this
// number if that's meant.
const released_fingerprint: u64 = 1_693_530_880_773_051_840

fn add_to_fingerprint(edit fingerprint: u64, piece: Piece) {
  for y in -reach..=reach {
    for x in -reach..=reach {
      fingerprint =
        fingerprint *% 1_000_003 +% u64(piece.need_at(x, y).map(need => Int(need) + 1) else 0)
    }
  }
}

fn main() {
  var fingerprint: u64 = 0
  shoe = derby.built_in()
  for kind in 0..6 {
    for foot in Foot.all {
      for size in 35..=46 {
        for turn in 0..360 {
          piece = Piece.new(Part { shoe, kind, foot, size }, turn, 0, 0)
          if fault_in(piece) is some(fault) {
            panic("{piece.part.title()} in size {size} at {turn}°: {fault}")
          }

          add_to_fingerprint(edit fingerprint, piece)
        }
      }
    }
  }

  if fingerprint != released_fingerprint { panic("the cells' fingerprint is now {fingerprint}") }
}
