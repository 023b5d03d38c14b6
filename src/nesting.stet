// Moving a piece that's in hand: sliding it up to its neighbors, and looking for room for it.
import ./footprint { hidden_edge }
import ./grid { Direction, Point, Span }
import ./hide { Grade, Hide, Leather, turn_step }
import ./layout { Layout, cell_refusal }
import ./piece { Piece, Turn }
import ./rules
import ./shoe { Part }

part search

// Whether the piece would fit with its middle on this cell of the table.
spec fn fits_at(layout: Layout, piece: Piece, x: Int, y: Int) -> Bool {
  layout.hide.is_on_table(x, y) and rules.fits(layout.hide, layout.pieces, piece.moved_to(x, y))
}

// Where the piece's middle is after it has gone straight for so many cells.
spec fn middle_after(piece: Piece, direction: Direction, cells: Int) -> (Int, Int) {
  match direction {
    :left => (piece.x - cells, piece.y)
    :right => (piece.x + cells, piece.y)
    :up => (piece.x, piece.y - cells)
    :down => (piece.x, piece.y + cells)
  }
}

spec fn fits_after(layout: Layout, piece: Piece, direction: Direction, cells: Int) -> Bool {
  (x, y) = middle_after(piece, direction, cells)
  fits_at(layout, piece, x, y)
}

spec fn distance(a: Piece, b: Piece) -> Int { (a.x - b.x).abs() + (a.y - b.y).abs() }

spec fn went_straight(piece: Piece, direction: Direction, slid: Piece) -> Bool {
  (x, y) = middle_after(piece, direction, distance(piece, slid))
  slid.part == piece.part and slid.turn == piece.turn and slid.x == x and slid.y == y
}

// It's none if the piece's middle would leave the table.
fn step(hide: Hide, piece: Piece, direction: Direction) -> Piece? {
  (x, y) = (piece.x + direction.dx, piece.y + direction.dy)
  if 0 <= x < hide.width and 0 <= y < hide.height { piece.moved_to(x, y) } else { none }
}

// Slides a piece that fits until one more cell would be refused.
fn slide_until_stopped(layout: Layout, piece: Piece, direction: Direction) -> Piece {
  proved require rules.fits(layout.hide, layout.pieces, piece)

  claim went_straight(piece, direction, result)
  claim rules.fits(layout.hide, layout.pieces, result)
  claim if step(layout.hide, result, direction) is some(further) {
    not rules.fits(layout.hide, layout.pieces, further)
  }

  claim every cells in 1..=distance(piece, result) { fits_after(layout, piece, direction, cells) }

  var slid = piece
  while step(layout.hide, slid, direction) is some(next) and layout.refusal(next) is none {
    slid = next
  }

  slid
}

// A piece that fits goes on until it touches something. One that doesn't fit stops as soon as it
// does, beside whatever it was on. It's none if there's no such place in that direction.
pub fn slide(layout: Layout, piece: Piece, direction: Direction) -> Piece? {
  proved require layout.hide.is_on_table(piece.x, piece.y)

  claim if result is some(stopped) {
    went_straight(piece, direction, stopped) and rules.fits(layout.hide, layout.pieces, stopped)
  }

  // One that fits is never refused, jumps over nothing, and couldn't go one cell further.
  claim if rules.fits(layout.hide, layout.pieces, piece) {
    result is some(stopped)
      and not fits_after(layout, piece, direction, distance(piece, stopped) + 1)
      and every cells in 1..=distance(piece, stopped) {
        fits_after(layout, piece, direction, cells)
      }
  }

  // One that doesn't fit passes no place where it would.
  claim if not rules.fits(layout.hide, layout.pieces, piece) and result is some(stopped) {
    every cells in 0..distance(piece, stopped) { not fits_after(layout, piece, direction, cells) }
  }

  claim if result is none {
    every cells: Size { not fits_after(layout, piece, direction, cells) }
  }

  if layout.refusal(piece) is none { return slide_until_stopped(layout, piece, direction) }

  var slid = piece
  while layout.refusal(slid) is not none {
    invariant went_straight(piece, direction, slid)
    invariant every cells in 0..distance(piece, slid) {
      not fits_after(layout, piece, direction, cells)
    }

    slid = try step(layout.hide, slid, direction)
  }

  slid
}
