// Moving a piece that's in hand: sliding it up to its neighbors, and looking for room for it.
import ./grid { Direction, Point, Span }
import ./hide { Hide }
import ./layout { Layout, cell_refusal }
import ./piece { Piece }
import ./rules

// The finest turn that a key makes, in degrees.
pub const turn_step = 5

// Whether the piece would fit with its middle on this cell of the table.
spec fn fits_at(layout: Layout, piece: Piece, x: Int, y: Int) -> Bool {
  layout.hide.is_on_table(x, y) and rules.fits(layout.hide, layout.pieces, piece.moved_to(x, y))
}

// Where the piece's middle is after it has gone straight for so many cells.
spec fn middle_after(piece: Piece, direction: Direction, cells: Int) -> (Int, Int) {
  match direction {
    :left => (piece.x - cells, piece.y)
    :right => (piece.x + cells, piece.y)
    :up => (piece.x, piece.y - cells)
    :down => (piece.x, piece.y + cells)
  }
}

spec fn fits_after(layout: Layout, piece: Piece, direction: Direction, cells: Int) -> Bool {
  (x, y) = middle_after(piece, direction, cells)
  fits_at(layout, piece, x, y)
}

spec fn distance(a: Piece, b: Piece) -> Int { (a.x - b.x).abs() + (a.y - b.y).abs() }

spec fn went_straight(piece: Piece, direction: Direction, slid: Piece) -> Bool {
  (x, y) = middle_after(piece, direction, distance(piece, slid))
  slid.part == piece.part and slid.turn == piece.turn and slid.x == x and slid.y == y
}

// It's none if the piece's middle would leave the table.
fn step(hide: Hide, piece: Piece, direction: Direction) -> Piece? {
  (x, y) = (piece.x + direction.dx, piece.y + direction.dy)
  if 0 <= x < hide.width and 0 <= y < hide.height { piece.moved_to(x, y) } else { none }
}

// Slides a piece that fits until one more cell would be refused.
fn slide_until_stopped(layout: Layout, piece: Piece, direction: Direction) -> Piece {
  proved require rules.fits(layout.hide, layout.pieces, piece)

  claim went_straight(piece, direction, result)
  claim rules.fits(layout.hide, layout.pieces, result)
  claim if step(layout.hide, result, direction) is some(further) {
    not rules.fits(layout.hide, layout.pieces, further)
  }

  claim every cells in 1..=distance(piece, result) { fits_after(layout, piece, direction, cells) }

  var slid = piece
  while step(layout.hide, slid, direction) is some(next) and layout.refusal(next) is none {
    invariant went_straight(piece, direction, slid)
    invariant rules.fits(layout.hide, layout.pieces, slid)
    invariant every cells in 1..=distance(piece, slid) {
      fits_after(layout, piece, direction, cells)
    }

    prove next == piece.moved_to(next.x, next.y)
    slid = next
  }

  slid
}

// A piece that fits goes on until it touches something. One that doesn't fit stops as soon as it
// does, beside whatever it was on. It's none if there's no such place in that direction.
pub fn slide(layout: Layout, piece: Piece, direction: Direction) -> Piece? {
  claim if result is some(stopped) {
    went_straight(piece, direction, stopped) and rules.fits(layout.hide, layout.pieces, stopped)
  }

  // One that fits is never refused, jumps over nothing, and couldn't go one cell further.
  claim if rules.fits(layout.hide, layout.pieces, piece) {
    result is some(stopped)
      and not fits_after(layout, piece, direction, distance(piece, stopped) + 1)
      and every cells in 1..=distance(piece, stopped) {
        fits_after(layout, piece, direction, cells)
      }
  }

  // One that doesn't fit passes no place where it would.
  claim if not rules.fits(layout.hide, layout.pieces, piece) and result is some(stopped) {
    every cells in 0..distance(piece, stopped) { not fits_after(layout, piece, direction, cells) }
  }

  claim if result is none and layout.hide.is_on_table(piece.x, piece.y) {
    every cells: Size { not fits_after(layout, piece, direction, cells) }
  }

  if layout.refusal(piece) is none { return slide_until_stopped(layout, piece, direction) }

  var slid = piece
  while layout.refusal(slid) is not none {
    invariant went_straight(piece, direction, slid)
    invariant every cells in 0..distance(piece, slid) {
      not fits_after(layout, piece, direction, cells)
    }

    prove slid == piece.moved_to(slid.x, slid.y)
    slid = try step(layout.hide, slid, direction)
  }

  slid
}

// The leftmost place where the piece fits, turning it no more than it has to. It's none only if
// the piece fits nowhere, however the keys turn it.
pub fn find_room(layout: Layout, piece: Piece) -> Piece? {
  remaining = offcut(layout)
  for degrees in 0..=180 by turn_step {
    turns = Set.of([(piece.turn + degrees) % 360, (piece.turn + 360 - degrees) % 360]).keys()
    places = turns.filter_map(turn => leftmost_place(remaining, Piece.new(piece.part, turn, 0, 0)))
    if places.min_by(place => place.x) is some(found) { return found }
  }

  none
}

// What's left of the hide once the placed pieces are cut out.
fn offcut(layout: Layout) -> Hide {
  var hide = layout.hide
  for piece in layout.pieces {
    cut = piece.cells().map(((cell, _)) => Span { y: cell.y, first: cell.x, last: cell.x })
    hide.paint(cut, :hole)
  }

  hide
}

// `template` is at (0, 0), so its cells are offsets from its middle.
fn leftmost_place(hide: Hide, template: Piece) -> Piece? {
  // The cell that ruled out one place usually rules out the one below it too, so it's tried first.
  // The lowest such cell does so for longest.
  lowest_first = template.cells().reversed()
  var obstacle = Point { x: 0, y: 0 }
  for x in 0..hide.width {
    for y in 0..hide.height {
      if template.need_at(obstacle.x - x, obstacle.y - y) is some(need)
          and cell_refusal(hide.at(obstacle.x, obstacle.y), need, template) is not none {
        continue
      }

      (blocked, _) = lowest_first.first_where(((offset, need)) => {
        cell_refusal(hide.at(x + offset.x, y + offset.y), need, template) is not none
      }) else return template.moved_to(x, y)

      obstacle = Point { x: x + blocked.x, y: y + blocked.y }
    }
  }

  none
}
