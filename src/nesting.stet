// Moving a piece that's in hand: sliding it up to its neighbors, and looking for room for it.
import ./grid { Direction, Point, Span }
import ./hide { Hide }
import ./layout { Layout, cell_refusal }
import ./piece { Piece, reach }
import ./rules
import ./shoe { Part }

// The finest turn that a key makes, in degrees.
pub const turn_step = 5

// Whether the piece would fit with its middle on this cell of the table.
spec fn fits_at(layout: Layout, piece: Piece, x: Int, y: Int) -> Bool {
  layout.hide.is_on_table(x, y) and rules.fits(layout.hide, layout.pieces, piece.moved_to(x, y))
}

// Where the piece's middle is after it has gone straight for so many cells.
spec fn middle_after(piece: Piece, direction: Direction, cells: Int) -> (Int, Int) {
  match direction {
    :left => (piece.x - cells, piece.y)
    :right => (piece.x + cells, piece.y)
    :up => (piece.x, piece.y - cells)
    :down => (piece.x, piece.y + cells)
  }
}

spec fn fits_after(layout: Layout, piece: Piece, direction: Direction, cells: Int) -> Bool {
  (x, y) = middle_after(piece, direction, cells)
  fits_at(layout, piece, x, y)
}

spec fn distance(a: Piece, b: Piece) -> Int { (a.x - b.x).abs() + (a.y - b.y).abs() }

spec fn went_straight(piece: Piece, direction: Direction, slid: Piece) -> Bool {
  (x, y) = middle_after(piece, direction, distance(piece, slid))
  slid.part == piece.part and slid.turn == piece.turn and slid.x == x and slid.y == y
}

// It's none if the piece's middle would leave the table.
fn step(hide: Hide, piece: Piece, direction: Direction) -> Piece? {
  (x, y) = (piece.x + direction.dx, piece.y + direction.dy)
  if 0 <= x < hide.width and 0 <= y < hide.height { piece.moved_to(x, y) } else { none }
}

// Slides a piece that fits until one more cell would be refused.
fn slide_until_stopped(layout: Layout, piece: Piece, direction: Direction) -> Piece {
  proved require rules.fits(layout.hide, layout.pieces, piece)

  claim went_straight(piece, direction, result)
  claim rules.fits(layout.hide, layout.pieces, result)
  claim if step(layout.hide, result, direction) is some(further) {
    not rules.fits(layout.hide, layout.pieces, further)
  }

  claim every cells in 1..=distance(piece, result) { fits_after(layout, piece, direction, cells) }

  var slid = piece
  while step(layout.hide, slid, direction) is some(next) and layout.refusal(next) is none {
    slid = next
  }

  slid
}

// A piece that fits goes on until it touches something. One that doesn't fit stops as soon as it
// does, beside whatever it was on. It's none if there's no such place in that direction.
pub fn slide(layout: Layout, piece: Piece, direction: Direction) -> Piece? {
  proved require layout.hide.is_on_table(piece.x, piece.y)

  claim if result is some(stopped) {
    went_straight(piece, direction, stopped) and rules.fits(layout.hide, layout.pieces, stopped)
  }

  // One that fits is never refused, jumps over nothing, and couldn't go one cell further.
  claim if rules.fits(layout.hide, layout.pieces, piece) {
    result is some(stopped)
      and not fits_after(layout, piece, direction, distance(piece, stopped) + 1)
      and every cells in 1..=distance(piece, stopped) {
        fits_after(layout, piece, direction, cells)
      }
  }

  // One that doesn't fit passes no place where it would.
  claim if not rules.fits(layout.hide, layout.pieces, piece) and result is some(stopped) {
    every cells in 0..distance(piece, stopped) { not fits_after(layout, piece, direction, cells) }
  }

  claim if result is none {
    every cells: Size { not fits_after(layout, piece, direction, cells) }
  }

  if layout.refusal(piece) is none { return slide_until_stopped(layout, piece, direction) }

  var slid = piece
  while layout.refusal(slid) is not none {
    invariant went_straight(piece, direction, slid)
    invariant every cells in 0..distance(piece, slid) {
      not fits_after(layout, piece, direction, cells)
    }

    slid = try step(layout.hide, slid, direction)
  }

  slid
}

// How many degrees one is turned from the other, going the shorter way around.
spec fn turning(a: Piece, b: Piece) -> Int {
  apart = (a.turn - b.turn).abs()
  min(apart, 360 - apart)
}

// Whether the keys could move and turn the piece to lie as `other` does, and it would fit there.
spec fn is_room_for(layout: Layout, piece: Piece, other: Piece) -> Bool {
  other.part == piece.part
    and turning(piece, other) % 5 == 0
    and layout.hide.is_on_table(other.x, other.y)
    and rules.fits(layout.hide, layout.pieces, other)
}

// The leftmost place where the piece fits, turning it no more than it has to. It's none only if
// the piece fits nowhere, however the keys turn it.
pub fn find_room(layout: Layout, piece: Piece) -> Piece? {
  claim if result is some(found) { is_room_for(layout, piece, found) }

  // If there's room, it's found, and no other place takes less turning, or as much and is further
  // left.
  claim every other: Piece {
    if is_room_for(layout, piece, other) {
      result is some(found)
        and turning(piece, found) <= turning(piece, other)
        and (turning(piece, found) < turning(piece, other) or found.x <= other.x)
    }
  }

  remaining = offcut(layout)
  for degrees in 0..=180 by turn_step {
    if place_turned_by(remaining, piece, degrees) is some(found) { return found }
  }

  none
}

// The leftmost place for the piece once it's turned so far, in either direction.
fn place_turned_by(hide: Hide, piece: Piece, degrees: Int) -> Piece? {
  proved require 0 <= degrees <= 180

  claim if result is some(found) {
    is_place_for(hide, piece.part, found) and turning(piece, found) == degrees
  }

  claim every other: Piece {
    if is_place_for(hide, piece.part, other) and turning(piece, other) == degrees {
      result is some(found) and found.x <= other.x
    }
  }

  (forward, back) = ((piece.turn + degrees) % 360, (piece.turn + 360 - degrees) % 360)
  counterclockwise = leftmost_place(hide, Piece.new(piece.part, forward, 0, 0))
  if back == forward { return counterclockwise }

  clockwise = leftmost_place(hide, Piece.new(piece.part, back, 0, 0)) else return counterclockwise
  if counterclockwise is some(place) and place.x <= clockwise.x { place } else { clockwise }
}

spec fn is_place_for(hide: Hide, part: Part, place: Piece) -> Bool {
  place.part == part and hide.is_on_table(place.x, place.y) and rules.suits(hide, place)
}

spec fn is_cut_from(rest: Hide, whole: Hide, pieces: [Piece]) -> Bool {
  every y: Int {
    every x: Int {
      if any piece in pieces { piece.covers(x, y) } {
        rest.at(x, y) is none
      } else {
        rest.at(x, y) == whole.at(x, y)
      }
    }
  }
}

// What's left of the hide once the placed pieces are cut out.
fn offcut(layout: Layout) -> Hide {
  claim result.width == layout.hide.width and result.height == layout.hide.height
  claim every piece: Piece {
    rules.suits(result, piece) == rules.fits(layout.hide, layout.pieces, piece)
  }

  var hide = layout.hide
  for done, piece in layout.pieces {
    invariant is_cut_from(hide, layout.hide, layout.pieces[..done])

    cut = piece.cells().map(((cell, _)) => Span { y: cell.y, first: cell.x, last: cell.x })
    prove every y: Int {
      every x: Int { grid.includes(cut, x, y) == piece.covers(x, y) }
    }

    hide.paint(cut, :hole)
  }

  hide
}

spec fn suits_at(hide: Hide, piece: Piece, x: Int, y: Int) -> Bool {
  opaque
  hide.is_on_table(x, y) and rules.suits(hide, piece.moved_to(x, y))
}

// Looking at the template's cells, shifted to a place, is as good as moving it there.
proof fn cells_decide(hide: Hide, template: Piece, x: Int, y: Int) {
  require template.x == 0 and template.y == 0 and hide.is_on_table(x, y)
  claim suits_at(hide, template, x, y) == every dy in -reach..=reach {
    every dx in -reach..=reach {
      if template.need_at(dx, dy) is some(need) {
        cell_refusal(hide.at(x + dx, y + dy), need, template) is none
      }
    }
  }
}

// `template` is at (0, 0), so its cells are offsets from its middle.
fn leftmost_place(hide: Hide, template: Piece) -> Piece? {
  proved require template.x == 0 and template.y == 0

  claim if result is some(found) {
    is_place_for(hide, template.part, found) and found.turn == template.turn
  }

  claim every other: Piece {
    if is_place_for(hide, template.part, other) and other.turn == template.turn {
      result is some(found) and found.x <= other.x
    }
  }

  prove every other: Piece {
    if is_place_for(hide, template.part, other) and other.turn == template.turn {
      suits_at(hide, template, other.x, other.y)
    }
  }

  // The cell that ruled out one place usually rules out the one below it too, so it's tried first.
  // The lowest such cell does so for longest.
  lowest_first = template.cells().reversed()
  var obstacle = Point { x: 0, y: 0 }
  for x in 0..hide.width {
    invariant every column in 0..x {
      every row in 0..hide.height { not suits_at(hide, template, column, row) }
    }

    for y in 0..hide.height {
      invariant every row in 0..y { not suits_at(hide, template, x, row) }

      proof cells_decide(hide, template, x, y)
      if template.need_at(obstacle.x - x, obstacle.y - y) is some(need)
          and cell_refusal(hide.at(obstacle.x, obstacle.y), need, template) is not none {
        continue
      }

      (blocked, _) = lowest_first.first_where(((offset, need)) => {
        cell_refusal(hide.at(x + offset.x, y + offset.y), need, template) is not none
      }) else return template.moved_to(x, y)

      obstacle = Point { x: x + blocked.x, y: y + blocked.y }
    }
  }

  none
}
