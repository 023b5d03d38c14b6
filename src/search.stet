// Looking all over the hide for room for a piece.
part of nesting

// How many degrees one is turned from the other, going the shorter way around.
spec fn turning(a: Piece, b: Piece) -> Int {
  apart = (a.turn - b.turn).abs()
  min(apart, 360 - apart)
}

// Whether the keys could move and turn the piece to lie as `other` does, and it would fit there.
spec fn is_room_for(layout: Layout, piece: Piece, other: Piece) -> Bool {
  other.part == piece.part
    and turning(piece, other) % 5 == 0
    and layout.hide.is_on_table(other.x, other.y)
    and rules.fits(layout.hide, layout.pieces, other)
}

// The leftmost place where the piece fits, turning it no more than it has to. It's none only if
// the piece fits nowhere, however the keys turn it.
pub fn find_room(layout: Layout, piece: Piece) -> Piece? {
  claim if result is some(found) { is_room_for(layout, piece, found) }

  // If there's room, it's found, and no other place takes less turning, or as much and is further
  // left.
  claim every other: Piece {
    if is_room_for(layout, piece, other) {
      result is some(found)
        and turning(piece, found) <= turning(piece, other)
        and (turning(piece, found) < turning(piece, other) or found.x <= other.x)
    }
  }

  remaining = offcut(layout)
  if leftmost_place(remaining, Piece.new(piece.part, piece.turn, 0, 0)) is some(found) {
    return found
  }

  leathers = remaining.leathers()
  for degrees in turn_step..=180 by turn_step {
    if place_turned_by(remaining, leathers, piece, degrees) is some(found) { return found }
  }

  none
}

// The leftmost place for the piece once it's turned so far, in either direction.
fn place_turned_by(hide: Hide, leathers: Set<Leather>, piece: Piece, degrees: Int) -> Piece? {
  proved require 0 <= degrees <= 180 and hide.has_only(leathers)

  claim if result is some(found) {
    is_place_for(hide, piece.part, found) and turning(piece, found) == degrees
  }

  claim every other: Piece {
    if is_place_for(hide, piece.part, other) and turning(piece, other) == degrees {
      result is some(found) and found.x <= other.x
    }
  }

  (forward, back) = ((piece.turn + degrees) % 360, (piece.turn + 360 - degrees) % 360)
  counterclockwise = place_at_turn(hide, leathers, piece.part, forward)
  if back == forward { return counterclockwise }

  clockwise = place_at_turn(hide, leathers, piece.part, back) else return counterclockwise
  if counterclockwise is some(place) and place.x <= clockwise.x { place } else { clockwise }
}

// Most turns are too far off the stretch of all the hide's leathers, and then no place is tried.
fn place_at_turn(hide: Hide, leathers: Set<Leather>, part: Part, turn: Turn) -> Piece? {
  proved require hide.has_only(leathers)

  claim if result is some(found) { is_place_for(hide, part, found) and found.turn == turn }
  claim every other: Piece {
    if is_place_for(hide, part, other) and other.turn == turn {
      result is some(found) and found.x <= other.x
    }
  }

  template = Piece.new(part, turn, 0, 0)
  if not leathers.any(leather => cell_refusal(leather, hidden_edge, template) is none) {
    return none
  }

  leftmost_place(hide, template)
}

spec fn is_place_for(hide: Hide, part: Part, place: Piece) -> Bool {
  place.part == part and hide.is_on_table(place.x, place.y) and rules.suits(hide, place)
}

spec fn is_cut_from(rest: Hide, whole: Hide, pieces: [Piece]) -> Bool {
  every y: Int {
    every x: Int {
      if any piece in pieces { piece.covers(x, y) } {
        rest.at(x, y) is none
      } else {
        rest.at(x, y) == whole.at(x, y)
      }
    }
  }
}

// What's left of the hide once the placed pieces are cut out.
fn offcut(layout: Layout) -> Hide {
  claim result.width == layout.hide.width and result.height == layout.hide.height
  claim every piece: Piece {
    rules.suits(result, piece) == rules.fits(layout.hide, layout.pieces, piece)
  }

  var hide = layout.hide
  for done, piece in layout.pieces {
    invariant is_cut_from(hide, layout.hide, layout.pieces[..done])

    cut = piece.spans_from_middle().map(span => span.moved_by(piece.x, piece.y))
    prove every y: Int {
      every x: Int { grid.includes(cut, x, y) == piece.covers(x, y) }
    }

    hide.paint(cut, :hole)
  }

  hide
}

spec fn suits_at(hide: Hide, piece: Piece, x: Int, y: Int) -> Bool {
  opaque
  hide.is_on_table(x, y) and rules.suits(hide, piece.moved_to(x, y))
}

// Looking at the template's cells, shifted to a place, is as good as moving it there.
proof fn cells_decide(hide: Hide, template: Piece, x: Int, y: Int) {
  require template.x == 0 and template.y == 0 and hide.is_on_table(x, y)
  claim suits_at(hide, template, x, y) == every dy in -template.reach()..=template.reach() {
    every dx in -template.reach()..=template.reach() {
      if template.need_at(dx, dy) is some(need) {
        cell_refusal(hide.at(x + dx, y + dy), need, template) is none
      }
    }
  }
}

// A cell of the hide, which refuses any bit of the piece that needs this grade or better.
data Obstacle { cell: Point, need: Grade }

spec fn is_obstacle(obstacle: Obstacle, hide: Hide, template: Piece) -> Bool {
  cell_refusal(hide.at(obstacle.cell.x, obstacle.cell.y), obstacle.need, template) is not none
}

// Whether it keeps the template from having its middle at (x, y).
inline fn Obstacle.rules_out(self, template: Piece, x: Int, y: Int) -> Bool {
  template.need_at(@cell.x - x, @cell.y - y) is some(need) and Int(need) >= Int(@need)
}

// `template` is at (0, 0), so its cells are offsets from its middle.
fn leftmost_place(hide: Hide, template: Piece) -> Piece? {
  proved require template.x == 0 and template.y == 0

  claim if result is some(found) {
    is_place_for(hide, template.part, found) and found.turn == template.turn
  }

  claim every other: Piece {
    if is_place_for(hide, template.part, other) and other.turn == template.turn {
      result is some(found) and found.x <= other.x
    }
  }

  prove every other: Piece {
    if is_place_for(hide, template.part, other) and other.turn == template.turn {
      suits_at(hide, template, other.x, other.y)
    }
  }

  // The cell that ruled out one place usually rules out those below it and to its right too, so
  // it's tried first. The lowest such cell does so for longest. Faces come before the hidden edge,
  // since a large piece may be refused everywhere for one small face.
  fussiest_first = template.cells().sorted_by(((_, need)) => Int(need)).reversed()

  // To begin with it's a cell off the table, which refuses even a hidden edge.
  var obstacle = Obstacle { cell: Point { x: -1, y: -1 }, need: hidden_edge }
  var obstacles_by_row = List.filled(hide.height, obstacle)
  for x in 0..hide.width {
    invariant is_obstacle(obstacle, hide, template)
    invariant every other in obstacles_by_row { is_obstacle(other, hide, template) }
    invariant every column in 0..x {
      every row in 0..hide.height { not suits_at(hide, template, column, row) }
    }

    for y in 0..hide.height {
      invariant is_obstacle(obstacle, hide, template)
      invariant every other in obstacles_by_row { is_obstacle(other, hide, template) }
      invariant every row in 0..y { not suits_at(hide, template, x, row) }

      proof cells_decide(hide, template, x, y)
      if obstacle.rules_out(template, x, y) {
        obstacles_by_row[y] = obstacle
        continue
      }

      obstacle = obstacles_by_row[y]
      if obstacle.rules_out(template, x, y) { continue }

      (blocked, unmet) = fussiest_first.first_where(((offset, need)) => {
        cell_refusal(hide.at(x + offset.x, y + offset.y), need, template) is not none
      }) else return template.moved_to(x, y)

      obstacle = Obstacle { cell: Point { x: x + blocked.x, y: y + blocked.y }, need: unmet }
      obstacles_by_row[y] = obstacle
    }
  }

  none
}
