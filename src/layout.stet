// A hide, a shoe and the pieces of it that are placed. No other module can add a piece or change
// the hide.
import ./grid { Span }
import ./hide { Axis, Grade, Hide, Leather, Paint }
import ./piece { Piece }
import ./rules
import ./shoe { Part, Shoe }

pub type Layout {
  pub readonly hide: Hide,
  pub readonly shoe: Shoe,
  pub readonly pieces: List<Piece>,
}
  claim every piece in @pieces { piece.part.shoe == @shoe }

  // Pieces never overlap.
  claim every j in 0..@pieces.size {
    every i in 0..j { rules.are_apart(@pieces[i], @pieces[j]) }
  }

  // All of each piece is on leather that's good enough, and that stretches the right way.
  claim every piece in @pieces { rules.suits(@hide, piece) }

pub fn Layout.new(take hide: Hide, shoe: Shoe) -> Layout {
  claim result.hide == hide and result.shoe == shoe and result.pieces.is_empty()

  Layout { hide, shoe, pieces: [] }
}

pub type Refusal =
  | overlaps(Part)
  | off_leather
  | poor_leather(needed: Grade, found: Grade)
  | stretch_unmarked
  | turned_too_far(degrees: Int, tolerance: Int)

pub fn Refusal.message(self) -> Text {
  match self {
    :overlaps(part) => "it overlaps a {part.title()}"
    :off_leather => "part of it is off the leather"
    :poor_leather(needed, found) => "it needs {needed.title} but lies on {found.title}"
    :stretch_unmarked => "the stretch isn't marked there"
    :turned_too_far(degrees, tolerance) =>
      "it's {degrees}° off the stretch, and may be {tolerance}°"
  }
}

fn degrees_between(a: Axis, b: Axis) -> Int {
  apart = (Int(a) - Int(b)).abs()
  min(apart, 180 - apart)
}

// What's wrong with one cell, for a bit of the piece that needs this grade.
pub fn cell_refusal(cell: Leather?, need: Grade, piece: Piece) -> Refusal? {
  claim (result is none)
    == (cell is some(under)
      and rules.is_good_enough(under, need)
      and rules.is_within_tolerance(piece, under))

  leather = cell else return :off_leather
  if Int(leather.grade()) < Int(need) { return :poor_leather(need, leather.grade()) }

  axis = leather.stretch else return :stretch_unmarked
  (degrees, tolerance) = (degrees_between(axis, piece.stretch), piece.tolerance)
  if degrees > tolerance { :turned_too_far(degrees, tolerance) } else { none }
}

fn leather_refusal(hide: Hide, piece: Piece) -> Refusal? {
  claim (result is none) == rules.suits(hide, piece)

  reach = piece.reach()
  for y in piece.y - reach..piece.y + reach + 1 {
    invariant every row in piece.y - reach..y {
      every column: Int { rules.suits_cell(hide, piece, column, row) }
    }

    for x in piece.x - reach..piece.x + reach + 1 {
      invariant every column in piece.x - reach..x { rules.suits_cell(hide, piece, column, y) }

      need = piece.need_at(x, y) else continue
      if cell_refusal(hide.at(x, y), need, piece) is some(refusal) { return refusal }
    }
  }

  none
}

fn overlap(a: Piece, b: Piece) -> Bool {
  claim result == not rules.are_apart(a, b)

  (a_reach, b_reach) = (a.reach(), b.reach())
  any y in max(a.y - a_reach, b.y - b_reach)..min(a.y + a_reach, b.y + b_reach) + 1 {
    any x in max(a.x - a_reach, b.x - b_reach)..min(a.x + a_reach, b.x + b_reach) + 1 {
      a.covers(x, y) and b.covers(x, y)
    }
  }
}

// Why the piece can't be placed where it is, or none if it can.
pub fn Layout.refusal(self, piece: Piece) -> Refusal? {
  claim (result is none) == rules.fits(@hide, @pieces, piece)

  if @pieces.first_where(other => overlap(other, piece)) is some(other) {
    return :overlaps(other.part)
  }

  leather_refusal(@hide, piece)
}

pub fn Layout.place(edit self, piece: Piece) {
  proved require piece.part.shoe == @shoe

  claim succeeds == rules.fits(old @hide, old @pieces, piece)
  claim @pieces == if succeeds { old @pieces + [piece] } else { old @pieces }
  claim @hide == old @hide and @shoe == old @shoe

  if @refusal(piece) is some(refusal) { fail refusal }
  @pieces.push(piece)
}

// The same hide with another shoe. Each piece in turn becomes that shoe's part of the same name,
// and is left out if there's none in its size, or if that doesn't fit where the piece lay.
pub fn Layout.carried_over(self, shoe: Shoe) -> Layout {
  claim result.hide == @hide and result.shoe == shoe
  claim rules.are_kept_from(@hide, shoe, result.pieces, @pieces)

  // No piece is added, and a layout that keeps its shoe loses nothing.
  claim result.pieces.size <= @pieces.size
  claim every piece in result.pieces {
    any original in @pieces { rules.stands_for(shoe, piece, original) }
  }

  claim if shoe == @shoe { result == self }

  var carried = Layout.new(@hide, shoe)
  for done, piece in @pieces {
    invariant rules.are_kept_from(@hide, shoe, carried.pieces, @pieces[..done])
    invariant if shoe == @shoe { carried.pieces == @pieces[..done] }

    part = shoe.counterpart(piece.part) else continue
    carried.place(Piece.new(part, piece.turn, piece.x, piece.y)) catch _ { continue }
  }

  carried
}

// Removes and returns the piece that covers this cell.
pub fn Layout.lift(edit self, x: Int, y: Int) -> Piece? {
  claim (result is none) == every piece in old @pieces { not piece.covers(x, y) }
  claim if result is some(lifted) { (old @pieces).has(lifted) and lifted.covers(x, y) }

  // Just that piece goes. None is added or repeated, and the rest stay in order.
  claim @pieces == (old @pieces).filter(piece => not piece.covers(x, y))
  claim @hide == old @hide and @shoe == old @shoe

  @pieces.remove(try @pieces.find_where(piece => piece.covers(x, y)))
}

// Changes the hide, and lifts the pieces that it no longer suits.
pub fn Layout.paint(edit self, spans: [Span], paint: Paint) {
  claim @hide.is_painted_from(old @hide, spans, paint) and @shoe == old @shoe
  claim every piece in old @pieces { @pieces.has(piece) == rules.suits(@hide, piece) }
  claim every piece in @pieces { (old @pieces).has(piece) }

  @hide.paint(spans, paint)
  @pieces = @pieces.filter(piece => leather_refusal(@hide, piece) is none)
}
