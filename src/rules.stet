// The rules for placing a piece, in the words of SPEC.md. Only claims use these. They're written
// apart from the checks in layout.stet, so that one slip can't change both.
import ./hide { Grade, Hide, Leather }
import ./piece { Piece }

pub spec fn is_good_enough(leather: Leather, need: Grade) -> Bool {
  match need {
    :a => not leather.is_scarred and leather.zone is :a
    :b => not leather.is_scarred and leather.zone is :a | :b
    :c => not leather.is_scarred
    :scarred => true
  }
}

// An unturned piece stretches upright, and half a turn makes no difference.
pub spec fn is_within_tolerance(piece: Piece, leather: Leather) -> Bool {
  axis = leather.stretch else return false
  apart = 90 + piece.turn - Int(axis)
  tolerance = piece.part.kind.tolerance
  apart.abs() <= tolerance or (apart - 180).abs() <= tolerance or (apart - 360).abs() <= tolerance
}

pub spec fn suits_cell(hide: Hide, piece: Piece, x: Int, y: Int) -> Bool {
  need = piece.need_at(x, y) else return true
  leather = hide.at(x, y) else return false
  is_good_enough(leather, need) and is_within_tolerance(piece, leather)
}

pub spec fn suits(hide: Hide, piece: Piece) -> Bool {
  every y: Int {
    every x: Int { suits_cell(hide, piece, x, y) }
  }
}

pub spec fn are_apart(a: Piece, b: Piece) -> Bool {
  every y: Int {
    every x: Int { not (a.covers(x, y) and b.covers(x, y)) }
  }
}

pub spec fn fits(hide: Hide, placed: [Piece], piece: Piece) -> Bool {
  suits(hide, piece) and every other in placed { are_apart(other, piece) }
}
