// The rules for placing a piece, in the words of SPEC.md. Only claims use these. They're written
// apart from the checks in layout.stet, so that one slip can't change both.
import ./hide { Grade, Hide, Leather }
import ./piece { Piece }
import ./shoe { Kind }

// This and `tolerance_of` are README.md's table. The code has its own in shoe.stet.
spec fn face_grade(kind: Kind) -> Grade {
  match kind {
    :vamp | :toe_cap => :a
    :outer_quarter | :inner_quarter => :b
    :heel | :tongue => :c
  }
}

spec fn tolerance_of(kind: Kind) -> Int {
  match kind {
    :vamp => 15
    :toe_cap => 10
    :outer_quarter => 20
    :inner_quarter => 25
    :heel => 30
    :tongue => 45
  }
}

// A piece needs its part's grade wherever its face lies, any leather under the rest of its outline,
// and nothing elsewhere.
pub proof fn needs_follow_the_pattern(piece: Piece, x: Int, y: Int) {
  claim piece.need_at(x, y)
    == if piece.has_face_on(x, y) {
      some(face_grade(piece.part.kind))
    } else if piece.has_outline_on(x, y) {
      some(Grade.scarred)
    } else {
      none
    }
}

pub spec fn is_good_enough(leather: Leather, need: Grade) -> Bool {
  match need {
    :a => not leather.is_scarred and leather.zone is :a
    :b => not leather.is_scarred and leather.zone is :a | :b
    :c => not leather.is_scarred
    :scarred => true
  }
}

// An unturned piece stretches upright, and half a turn makes no difference.
pub spec fn is_within_tolerance(piece: Piece, leather: Leather) -> Bool {
  axis = leather.stretch else return false
  apart = 90 + piece.turn - Int(axis)
  tolerance = tolerance_of(piece.part.kind)
  apart.abs() <= tolerance or (apart - 180).abs() <= tolerance or (apart - 360).abs() <= tolerance
}

pub spec fn suits_cell(hide: Hide, piece: Piece, x: Int, y: Int) -> Bool {
  need = piece.need_at(x, y) else return true
  leather = hide.at(x, y) else return false
  is_good_enough(leather, need) and is_within_tolerance(piece, leather)
}

pub spec fn suits(hide: Hide, piece: Piece) -> Bool {
  every y: Int {
    every x: Int { suits_cell(hide, piece, x, y) }
  }
}

pub spec fn are_apart(a: Piece, b: Piece) -> Bool {
  every y: Int {
    every x: Int { not (a.covers(x, y) and b.covers(x, y)) }
  }
}

pub spec fn fits(hide: Hide, placed: [Piece], piece: Piece) -> Bool {
  suits(hide, piece) and every other in placed { are_apart(other, piece) }
}

pub proof fn middle_is_on_table(hide: Hide, piece: Piece) {
  claim if suits(hide, piece) { hide.is_on_table(piece.x, piece.y) }

  prove if suits(hide, piece) { suits_cell(hide, piece, piece.x, piece.y) }
}
