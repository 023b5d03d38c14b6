// The rules for placing a piece, in the words of SPEC.md. Only claims use these. They're written
// apart from the checks in layout.stet, so that one slip can't change both.
import ./design { FaceGrade, Pattern }
import ./hide { Grade, Hide, Leather }
import ./piece { Piece }
import ./shoe { Shoe }

spec fn has_face_on(piece: Piece, grade: FaceGrade, x: Int, y: Int) -> Bool {
  any face in piece.part.pattern().faces { face.grade == grade and piece.lays(face.outline, x, y) }
}

// A piece takes the leather that its outline touches and no other, however its faces are drawn.
pub proof fn takes_just_its_outline(piece: Piece, x: Int, y: Int) {
  claim piece.covers(x, y) == piece.lays(piece.part.pattern().outline, x, y)
}

// Under its outline, a piece needs the best grade of the faces that lie on a cell, or any leather
// if none does.
pub proof fn needs_follow_the_pattern(piece: Piece, x: Int, y: Int) {
  claim piece.need_at(x, y)
    == if not piece.lays(piece.part.pattern().outline, x, y) {
      none
    } else if has_face_on(piece, :a, x, y) {
      some(Grade.a)
    } else if has_face_on(piece, :b, x, y) {
      some(Grade.b)
    } else if has_face_on(piece, :c, x, y) {
      some(Grade.c)
    } else {
      some(Grade.scarred)
    }
}

// A hidden edge's need is `:scarred`, since even a scar will do for it.
pub spec fn is_good_enough(leather: Leather, need: Grade) -> Bool {
  match need {
    :a => not leather.is_scarred and leather.zone is :a
    :b => not leather.is_scarred and leather.zone is :a | :b
    :c => not leather.is_scarred
    :scarred => true
  }
}

// A right piece's stretch is the left's mirrored, and half a turn makes no difference.
pub spec fn is_within_tolerance(piece: Piece, leather: Leather) -> Bool {
  axis = leather.stretch else return false
  pattern = piece.part.pattern()
  unturned = if piece.part.foot is :right { -pattern.stretch } else { pattern.stretch }
  apart = unturned + piece.turn - Int(axis)
  any half_turns in [-360, -180, 0, 180, 360, 540] {
    (apart - half_turns).abs() <= pattern.tolerance
  }
}

// The keys turn both a piece and the hide's stretch in steps of 5°.
pub spec fn can_follow_a_stretch(pattern: Pattern) -> Bool {
  any steps in 0..=36 { (pattern.stretch - 5 * steps).abs() <= pattern.tolerance }
}

pub spec fn suits_cell(hide: Hide, piece: Piece, x: Int, y: Int) -> Bool {
  need = piece.need_at(x, y) else return true
  leather = hide.at(x, y) else return false
  is_good_enough(leather, need) and is_within_tolerance(piece, leather)
}

pub spec fn suits(hide: Hide, piece: Piece) -> Bool {
  every y: Int {
    every x: Int { suits_cell(hide, piece, x, y) }
  }
}

pub spec fn are_apart(a: Piece, b: Piece) -> Bool {
  every y: Int {
    every x: Int { not (a.covers(x, y) and b.covers(x, y)) }
  }
}

pub spec fn fits(hide: Hide, placed: [Piece], piece: Piece) -> Bool {
  suits(hide, piece) and every other in placed { are_apart(other, piece) }
}

pub proof fn middle_is_on_table(hide: Hide, piece: Piece) {
  claim if suits(hide, piece) { hide.is_on_table(piece.x, piece.y) }
}

// Whether it's a piece of this shoe with the name, foot, size, turn and place of the original.
pub spec fn stands_for(shoe: Shoe, piece: Piece, original: Piece) -> Bool {
  piece.part.shoe == shoe
    and piece.part.matches(original.part)
    and piece.turn == original.turn
    and piece.x == original.x
    and piece.y == original.y
}

// Whether the kept pieces stand for some of the originals, one each and in order, and nothing that
// stands for one of the rest would have fitted beside those that were kept before it.
pub spec fn are_kept_from(hide: Hide, shoe: Shoe, kept: [Piece], originals: [Piece]) -> Bool {
  original = originals.last() else return kept.is_empty()
  earlier = originals[..originals.size - 1]
  is_kept = kept.last() is some(piece)
    and stands_for(shoe, piece, original)
    and are_kept_from(hide, shoe, kept[..kept.size - 1], earlier)

  is_kept
    or (are_kept_from(hide, shoe, kept, earlier) and every piece: Piece {
      not (stands_for(shoe, piece, original) and fits(hide, kept, piece))
    })
}
