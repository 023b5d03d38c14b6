import ./derby { DerbyKind }
import ./helpers { DerbyPart, derby_part }
import ./shoe { Foot }

test "the largest size of every part is within 30 cells of its middle, however it's turned" {
  part = derby_part(each(DerbyKind.all), each(Foot.all), 46)
  for turn in 0..360 {
    piece = Piece.new(part, turn, 0, 0)
    expect piece.covers(0, 0) and piece.reach() <= 30
  }
}

test "a piece has a face of its grade and a hidden edge that takes scars" (
  drawn: DerbyPart,
  turn: Turn,
) {
  part = drawn.part()
  needs = Piece.new(part, turn, 50, 50).cells().map(((_, need)) => need)
  expect Set.of(needs) == Set.of([part.pattern().faces[0].grade.need, :scarred])
  expect needs.count(need => need == part.pattern().faces[0].grade.need) * 2 > needs.size
}

test "a piece's cells hold its area, with only a narrow margin" (drawn: DerbyPart, turn: Turn) {
  part = drawn.part()
  covered = Piece.new(part, turn, 50, 50).cells().size * 25
  expect part.area() <= covered <= part.area() * 13 / 10
}

test "a size 40 pair takes an eighth more leather than its patterns, as README.md says" {
  parts = DerbyKind.all.flat_map(kind => Foot.all.map(foot => derby_part(kind, foot, 40)))
  covered = parts.sum(part => Piece.new(part, 0, 50, 50).cells().size * 25)
  expect covered * 100 / parts.sum(part => part.area()) == 112
}

test "the corners are where trigonometry puts them" (drawn: DerbyPart, turn: Turn) {
  part = drawn.part()
  piece = Piece.new(part, turn, 50, 50)
  pattern = part.pattern()
  for index, corner in pattern.faces[0].outline + pattern.outline {
    upward = F64(if part.foot is :left { -corner.1 } else { corner.1 })
    angle = upward.atan2(F64(corner.0)) + F64(turn).to_radians()

    // This stops just short of the corner, so that rounding can't carry it over a cell's border.
    cells = F64(corner.0).hypot(upward) * F64(part.size) / 40.0 / 5.0 - 0.02
    x = (50.5 + cells * angle.cos()).floor().to_int_clamped(0, 100)
    y = (50.5 - cells * angle.sin()).floor().to_int_clamped(0, 100)
    expect piece.covers(x, y)
    if index < pattern.faces[0].outline.size {
      expect piece.need_at(x, y) == part.pattern().faces[0].grade.need
    }
  }
}

test "left and right differ, and so do the sizes" {
  left = derby_part(each(DerbyKind.all), :left, 40)
  cells = Piece.new(left, 0, 50, 50).cells()
  expect cells != Piece.new(Part { ..left, foot: :right }, 0, 50, 50).cells()
  expect cells.size < Piece.new(Part { ..left, size: 43 }, 0, 50, 50).cells().size
}

test "the stretch turns with the piece" {
  part = derby_part(:vamp, each(Foot.all), 40)
  expect [0, 30, 90, 180, 345].map(turn => Int(Piece.new(part, turn, 0, 0).stretch))
    == [90, 120, 0, 90, 75]
}

test "moving a piece is the same as making it there" (drawn: DerbyPart, turn: Turn, x: Position) {
  part = drawn.part()
  expect Piece.new(part, turn, 3, 4).moved_to(x, 7) == Piece.new(part, turn, x, 7)
}
