// The built-in shoe: a cap-toe derby, with six parts for each foot. Its toe points right, and the
// parts that are hardest to find a place for come first.
//
// Older layouts don't carry their shoe, so changing this one can make them break a rule, and then
// they won't open. test/patterns.stet has a fingerprint of the shapes.
import ./design { Design, Face, FaceGrade, Pattern, Tolerance }
import ./outline { Outline }
import ./shoe { Shoe }

// A derby is cut tight from heel to toe and stretches across the foot, which is upright here.
fn pattern(
  name: Str,
  grade: FaceGrade,
  tolerance: Tolerance,
  outline: Outline,
  face: Outline,
) -> Pattern {
  Pattern {
    name,
    per_foot: 1,
    stretch: 90,
    tolerance,
    outline,
    faces: [Face { grade, outline: face }],
  }
}

pub const drawing = Design {
  name: "derby",
  size: 40,
  smallest: 35,
  largest: 46,
  parts: [
    pattern(
      "vamp",
      :a,
      15,
      [
        (65, 0),
        (58, 50),
        (40, 88),
        (-20, 100),
        (-85, 98),
        (-80, 55),
        (-45, 38),
        (-30, 0),
        (-45, -38),
        (-70, -52),
        (-72, -92),
        (-20, -95),
        (42, -82),
        (59, -46),
      ],
      [
        (55, 0),
        (48, 48),
        (34, 73),
        (-20, 85),
        (-73, 84),
        (-71, 62),
        (-37, 45),
        (-20, 0),
        (-37, -45),
        (-60, -58),
        (-61, -77),
        (-20, -80),
        (35, -68),
        (49, -44),
      ],
    ),
    pattern(
      "toe cap",
      :a,
      10,
      [(45, 8), (38, 40), (12, 68), (-38, 85), (-30, 0), (-38, -82), (8, -60), (35, -28)],
      [(30, 8), (24, 33), (3, 55), (-36, 69), (-30, 0), (-36, -65), (-2, -48), (21, -21)],
    ),
    pattern(
      "outer quarter",
      :b,
      20,
      [(90, -5), (55, 48), (-85, 48), (-88, -35), (-45, -22), (-10, -26), (20, -52), (55, -32)],
      [(90, -5), (65, 33), (-76, 33), (-78, -32), (-45, -22), (-10, -26), (20, -52), (55, -32)],
    ),
    pattern(
      "inner quarter",
      :b,
      25,
      [(85, 5), (52, -48), (-10, -42), (-80, -48), (-83, 35), (-10, 31), (20, 52), (52, 32)],
      [(85, 5), (61, -33), (-10, -27), (-71, -32), (-73, 34), (-10, 31), (20, 52), (52, 32)],
    ),
    pattern(
      "heel",
      :c,
      30,
      [(75, 38), (-68, 38), (-58, 0), (-25, -32), (0, -38), (28, -32), (63, 0)],
      [(70, 23), (-64, 23), (-58, 0), (-25, -32), (0, -38), (28, -32), (63, 0)],
    ),
    pattern(
      "tongue",
      :c,
      45,
      [(52, 22), (-30, 35), (-48, 24), (-53, 0), (-46, -22), (-28, -32), (52, -22)],
      [(37, 24), (-30, 35), (-48, 24), (-53, 0), (-46, -22), (-28, -32), (37, -24)],
    ),
  ],
}

// This is README.md's table.
claim drawing.parts.map(part => part.tolerance) == [15, 10, 20, 25, 30, 45]
claim drawing.parts.map(part => part.faces.first()?.grade) == [:a, :a, :b, :b, :c, :c]

claim every part in drawing.parts {
  part.per_foot == 1 and part.stretch == 90 and part.faces.size == 1
}

// Its parts in their order, as the layouts that don't carry a shoe name them.
pub type DerbyKind = vamp | toe_cap | outer_quarter | inner_quarter | heel | tongue

pub fn built_in() -> Shoe {
  Shoe.new(drawing) catch e { panic("{e.reason}") }
}
