// The shoe that's being cut: a cap-toe derby, with six parts for each foot.
//
// Changing it can make a saved layout break a rule, and then that won't open. The claims keep their
// own copy of the grades and tolerances in src/rules.stet, and test/patterns.stet has a fingerprint
// of the shapes.
import ./grid { Point }
import ./hide { Grade }

// `grade` is what the visible face needs. `tolerance` is how many degrees the part may be turned
// from the leather's stretch. The parts that are hardest to find a place for come first.
pub table Kind  | title: Str      | grade: Grade | tolerance: Int {
  vamp          | "vamp"          | :a           | 15
  toe_cap       | "toe cap"       | :a           | 10
  outer_quarter | "outer quarter" | :b           | 20
  inner_quarter | "inner quarter" | :b           | 25
  heel          | "heel"          | :c           | 30
  tongue        | "tongue"        | :c           | 45
}

pub type Foot = left | right

// EU sizes.
pub const smallest_size = 35
pub const largest_size = 46
pub type ShoeSize = Int where smallest_size <= it <= largest_size
pub const all_sizes: List<ShoeSize> = [35, 36, 37, 38, 39, 40, 41, 42, 43, 44, 45, 46]

claim every size: ShoeSize { all_sizes.count(other => other == size) == 1 }

// The size at which the patterns are drawn. EU sizes are proportional to length.
pub const pattern_size = 40

pub data Part { kind: Kind, foot: Foot, size: ShoeSize }

pub fn Part.title(self) -> Text { "{@foot.name} {@kind.title}" }

// Both polygons are in millimeters around the part's middle. `face` is what shows on the finished
// shoe. The rest of `outline` is a hidden edge, which goes under the sole or under another part.
pub data Pattern { outline: List<Point>, face: List<Point> }

fn drawn(outline: [(Int, Int)], face: [(Int, Int)]) -> Pattern {
  Pattern { outline: grid.points(outline), face: grid.points(face) }
}

// A shoe is cut tight from heel to toe and stretches across the foot, which is upright in a
// pattern.
pub const pattern_stretch = 90

// The pattern for the left foot, with the toe pointing right.
pub fn Kind.pattern(self) -> Pattern {
  match self {
    :vamp => drawn(
      [
        (65, 0),
        (58, 50),
        (40, 88),
        (-20, 100),
        (-85, 98),
        (-80, 55),
        (-45, 38),
        (-30, 0),
        (-45, -38),
        (-70, -52),
        (-72, -92),
        (-20, -95),
        (42, -82),
        (59, -46),
      ],
      [
        (55, 0),
        (48, 48),
        (34, 73),
        (-20, 85),
        (-73, 84),
        (-71, 62),
        (-37, 45),
        (-20, 0),
        (-37, -45),
        (-60, -58),
        (-61, -77),
        (-20, -80),
        (35, -68),
        (49, -44),
      ],
    )
    :toe_cap => drawn(
      [(45, 8), (38, 40), (12, 68), (-38, 85), (-30, 0), (-38, -82), (8, -60), (35, -28)],
      [(30, 8), (24, 33), (3, 55), (-36, 69), (-30, 0), (-36, -65), (-2, -48), (21, -21)],
    )
    :outer_quarter => drawn(
      [(90, -5), (55, 48), (-85, 48), (-88, -35), (-45, -22), (-10, -26), (20, -52), (55, -32)],
      [(90, -5), (65, 33), (-76, 33), (-78, -32), (-45, -22), (-10, -26), (20, -52), (55, -32)],
    )
    :inner_quarter => drawn(
      [(85, 5), (52, -48), (-10, -42), (-80, -48), (-83, 35), (-10, 31), (20, 52), (52, 32)],
      [(85, 5), (61, -33), (-10, -27), (-71, -32), (-73, 34), (-10, 31), (20, 52), (52, 32)],
    )
    :heel => drawn(
      [(75, 38), (-68, 38), (-58, 0), (-25, -32), (0, -38), (28, -32), (63, 0)],
      [(70, 23), (-64, 23), (-58, 0), (-25, -32), (0, -38), (28, -32), (63, 0)],
    )
    :tongue => drawn(
      [(52, 22), (-30, 35), (-48, 24), (-53, 0), (-46, -22), (-28, -32), (52, -22)],
      [(37, 24), (-30, 35), (-48, 24), (-53, 0), (-46, -22), (-28, -32), (37, -24)],
    )
  }
}

const pattern_areas: List<u32> = Kind.all.map(kind => u32(grid.area(kind.pattern().outline)))

// In square millimeters, however the part is turned.
pub fn Part.area(self) -> Int {
  claim result > 0

  Int(pattern_areas[Int(@kind)]) * @size * @size / (pattern_size * pattern_size)
}
