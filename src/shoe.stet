// The shoe that's being cut, and its parts.
import ./derby
import ./design { Pattern }
import ./grid { Point }

// In the order of the derby's parts.
pub type Kind = vamp | toe_cap | outer_quarter | inner_quarter | heel | tongue

pub type Foot = left | right

// EU sizes.
pub const smallest_size = 35
pub const largest_size = 46
pub type ShoeSize = Int where smallest_size <= it <= largest_size
pub const all_sizes: List<ShoeSize> = [35, 36, 37, 38, 39, 40, 41, 42, 43, 44, 45, 46]

claim every size: ShoeSize { all_sizes.count(other => other == size) == 1 }

// The size at which the patterns are drawn. EU sizes are proportional to length.
pub const pattern_size = 40

pub data Part { kind: Kind, foot: Foot, size: ShoeSize }

pub fn Part.title(self) -> Text { "{@foot.name} {@pattern().name}" }

pub fn Part.pattern(self) -> read Pattern { derby.drawing.parts[Int(@kind)] }

const pattern_areas: List<u32> = Kind.all.map(
  kind => u32(grid.area(derby.drawing.parts[Int(kind)].outline.map(((x, y)) => Point { x, y })))
)

// In square millimeters, however the part is turned.
pub fn Part.area(self) -> Int {
  claim result > 0

  Int(pattern_areas[Int(@kind)]) * @size * @size / (pattern_size * pattern_size)
}
