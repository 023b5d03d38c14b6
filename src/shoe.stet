// The shoe that's being cut, and its parts.
import json
import ./derby
import ./design { Design, Pattern }
import ./grid { Point }

// A design that has nothing wrong with it. Its copies share their patterns.
pub type Shoe { pub readonly design: Frozen<Design> }
  claim @design.value.problem() == none

pub data BadShoe { reason: Text }

pub fn Shoe.new(take design: Design) -> Shoe {
  claim if succeeds { result.design.value == design }
  claim every shoe: Shoe {
    if shoe.design.value == design { succeeds and result == shoe }
  }

  if design.problem() is some(reason) { fail BadShoe { reason } }
  Shoe { design: Frozen.of(design) }
}

// Reads a shoe file.
pub fn decode(contents: [u8]) -> Shoe {
  claim if succeeds {
    json.means_strictly(json.unmarked(contents), result.design.value)
  }

  Shoe.new(json.decode_strict<Design>(contents) catch e { fail BadShoe { reason: "{e}" } })
}

pub fn encode(shoe: Shoe) -> Text { json.pretty(json.encode(shoe.design.value)) }

// Every printed shoe reads back as the same shoe. This is only here for its claim.
pub fn reads_back(shoe: Shoe) -> Bool {
  claim succeeds and result

  decode(encode(shoe) + "\n") == shoe
}

// In the order of the derby's parts.
pub type Kind = vamp | toe_cap | outer_quarter | inner_quarter | heel | tongue

pub type Foot = left | right

// EU sizes.
pub const smallest_size = 35
pub const largest_size = 46
pub type ShoeSize = Int where smallest_size <= it <= largest_size
pub const all_sizes: List<ShoeSize> = [35, 36, 37, 38, 39, 40, 41, 42, 43, 44, 45, 46]

claim every size: ShoeSize { all_sizes.count(other => other == size) == 1 }

// The size at which the patterns are drawn. EU sizes are proportional to length.
pub const pattern_size = 40

pub data Part { kind: Kind, foot: Foot, size: ShoeSize }

pub fn Part.title(self) -> Text { "{@foot.name} {@pattern().name}" }

pub fn Part.pattern(self) -> read Pattern { derby.drawing.parts[Int(@kind)] }

const pattern_areas: List<u32> = Kind.all.map(
  kind => u32(grid.area(derby.drawing.parts[Int(kind)].outline.map(((x, y)) => Point { x, y })))
)

// In square millimeters, however the part is turned.
pub fn Part.area(self) -> Int {
  claim result > 0

  Int(pattern_areas[Int(@kind)]) * @size * @size / (pattern_size * pattern_size)
}
