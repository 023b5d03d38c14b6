// The shoe that's being cut, and its parts.
import json
import ./design { Design, Pattern, ShoeSize, max_parts }
import ./grid
import ./outline

// A design that has nothing wrong with it. Its copies share their patterns.
pub type Shoe { pub readonly design: Frozen<Design>, areas: Frozen<List<u32>> }
  where areas.size == design.parts.size
  claim @design.value.problem() == none
  claim design.have_own_names(@design.parts)
  claim @areas.value == drawn_areas(@design.value)

fn drawn_areas(design: Design) -> List<u32> {
  design.parts.map(pattern => u32(grid.area(outline.corners_of(pattern.outline))))
}

pub data BadShoe { reason: Text }

pub fn Shoe.new(take design: Design) -> Shoe {
  claim if succeeds { result.design.value == design }
  claim every shoe: Shoe {
    if shoe.design.value == design { succeeds and result == shoe }
  }

  if design.problem() is some(reason) { fail BadShoe { reason } }
  Shoe { areas: Frozen.of(drawn_areas(design)), design: Frozen.of(design) }
}

// Whether a shoe file with these contents gives this shoe's values.
spec fn describes(contents: [u8], shoe: Shoe) -> Bool {
  opaque
  text = json.unmarked(contents)
  is_utf8(text) and json.means_as_saved(text, shoe.design.value)
}

// Reads a shoe file.
pub fn decode(contents: [u8]) -> Shoe {
  claim if succeeds { describes(contents, result) }
  claim every shoe: Shoe {
    if describes(contents, shoe) { succeeds and result == shoe }
  }

  Shoe.new(json.decode_saved<Design>(contents) catch e { fail BadShoe { reason: explain(e) } })
}

// The error's own text would hide the name of an unknown field.
fn explain(error: json.Error) -> Text {
  if error.path.is_empty() { "{error}" } else { "{json.quote(error.path)}: {error.reason}" }
}

pub fn encode(shoe: Shoe) -> Text {
  claim json.means_as_saved(result, shoe.design.value)

  json.pretty(json.encode(shoe.design.value))
}

// Every printed shoe reads back as the same shoe. This is only here for its claim.
pub fn reads_back(shoe: Shoe) -> Bool {
  claim succeeds and result

  printed = encode(shoe) + "\n"
  decode(printed) == shoe
}

// A part's place in its shoe's list.
pub type Kind = Int where 0 <= it < max_parts

pub type Foot = left | right

pub fn Shoe.has_size(self, size: Int) -> Bool { @design.smallest <= size <= @design.largest }

pub data Part { shoe: Shoe, kind: Kind, foot: Foot, size: ShoeSize }
  where kind < shoe.design.parts.size and shoe.has_size(size)

// It's none if the shoe has no such part, or doesn't come in that size.
pub fn Shoe.part(self, kind: Int, foot: Foot, size: Int) -> Part? {
  if not (0 <= kind < @design.parts.size and @has_size(size)) { return none }
  Part { shoe: self, kind, foot, size }
}

// They may be parts of different shoes.
pub spec fn Part.matches(self, other: Part) -> Bool {
  design.is_same_name(@pattern(), other.pattern()) and @foot == other.foot and @size == other.size
}

// This shoe's part with the name, foot and size of another shoe's, if it has one.
pub fn Shoe.counterpart(self, other: Part) -> Part? {
  claim every part: Part {
    (result == part) == (part.shoe == self and part.matches(other))
  }

  @part(try design.find_named(@design.parts, other.pattern().name), other.foot, other.size)
}

pub fn Shoe.title_of(self, kind: Kind, foot: Foot) -> Text {
  "{foot.name} {@design.parts[kind].name}"
}

// In square millimeters, however the part is turned. It's rounded down, so a speck's may be 0.
pub fn Shoe.area_of(self, kind: Kind, size: ShoeSize) -> Int {
  require kind < @design.parts.size

  claim result >= 0

  Int(@areas[kind]) * size * size / (@design.size * @design.size)
}

pub fn Part.pattern(self) -> read Pattern { @shoe.design.parts[@kind] }
pub fn Part.title(self) -> Text { @shoe.title_of(@kind, @foot) }
pub fn Part.area(self) -> Int { @shoe.area_of(@kind, @size) }
