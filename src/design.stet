// What a shoe file holds, and what can be wrong with one.
import json { Json }
import unicode
import ./grid { Point }
import ./hide { Grade, turn_step }
import ./outline { Outline, max_overhang_mm, max_radius_mm }

// EU sizes, which are proportional to length.
pub const min_size = 16
pub const max_size = 50
pub type ShoeSize = Int where min_size <= it <= max_size

pub type PerFoot = Int where 1 <= it <= 4
pub type Stretch = Int where 0 <= it <= 179
pub type Tolerance = Int where 0 <= it <= 90

pub table FaceGrade | need: Grade {
  a                 | :a
  b                 | :b
  c                 | :c
}

pub FaceGrade is Json { casing = :upper }

// An area that shows on the finished shoe.
pub data Face { grade: FaceGrade, outline: Outline }

pub type Faces = List<Face> where it.size <= 4, "must have 0 to 4 faces"

// One part, as its left piece. Whatever isn't in a face is a hidden edge, which goes under the sole
// or under another part.
pub data Pattern {
  name: Text,
  per_foot: PerFoot,
  stretch: Stretch,
  // How many degrees it may be turned from the leather's stretch.
  tolerance: Tolerance,
  outline: Outline,
  faces: Faces,
}

pub const max_parts = 16
pub type Patterns = List<Pattern> where 1 <= it.size <= max_parts, "must have 1 to 16 parts"

// `size` is the one that the patterns are drawn in.
pub data Design {
  name: Text,
  size: ShoeSize,
  smallest: ShoeSize,
  largest: ShoeSize,
  parts: Patterns,
}

pub Design is Json { is_saved = true }

pub spec fn is_same_name(a: Pattern, b: Pattern) -> Bool {
  unicode.nfc_spec(a.name) == unicode.nfc_spec(b.name)
}

pub spec fn have_own_names(parts: [Pattern]) -> Bool {
  every j in 0..parts.size {
    every i in 0..j { not is_same_name(parts[i], parts[j]) }
  }
}

// The first thing that's wrong, of those that the types can't rule out. It begins with its place in
// the file, as the JSON reader's messages do.
pub fn Design.problem(self) -> Text? {
  claim if result is none { have_own_names(@parts) }

  if name_problem(@name, "name") is some(problem) { return problem }
  if @smallest > @largest { return `"smallest": can't be more than "largest"` }
  if not (@smallest <= @size <= @largest) { return "\"size\": must be {@smallest} to {@largest}" }

  for index, pattern in @parts {
    invariant have_own_names(@parts[..index])

    place = "parts[{index}]"
    if name_problem(pattern.name, "{place}.name") is some(problem) { return problem }

    if find_named(@parts[..index], pattern.name) is some(earlier) {
      return "\"{place}.name\": parts[{earlier}] is named {pattern.name} too"
    }

    corners = outline.corners_of(pattern.outline)
    if @outline_problem(corners, "{place}.outline") is some(problem) { return problem }
    for number, face in pattern.faces {
      if face_problem(outline.corners_of(face.outline), corners, "{place}.faces[{number}].outline")
          is some(problem) {
        return problem
      }
    }
  }

  none
}

// The first part that nobody could place. It's apart from `problem`, since a saved layout may have
// such a shoe, and still has to open.
pub fn Design.tolerance_problem(self) -> Text? {
  index = try @parts.find_where(pattern => pattern.tolerance < least_tolerance(pattern.stretch))
  stretch = @parts[index].stretch
  "\"parts[{index}].tolerance\": must be at least {least_tolerance(stretch)} for a stretch of "
    + "{stretch}, since pieces turn in steps of {turn_step}°"
}

fn least_tolerance(stretch: Stretch) -> Int {
  min(stretch % turn_step, turn_step - stretch % turn_step)
}

// A letter is the same whether its accents are written with it or after it.
pub fn find_named(parts: [Pattern], name: Str) -> Int? {
  wanted = unicode.nfc(name)
  parts.find_where(pattern => unicode.nfc(pattern.name) == wanted)
}

// A Vietnamese letter counts once, even if its accents are written after it.
fn name_problem(name: Str, place: Str) -> Text? {
  if 1 <= unicode.nfc(name).char_count() <= 20 and name.chars.all(unicode.is_printable) {
    return none
  }

  "\"{place}\": must be 1 to 20 printable characters"
}

fn Design.outline_problem(self, corners: [Point], place: Str) -> Text? {
  if crossing_problem(corners, place) is some(problem) { return problem }

  middle = Point { x: 0, y: 0 }
  if not outline.is_strictly_inside(corners, middle) {
    return "\"{place}\": must have [0,0] strictly inside"
  }

  too_far = try corners.find_where(corner => {
    outline.squared_distance(corner, middle) * @largest.pow(2) > (max_radius_mm * @size).pow(2)
  })

  "\"{place}[{too_far}]\": is over {max_radius_mm} mm from [0,0] in size {@largest}"
}

fn face_problem(face: [Point], part: [Point], place: Str) -> Text? {
  if crossing_problem(face, place) is some(problem) { return problem }

  outside = try face.find_where(corner => outline.overhangs(part, corner))
  "\"{place}[{outside}]\": is over {max_overhang_mm} mm outside its part"
}

fn crossing_problem(corners: [Point], place: Str) -> Text? {
  (first, second) = try outline.meeting_sides(corners)
  "\"{place}\": crosses or touches itself, on the sides from corners {first} and {second}"
}
