import ./helpers { edited, sandal, sandal_with }
import ./shoe

const strap = "[[-200,-10],[200,-10],[200,10],[-200,10]]"
const first_face = "[[10,-30],[50,-30],[50,30],[10,30]]"

fn problem_in(shoe_file: Str) -> Text? {
  _ = shoe.decode(shoe_file) catch e { return e.reason }
  none
}

test "each fault in a shape is named, with its place" {
  for (from, to, problem) in [
    (
      strap,
      "[[-200,-10],[200,-10],[-200,10],[200,10]]",
      `"parts[1].outline": crosses or touches itself, on the sides from corners 1 and 3`,
    ),
    (
      strap,
      "[[0,0],[200,0],[200,20],[0,20]]",
      `"parts[1].outline": must have [0,0] strictly inside`,
    ),
    (strap, "[[-200,-10],[200,10]]", `"parts[1].outline": must have 3 to 100 corners`),
    ("200", "364", `"parts[1].outline[0]": is over 400 mm from [0,0] in size 44`),
    ("200", "9000000000000000000", `"parts[1].outline[0][0]": is over 400 mm from [0,0]`),
    (
      first_face,
      "[[10,-30],[62,-30],[62,30],[10,30]]",
      `"parts[0].faces[0].outline[1]": is over 1 mm outside its part`,
    ),
    (
      first_face,
      "[[10,0],[20,0],[30,0]]",
      `"parts[0].faces[0].outline": crosses or touches itself, on the sides from corners 1 and 2`,
    ),
  ] {
    expect problem_in(sandal_with(from, to)) == problem
  }
}

test "a shape may go right up to its limits" {
  expect problem_in(sandal_with("200", "363")) is none
  expect problem_in(sandal_with(first_face, "[[10,-30],[61,-30],[61,30],[10,30]]")) is none
}

test "each field is needed, and has to be whole and in its range" {
  for (from, to, problem) in [
    (`"per_foot": 2`, `"per_foot": 0`, `"parts[1].per_foot": must be 1 to 4`),
    (`"per_foot": 2`, `"per_foot": 5`, `"parts[1].per_foot": must be 1 to 4`),
    (`"per_foot": 2`, `"per_foot": 1.5`, `"parts[1].per_foot": must be a whole number`),
    (`"tolerance": 5,`, "", `"parts[1].tolerance": is needed`),
    (`"tolerance": 5`, `"tolerance": 91`, `"parts[1].tolerance": must be 0 to 90`),
    (`"stretch": 30`, `"stretch": 180`, `"parts[1].stretch": must be 0 to 179`),
    (`"stretch": 30`, `"stretch": -1`, `"parts[1].stretch": must be 0 to 179`),
    (`, "faces": []`, "", `"parts[1].faces": is needed`),
    (
      `, "faces": []`,
      `, "faces": [], "grade": "A"`,
      `"parts[1].grade": isn't known to this version of the program, so a newer one may have saved it`,
    ),
    (
      `, "faces": []`,
      `, "faces": [],`,
      "must be JSON, but has a syntax error at line 7, column 70",
    ),
    (`"B"`, `"b"`, `"parts[0].faces[1].grade": must be A, B or C`),
    (`"smallest": 30`, `"smallest": 15`, `"smallest": must be 16 to 50`),
    (`"largest": 44`, `"largest": 51`, `"largest": must be 16 to 50`),
    (`"smallest": 30`, `"smallest": 41`, `"size": must be 41 to 44`),
    (`"smallest": 30`, `"smallest": 45`, `"smallest": can't be more than "largest"`),
    (`"largest": 44`, `"largest": 39`, `"size": must be 30 to 39`),
  ] {
    expect problem_in(sandal_with(from, to)) == problem
  }
}

test "a name is 1 to 20 printable characters, however its accents are written" {
  letter = each("x", "ế", "e\u{302}\u{301}", "靴")
  expect problem_in(sandal_with("strap", letter.repeat(20))) is none
  for name in [letter.repeat(21), "", `a\u001b`, `a\n`, `a\u007f`, `a\u009b`, `a\u202e`] {
    expect problem_in(sandal_with("strap", name))
      == `"parts[1].name": must be 1 to 20 printable characters`
    expect problem_in(sandal_with("Dép quai", name))
      == `"name": must be 1 to 20 printable characters`
  }
}

test "no two parts share a name, however its accents are written" {
  expect problem_in(sandal_with("mũi", "strap")) == `"parts[1].name": parts[0] is named strap too`
  expect problem_in(sandal_with("strap", "mu\u{303}i"))
    == "\"parts[1].name\": parts[0] is named mu\u{303}i too"
  expect problem_in(sandal_with("strap", "Mũi")) is none
}

fn reads(design: Design, list_start: Str, item: Str, copies: Size) -> Bool {
  text = edited(json.encode(design), list_start, list_start + "{item},".repeat(copies))
  json.try_decode<Design>(text) is not none
}

test "there may be 16 parts, 4 faces and 100 corners, and no more" {
  design = sandal().design.value
  toe = design.parts[0]
  just_toe = Design { ..design, parts: [toe] }
  extra = each(0, 1)
  expect reads(
    just_toe,
    `"parts":[`,
    json.parse(json.encode(design)).at("parts").item(0).json(),
    15 + extra,
  ) == (extra == 0)
  expect reads(just_toe, `"faces":[`, `{"grade":"C","outline":[[0,0],[1,0],[0,1]]}`, 2 + extra)
    == (extra == 0)
  expect reads(just_toe, `"outline":[`, "[0,0]", 96 + extra) == (extra == 0)
  expect json.try_decode<Design>(`{"name":"x","size":40,"smallest":40,"largest":40,"parts":[]}`)
    is none
}
