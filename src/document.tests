import ./grid { Point }
import ./helpers { DerbyPart, derby_layout, edited, first_pair, first_version_pair, left_piece }
import ./hide { Paint }

fn two_tongues() -> Text {
  var layout = derby_layout(60, 16)
  layout.place(left_piece(:tongue, 15, 7))
  layout.place(left_piece(:tongue, 45, 7))
  encode(layout)
}

test "a layout reads back as it was" (strokes: List<(u8, u8, Paint)>, drawn: DerbyPart) {
  var layout = derby_layout(120, 60)
  layout.place(Piece.new(drawn.part(), 185, 90, 30))
  for (x, y, paint) in strokes {
    layout.paint(grid.disc(Point { x: x % 50, y: y % 60 }, 9), paint)
  }

  expect layout.pieces.size == 1 and decode(encode(layout)) == layout
}

test "the file begins with its version and the yield" {
  expect two_tongues().starts_with(
    `{"stet_version":2,"yield":"0.0%","tally":{"pairs":0,"hide_mm2":24000,"pieces_mm2":11302,`
  )
}

test "an edited yield isn't believed" {
  expect encode(decode(edited(two_tongues(), `"pairs":0`, `"pairs":9`))) == two_tongues()
}

fn objection_to(contents: Str) -> Text? {
  _ = decode(contents) catch e { return e.reason }
  none
}

test "an edited file can't break a rule" {
  (from, to, reason) = each(
    (`"x":45`, `"x":30`, "piece 2 is refused, because it overlaps a left tongue"),
    (`"x":45`, `"x":999`, "piece 2 is refused, because part of it is off the leather"),
    (
      `"is_scarred":false`,
      `"is_scarred":true`,
      "piece 1 is refused, because it needs grade C but lies on a scar",
    ),
    (
      `"stretch":90}`,
      `"stretch":0}`,
      "piece 1 is refused, because it's 90° off the stretch, and may be 45°",
    ),
    (`"kind":5`, `"kind":6`, `"pieces[0].part.kind": must be 0 to 5`),
    (`"size":40}`, `"size":47}`, `"pieces[0].part.size": must be 35 to 46`),
    (`"grade":"C"`, `"grade":"D"`, `"shoe.parts[4].faces[0].grade": must be A, B or C`),
    (
      `[65,0]`,
      `[365,0]`,
      `in its shoe, "parts[0].outline[0]": is over 400 mm from [0,0] in size 46`,
    ),
    (`"width":60`, `"width":61`, "row 1 isn't as wide as the table"),
  )
  expect objection_to(edited(two_tongues(), from, to)) == reason
}

// The round trip would still hold if writing and reading both changed, so this one is spelled out.
test "a file from the first version still means the same" {
  contents = [
    `{"yield":"0.0%","tally":{"pairs":0,"hide_mm2":75,"pieces_mm2":0,"pairs_mm2":0,"sizes":[]},`,
    `"pieces":[],"width":3,"rows":[`,
    `[{"cells":1},{"cells":2,"leather":{"zone":"b","is_scarred":true,"stretch":135}}],`,
    `[{"cells":1,"leather":{"zone":"c","is_scarred":false}},{"cells":2}]]}`,
  ].join("")
  hide = decode(contents).hide
  scarred = Leather { zone: :b, is_scarred: true, stretch: 135 }
  expect (hide.width, hide.height) == (3, 2)
  expect [0, 1, 2].map(x => hide.at(x, 0)) == [none, scarred, scarred]
  expect [0, 1, 2].map(x => hide.at(x, 1)) == [Leather { zone: :c, stretch: none }, none, none]
  with_shoe = edited(contents, `"pieces":`, `"shoe":` + json.encode(derby.drawing) + `,"pieces":`)
  expect encode(decode(contents)) == edited(with_shoe, `"yield"`, `"stet_version":2,"yield"`) + "\n"
}

test "a pair that the first version saved opens with the same pieces and numbers" {
  layout = decode(first_version_pair())
  expect layout.shoe == derby.built_in()
  expect tally.report(layout).starts_with("1 pair from 55.9 dm²: yield 24.7%, used 24.7%\n")
  for index, (kind, left_x, left_y, right_x, right_y) in first_pair {
    (left, right, name) =
      (layout.pieces[2 * index], layout.pieces[2 * index + 1], kind.replace("_", " "))
    expect (left.part.title(), left.x, left.y) == ("left {name}", left_x, left_y)
    expect (right.part.title(), right.x, right.y) == ("right {name}", right_x, right_y)
  }
}

test "a file from the first version still can't have a size that the derby lacks" {
  expect objection_to(edited(first_version_pair(), `"size":40`, `"size":47`))
    == `"tally.sizes[0].size": must be 35 to 46, so it can't be upgraded from its old version`
}

test "a table with no rows, or too many, is refused" {
  rows = each(0, 1001)
  document = Document {
    ..document_of(derby_layout(1, 1)),
    rows: List.filled(rows, [Run { cells: 1 }]),
  }

  expect objection_to(json.encode(document)) == "it has {rows} rows"
}

test "a damaged file is read or refused, and never panics" (position: u16, byte: u8?) {
  var contents = two_tongues().into_bytes()
  index = position % contents.size
  if byte is some(other) { contents[index] = other } else { contents.truncate(index) }
  _ = decode(contents) catch Invalid(_) { return }
}
