import ./grid { Point }
import ./helpers { left_piece, perfect_layout }
import ./hide { Paint }

fn two_tongues() -> Text {
  var layout = perfect_layout(60, 16)
  layout.place(left_piece(:tongue, 15, 7))
  layout.place(left_piece(:tongue, 45, 7))
  encode(layout)
}

test "a layout reads back as it was" (strokes: List<(u8, u8, Paint)>, part: Part) {
  var layout = perfect_layout(120, 60)
  layout.place(Piece.new(part, 185, 90, 30))
  for (x, y, paint) in strokes {
    layout.paint(grid.disc(Point { x: x % 50, y: y % 60 }, 9), paint)
  }

  expect layout.pieces.size == 1 and decode(encode(layout)) == layout
}

test "the file begins with the yield" {
  expect two_tongues()
    .starts_with(`{"yield":"0.0%","tally":{"pairs":0,"hide_mm2":24000,"pieces_mm2":11302,`)
}

test "an edited yield isn't believed" {
  expect encode(decode(two_tongues().replace(`"pairs":0`, `"pairs":9`))) == two_tongues()
}

fn objection_to(contents: Str) -> Text? {
  _ = decode(contents) catch e { return e.reason }
  none
}

test "an edited file can't break a rule" {
  (from, to, reason) = each(
    (`"x":45`, `"x":30`, "piece 2 is refused, because it overlaps a left tongue"),
    (`"x":45`, `"x":999`, "piece 2 is refused, because part of it is off the leather"),
    (
      `"is_scarred":false`,
      `"is_scarred":true`,
      "piece 1 is refused, because it needs grade C but lies on a scar",
    ),
    (
      `"stretch":90`,
      `"stretch":0`,
      "piece 1 is refused, because it's 90° off the stretch, and may be 45°",
    ),
    (`"width":60`, `"width":61`, "row 1 isn't as wide as the table"),
  )
  expect objection_to(two_tongues().replace(from, to)) == reason
}

test "a damaged file is read or refused, and never panics" (position: u16, byte: u8?) {
  var contents = two_tongues().into_bytes()
  index = position % contents.size
  if byte is some(other) { contents[index] = other } else { contents.truncate(index) }
  _ = decode(contents) catch Invalid(_) { return }
}
