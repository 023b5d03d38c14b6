// What a trainee does at the keyboard: turning, sliding, placing, lifting and hiding a piece.
import ./helpers { derby_layout, left_piece, sandal_layout }
import ./keyboard { User, right_arrow, shift_left }

test "a trainee slides a piece into a corner, and nestles another against it" {
  var user = User.new(derby_layout(100, 60))
  expect user.press("6W{shift_left}\r").contains("Placed the left tongue.")
  expect user.press("6").contains("Not here: it overlaps a left tongue.")
  expect user.press("\r").contains("Refused: it overlaps a left tongue.")
  expect user.press("dd{right_arrow}A").contains("It fits here.")
  _ = user.press("\r")
  expect user.app.layout().pieces == [left_piece(:tongue, 11, 6), left_piece(:tongue, 33, 6)]
}

test "each sliding key goes its own way" {
  (keys, x, y) = each(
    (["W", "\x1b[1;2A"], 30, 6),
    (["A", shift_left], 11, 20),
    (["S", "\x1b[1;2B"], 30, 32),
    (["D", "\x1b[1;2C"], 49, 20),
  )

  for key in keys {
    var user = User.new(derby_layout(60, 40))
    _ = user.press("6{key}")
    expect user.app.in_hand() == left_piece(:tongue, x, y)
  }
}

test "a piece that's turned too far is refused until it's turned back" {
  var user = User.new(derby_layout(60, 60))
  expect user.press("2r\r").contains("Refused: it's 15° off the stretch, and may be 10°.")
  expect user.app.layout().pieces.is_empty()
  _ = user.press(".t\r")
  expect user.app.layout().pieces == [left_piece(:toe_cap, 30, 30, 190)]
}

test "the screen names the piece that holds back a pair, in the size that's in hand" {
  var user = User.new(derby_layout(160, 100))
  expect user.press("").contains("left vamp + 11 more")

  screen = user.press("f\r".repeat(11))
  expect screen.contains("0 pairs   yield 0.0%") and screen.contains("Pair 1 is held back by the")
  expect screen.lines().any(line => line.trim().ends_with(" right tongue"))
  expect screen.contains("6 tongue           1      0!")

  expect user.press("]f\r").contains("Pairs by size: 40×0 41×0")
  done = user.press("[nf\r")
  expect done.contains("That completes a pair!") and done.contains("1 pair   yield 34.6%")
  expect done.contains("Pair 2 is held back by the")
  expect user.press("x").contains("0 pairs")
}

test "a lifted piece comes back to the hand just as it lay" {
  var user = User.new(derby_layout(60, 60))
  expect user.press("x").contains("No piece is under the cursor.")
  _ = user.press("5m[R\r")
  placed = user.app.layout().pieces[0]
  expect user.press("]rr{right_arrow}x").contains("Picked up the right heel.")
  expect user.app.in_hand() == placed and user.app.layout().pieces.is_empty()
}

test "it says when there's no room, no way to slide and no such size" {
  var user = User.new(derby_layout(20, 20))
  expect user.press("f").contains("There's no room left for a left vamp in size 40.")
  expect user.press("D").contains("It doesn't fit anywhere in that direction.")
  expect user.press("]]]]]]]").contains("Sizes run from 35 to 46.") and user.app.part.size == 46
}

test "h shows the piece that was just placed, and names what's under the cursor" {
  var user = User.new(sandal_layout())
  expect user.press("f\r").contains("!@!")
  hidden = user.press("h")
  expect hidden.contains("<@<") and not hidden.contains("!!")
  expect hidden.contains("Under the cursor: left mũi, size 40")
  expect user.press("dd").contains("Under the cursor: no piece")
  expect user.press("r").contains("!@!")
  expect user.app.part.title() == "right mũi" and user.app.turn == 15
}

test "only moving and zooming keep the piece hidden, and every key acts as usual" {
  keeping = ["w", "a", "s", "d", "+", "=", "-", "\x1b[A", "\x1b[B", right_arrow, "\x1b[D"]
  showing = "19pPm[]nrR,.tfxuUvWASD?z \t\r\x1b\x7fđ".char_list().map(key => "{key}") + [shift_left]
  for key in keeping.map(key => "{key}") + showing {
    var user = User.new(derby_layout(60, 60)), usual = User.new(derby_layout(60, 60))
    screen = user.press("6\rh{key}")
    expect (screen == usual.press("6\r{key}")) == not keeping.has(key)
    expect screen.contains("Under the cursor:") == keeping.has(key)
    expect user.app.is_piece_hidden == keeping.has(key)
    expect user.app.in_hand() == usual.app.in_hand() and user.app.layout() == usual.app.layout()
    if keeping.has(key) { expect user.press("h") == usual.press("") }
  }
}

test "h does nothing while the hide is being marked" {
  var user = User.new(sandal_layout())
  expect user.press("\th\t").contains("It fits here.")
}
