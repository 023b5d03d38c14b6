// What a trainer does at the keyboard: outlines, the brush and the tools.
import ./helpers { bare_layout, derby_layout, sandal_layout }
import ./keyboard { User, right_arrow }

test "a trainer traces and marks a hide, and a trainee cuts from it" {
  var user = User.new(bare_layout(80, 80))
  expect user.press("").contains("Marking the hide")

  // A square from cell 8 to cell 72. The cursor is its last corner.
  pinned = user.press("wwaa dddd ssss aaaa")
  expect pinned.contains("3 pins.") and pinned.count("*") == 3
  expect user.press("\r").contains("of 10.5 dm²") and user.app.layout().hide.area() == 65 * 65 * 25

  expect user.press("wwdd\t6").contains("Not here: the stretch isn't marked there.")
  expect user.press("\trr,f\t").contains("It fits here.")
  expect user.press("2rr").contains("Not here: it needs grade A but lies on grade C.")
  expect user.press("\t2f").contains("Here: grade A, stretch 125°")
  expect user.press("\t\r").contains("Placed the left toe cap.")
}

test "each tool paints what it says" {
  var user = User.new(derby_layout(8, 8))
  _ = user.press("\t")
  steps = [("3", "grade B"), ("4", "grade C"), ("5", "a scar"), ("2", "a scar"), ("8", "grade A")]
  for (key, shown) in steps { expect user.press("{key}\r").contains("Here: {shown}") }
  expect user.press("7\r").contains("Here: no leather")
}

test "the panel gives the brush's size, the stretch and the cursor's place" {
  var user = User.new(bare_layout(140, 280))
  for (keys, lines) in [
    ("", ["Brush 1.5 cm", "At 35, 70 cm"]),
    ("[[", ["Brush 0.5 cm", "At 35, 70 cm"]),
    ("]".repeat(25), ["Brush 20.5 cm", "6 stretch 90° |"]),
    ("R".repeat(7), ["Brush 20.5 cm", "6 stretch 165° -"]),
    (right_arrow, ["At 36, 70 cm", "6 stretch 165° -"]),
    ("+{right_arrow}", ["At 36.5, 70 cm", "6 stretch 165° -"]),
  ] {
    screen = user.press(keys)
    for line in lines { expect screen.contains(line) }
  }

  expect user.app.marker.tool is :stretch
}

test "f won't make a hole of the whole hide, and a dab or an f that changes nothing is silent" {
  var user = User.new(bare_layout(480, 280))
  expect user.press("7f").contains("Outline that with Space and Enter.")
  for keys in ["2\r", "f"] {
    expect user.press(keys)
      .contains("Go around an area, pinning each corner with Space, and then press Enter.")
    expect user.app.layout() == bare_layout(480, 280)
  }
}

test "the brush is lifted by a tool, a pin, Esc, Tab, undo and redo, and by no other key" {
  lifting = "b12345678rR,. \x1b\tuU"
  for key in "{lifting}wasd+=-v?q[]f\r\x7fhxy".chars {
    var user = User.new(derby_layout(40, 40))
    _ = user.press("\t5b{key}")
    expect user.app.marker.is_brush_down == not lifting.contains("{key}")
  }
}

test "while there are pins, Esc lifts the brush only if they're dropped" {
  var user = User.new(derby_layout(40, 40))
  expect user.press("\t5 b\x1bn").contains("The brush is down.")
  expect user.press("\x1by").contains("Go around an area")
}

test "the brush leaves no gaps, and stops when it's lifted" {
  var user = User.new(derby_layout(80, 80))
  lift = each("b", "2", "\t", " ", "\x1b")
  _ = user.press("\t5[bd{lift}d")
  for x in 0..80 {
    expect user.leather_at(x, 40)?.is_scarred == (40 <= x <= 56)
    expect user.leather_at(x, 41)?.is_scarred == false
  }
}

test "the trainer is told when a new scar lifts a piece" {
  var user = User.new(derby_layout(60, 60))
  expect user.press("\r\t5\r").contains("Lifted 1 piece that the leather no longer suits.")
  expect user.app.layout().pieces.is_empty()
}

test "an outline that goes on past its start still fills all that it went around" {
  var user = User.new(derby_layout(80, 80))

  // Around the square from cell 24 to cell 56, and then along its first two sides again.
  _ = user.press("\t5wa dd ss aa ww dd ss\r")
  for y in 0..80 {
    for x in 0..80 {
      expect user.leather_at(x, y)?.is_scarred == (24 <= x <= 56 and 24 <= y <= 56)
    }
  }
}

test "pins can be taken out, and an outline canceled" {
  var user = User.new(bare_layout(80, 80))
  expect user.press("  d s \x7f").contains("2 pins.")
  expect user.press("\x1by").contains("Go around an area")
  expect user.press("f").contains("Outline that") and user.app.layout().hide.area() == 0
}

const square = " dddd ssss aaaa "

test "Esc and q ask before they drop an outline, which can then still be filled" {
  var user = User.new(bare_layout(480, 280))
  expect user.press("{square}\x1b").contains("Drop 4 pins? y drops, any other key keeps.")
  expect user.press("\x1b").contains("4 pins. Enter fills")
  expect user.press("q").contains("Quit and drop 4 pins? y quits, any other key stays.")
  expect user.press("\r").contains("4 pins. Enter fills")
  expect not user.session.has_quit() and user.app.layout().hide.area() == 0
  _ = user.press("\rq")
  expect user.session.has_quit()
  expect tally.report(user.app.layout())
    == "0 pairs from 10.5 dm²: yield 0.0%, used 0.0%\nShoe: derby"
}

test "y drops the pins, or quits from either job" {
  var user = User.new(bare_layout(480, 280))
  _ = user.press("{square}\x1by")
  expect user.app.marker.pins.is_empty()
  expect user.press(" \tq").contains("Quit and drop 1 pin? y quits, any other key stays.")
  expect not user.session.has_quit()
  _ = user.press("y")
  expect user.session.has_quit()
}

const no_leather = "There's no leather there. Tool 1 traces the hide."
const no_change = "That would change nothing. Choose another tool, or press Esc."

test "Enter on the bare table keeps the outline for the tool that traces" {
  var user = User.new(bare_layout(480, 280))
  screen = user.press("{each(2..=8)} d s a\r")
  expect screen.contains(no_leather) and screen.count("*") == 3
  expect user.press("1").contains("3 pins. Enter fills")
  expect user.press("\r").contains("of 0.7 dm²") and user.app.marker.pins.is_empty()
}

test "Enter with a tool that would change nothing keeps the outline for another" {
  var user = User.new(sandal_layout())
  expect user.press("\t{each(1, 2)} d s a\r").contains(no_change)
  expect user.press("q").contains("Quit and drop 3 pins?")
  _ = user.press("n3\r")
  cells = List.filled_by(200 * 120, index => user.leather_at(index % 200, index / 200))
  expect cells.count(cell => cell?.zone == :b) == 289
  expect user.press("u").contains("Undone.") and user.app.layout() == sandal_layout()
  expect user.press("u").contains("There's nothing to undo.")
}

const marking_choices = "12345678\r\r   wasdbuU"

test "whatever was marked, a fill changes the hide or else only says why not" (choices: [u8; 20]) {
  var user = User.new(bare_layout(40, 40))
  _ = user.press(" a w\rd ")
  for choice in choices {
    _ = user.press("{Char(marking_choices[choice % marking_choices.size])}")
    if user.app.marker.pins.is_empty() { continue }

    var filled = copy user.app
    filled.fill_outline()
    if filled.layout().hide != user.app.layout().hide {
      expect filled.marker.pins.is_empty()
      filled.undo()
      expect filled.layout() == user.app.layout()
    } else {
      var trimmed = copy filled.layout().hide
      trimmed.paint(grid.within(user.app.marker.pins + [user.app.cursor]), :hole)
      holds_leather = trimmed.area() < filled.layout().hide.area()

      var warned = copy user.app
      warned.notice = :warning(if holds_leather { no_change } else { no_leather })
      expect filled == warned
    }
  }
}

const outline_keys = "\x1b\x1b\x1bqqqyy  \t\t?\r\x7fYdsbfxuU5"

test "whatever is typed, pins are dropped only by a y that answers a question" (choices: [u8; 30]) {
  var user = User.new(bare_layout(40, 40)), question: Char? = none
  _ = user.press(" d ")
  for choice in choices {
    key = Char(outline_keys[choice % outline_keys.size])
    before = copy user.app
    screen = user.press("{key}")
    (had, pins) = (before.marker.pins, user.app.marker.pins)
    if question.take() is some(asked) {
      expect user.session.has_quit() == (asked == 'q' and key == 'y')
      expect user.app.layout() == before.layout() and user.app.in_hand() == before.in_hand()
      expect user.app.mode == before.mode and not user.app.shows_help
      if key != 'y' { expect user.app.marker == before.marker }
      if key == 'y' and asked != 'q' { expect pins.is_empty() }
    } else if before.shows_help {
      expect pins == had and not user.session.has_quit()
    } else {
      is_marking = before.mode is :marking
      expect user.session.has_quit() == (key == 'q' and had.is_empty())
      has_filled = key == '\r' and user.app.layout().hide != before.layout().hide
      if not (has_filled or (is_marking and key == '\x7f')) {
        expect pins.first_items(had.size) == had
      }

      if not had.is_empty() and (key == 'q' or (key == '\x1b' and is_marking)) { question = key }
    }

    if user.session.has_quit() { return }
    expect screen.contains("any other key") == (question is not none)
  }
}
