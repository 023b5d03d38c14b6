// What's on the screen around the picture: the title bar, the side panel, the help and warnings.
import ./derby
import ./helpers { derby_layout, grade_a_hide, sandal_layout }
import ./keyboard { User, right_arrow }
import ./layout { Layout }
import ./sample
import ./shoe { Shoe }

test "the title bar tells the yield from the leather that's used" {
  var user = User.new(derby_layout(160, 100))
  expect user.press("f\r".repeat(13)).contains("1 pair   yield 34.6%   used 39.9% of 40.0 dm²")
}

test "a screen of any size can be drawn" (columns: u8, rows: u8) {
  var user = User.new(derby_layout(30, 30))
  if each(false, true) {
    user.app.unsaved = Unsaved { reason: "the disk is full", rescued_as: none }
  }

  user.session.resize((columns, rows))
  _ = user.press("")
}

test "the help lists each mode's keys, and takes every key while it's open" {
  var user = User.new(derby_layout(60, 60))
  expect user.press("?\r").contains("slide it until it nestles")
  expect user.app.layout().pieces.is_empty()
  help = user.press("q\t?")
  expect help.contains("pin a corner") and help.contains("Esc closes this.")
  expect not user.press("\x1b").contains("Esc closes this.")
}

const typing_warning = "Turn off Vietnamese typing (Telex or VNI) to use the keys."

test "a Vietnamese letter gives a warning in either job, until the next key" {
  var user = User.new(Layout.new(sample.calf_side(), derby.built_in()))
  before = copy user.app
  expect user.press("ư").contains(typing_warning)
  expect user.app.layout() == before.layout() and user.app.in_hand() == before.in_hand()
  expect not user.press(right_arrow).contains(typing_warning)

  // This is what Telex sends for dd.
  expect user.press("\t s d\x7fđ").contains(typing_warning) and user.app.marker.pins.size == 1
}

test "any letter outside ASCII warns and does nothing else, whatever is showing" {
  letter = each("đ", "Đ", "ă", "â", "Ơ", "ế", "ỹ", "ý", "ê\u{301}", "ß", "字")
  for keys in ["", "\r", "\tb", "?", "\t?", "\t \x1b", "\t \tq"] {
    for typed in ["{letter}", "\x1b[200~{letter}\x1b[201~"] {
      var user = User.new(derby_layout(60, 60))
      _ = user.press(keys)
      before = copy user.app
      expect user.press(typed).contains(typing_warning) and not user.session.has_quit()
      expect user.app.layout() == before.layout() and user.app.in_hand() == before.in_hand()
      expect user.app.marker == before.marker and user.app.question is none
      expect not user.press("€").contains(typing_warning)
    }
  }
}

test "the screen names the shoe, and says what the part in hand needs" {
  var user = User.new(sandal_layout())
  for (keys, lines) in [
    ("", ["left mũi, size 40", "1 per foot", "Its faces need grade A, B"]),
    ("p", ["left strap, size 40", "2 per foot", "It's all hidden edge"]),
    ("m3", ["right strap, size 40", "2 per foot", "Its stretch is 150° ± 5°"]),
    ("p", ["right mũi, size 40", "1 per foot", "Shoe: Dép quai"]),
    ("\t", ["Marking the hide", "xx scar", "Shoe: Dép quai"]),
  ] {
    screen = user.press(keys)
    for line in lines { expect screen.contains(line) }
  }
}

test "with the most parts and the longest names, what a trainee needs shows whole" {
  letter = each("ế", "e\u{302}\u{301}", "靴")
  names = "ăâđêôơưàảãáạằẳẵắ".char_list().map(last => "{letter.repeat(19)}{last}")
  patterns = names.map(name => Pattern {
    name,
    per_foot: 4,
    stretch: 90,
    tolerance: 0,
    outline: [(-2, -2), (2, -2), (0, 2)],
    faces: [],
  })

  design = Design { name: letter.repeat(20), size: 16, smallest: 16, largest: 50, parts: patterns }
  var user = User.new(Layout.new(grade_a_hide(60, 60), Shoe.new(design)))
  expect user.press("P").contains("left {names[15]}, size 16")

  // A piece in every size, and a warning, leave the least room.
  user.app.unsaved = Unsaved { reason: "the disk is full", rescued_as: none }
  screen = user.press("f\r]".repeat(34) + "f\r".repeat(4) + "Pf\rP")
  for line in [
    "Shoe: {design.name}",
    "right {names[15]}, size 50",
    "16 {names[15]}    0!     1!",
    "right {names[0]} + 122 more",
    "50×0",
    "xx scar",
  ] {
    expect screen.contains(line)
  }
}

test "all the derby's parts show, even with every size begun and a warning" {
  var user = User.new(derby_layout(120, 80))
  user.app.unsaved = Unsaved { reason: "the disk is full", rescued_as: none }
  screen = user.press("[[[[[" + "6f\r]".repeat(12))
  expect ["1 vamp", "6 tongue", "Its face needs grade A", "46×0"].all(line => screen.contains(line))
}
