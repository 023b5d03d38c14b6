// Undo and redo, at the keyboard.
import ./grid { Point }
import ./helpers { derby_layout, left_piece }
import ./keyboard { User, some_keys }

test "undo takes away a scar and puts back the piece that it lifted" {
  var user = User.new(derby_layout(60, 60))
  _ = user.press("\r")
  before = copy user.app.layout()
  expect user.press("\t5bdsabu").contains("Undone.") and user.app.layout() == before
  expect user.press("U").contains("Redone.") and user.app.layout().pieces.is_empty()
  expect user.press("uuu").contains("There's nothing to undo.")
  expect user.press("\rU").contains("There's nothing to redo.")
}

test "one undo takes away a whole outline of scars, and puts back both pieces that it lifted" {
  var user = User.new(derby_layout(200, 120))
  _ = user.press("6f\rf\r")
  before = copy user.app.layout()
  expect before.pieces == [left_piece(:tongue, 11, 6), left_piece(:vamp, 17, 33)]

  expect user.press("\t5 a wwww dd\r").contains("Lifted 2 pieces that the leather no longer suits.")
  cells = List.filled_by(200 * 120, index => user.leather_at(index % 200, index / 200))
  expect cells.count(cell => cell?.is_scarred == true) == 858
  expect user.press("u").contains("Undone.") and user.app.layout() == before
}

test "undo returns a piece to the hand" {
  var user = User.new(derby_layout(60, 60))
  _ = user.press("5r\rdsu")
  expect user.app.in_hand() == left_piece(:heel, 30, 30, 15)
}

test "a stroke that begins by changing nothing is still a step of its own" {
  var user = User.new(derby_layout(60, 60))
  _ = user.press("\t5\r")
  before = copy user.app.layout()
  _ = user.press("bdud")
  expect user.app.layout() == before
}

test "whatever is typed, only good leather is cut, and it can all be undone" (choices: [u8; 30]) {
  start = derby_layout(70, 60)
  var user = User.new(start), keys = "f\rf\r"
  for choice in choices { keys.push_char(Char(some_keys[choice % some_keys.size])) }
  _ = user.press(keys)

  var cut = Set<Point>()
  for piece in user.app.layout().pieces {
    for (cell, need) in piece.cells() {
      expect user.leather_at(cell.x, cell.y) is some(leather) and Int(leather.grade()) >= Int(need)
      expect not cut.has(cell)
      cut.add(cell)
    }
  }

  totals = user.app.tally()
  expect totals.pairs_mm2 <= totals.pieces_mm2 <= totals.hide_mm2
  for _ in 0..keys.size { user.app.undo() }
  expect user.app.layout() == start
}
