// Types into the built program, PROGRAM, on a terminal of its own, and checks what it draws.
//
// It uses the largest table that's allowed. Whole screens are tested in src/view.tests.
import exec
import math
import net
import tasks
import extra/tui
import /src/derby
import /src/design { Design, Face, Pattern }
import /src/hide { Hide, Paint, max_extent }
import /src/layout { Layout }
import /src/outline { Millimeters }
import /src/piece { Piece }
import /src/shoe { Part, Shoe }
import /src/storage

// Plays the program's output on `screen`, which is a terminal emulator, until that shows `text`.
fn wait_for(terminal: net.Conn, edit screen: tui.Pane, text: Str) {
  while not screen.frame(0).text().contains(text) {
    output = tasks.limit_waits(10s, () => terminal.next()) catch _ { none }
    _ = screen.push(output else panic("it didn't show {text}, but {screen.frame(0).text()}"))
  }
}

fn program() -> Setting { Env.get("PROGRAM") else panic("PROGRAM isn't set") }

// Saves the layout as hide.json, and starts the program.
fn start_on(layout: Layout, command: exec.Command) -> (exec.Child, net.Conn) {
  options = exec.Start {
    input: :terminal,
    output: :terminal,
    rows: 24,
    columns: 80,
    input_permit: exec.any_input(),
  }

  var file = storage.open("hide.json").0
  file.save("hide.json", layout)
  :started(child) = exec.start(command, options) else panic("it didn't start")
  terminal = Exec.stream(child, :input) else panic("it has no terminal")
  (child, terminal.into_owner())
}

// Starts the program, lets `work` use it, and quits.
fn run_on<E>(layout: Layout, command: exec.Command, work: fn(net.Conn, edit tui.Pane) fails E) {
  (child, terminal) = start_on(layout, command)
  var screen = tui.Pane.new(80, 24, 0)
  work(terminal, edit screen)
  terminal.add("q".bytes)

  // Read to the end, since it can't end while the terminal's buffer is full.
  while tasks.limit_waits(10s, () => terminal.next()) is not none {}
  if not exec.wait_for_end(child) is :exited(0) { panic("it didn't end cleanly") }
}

// Marks the largest table as all grade A, and lets `work` cut this shoe from it.
fn cut<E>(shoe: Shoe, work: fn(net.Conn, edit tui.Pane) fails E) {
  run_on(
    Layout.new(Hide.new(max_extent, max_extent), shoe),
    "{program()} hide.json",
    (terminal, edit screen) => {
      wait_for(terminal, edit screen, "Marking the hide")

      // Zoom out, trace the whole table, and make it all grade A with one stretch.
      terminal.add("----wwaa dddd ssss aaaa\r2f6f".bytes)
      wait_for(terminal, edit screen, "of 2500.0 dm²")
      work(terminal, edit screen)
    },
  )
}

// The largest table, full of the derby's smallest part.
fn tongues() -> Layout {
  var layout = Layout.new(Hide.new(max_extent, max_extent), derby.built_in())
  for paint in [Paint.leather, :stretch(90)] { layout.paint(layout.hide.whole_table(), paint) }

  tongue = Piece.new(Part { shoe: layout.shoe, kind: 5, foot: :left, size: 40 }, 0, 0, 0)
  for y in 6..max_extent - 7 by 14 {
    for x in 11..max_extent - 10 by 22 {
      layout.place(tongue.moved_to(x, y)) catch refusal { panic("{refusal.message()}") }
    }
  }

  layout
}

// It has the most parts, and each is as large as can be, with a small face.
fn largest_shoe() -> Shoe {
  circle = List.filled_by(100, index => {
    angle = F64(index) * math.tau / 100.0
    (
      Millimeters((399.0 * angle.cos()).to_int_clamped(-399, 399)),
      Millimeters((399.0 * angle.sin()).to_int_clamped(-399, 399)),
    )
  })

  faces = List.filled(4, Face { grade: :a, outline: [(0, 0), (9, 0), (0, 9)] })
  parts = List.filled_by(16, index => Pattern {
    name: "disc {index + 1}",
    per_foot: 4,
    stretch: 90,
    tolerance: 90,
    outline: circle,
    faces,
  })

  Shoe.new(Design { name: "discs", size: 50, smallest: 16, largest: 50, parts })
}

// The largest table in grade C, with README.md's sandal. Its mũi may lie at any turn here, so a
// search tries them all before it finds that there's no grade A.
fn slow_to_search() -> Layout {
  toe = Pattern {
    name: "mũi",
    per_foot: 1,
    stretch: 90,
    tolerance: 90,
    outline: [(-60, -40), (60, -40), (60, 40), (-60, 40)],
    faces: [
      Face { grade: :a, outline: [(10, -30), (50, -30), (50, 30), (10, 30)] },
      Face { grade: :b, outline: [(-50, -30), (50, -30), (50, 30), (-50, 30)] },
    ],
  }

  strap = Pattern {
    name: "strap",
    per_foot: 2,
    stretch: 30,
    tolerance: 5,
    outline: [(-200, -10), (200, -10), (200, 10), (-200, 10)],
    faces: [],
  }

  sandal = Design { name: "Dép quai", size: 40, smallest: 30, largest: 44, parts: [toe, strap] }
  var layout = Layout.new(Hide.new(max_extent, max_extent), Shoe.new(sandal))
  for paint in [Paint.leather, :stretch(90)] { layout.paint(layout.hide.whole_table(), paint) }
  layout
}

fn has_just_the_strap(path: Path) -> Bool {
  storage.open(path).1 is some(layout)
    and layout.pieces is [piece]
    and (piece.part.title(), piece.turn, piece.x, piece.y) == ("left strap", 55, 25, 34)
}

fn close_window_on_searches() {
  (child, terminal) = start_on(slow_to_search(), "{program()} hide.json")
  var screen = tui.Pane.new(80, 24, 0)
  wait_for(terminal, edit screen, "q quit")
  terminal.add("2f\r".bytes)
  wait_for(terminal, edit screen, "Placed")
  terminal.add("1{"f".repeat(400)}".bytes)
  _ = tasks.sleep(100ms)
  _ = Net.close(terminal)
  if tasks.limit_waits(5s, () => exec.wait_for_end(child)) is not :killed(1) {
    panic("it didn't end by SIGHUP within 5 s")
  }

  if not has_just_the_strap("hide.json") { panic("the strap is lost") }
}

fn main() {
  close_window_on_searches()

  cut(derby.built_in(), (terminal, edit screen) => {
    terminal.add("\t]".bytes)
    wait_for(terminal, edit screen, "left vamp, size 41")
    for pairs in 1..=3 {
      terminal.add("f\r".repeat(12).bytes)
      wait_for(terminal, edit screen, "Pairs by size: 41×{pairs}")
    }

    // With no grade A left, the search has to try every place at every turn that suits the stretch.
    terminal.add("\t3f\tf".bytes)
    wait_for(terminal, edit screen, "There's no room left for a left vamp")
  })

  cut(largest_shoe(), (terminal, edit screen) => {
    terminal.add("\t{"f\r".repeat(8)}".bytes)
    wait_for(terminal, edit screen, "left disc 2 + 119 more")
    terminal.add("\t3f\tf".bytes)
    wait_for(terminal, edit screen, "There's no room left for a left disc 2")
  })

  run_on(
    tongues(),
    "{program()} kept.json --hide hide.json --keep-pieces",
    (terminal, edit screen) => {
      wait_for(terminal, edit screen, "Kept 3,195 of 3,195 pieces.")
    },
  )
}
