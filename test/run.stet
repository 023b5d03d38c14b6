// Types into the built program, PROGRAM, on a terminal of its own, and checks what it draws.
//
// It uses the largest table that's allowed. Whole screens are tested in src/view.tests.
import exec
import math
import net
import tasks
import unix
import extra/tui
import /src/derby
import /src/design { Design, Face, Pattern }
import /src/hide { Hide, Paint, max_extent }
import /src/layout { Layout }
import /src/outline { Millimeters }
import /src/piece { Piece }
import /src/shoe { Part, Shoe }
import /src/storage

// Plays the program's output on `screen`, which is a terminal emulator, until that shows `text`.
fn wait_for(terminal: net.Conn, edit screen: tui.Pane, text: Str) {
  while not screen.frame(0).text().contains(text) {
    output = tasks.limit_waits(10s, () => terminal.next()) catch _ { none }
    _ = screen.push(output else panic("it didn't show {text}, but {screen.frame(0).text()}"))
  }
}

fn program() -> Setting { Env.get("PROGRAM") else panic("PROGRAM isn't set") }

fn save(layout: Layout) {
  var file = storage.open("hide.json").0
  file.save("hide.json", layout)
}

// Saves the layout as hide.json, and starts the program.
fn start_on(layout: Layout, command: exec.Command) -> (exec.Child, net.Conn) {
  options = exec.Start {
    input: :terminal,
    output: :terminal,
    rows: 24,
    columns: 80,
    input_permit: exec.any_input(),
  }

  save(layout)
  :started(child) = exec.start(command, options) else panic("it didn't start")
  terminal = Exec.stream(child, :input) else panic("it has no terminal")
  (child, terminal.into_owner())
}

// Starts the program, lets `work` use it, and quits.
fn run_on<E>(layout: Layout, command: exec.Command, work: fn(net.Conn, edit tui.Pane) fails E) {
  (child, terminal) = start_on(layout, command)
  var screen = tui.Pane.new(80, 24, 0)
  work(terminal, edit screen)
  terminal.add("q".bytes)

  // Read to the end, since it can't end while the terminal's buffer is full.
  while tasks.limit_waits(10s, () => terminal.next()) is not none {}
  if not exec.wait_for_end(child) is :exited(0) { panic("it didn't end cleanly") }
}

// Marks the largest table as all grade A, and lets `work` cut this shoe from it.
fn cut<E>(shoe: Shoe, work: fn(net.Conn, edit tui.Pane) fails E) {
  run_on(
    Layout.new(Hide.new(max_extent, max_extent), shoe),
    "{program()} hide.json",
    (terminal, edit screen) => {
      wait_for(terminal, edit screen, "Marking the hide")

      // Zoom out, trace the whole table, and make it all grade A with one stretch.
      terminal.add("----wwaa dddd ssss aaaa\r2f6f".bytes)
      wait_for(terminal, edit screen, "of 2500.0 dm²")
      work(terminal, edit screen)
    },
  )
}

// The largest table, full of the derby's smallest part.
fn tongues() -> Layout {
  var layout = Layout.new(Hide.new(max_extent, max_extent), derby.built_in())
  for paint in [Paint.leather, :stretch(90)] { layout.paint(layout.hide.whole_table(), paint) }

  tongue = Piece.new(Part { shoe: layout.shoe, kind: 5, foot: :left, size: 40 }, 0, 0, 0)
  for y in 6..max_extent - 7 by 14 {
    for x in 11..max_extent - 10 by 22 {
      layout.place(tongue.moved_to(x, y)) catch refusal { panic("{refusal.message()}") }
    }
  }

  layout
}

// It has the most parts, and each is as large as can be, with a small face.
fn largest_shoe() -> Shoe {
  circle = List.filled_by(100, index => {
    angle = F64(index) * math.tau / 100.0
    (
      Millimeters((399.0 * angle.cos()).to_int_clamped(-399, 399)),
      Millimeters((399.0 * angle.sin()).to_int_clamped(-399, 399)),
    )
  })

  faces = List.filled(4, Face { grade: :a, outline: [(0, 0), (9, 0), (0, 9)] })
  parts = List.filled_by(16, index => Pattern {
    name: "disc {index + 1}",
    per_foot: 4,
    stretch: 90,
    tolerance: 90,
    outline: circle,
    faces,
  })

  Shoe.new(Design { name: "discs", size: 50, smallest: 16, largest: 50, parts })
}

const sandal_json: Str = embed "../examples/sandal.json"

// The largest table in grade C, with the sandal. Its mũi may lie at any turn here, so a
// search tries them all before it finds that there's no grade A.
fn slow_to_search() -> Layout {
  var design = copy shoe.decode(sandal_json).design.value
  design.parts[0].tolerance = 90
  var layout = Layout.new(Hide.new(max_extent, max_extent), Shoe.new(design))
  for paint in [Paint.leather, :stretch(90)] { layout.paint(layout.hide.whole_table(), paint) }
  layout
}

fn has_just_the_strap(path: Path) -> Bool {
  storage.open(path).1 is some(layout)
    and layout.pieces is [piece]
    and (piece.part.title(), piece.turn, piece.x, piece.y) == ("left strap", 55, 25, 34)
}

// Each of these keeps the program busy for long, and its last key would take the strap away.
const searches = "1" + "f".repeat(400) + "u"
const moves = "1f" + "ad".repeat(1900) + "u"
const repaints = "\t" + "2f3f".repeat(900) + "\tx"
const focus_reports = "1f" + "\x1b[I".repeat(1300) + "u"

// Places a strap, and sends the keys as soon as the screen shows that.
fn start_with_backlog(command: exec.Command, keys: Str) -> (exec.Child, net.Conn) {
  (child, terminal) = start_on(slow_to_search(), command)
  var screen = tui.Pane.new(80, 24, 0)
  wait_for(terminal, edit screen, "q quit")
  terminal.add("2f\r".bytes)
  wait_for(terminal, edit screen, "Placed")
  terminal.add(keys.bytes)
  _ = tasks.sleep(100ms)
  (child, terminal)
}

fn ending_of(child: exec.Child) -> exec.StopResult {
  ending = tasks.limit_waits(5s, () => exec.wait_for_end(child))
  if ending is :timed_out { panic("it didn't end within 5 s") }
  ending
}

// The window is closed if there's no signal to send.
fn stop_during(backlog: Str, signal: unix.SignalKind?) {
  (child, terminal) = start_with_backlog("{program()} hide.json", backlog)
  if signal is some(kind) { _ = Exec.signal(child, kind, false) } else { Net.close(terminal) }

  expected = signal else :hup
  if ending_of(child) != :killed(expected.number) { panic("it didn't end by {expected.name}") }
  if not has_just_the_strap("hide.json") { panic("the strap is lost after {expected.name}") }
}

// SIGHUP may never arrive, and then only the terminal says that its window is closed.
fn close_without_hangup() {
  command = exec.any_shell("sh", `trap "" HUP; exec "$PROGRAM" hide.json`)
  (child, terminal) = start_with_backlog(command, searches)
  Net.close(terminal)
  _ = ending_of(child)
  if not has_just_the_strap("hide.json") { panic("the strap is lost without SIGHUP") }
}

fn close_with_file_taken() {
  (child, terminal) = start_with_backlog("{program()} hide.json", searches)
  theirs = Layout.new(Hide.new(1, 1), derby.built_in())
  save(theirs)
  Net.close(terminal)
  if ending_of(child) != :killed(1) { panic("it didn't end by hup") }
  if storage.open("hide.json").1 != theirs { panic("somebody else's work is lost") }
  if not has_just_the_strap("rescued-1.json") { panic("the strap isn't rescued") }
}

// A power cut or SIGKILL gives no notice, so the usual save can't wait for the keys either.
fn kill_once_saved() {
  (child, _terminal) = start_with_backlog("{program()} hide.json", searches)
  deadline = Clock.monotonic() + 5s
  while not has_just_the_strap("hide.json") {
    if Clock.monotonic() > deadline { panic("the waiting keys hold up the save") }
    _ = tasks.sleep(100ms)
  }

  _ = exec.stop(child, :kill, 0s)
}

// Waiting keys never cost a change that the screen has shown. Only the built program can show that,
// since a search takes no simulated time.
fn check_backlogs() {
  for backlog in [searches, moves, repaints, focus_reports] { stop_during(backlog, none) }
  for signal in [unix.SignalKind.term, :hup, :int, :quit] { stop_during(searches, signal) }
  close_without_hangup()
  close_with_file_taken()
  kill_once_saved()
}

fn main() {
  check_backlogs()

  cut(derby.built_in(), (terminal, edit screen) => {
    terminal.add("\t]".bytes)
    wait_for(terminal, edit screen, "left vamp, size 41")
    for pairs in 1..=3 {
      terminal.add("f\r".repeat(12).bytes)
      wait_for(terminal, edit screen, "Pairs by size: 41×{pairs}")
    }

    // With no grade A left, the search has to try every place at every turn that suits the stretch.
    terminal.add("\t3f\tf".bytes)
    wait_for(terminal, edit screen, "There's no room left for a left vamp")
  })

  cut(largest_shoe(), (terminal, edit screen) => {
    terminal.add("\t{"f\r".repeat(8)}".bytes)
    wait_for(terminal, edit screen, "left disc 2 + 119 more")
    terminal.add("\t3f\tf".bytes)
    wait_for(terminal, edit screen, "There's no room left for a left disc 2")
  })

  run_on(
    tongues(),
    "{program()} kept.json --hide hide.json --keep-pieces",
    (terminal, edit screen) => {
      wait_for(terminal, edit screen, "Kept 3,195 of 3,195 pieces.")
    },
  )
}
