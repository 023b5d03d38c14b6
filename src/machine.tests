// Helpers for the tests that run the real program on a simulated machine, where time is simulated
// too, so that waiting takes none.
import file_details
import io
import extra/tui
import server/scenarios { HostProcess, becomes_true, read_file, start_command, wait, write_file }
import ./document
import ./helpers { derby_layout, sandal_json, sandal_pair }
import ./layout { Layout }
import ./main as program

// The working folder has sandal.json, and hide.json, with the derby on 30 by 30 cm of grade A.
pub fn with_hide(scene: fn()) {
  scenarios.run(program.main, autostart: false, () => {
    write_file("hide.json", document.encode(derby_layout(60, 60)))
    write_file("sandal.json", sandal_json)
    scene()
  })
}

// Adds plain.json, with the derby on 100 by 60 cm, and linh.json with a pair of sandals on that
// hide.
pub fn with_sandals(scene: fn()) {
  with_hide(() => {
    write_file("plain.json", document.encode(derby_layout(200, 120)))
    write_file("linh.json", document.encode(sandal_pair()))
    scene()
  })
}

// Starts the program on a terminal of 80 by 24, and waits for its first screen.
pub fn start(arguments: Str = "hide.json") -> HostProcess {
  app = start_command(arguments, has_terminal: true)
  expect shows(app, "q quit")
  app
}

// Types keys that end the program, and returns its exit code.
pub fn finish(app: HostProcess, keys: Str) -> Int? {
  app.type_text(keys)
  app.wait_for_exit(10s)
}

pub fn frame(app: HostProcess) -> tui.Frame {
  var pane = tui.Pane.new(80, 24, 0)
  _ = pane.push(app.terminal_output().bytes)
  pane.frame(0)
}

pub fn screen(app: HostProcess) -> Text { frame(app).text() }

pub fn shows(app: HostProcess, text: Str) -> Bool {
  becomes_true(3s, () => screen(app).contains(text))
}

// The program saves every second, so this is long enough for one try to begin and end.
pub fn wait_for_save() { wait(1500ms) }

// Places pieces wherever there's room, and leaves time for a save.
pub fn place(app: HostProcess, pieces: Size) {
  app.type_text("f\r".repeat(pieces))
  wait_for_save()
}

pub fn layout_in(name: Str) -> Layout {
  document.decode(read_file(name) else panic("there's no {name}"))
}

pub fn parts_in(name: Str) -> List<Text> { layout_in(name).pieces.map(piece => piece.part.title()) }

// Their contents by name. No test should ever lead to a fourth, so this looks no further than that.
pub fn rescued_files() -> Map<Text, Text> {
  var files = Map<Text, Text>()
  for number in 1..=4 {
    name = "rescued-{number}.json"
    if read_file(name) is some(contents) { files[name] = contents }
  }

  files
}

pub fn add_link(at: Path, target: Path) {
  scenarios.main_host().run_function(() => {
    file_details.make_symlink(target, at) catch e { panic("{e}") }
  })
}

pub fn rename(from: Path, to: Path) {
  scenarios.main_host().run_function(() => {
    io.rename(from, to) catch e { panic("{e}") }
  })
}

pub fn set_mode(path: Path, mode: u16) {
  scenarios.main_host().run_function(() => {
    file_details.chmod(path, mode) catch e { panic("{e}") }
  })
}
