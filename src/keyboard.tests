// Somebody at the keyboard, for the tests of the screen. A Session runs the view with no terminal.
import extra/term_ui as ui
import extra/tui { Frame }
import ./app { App }
import ./hide { Leather }
import ./layout { Layout }
import ./tally
import ./view

pub const right_arrow = "\x1b[C"
pub const shift_left = "\x1b[1;2D"

// For generated tests to choose from. None of them quits or opens the help.
pub const some_keys = "\r\r\r\t wasdWASD123456789pPhm[]nrR,.tfxbuU+-v\x7f"

pub data User { app: App, session: ui.Session }

pub fn User.new(layout: Layout) -> User {
  User { app: App.new(layout, :letters), session: ui.Session.new((80, 24)) }
}

// Returns the screen after these keys are typed.
pub fn User.frame_after(edit self, keys: Str) -> Frame {
  @session.send_keys(keys, uses_alt: false)
  @session.render((edit provider) => with ui.View = edit provider { view.show(edit @app) })
}

// The same, as text.
pub fn User.press(edit self, keys: Str) -> Text { @frame_after(keys).text() }

pub fn User.leather_at(self, x: Int, y: Int) -> Leather? { @app.layout().hide.at(x, y) }

// Places this many more pieces wherever there's room, and returns the report's lines.
pub fn User.report_after(edit self, pieces: Size) -> List<Text> {
  _ = @press("f\r".repeat(pieces))
  report = tally.report(@app.layout())
  report.lines().map(line => "{line}")
}
