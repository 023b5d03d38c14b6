// A run on the screen, from the first key to the last save.
import screen_io { ScreenIo }
import tasks
import terminal
import extra/term_ui as ui
import ./app { App, Unsaved }
import ./document
import ./failure { Failure }
import ./layout { Layout }
import ./picture { Look }
import ./saving { Saver }
import ./startup { Opened }
import ./tally
import ./view

// How long the program has to finish after a signal such as SIGTERM, which includes its last save.
const time_to_stop = 30s

type State { app: App, saver: Saver }

// Lets the user work on the layout, and then prints its report.
pub fn run(path: Path, take opened: Opened) -> ui.Ending {
  Opened { storage, layout, notice } = take opened
  var state = State { app: App.new(layout, first_look(), notice), saver: Saver.new(storage) }
  ending = run_on_screen(path, edit state)
  if state.app.unsaved is some(unsaved) {
    fail Failure { message: explain(unsaved, state.app.layout()) }
  }

  Console.print(tally.report(state.app.layout()))
  ending
}

fn first_look() -> Look {
  if terminal.palette(:output) is :ansi256 | :true_color { :colors } else { :letters }
}

fn run_on_screen(path: Path, edit state: State) -> ui.Ending {
  options = ui.Options { uses_mouse: false, uses_alt: false }
  (ending, received) = terminal.full_screen(time_to_stop, screen => with ScreenIo = screen.io() {
    outcome = ui.run(edit state, options, (edit draft, edit provider) => {
      with ui.View = edit provider { draft.pass(path) }
    })

    // This comes before the screen is left, since after that a signal ends the program at once.
    tasks.uncanceled(forever, () => state.save(path))
    outcome
  }) catch e {
    fail Failure { message: "can't use the terminal: {e}" }
  }

  // If a signal stopped the program, it exits by that signal once main has returned.
  if received is some(signal) { Signals.exit_with_signal(signal) }
  ending
}

// `ui.run` calls this for each key or timer. While keys are waiting it notices neither signals nor
// timers, so each pass also asks for itself whether to stop, and whether a save is overdue.
fn State.pass(edit self, path: Path) {
  // Quitting drops the keys that are waiting.
  if is_told_to_stop() { return ui.quit() }

  view.show(edit @app)
  if ui.every("save", saving.interval) or @saver.is_overdue() { @save(path) }
}

// A signal is only noticed at a wait. A closed window may send none, but takes the terminal away.
fn is_told_to_stop() -> Bool { not tasks.yield_now() or not Terminal.is_terminal(:input) }

fn State.save(edit self, path: Path) {
  spec shown = old @app.layout()

  // It's the layout on the screen that's saved, and the screen is told how that went.
  claim any unsaved: Unsaved? {
    Saver.save(path: path, work: shown) returned unsaved and @app.unsaved == unsaved
  }

  @app.unsaved = @saver.save(path, @app.layout())
}

// Says where the layout is, and prints it if it's in no file at all.
fn explain(unsaved: Unsaved, layout: Layout) -> LogLine {
  if unsaved.rescued_as is some(name) {
    return "the layout is saved in {name} instead: {unsaved.reason}"
  }

  Console.print(document.encode(layout))
  "can't save the layout, so it's printed above: {unsaved.reason}"
}
