// hidecut FILE
//
// Plans how to cut shoes from a hide. The layout is saved in FILE as it changes.
import cli
import io
import screen_io { ScreenIo }
import tasks
import terminal
import extra/term_ui as ui
import ./app { App, Unsaved }
import ./document
import ./failure { Failure }
import ./layout { Layout }
import ./options { Job }
import ./shoe
import ./startup { Opened }
import ./storage { Rescue, Storage }
import ./tally
import ./view

// A file is only ever replaced by `Storage.save`, which first looks at what it holds.
claim never uses files except [files.read, io.save_new, Storage.save]

// How long the program has to finish after a signal such as SIGTERM, which includes its last save.
const time_to_stop = 30s
const save_interval = 1s

type State {
  app: App,
  storage: Storage,
  rescue: Rescue = Rescue.new(),
  last_try_at_saving: MonotonicTime,
}

// Saves the layout in its own file, or failing that in a rescued one.
fn save(path: Path, edit state: State) -> Unsaved? {
  spec work = old state.app.layout()

  // It never says that the work is somewhere unless saving it there has succeeded.
  claim if result is none { Storage.save(path: path, layout: work) returned _ }
  claim if result is some(unsaved) {
    if unsaved.rescued_as is some(name) {
      Rescue.save(layout: work) returned name
    } else {
      Rescue.save(layout: work) failed io.Error
    }
  }

  layout = state.app.layout()
  state.storage.save(path, layout) catch e {
    rescued_as: Text? = state.rescue.save(layout) catch _ { none }
    return Unsaved { reason: "{e}", rescued_as }
  }

  none
}

// A signal is only noticed at a wait, and `ui.run` has none between keys that were typed ahead.
fn is_told_to_stop() -> Bool { not tasks.yield_now() or not Terminal.is_terminal(:input) }

// Nor does its timer beat between those keys.
fn save_when_due(path: Path, edit state: State) {
  is_overdue = Clock.monotonic() - state.last_try_at_saving > save_interval
  if ui.every("save", save_interval) or is_overdue {
    state.app.unsaved = save(path, edit state)
    state.last_try_at_saving = Clock.monotonic()
  }
}

fn run_on_screen(path: Path, edit state: State) -> (ui.Ending, Unsaved?) {
  settings = ui.Options { uses_mouse: false, uses_alt: false }
  var unsaved: Unsaved? = none
  (ending, received) = terminal.full_screen(time_to_stop, screen => with ScreenIo = screen.io() {
    outcome = ui.run(edit state, settings, (edit draft, edit provider) => {
      with ui.View = edit provider {
        // Quitting drops the keys that are waiting.
        if is_told_to_stop() { return ui.quit() }

        view.show(edit draft.app)
        save_when_due(path, edit draft)
      }
    })

    // This comes before the screen is left, since after that a signal ends the program at once.
    unsaved = tasks.uncanceled(forever, () => save(path, edit state))
    outcome
  }) catch e {
    fail Failure { message: "can't use the terminal: {e}" }
  }

  // If a signal stopped the program, it exits by that signal once main has returned.
  if received is some(signal) { Signals.exit_with_signal(signal) }
  (ending, unsaved)
}

// Says where the layout is, and prints it if it's in no file at all.
fn explain(unsaved: Unsaved, layout: Layout) -> LogLine {
  if unsaved.rescued_as is some(name) {
    return "the layout is saved in {name} instead: {unsaved.reason}"
  }

  Console.print(document.encode(layout))
  "can't save the layout, so it's printed above: {unsaved.reason}"
}

fn plan(path: Path, take opened: Opened) -> ui.Ending {
  Opened { storage, layout, notice } = take opened
  has_colors = terminal.palette(:output) is :ansi256 | :true_color
  app = App.new(layout, if has_colors { :colors } else { :letters }, notice)
  var state = State { app, storage, last_try_at_saving: Clock.monotonic() }
  (ending, unsaved) = run_on_screen(path, edit state)
  if unsaved is some(problem) {
    fail Failure { message: explain(problem, state.app.layout()) }
  }

  Console.print(tally.report(state.app.layout()))
  ending
}

fn run(path: Path, job: Job) -> ui.Ending {
  match job {
    :open => return plan(path, startup.open(path))
    :create(recipe) => return plan(path, startup.create(path, recipe))
    :report => Console.print(tally.report(startup.existing_layout(path)))
    :print_shoe => Console.print(shoe.encode(startup.existing_layout(path).shoe))
  }

  :quit
}

pub fn main() -> u8 {
  (path, job) = options.read() catch e { return cli.report(e) }
  ending = run(path, job) catch failure { return io.report(1, "hidecut: {failure.message}") }
  match ending {
    :quit => 0
    :interrupted => 130  // as a shell reports Ctrl-C
  }
}
