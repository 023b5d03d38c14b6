// hidecut FILE
//
// Plans how to cut shoes from a hide. The layout is saved in FILE as it changes.
import cli
import io
import screen_io { ScreenIo }
import system
import tasks
import terminal
import extra/term_ui as ui
import ./app { App, Notice, Unsaved }
import ./derby
import ./document
import ./grid
import ./hide { Hide }
import ./layout { Layout }
import ./options { Job, Recipe }
import ./sample
import ./shoe { Shoe }
import ./storage { Rescue, Storage }
import ./tally
import ./view

// A file is only ever replaced by `Storage.save`, which first looks at what it holds.
claim never uses files except [files.read, io.save_new, Storage.save]

// How long the program has to finish after a signal such as SIGTERM, which includes its last save.
const time_to_stop = 30s
const save_interval = 1s

type Failure { message: LogLine }

type State {
  app: App,
  storage: Storage,
  rescue: Rescue = Rescue.new(),
  last_try_at_saving: MonotonicTime,
}

fn open(path: Path) -> (Storage, Layout?) {
  storage.open(path) catch e {
    message: LogLine = match e {
      io.Error(problem) => "can't read {problem}"
      document.Invalid(invalid) =>
        "{path.display()} isn't a valid layout: {system.unquoted_line(invalid.reason)}"
    }

    fail Failure { message }
  }
}

fn existing_layout(path: Path) -> Layout {
  open(path).1 else fail Failure { message: "{path.display()} doesn't exist" }
}

fn read_shoe(path: Path) -> Shoe {
  storage.read_shoe(path) catch e {
    message: LogLine = match e {
      io.Error(problem) => "can't read {problem}"
      shoe.BadShoe(bad) => "{path.display()} isn't a valid shoe: {system.unquoted_line(bad.reason)}"
    }

    fail Failure { message }
  }
}

// The notice is for the status line, until the first key.
fn new_layout(recipe: Recipe) -> (Layout, Notice?) {
  chosen: Shoe? = if recipe.shoe is some(file) { read_shoe(file.path()) } else { none }
  hide = match recipe.hide {
    :sample => sample.calf_side()
    :empty_table(width, height) => Hide.new(width * grid.cells_per_cm, height * grid.cells_per_cm)
    :other(file, keeps_pieces) => return copy_of(existing_layout(file.path()), chosen, keeps_pieces)
  }

  (Layout.new(hide, chosen else derby.built_in()), none)
}

fn copy_of(other: Layout, chosen: Shoe?, keeps_pieces: Bool) -> (Layout, Notice?) {
  if not keeps_pieces {
    return (Layout.new(other.hide, chosen else other.shoe), none)
  }

  carried = other.carried_over(chosen else other.shoe)
  (carried, kept_notice(carried.pieces.size, other.pieces.size))
}

fn kept_notice(kept: Size, total: Size) -> Notice {
  message = "Kept {kept.with_commas()} of {total.with_noun("piece")}."
  if kept == total { :done(message) } else { :warning(message) }
}

// Saves the layout in its own file, or failing that in a rescued one.
fn save(path: Path, edit state: State) -> Unsaved? {
  spec work = old state.app.layout()

  // It never says that the work is somewhere unless saving it there has succeeded.
  claim if result is none { Storage.save(path: path, layout: work) returned _ }
  claim if result is some(unsaved) {
    if unsaved.rescued_as is some(name) {
      Rescue.save(layout: work) returned name
    } else {
      Rescue.save(layout: work) failed io.Error
    }
  }

  layout = state.app.layout()
  state.storage.save(path, layout) catch e {
    rescued_as: Text? = state.rescue.save(layout) catch _ { none }
    return Unsaved { reason: "{e}", rescued_as }
  }

  none
}

// A signal is only noticed at a wait, and `ui.run` has none between keys that were typed ahead.
fn is_told_to_stop() -> Bool { not tasks.yield_now() or not Terminal.is_terminal(:input) }

// Nor does its timer beat between those keys.
fn save_when_due(path: Path, edit state: State) {
  is_overdue = Clock.monotonic() - state.last_try_at_saving > save_interval
  if ui.every("save", save_interval) or is_overdue {
    state.app.unsaved = save(path, edit state)
    state.last_try_at_saving = Clock.monotonic()
  }
}

fn run_on_screen(path: Path, edit state: State) -> (ui.Ending, Unsaved?) {
  settings = ui.Options { uses_mouse: false, uses_alt: false }
  var unsaved: Unsaved? = none
  (ending, received) = terminal.full_screen(time_to_stop, screen => with ScreenIo = screen.io() {
    outcome = ui.run(edit state, settings, (edit draft, edit provider) => {
      with ui.View = edit provider {
        // Quitting drops the keys that are waiting.
        if is_told_to_stop() { return ui.quit() }

        view.show(edit draft.app)
        save_when_due(path, edit draft)
      }
    })

    // This comes before the screen is left, since after that a signal ends the program at once.
    unsaved = tasks.uncanceled(forever, () => save(path, edit state))
    outcome
  }) catch e {
    fail Failure { message: "can't use the terminal: {e}" }
  }

  // If a signal stopped the program, it exits by that signal once main has returned.
  if received is some(signal) { Signals.exit_with_signal(signal) }
  (ending, unsaved)
}

// Says where the layout is, and prints it if it's in no file at all.
fn explain(unsaved: Unsaved, layout: Layout) -> LogLine {
  if unsaved.rescued_as is some(name) {
    return "the layout is saved in {name} instead: {unsaved.reason}"
  }

  Console.print(document.encode(layout))
  "can't save the layout, so it's printed above: {unsaved.reason}"
}

fn run(path: Path, job: Job) -> ui.Ending {
  if job is :report {
    Console.print(tally.report(existing_layout(path)))
    return :quit
  }

  if job is :print_shoe {
    Console.print(shoe.encode(existing_layout(path).shoe))
    return :quit
  }

  (storage, saved) = open(path)
  if saved is not none and job is :start(_) {
    fail Failure {
      message: "{path.display()} already exists. Open it with no options, or name a new file",
    }
  }

  (layout, notice): (Layout, Notice?) = if saved is some(existing) {
    (existing, none)
  } else {
    new_layout(if job is :start(recipe) { recipe } else { Recipe {} })
  }

  has_colors = terminal.palette(:output) is :ansi256 | :true_color
  app = App.new(layout, if has_colors { :colors } else { :letters })
  var state = State { app, storage, last_try_at_saving: Clock.monotonic() }
  state.app.notice = notice
  (ending, unsaved) = run_on_screen(path, edit state)
  if unsaved is some(problem) {
    fail Failure { message: explain(problem, state.app.layout()) }
  }

  Console.print(tally.report(state.app.layout()))
  ending
}

pub fn main() -> u8 {
  (path, job) = options.read() catch e { return cli.report(e) }
  ending = run(path, job) catch failure { return io.report(1, "hidecut: {failure.message}") }
  match ending {
    :quit => 0
    :interrupted => 130  // as a shell reports Ctrl-C
  }
}
