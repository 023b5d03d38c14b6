// hidecut FILE
//
// Plans how to cut shoes from a hide. The layout is saved in FILE as it changes.
import cli
import io
import screen_io { ScreenIo }
import system
import tasks
import terminal
import extra/term_ui as ui
import ./app { App, Notice, Unsaved }
import ./derby
import ./document
import ./grid
import ./hide { Hide }
import ./layout { Layout }
import ./sample
import ./shoe { Shoe }
import ./storage { Rescue, Storage }
import ./tally
import ./view

// A file is only ever replaced by `Storage.save`, which first looks at what it holds.
claim never uses files except [files.read, io.save_new, Storage.save]

type Centimeters = Int where 1 <= it <= hide.max_extent / grid.cells_per_cm

// This is room for a side of cowhide.
const usual_width_cm = 240
const usual_height_cm = 140

// Plans how to cut shoes from a hide, and keeps the layout and its yield in FILE.
data Options {
  file: cli.File,
  sample: Bool,          // start a new FILE with a hide to practice on
  hide: cli.File?,       // start a new FILE with the hide and shoe from OTHER, without its pieces
  keep_pieces: Bool,     // with --hide, keep OTHER's pieces too, if the shoe has them and they fit
  width: Centimeters?,   // start a new FILE with an empty table this wide, instead of 240
  height: Centimeters?,  // and this high, instead of 140
  shoe: cli.File?,       // start a new FILE with the shoe that the file SHOE describes
  report: Bool,          // print FILE's pairs and yield, and exit
  print_shoe: Bool,      // print FILE's shoe as a shoe file, and exit
}

Options is cli.Cli {
  file as "FILE",
  hide as "--hide OTHER",
  width as "--width CM",
  height as "--height CM",
  shoe as "--shoe SHOE"
}

// How many ways of getting a new hide were asked for.
fn Options.hides(self) -> Int {
  Int(@sample) + Int(@hide is not none) + Int(@width is not none or @height is not none)
}

fn Options.starts_file(self) -> Bool { @hides() > 0 or @shoe is not none }

// How long the program has to finish after a signal such as SIGTERM, which includes its last save.
const time_to_stop = 30s
const save_interval = 1s

type Failure { message: LogLine }

type State {
  app: App,
  storage: Storage,
  rescue: Rescue = Rescue.new(),
  last_try_at_saving: MonotonicTime,
}

fn open(path: Path) -> (Storage, Layout?) {
  storage.open(path) catch e {
    message: LogLine = match e {
      io.Error(problem) => "can't read {problem}"
      document.Invalid(invalid) =>
        "{path.display()} isn't a valid layout: {system.unquoted_line(invalid.reason)}"
    }

    fail Failure { message }
  }
}

fn existing_layout(path: Path) -> Layout {
  open(path).1 else fail Failure { message: "{path.display()} doesn't exist" }
}

fn read_shoe(path: Path) -> Shoe {
  storage.read_shoe(path) catch e {
    message: LogLine = match e {
      io.Error(problem) => "can't read {problem}"
      shoe.BadShoe(bad) => "{path.display()} isn't a valid shoe: {system.unquoted_line(bad.reason)}"
    }

    fail Failure { message }
  }
}

// The notice is for the status line, until the first key.
fn new_layout(options: Options) -> (Layout, Notice?) {
  chosen: Shoe? = if options.shoe is some(file) { read_shoe(file.path()) } else { none }
  if options.hide is some(file) {
    other = existing_layout(file.path())
    if not options.keep_pieces {
      return (Layout.new(other.hide, chosen else other.shoe), none)
    }

    carried = other.carried_over(chosen else other.shoe)
    return (carried, kept_notice(carried.pieces.size, other.pieces.size))
  }

  (width, height) = (options.width else usual_width_cm, options.height else usual_height_cm)
  hide = if options.sample {
    sample.calf_side()
  } else {
    Hide.new(width * grid.cells_per_cm, height * grid.cells_per_cm)
  }

  (Layout.new(hide, chosen else derby.built_in()), none)
}

fn kept_notice(kept: Size, total: Size) -> Notice {
  message = "Kept {kept.with_commas()} of {total.with_noun("piece")}."
  if kept == total { :done(message) } else { :warning(message) }
}

// Saves the layout in its own file, or failing that in a rescued one.
fn save(path: Path, edit state: State) -> Unsaved? {
  spec work = old state.app.layout()

  // It never says that the work is somewhere unless saving it there has succeeded.
  claim if result is none { Storage.save(path: path, layout: work) returned _ }
  claim if result is some(unsaved) {
    if unsaved.rescued_as is some(name) {
      Rescue.save(layout: work) returned name
    } else {
      Rescue.save(layout: work) failed io.Error
    }
  }

  layout = state.app.layout()
  state.storage.save(path, layout) catch e {
    rescued_as: Text? = state.rescue.save(layout) catch _ { none }
    return Unsaved { reason: "{e}", rescued_as }
  }

  none
}

// A signal is only noticed at a wait, and `ui.run` has none between keys that were typed ahead.
fn is_told_to_stop() -> Bool { not tasks.yield_now() or not Terminal.is_terminal(:input) }

// Nor does its timer beat between those keys.
fn save_when_due(path: Path, edit state: State) {
  is_overdue = Clock.monotonic() - state.last_try_at_saving > save_interval
  if ui.every("save", save_interval) or is_overdue {
    state.app.unsaved = save(path, edit state)
    state.last_try_at_saving = Clock.monotonic()
  }
}

fn run_on_screen(path: Path, edit state: State) -> (ui.Ending, Unsaved?) {
  options = ui.Options { uses_mouse: false, uses_alt: false }
  var unsaved: Unsaved? = none
  (ending, received) = terminal.full_screen(time_to_stop, screen => with ScreenIo = screen.io() {
    outcome = ui.run(edit state, options, (edit draft, edit provider) => {
      with ui.View = edit provider {
        // Quitting drops the keys that are waiting.
        if is_told_to_stop() { return ui.quit() }

        view.show(edit draft.app)
        save_when_due(path, edit draft)
      }
    })

    // This comes before the screen is left, since after that a signal ends the program at once.
    unsaved = tasks.uncanceled(forever, () => save(path, edit state))
    outcome
  }) catch e {
    fail Failure { message: "can't use the terminal: {e}" }
  }

  // If a signal stopped the program, it exits by that signal once main has returned.
  if received is some(signal) { Signals.exit_with_signal(signal) }
  (ending, unsaved)
}

// Says where the layout is, and prints it if it's in no file at all.
fn explain(unsaved: Unsaved, layout: Layout) -> LogLine {
  if unsaved.rescued_as is some(name) {
    return "the layout is saved in {name} instead: {unsaved.reason}"
  }

  Console.print(document.encode(layout))
  "can't save the layout, so it's printed above: {unsaved.reason}"
}

fn run(options: Options) -> ui.Ending {
  path = options.file.path()
  if options.report {
    Console.print(tally.report(existing_layout(path)))
    return :quit
  }

  if options.print_shoe {
    Console.print(shoe.encode(existing_layout(path).shoe))
    return :quit
  }

  (storage, saved) = open(path)
  if saved is not none and options.starts_file() {
    fail Failure {
      message: "{path.display()} already exists. Open it with no options, or name a new file",
    }
  }

  (layout, notice): (Layout, Notice?) = if saved is some(existing) {
    (existing, none)
  } else {
    new_layout(options)
  }

  has_colors = terminal.palette(:output) is :ansi256 | :true_color
  app = App.new(layout, if has_colors { :colors } else { :letters })
  var state = State { app, storage, last_try_at_saving: Clock.monotonic() }
  state.app.notice = notice
  (ending, unsaved) = run_on_screen(path, edit state)
  if unsaved is some(problem) {
    fail Failure { message: explain(problem, state.app.layout()) }
  }

  Console.print(tally.report(state.app.layout()))
  ending
}

pub fn main() -> u8 {
  options = cli.read<Options>("hidecut") catch e { return cli.report(e) }
  if options.hides() + Int(options.report) > 1 {
    return cli.report(
      cli.invalid("hidecut", "choose one of --sample, --hide, --report and a table size")
    )
  }

  if Int(options.starts_file()) + Int(options.report) + Int(options.print_shoe) > 1 {
    return cli.report(cli.invalid("hidecut", "--report and --print-shoe take no other option"))
  }

  if options.keep_pieces and options.hide is none {
    return cli.report(cli.invalid("hidecut", "--keep-pieces needs --hide"))
  }

  ending = run(options) catch failure { return io.report(1, "hidecut: {failure.message}") }
  match ending {
    :quit => 0
    :interrupted => 130  // as a shell reports Ctrl-C
  }
}
