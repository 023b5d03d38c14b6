// The command line, and which of its options go together.
import cli
import ./grid
import ./hide

pub type Centimeters = Int where 1 <= it <= hide.max_extent / grid.cells_per_cm

// This is room for a side of cowhide.
const usual_width_cm = 240
const usual_height_cm = 140

pub type HideSource =
  | sample
  | other(Path, keeps_pieces: Bool)
  | empty_table(width: Centimeters, height: Centimeters)

// What a new file starts with. With no shoe file, it has OTHER's shoe or else the derby.
pub data Recipe {
  hide: HideSource = :empty_table(usual_width_cm, usual_height_cm),
  shoe: Path? = none,
}

// What to do with FILE. Opening one that isn't there starts it, by the usual recipe.
pub type Job = open | create(Recipe) | report | print_shoe

// Plans how to cut shoes from a hide, and keeps the layout and its yield in FILE.
data Options {
  file: cli.File,
  sample: Bool,          // start a new FILE with a hide to practice on
  hide: cli.File?,       // start a new FILE with the hide and shoe from OTHER, without its pieces
  keep_pieces: Bool,     // with --hide, keep OTHER's pieces too, if the shoe has them and they fit
  width: Centimeters?,   // start a new FILE with an empty table this wide, instead of 240
  height: Centimeters?,  // and this high, instead of 140
  shoe: cli.File?,       // start a new FILE with the shoe that the file SHOE describes
  report: Bool,          // print FILE's pairs and yield, and exit
  print_shoe: Bool,      // print FILE's shoe as a shoe file, and exit
}

Options is cli.Cli {
  file as "FILE",
  hide as "--hide OTHER",
  width as "--width CM",
  height as "--height CM",
  shoe as "--shoe SHOE"
}

pub fn read() -> (Path, Job) {
  options = cli.read<Options>("hidecut")
  job = options.job()
  if options.keep_pieces and options.hide is none { fail mistake("--keep-pieces needs --hide") }
  (options.file.path(), job)
}

fn Options.job(self) -> Job {
  match (@hide_sources(), @shoe?.path(), @report, @print_shoe) {
    ([], none, false, false) => :open
    ([], shoe, false, false) => :create(Recipe { shoe })
    ([hide], shoe, false, false) => :create(Recipe { hide, shoe })
    ([], none, true, false) => :report
    ([], none, false, true) => :print_shoe
    ([_, _, ..], _, _, _) | ([_], _, true, _) =>
      fail mistake("choose one of --sample, --hide, --report and a table size")
    else => fail mistake("--report and --print-shoe take no other option")
  }
}

// All that were asked for, though only one may be.
fn Options.hide_sources(self) -> List<HideSource> {
  var sources = List<HideSource>()
  if @sample { sources.push(:sample) }
  if @hide is some(file) { sources.push(:other(file.path(), @keep_pieces)) }
  if @width is not none or @height is not none {
    sources.push(:empty_table(@width else usual_width_cm, @height else usual_height_cm))
  }

  sources
}

fn mistake(message: LogLine) -> cli.Error { cli.invalid("hidecut", message) }
