// Keeps a layout in its file, and reads shoe files.
import io
import ./document
import ./layout { Layout }
import ./rules
import ./shoe { BadShoe, Shoe }

// How long a save waits for another run that's saving the same file.
const max_wait = 2s

// What this run knows about its file.
pub type Storage {
  saved: Frozen<Layout>? = none,
  // What the file may hold if nobody else has written it. A save that fails may still have taken
  // effect, so after one there are two possibilities.
  expected: List<List<u8>> = [],
  // Until this run has something to save, it has nothing to lose if the file changes.
  has_work: Bool = false,
}

pub data ChangedElsewhere {}

pub ChangedElsewhere is Shown {
  fn text(self) -> LogLine { "somebody else has changed the file" }
}

// The layout is none if there's no such file yet.
pub fn open(path: Path) -> (Storage, Layout?) {
  contents = io.read(path) catch io.Error { reason: :missing, .. } { return (Storage {}, none) }
  layout = document.decode(contents)
  (Storage { saved: Frozen.of(layout), expected: [contents] }, layout)
}

// For `--shoe`, which asks more of a shoe than opening a layout does.
pub fn read_shoe(path: Path) -> Shoe {
  claim if succeeds {
    every pattern in result.design.parts { rules.can_follow_a_stretch(pattern) }
  }

  chosen = shoe.decode(io.read(path))
  if chosen.design.value.tolerance_problem() is some(reason) { fail BadShoe { reason } }
  chosen
}

// If the file can't be read, saving it again will say why.
fn Storage.is_still_in(self, path: Path) -> Bool {
  held = io.read(path) catch _ { return false }
  @expected.has(held)
}

// Saves the layout if it has changed or the file has lost it, unless that would replace somebody
// else's work.
pub fn Storage.save(edit self, path: Path, layout: Layout) {
  claim never uses files except [files.read, io.update]
  claim before io.update(target, _, _, _) { target == path }

  is_unchanged = @saved is some(saved) and saved.value == layout
  if is_unchanged and (not @has_work or @is_still_in(path)) { return }

  contents = document.encode(layout).into_bytes()
  (@saved, @has_work) = (none, true)
  io.update(path, wait: max_wait, found => {
    if found is some(held) {
      if not @expected.any(ours => ours == held) { fail ChangedElsewhere {} }
      @expected = [held, contents]
    } else {
      // A missing file may be put back, with either of the things that it could have held.
      @expected.truncate(2)
      @expected.push(contents)
    }

    contents
  })

  (@saved, @expected) = (Frozen.of(layout), [contents])
}

// The file in the working folder that this run uses when the layout's own can't be saved.
pub type Rescue { name: Text? = none, storage: Storage = Storage {} }

pub fn Rescue.new() -> Rescue { Rescue {} }

// Returns the file's name, which stays the same unless somebody else changes that file.
pub fn Rescue.save(edit self, layout: Layout) -> Text {
  name = @name else return @save_as_new(layout)
  @storage.save("./{name}", layout) catch e {
    match e {
      // They may also have protected it, or put a link or a folder in its place.
      ChangedElsewhere(_) | io.Error { reason: :denied | :is_folder | :not_file, .. } =>
        return @save_as_new(layout)
      io.Error(problem) => fail problem
    }
  }

  name
}

fn Rescue.save_as_new(edit self, layout: Layout) -> Text {
  contents = document.encode(layout).into_bytes()
  storage = Storage { expected: [contents], has_work: true }
  var number = 0
  loop {
    number += 1
    name = "rescued-{number}.json"

    // A file that's already there isn't ours, even if it holds this very layout.
    if io.exists("./{name}") { continue }

    io.save_new("./{name}", contents, wait: max_wait) catch e {
      if e.reason is :exists { continue }

      // It may still have made the file, and then the next try mustn't make another.
      if storage.is_still_in("./{name}") { self = Rescue { name, storage } }
      fail e
    }

    self = Rescue { name, storage: Storage { ..storage, saved: Frozen.of(layout) } }
    return name
  }
}
