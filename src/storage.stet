// Keeps a layout in its file.
import io
import ./document
import ./layout { Layout }

// What this run knows about its file.
pub type Storage {
  saved: Frozen<Layout>? = none,
  // What the file may hold if nobody else has written it. A save that fails may still have taken
  // effect, so after one there are two possibilities.
  expected: List<List<u8>> = [],
  // Until this run has something to save, it has nothing to lose if the file changes.
  has_work: Bool = false,
}

pub data ChangedElsewhere {}

pub ChangedElsewhere is Shown {
  fn text(self) -> LogLine { "somebody else has changed the file" }
}

// The layout is none if there's no such file yet.
pub fn open(path: Path) -> (Storage, Layout?) {
  contents = io.read(path) catch io.Error { reason: :missing, .. } { return (Storage {}, none) }
  layout = document.decode(contents)
  (Storage { saved: Frozen.of(layout), expected: [contents] }, layout)
}

// If the file can't be read, saving it again will say why.
fn Storage.is_still_in(self, path: Path) -> Bool {
  held = io.read(path) catch _ { return false }
  @expected.has(held)
}

// Saves the layout if it has changed or the file has lost it, unless that would replace somebody
// else's work.
pub fn Storage.save(edit self, path: Path, layout: Layout) {
  claim never uses files except [files.read, io.update]
  claim before io.update(target, _, _, _) { target == path }

  is_unchanged = @saved is some(saved) and saved.value == layout
  if is_unchanged and (not @has_work or @is_still_in(path)) { return }

  contents = document.encode(layout).into_bytes()
  (@saved, @has_work) = (none, true)
  io.update(path, wait: 2s, found => {
    if found is some(held) {
      if not @expected.any(ours => ours == held) { fail ChangedElsewhere {} }
      @expected = [held, contents]
    } else {
      @expected = [contents]
    }

    contents
  })

  (@saved, @expected) = (Frozen.of(layout), [contents])
}

// Saves a layout under a new name in the working folder, and returns that name.
pub fn rescue(layout: Layout) -> Text {
  contents = document.encode(layout)
  var number = 0
  loop {
    number += 1
    name = "rescued-{number}.json"
    io.save_new("./{name}", contents) catch io.Error { reason: :exists, .. } { continue }
    return name
  }
}
