// Keeps a run's work on the disk, in its own file or failing that in a rescued one.
import io
import ./app { Unsaved }
import ./layout { Layout }
import ./storage { Rescue, Storage }

pub const interval = 1s

pub type Saver { storage: Storage, rescue: Rescue, last_try: MonotonicTime }

pub fn Saver.new(take storage: Storage) -> Saver {
  Saver { storage, rescue: Rescue.new(), last_try: Clock.monotonic() }
}

pub fn Saver.is_overdue(self) -> Bool { Clock.monotonic() - @last_try > interval }

// Returns none if the layout is now in its own file.
pub fn Saver.save(edit self, path: Path, work: Layout) -> Unsaved? {
  // It never says that the work is somewhere unless saving it there has succeeded.
  claim if result is none { Storage.save(path: path, layout: work) returned _ }
  claim if result is some(problem) {
    if problem.rescued_as is some(name) {
      Rescue.save(layout: work) returned name
    } else {
      Rescue.save(layout: work) failed io.Error
    }
  }

  var unsaved: Unsaved? = none
  @storage.save(path, work) catch e {
    rescued_as: Text? = @rescue.save(work) catch _ { none }
    unsaved = Unsaved { reason: "{e}", rescued_as }
  }

  @last_try = Clock.monotonic()
  unsaved
}
