// The layout, and the versions of it that undo and redo go to.
import ./layout { Layout }

pub type History {
  current: Frozen<Layout>,
  past: List<Frozen<Layout>> = [],
  future: List<Frozen<Layout>> = [],
  has_step_changed: Bool = false,
}
  // The table keeps the size that it was made with, and the shoe stays the same.
  claim every version in @past { is_same_job(version.value, @current.value) }
  claim every version in @future { is_same_job(version.value, @current.value) }

pub spec fn is_same_job(a: Layout, b: Layout) -> Bool {
  a.hide.width == b.hide.width and a.hide.height == b.hide.height and a.shoe == b.shoe
}

// From the first to the last, including those that have been undone.
spec fn History.versions(self) -> [Frozen<Layout>] { @past + [@current] + @future.reversed() }

pub fn History.new(take layout: Layout) -> History { History { current: Frozen.of(layout) } }

pub fn History.layout(self) -> read Layout { @current.value }

// All the changes from here to the next step are undone together, as for a stroke of the brush.
pub fn History.begin_step(edit self) { @has_step_changed = false }

pub fn History.change(edit self, take layout: Layout) {
  proved require is_same_job(layout, @layout())

  claim @layout() == layout

  // The first change of each step adds a version to go back to, and no earlier one is lost.
  claim @past
    == if old @has_step_changed or layout == old @current.value {
      old @past
    } else {
      old @past + [old @current]
    }

  if layout == @current.value { return }
  if not @has_step_changed { @past.push(@current) }
  (@current, @future, @has_step_changed) = (Frozen.of(layout), [], true)
}

// Returns false if there's nothing to undo.
pub fn History.undo(edit self) -> Bool {
  claim result == (old @past.size > 0) and @past.size == old @past.size - Int(result)
  claim @versions() == old @versions()

  earlier = @past.pop() else return false
  @future.push(replace(edit @current, earlier))
  @begin_step()
  true
}

// Returns false if there's nothing to redo.
pub fn History.redo(edit self) -> Bool {
  claim result == (old @future.size > 0) and @past.size == old @past.size + Int(result)
  claim @versions() == old @versions()

  later = @future.pop() else return false
  @past.push(replace(edit @current, later))
  @begin_step()
  true
}
