// The layout, and the versions of it that undo and redo go to.
import ./layout { Layout }

pub type History {
  current: Frozen<Layout>,
  past: List<Frozen<Layout>> = [],
  future: List<Frozen<Layout>> = [],
  has_step_changed: Bool = false,
}

pub fn History.new(take layout: Layout) -> History { History { current: Frozen.of(layout) } }

pub fn History.layout(self) -> read Layout { @current.value }

// All the changes from here to the next step are undone together, as for a stroke of the brush.
pub fn History.begin_step(edit self) { @has_step_changed = false }

pub fn History.change(edit self, take layout: Layout) {
  if layout == @current.value { return }
  if not @has_step_changed { @past.push(@current) }
  (@current, @future, @has_step_changed) = (Frozen.of(layout), [], true)
}

// Returns false if there's nothing to undo.
pub fn History.undo(edit self) -> Bool {
  earlier = @past.pop() else return false
  @future.push(replace(edit @current, earlier))
  @begin_step()
  true
}

// Returns false if there's nothing to redo.
pub fn History.redo(edit self) -> Bool {
  later = @future.pop() else return false
  @past.push(replace(edit @current, later))
  @begin_step()
  true
}
