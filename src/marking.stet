// What the trainer does: tracing a hide, and painting its zones, scars and stretch.
part of app

pub table Tool | title: Str {
  trace        | "trace the hide"
  grade_a      | "grade A (best)"
  grade_b      | "grade B"
  grade_c      | "grade C"
  scar         | "scar"
  stretch      | "stretch"
  hole         | "hole, or trim"
  no_scar      | "erase a scar"
}

// In cells. Anything wider is quicker to outline.
type BrushRadius = Int where 0 <= it <= 20

pub data Marker {
  tool: Tool = :trace,
  stretch: Axis = 90,
  radius: BrushRadius = 1,
  is_brush_down: Bool = false,
  // The corners so far of an outline.
  pins: List<Point> = [],
}

fn Marker.paint(self) -> Paint {
  match @tool {
    :trace => :leather
    :grade_a => :zone(:a)
    :grade_b => :zone(:b)
    :grade_c => :zone(:c)
    :scar => :scar
    :stretch => :stretch(@stretch)
    :hole => :hole
    :no_scar => :no_scar
  }
}

// This ends a stroke. Whatever turns to other work calls it, so that the next move doesn't paint.
fn Marker.lift_brush(edit self) { @is_brush_down = false }

pub fn App.choose_tool(edit self, tool: Tool) {
  @marker.lift_brush()
  @marker.tool = tool
}

pub fn App.turn_stretch(edit self, degrees: Int) {
  @choose_tool(:stretch)
  @marker.stretch = u8((Int(@marker.stretch) + degrees).floor_mod(180))
}

pub fn App.resize_brush(edit self, change: Int) {
  if BrushRadius.of(@marker.radius + change) is some(radius) { @marker.radius = radius }
}

pub fn App.add_pin(edit self) {
  @marker.lift_brush()
  if @marker.pins.last() != @cursor { @marker.pins.push(@cursor) }
}

pub fn App.remove_pin(edit self) { _ = @marker.pins.pop() }

pub fn App.cancel_marking(edit self) {
  claim @marker.pins == old @marker.pins

  if @marker.pins.is_empty() { @marker.lift_brush() } else { @question = :drop_pins }
}

// Returns whether the program should end now.
pub fn App.ask_to_quit(edit self) -> Bool {
  claim @marker.pins == old @marker.pins and result == @marker.pins.is_empty()

  if @marker.pins.is_empty() { return true }
  @question = :quit
  false
}

// Closes the question, and returns whether the program should end now.
pub fn App.answer(edit self, is_yes: Bool) -> Bool {
  claim is_yes or (@marker == old @marker and not result)

  question = @question.take()
  if is_yes and question == :drop_pins {
    @marker.lift_brush()
    @marker.pins.clear()
  }

  is_yes and question == :quit
}

// Paints inside the pins, with the cursor as the last corner.
pub fn App.fill_outline(edit self) {
  spec before = old @layout().hide

  claim @layout().hide
    .is_painted_from(before, grid.within(old @marker.pins + [old @cursor]), old @marker.paint())

  // The pins are used up just when the hide changes. Otherwise there's a warning and nothing else.
  claim if @layout().hide != before { @marker.pins.is_empty() }
  claim if @layout().hide == before {
    @marker == old @marker and @history == old @history and @notice is some(:warning(_))
  }

  spans = grid.within(@marker.pins + [@cursor])
  if not @layout().hide.is_changed_by(spans, @marker.paint()) {
    return @warn(why_unchanged(@layout().hide, spans))
  }

  @history.begin_step()
  @paint(spans)
  @marker.pins.clear()
}

fn why_unchanged(hide: Hide, spans: [Span]) -> Text {
  has_leather = spans.any(span => {
    any x in span.first..=span.last { hide.at(x, span.y) is not none }
  })

  if has_leather {
    "That would change nothing. Choose another tool, or press Esc."
  } else {
    "There's no leather there. Tool 1 traces the hide."
  }
}

pub fn App.fill_hide(edit self) {
  @history.begin_step()
  if @marker.tool is :trace | :hole { return @warn("Outline that with Space and Enter.") }
  @paint(@layout().hide.whole_table())
}

pub fn App.dab_brush(edit self) {
  @history.begin_step()
  @brush_from(@cursor)
}

pub fn App.switch_brush(edit self) {
  @history.begin_step()
  if @marker.is_brush_down { return @marker.lift_brush() }

  @marker.is_brush_down = true
  @brush_from(@cursor)
}

// Paints all the way from `start` to the cursor, which is in the same row or column.
fn App.brush_from(edit self, start: Point) {
  var spans = List<Span>()
  for y in min(start.y, @cursor.y)..=max(start.y, @cursor.y) {
    for x in min(start.x, @cursor.x)..=max(start.x, @cursor.x) {
      spans.append(grid.disc(Point { x, y }, @marker.radius))
    }
  }

  @paint(spans)
}

fn App.paint(edit self, spans: [Span]) {
  spec before = old @layout()

  claim @layout().hide.is_painted_from(before.hide, spans, old @marker.paint())
  claim every piece in before.pieces {
    @layout().pieces.has(piece) == rules.suits(@layout().hide, piece)
  }

  claim every piece in @layout().pieces { before.pieces.has(piece) }

  var next: Layout = @layout()
  next.paint(spans, @marker.paint())
  lifted = @layout().pieces.size - next.pieces.size
  if lifted > 0 {
    @warn("Lifted {lifted.with_noun("piece", "pieces")} that the leather no longer suits.")
  }

  @history.change(next)
}
