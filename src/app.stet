// The state of the interface, and what the user can do to it. It knows nothing about keys.
import ./camera { Camera }
import ./grid { Direction, Point, Span }
import ./hide { Axis, Hide, Paint }
import ./history { History }
import ./layout { Layout }
import ./nesting
import ./picture { Look }
import ./piece { Piece, Turn }
import ./rules
import ./shoe { Part }
import ./tally { Tally }

part cutting, marking

pub type Mode = marking | cutting

// What the last key did. The next key clears it.
pub type Notice = done(Text) | warning(Text)

// What the user has to confirm, since it would drop an outline's pins.
pub type Question = drop_pins | quit

// Why the last save failed, and which file has the layout instead, if any does.
pub data Unsaved { reason: LogLine, rescued_as: Text? }

pub type App {
  history: History,
  pub camera: Camera = Camera {},
  pub look: Look,
  pub shows_help: Bool = false,
  pub notice: Notice? = none,
  pub readonly question: Question? = none,
  pub unsaved: Unsaved? = none,
  pub readonly mode: Mode,
  pub readonly marker: Marker = Marker {},
  pub readonly cursor: Point,
  // The piece in hand, whose middle is at the cursor.
  pub readonly part: Part,
  pub readonly turn: Turn = 0,
  pub is_piece_hidden: Bool = false,
}
  claim @history.layout().hide.is_on_table(@cursor.x, @cursor.y)
  claim @part.shoe == @history.layout().shoe

// Work carries on in the size that was placed last.
pub fn App.new(take layout: Layout, look: Look, take notice: Notice? = none) -> App {
  size = layout.pieces.last().map(piece => piece.part.size) else layout.shoe.design.size
  App {
    mode: if layout.hide.area() == 0 { :marking } else { :cutting },
    cursor: Point { x: layout.hide.width / 2, y: layout.hide.height / 2 },
    part: tally.holding_back(layout.shoe, layout.pieces, size),
    history: History.new(layout),
    look,
    notice,
  }
}

pub fn App.layout(self) -> read Layout { @history.layout() }
pub fn App.tally(self) -> Tally { Tally.new(@layout()) }

// The cursor stops at the table's edge.
pub fn App.move(edit self, direction: Direction, pixels: Size) {
  (start, cells) = (@cursor, pixels * @camera.scale)
  @cursor = Point {
    x: (@cursor.x + direction.dx * cells).clamp(0, @layout().hide.width - 1),
    y: (@cursor.y + direction.dy * cells).clamp(0, @layout().hide.height - 1),
  }

  if @marker.is_brush_down { @brush_from(start) }
}

pub fn App.switch_mode(edit self) {
  @mode = if @mode is :marking { :cutting } else { :marking }
  @marker.lift_brush()
}

pub fn App.undo(edit self) {
  @marker.lift_brush()
  placed = copy @layout().pieces
  prove every piece in placed { @layout().hide.is_on_table(piece.x, piece.y) }

  if not @history.undo() { return @warn("There's nothing to undo.") }

  // If that step had placed a piece, it comes back to the hand.
  if placed.get(@layout().pieces.size) is some(piece) { @hold(piece) }
  @say("Undone.")
}

pub fn App.redo(edit self) {
  @marker.lift_brush()
  if @history.redo() { @say("Redone.") } else { @warn("There's nothing to redo.") }
}

pub fn App.switch_look(edit self) {
  @look = if @look is :colors { :letters } else { :colors }
}

fn App.say(edit self, message: Str) { @notice = :done(message) }
fn App.warn(edit self, message: Str) { @notice = :warning(message) }
