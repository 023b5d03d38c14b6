// Draws the table: the leather, its stretch and the pieces on it.
import extra/tui { Frame, Style }
import ./camera { Camera }
import ./footprint { hidden_edge }
import ./grid { Point, Span }
import ./hide { Axis, Grade, Hide }
import ./layout { Layout, cell_refusal }
import ./piece { Piece }

// Where two inks fall on one pixel or letter, the later one here shows. So a small scar, piece
// or hole stays visible when the view is zoomed out.
pub table Ink | color: u8 | letter: Str {
  floor       | 16        | " "
  grade_a     | 223       | "."
  grade_b     | 179       | ":"
  grade_c     | 130       | "~"
  scar        | 52        | "x"
  left_piece  | 74        | "<"
  right_piece | 72        | ">"
  left_rim    | 24        | "o"
  right_rim   | 22        | "o"
  bare_table  | 236       | " "
  held_edge   | 141       | "+"
  held_face   | 57        | "#"
  fault       | 196       | "!"
  trail       | 39        | "+"
  pin         | 231       | "*"
  cursor      | 226       | "@"
}

pub table ink_of(grade: Grade) -> Ink {
  :a       => :grade_a
  :b       => :grade_b
  :c       => :grade_c
  :scarred => :scar
}

fn stronger(a: Ink, b: Ink) -> Ink {
  if Int(a) > Int(b) { a } else { b }
}

pub table axis_mark(axis: Axis) -> Str {
  23..=67   => "/"
  68..=112  => "|"
  113..=157 => "\\"
  else      => "-"
}

// Letters are for terminals with few colors, and for people who can't tell the colors apart.
pub type Look = colors | letters

pub type Picture {
  camera: Camera,
  width: Size,
  height: Size,
  pixels: List<Ink>,
  // Text to write at a pixel, unless something has since been drawn over this ink.
  labels: List<(Point, Text, Ink)> = [],
}

pub fn Picture.new(layout: Layout, camera: Camera, columns: Size, rows: Size) -> Picture {
  pixels = List.filled(columns * rows * 2, Ink.floor)
  var picture = Picture { camera, width: columns, height: rows * 2, pixels }
  picture.add_hide(layout.hide)
  picture.add_stretch_marks(layout.hide)
  for piece in layout.pieces { picture.add_placed(piece) }
  picture
}

fn Picture.ink_at(self, x: Int, y: Int) -> Ink? {
  if 0 <= x < @width and 0 <= y < @height { @pixels[y * @width + x] } else { none }
}

fn Picture.add_pixel(edit self, at: Point, ink: Ink) {
  if @ink_at(at.x, at.y) is some(below) { @pixels[at.y * @width + at.x] = stronger(below, ink) }
}

pub fn Picture.add_cell(edit self, cell: Point, ink: Ink) {
  @add_pixel(@camera.pixel_of(cell), ink)
}

pub fn Picture.add_spans(edit self, spans: [Span], ink: Ink) {
  for span in spans {
    for x in span.first..=span.last { @add_cell(Point { x, y: span.y }, ink) }
  }
}

fn Picture.add_hide(edit self, hide: Hide) {
  for y in 0..@height {
    for x in 0..@width {
      @add_pixel(Point { x, y }, worst_in_square(hide, @camera.cell_of(x, y), @camera.scale))
    }
  }
}

fn worst_in_square(hide: Hide, corner: Point, side: Int) -> Ink {
  var worst = Ink.floor
  for y in max(corner.y, 0)..min(corner.y + side, hide.height) {
    for x in max(corner.x, 0)..min(corner.x + side, hide.width) {
      worst =
        stronger(worst, hide.at(x, y).map(leather => ink_of(leather.grade())) else :bare_table)
    }
  }

  worst
}

fn Picture.add_stretch_marks(edit self, hide: Hide) {
  // They're spaced from the table's corner, so that they scroll with it.
  spacing = 6
  for y in (-@camera.top).floor_mod(spacing)..@height by spacing {
    for x in (-@camera.left).floor_mod(spacing)..@width by spacing {
      cell = @camera.cell_of(x, y)
      leather = hide.at(cell.x, cell.y) else continue
      mark = if leather.stretch is some(axis) { axis_mark(axis) } else { "?" }
      @labels.push((Point { x, y }, mark, ink_of(leather.zone.grade)))
    }
  }
}

fn Picture.add_placed(edit self, piece: Piece) {
  (fill, rim) = match piece.part.foot {
    :left => (Ink.left_piece, Ink.left_rim)
    :right => (Ink.right_piece, Ink.right_rim)
  }

  patch = @patch_under(piece) else return
  for y in patch.top..=patch.bottom {
    for x in patch.left..=patch.right {
      if not patch.has(x, y) { continue }

      // A rim on two sides is enough to tell a piece from the one that it touches.
      is_inside = patch.has(x + 1, y) and patch.has(x, y + 1)
      @add_pixel(Point { x, y }, if is_inside { fill } else { rim })
    }
  }

  middle = @camera.pixel_of(Point { x: piece.x, y: piece.y })
  @labels.push((Point { ..middle, x: middle.x - 1 }, "{piece.part.size}", fill))
}

// Some of the pixels in a rectangle, which includes its last column and row.
type Patch { left: Int, top: Int, right: Int, bottom: Int, is_in: List<Bool> }

fn Patch.index_of(self, x: Int, y: Int) -> Int { (y - @top) * (@right - @left + 1) + x - @left }

fn Patch.has(self, x: Int, y: Int) -> Bool {
  @left <= x <= @right and @top <= y <= @bottom and @is_in[@index_of(x, y)]
}

// The pixels that hold any of the piece's cells, or none if it's out of view. They go one past the
// view, so that its edge isn't taken for a rim.
fn Picture.patch_under(self, piece: Piece) -> Patch? {
  reach = piece.reach()
  first = @camera.pixel_of(Point { x: piece.x - reach, y: piece.y - reach })
  last = @camera.pixel_of(Point { x: piece.x + reach, y: piece.y + reach })
  (left, top, right, bottom) =
    (max(first.x, 0), max(first.y, 0), min(last.x, @width), min(last.y, @height))
  if left > right or top > bottom { return none }

  is_in = List.filled((right - left + 1) * (bottom - top + 1), false)
  var patch = Patch { left, top, right, bottom, is_in }
  for span in piece.spans_from_middle() {
    start = @camera.pixel_of(Point { x: piece.x + span.first, y: piece.y + span.y })
    if not (top <= start.y <= bottom) { continue }

    end = @camera.pixel_of(Point { x: piece.x + span.last, y: piece.y + span.y })
    for x in max(start.x, left)..=min(end.x, right) {
      patch.is_in[patch.index_of(x, start.y)] = true
    }
  }

  patch
}

// Draws the piece that's in hand, and marks each bit of it that breaks a rule.
pub fn Picture.add_held(edit self, piece: Piece, layout: Layout) {
  for (cell, need) in piece.cells() {
    is_faulty = cell_refusal(layout.hide.at(cell.x, cell.y), need, piece) is not none
      or layout.pieces.any(other => other.covers(cell.x, cell.y))
    @add_cell(
      cell,
      if is_faulty { :fault } else if need == hidden_edge { :held_edge } else { :held_face },
    )
  }
}

// The upper and lower pixels of a character.
fn Picture.inks_at(self, column: Int, row: Int) -> (Ink, Ink)? {
  (try @ink_at(column, row * 2), try @ink_at(column, row * 2 + 1))
}

pub fn Look.character(self, upper: Ink, lower: Ink) -> tui.Run {
  match self {
    :letters => tui.Run { text: stronger(upper, lower).letter }
    :colors => tui.Run {
      text: if upper == lower { " " } else { "▀" },
      style: Style { color: :numbered(upper.color), background: :numbered(lower.color) },
    }
  }
}

pub fn Picture.draw(self, edit frame: Frame, look: Look) {
  for row in 0..frame.rows {
    for column in 0..frame.columns {
      (upper, lower) = @inks_at(column, row) else panic("the frame is larger than the picture")
      character = look.character(upper, lower)
      frame.put(column, row, character.text, character.style)
    }
  }

  for (at, text, ink) in @labels {
    row = at.y.floor_div(2)
    if every column in at.x..at.x + text.size { @inks_at(column, row) == (ink, ink) } {
      frame.put(at.x, row, text, look.character(:floor, ink).style)
    }
  }
}
