// A part of a shoe that's turned and set somewhere on the table, and the cells that it covers.
import ./design { Tolerance }
import ./footprint { FaceCells, Footprint, Reach }
import ./grid { Point, Span }
import ./hide { Axis, Grade }
import ./outline { Outline }
import ./shoe { Part }

// Degrees counterclockwise.
pub type Turn = Int where 0 <= it < 360

// A column or a row of the table.
pub type Position = Int where 0 <= it < hide.max_extent

// A pattern is turned in whole numbers, so that a saved piece covers the same cells on any machine.
const sine_scale = 10_000

const sines: List<Int> = List.filled_by(360, degrees => {
  (F64(degrees).to_radians().sin() * F64(sine_scale)).round().to_int() else panic("it's finite")
})

// The cells that one of a pattern's polygons touches, with its middle at the middle of cell (0, 0).
fn spans_of(corners: Outline, part: Part, turn: Turn) -> List<Span> {
  units_per_cell = grid.cell_mm * part.shoe.design.size * sine_scale
  (sine, cosine) = (sines[turn], sines[(turn + 90) % 360])
  turned = corners.map(corner => {
    x = corner.0 * part.size
    y = (if part.foot is :left { corner.1 } else { -corner.1 }) * part.size
    Point {
      x: x * cosine + y * sine + units_per_cell / 2,
      y: y * cosine - x * sine + units_per_cell / 2,
    }
  })

  grid.polygon(turned, units_per_cell)
}

fn faces_of(part: Part, turn: Turn) -> List<FaceCells> {
  claim result.size == part.pattern().faces.size
  claim every index, face in part.pattern().faces {
    result[index].grade == face.grade.need
      and result[index].spans == spans_of(face.outline, part, turn)
  }

  var faces = List<FaceCells>()
  for face in part.pattern().faces {
    faces.push(FaceCells { grade: face.grade.need, spans: spans_of(face.outline, part, turn) })
  }

  faces
}

// To a proof, this is none if `spans_of` doesn't return. So a spec function may call it.
fn known_spans(corners: Outline, part: Part, turn: Turn) -> List<Span>? {
  spans_of(corners, part, turn)
}

spec fn touches(corners: Outline, part: Part, turn: Turn, x: Int, y: Int) -> Bool {
  known_spans(corners, part, turn) is some(spans) and grid.includes(spans, x, y)
}

// Whether a cell has a need just if the outline touches it, and then that of its best face, if any.
spec fn is_need_of(part: Part, turn: Turn, x: Int, y: Int, need: Grade?) -> Bool {
  pattern = part.pattern()
  is_in_outline = touches(pattern.outline, part, turn, x, y)
  grade = need else return not is_in_outline
  has_source = grade is :scarred or any face in pattern.faces {
    face.grade.need == grade and touches(face.outline, part, turn, x, y)
  }

  is_in_outline and has_source and every face in pattern.faces {
    if touches(face.outline, part, turn, x, y) { Int(grade) >= Int(face.grade.need) }
  }
}

spec fn follows_pattern(footprint: Footprint, part: Part, turn: Turn) -> Bool {
  opaque
  every y: Int {
    every x: Int { is_need_of(part, turn, x, y, footprint.need_at(x, y)) }
  }
}

fn footprint_of(part: Part, turn: Turn) -> Footprint {
  claim follows_pattern(result, part, turn)

  Footprint.new(spans_of(part.pattern().outline, part, turn), faces_of(part, turn))
}

fn stretch_of(part: Part, turn: Turn) -> Axis {
  drawn = part.pattern().stretch
  u8(((if part.foot is :left { drawn } else { 180 - drawn }) + turn) % 180)
}

// A piece covers its own middle, so that the cursor can reach any place where it fits.
pub type Piece {
  pub readonly part: Part,
  pub readonly turn: Turn,
  pub readonly x: Position,
  pub readonly y: Position,
  // The slope along which it wants the leather to stretch, and how many degrees off that may be.
  pub readonly stretch: Axis,
  pub readonly tolerance: Tolerance,
  footprint: Footprint,
} where footprint.need_at(0, 0) is not none
  // The cells that the rules look at are always those of this part, at this turn.
  claim @footprint == footprint_of(@part, @turn)
  claim follows_pattern(@footprint, @part, @turn)
  claim @stretch == stretch_of(@part, @turn) and @tolerance == @part.pattern().tolerance

pub fn Piece.new(part: Part, turn: Turn, x: Position, y: Position) -> Piece {
  claim result.part == part and result.turn == turn and result.x == x and result.y == y

  Piece {
    part,
    turn,
    x,
    y,
    stretch: stretch_of(part, turn),
    tolerance: part.pattern().tolerance,
    footprint: footprint_of(part, turn),
  }
}

pub fn Piece.moved_to(self, x: Position, y: Position) -> Piece {
  claim result.part == @part and result.turn == @turn and result.x == x and result.y == y

  Piece { ..self, x, y }
}

// It covers nothing that's more than this many columns or rows from its middle.
pub fn Piece.reach(self) -> Reach { @footprint.reach }

// The grade that the piece needs in this cell of the table, or none if it doesn't touch the cell.
pub fn Piece.need_at(self, x: Int, y: Int) -> Grade? {
  reach = @reach()
  if not (@x - reach <= x <= @x + reach and @y - reach <= y <= @y + reach) { return none }
  @footprint.need_at(x - @x, y - @y)
}

pub fn Piece.covers(self, x: Int, y: Int) -> Bool { @need_at(x, y) is not none }

// The cells that it covers, counted from its middle.
pub fn Piece.spans_from_middle(self) -> [Span] {
  claim every y: Int {
    every x: Int { grid.includes(result, x - @x, y - @y) == @covers(x, y) }
  }

  @footprint.spans.value
}

// Whether one of its pattern's polygons touches this cell of the table.
pub spec fn Piece.lays(self, corners: Outline, x: Int, y: Int) -> Bool {
  touches(corners, @part, @turn, x - @x, y - @y)
}

spec fn Piece.is_listed_in(self, cells: [(Point, Grade)], x: Int, y: Int) -> Bool {
  need = @need_at(x, y) else return true
  cells.has((Point { x, y }, need))
}

// Each cell that the piece covers, with the grade that it needs there.
pub fn Piece.cells(self) -> List<(Point, Grade)> {
  claim every (cell, need) in result { @need_at(cell.x, cell.y) == need }
  claim every y: Int {
    every x: Int { @is_listed_in(result, x, y) }
  }

  reach = @reach()
  var cells = List<(Point, Grade)>()
  for y in @y - reach..=@y + reach {
    for x in @x - reach..=@x + reach {
      invariant every row in @y - reach..y {
        every column: Int { @is_listed_in(cells, column, row) }
      }

      invariant every column in @x - reach..x { @is_listed_in(cells, column, y) }

      if @need_at(x, y) is some(need) { cells.push((Point { x, y }, need)) }
    }
  }

  cells
}
