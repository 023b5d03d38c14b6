// The grade that a piece needs in each cell around its middle, which is cell (0, 0).
import ./grid { Span }
import ./hide { Grade }
import ./outline { max_radius_mm }

// What a piece needs where it has no face. It's the worst grade, so any leather will do.
pub const hidden_edge = Grade.scarred

// The cells that a face touches. They need its grade or better, if the piece takes them.
pub data FaceCells { grade: Grade, spans: List<Span> }

// In cells. It's enough for a part's furthest corner in the largest size, with one to spare for
// rounding.
pub type Reach = Int where 0 <= it <= max_radius_mm / grid.cell_mm + 1

// A square. The rules look at all of it, so it's no larger than its piece needs.
pub type Footprint {
  pub readonly reach: Reach,
  // The cells that have a need. For a thin piece, these are far quicker to go through than the
  // rows.
  pub readonly spans: Frozen<List<Span>>,
  rows: Frozen<List<List<Grade?>>>,
}
  claim is_square(@rows.value, @reach)
  claim every y: Int {
    every x: Int {
      grid.includes(@spans.value, x, y) == (need_in(@rows.value, @reach, x, y) is not none)
    }
  }

spec fn is_square(rows: [List<Grade?>], reach: Int) -> Bool {
  rows.size == 2 * reach + 1 and every row in rows { row.size == 2 * reach + 1 }
}

// Whether the need is none outside the outline, and inside it the best grade of the faces that have
// this cell. Where none has, even a scar will do.
pub spec fn is_need_at(outline: [Span], faces: [FaceCells], x: Int, y: Int, need: Grade?) -> Bool {
  grade = need else return not grid.includes(outline, x, y)
  grid.includes(outline, x, y)
    and (grade is :scarred
      or any face in faces { grid.includes(face.spans, x, y) and face.grade == grade })
    and every face in faces {
      if grid.includes(face.spans, x, y) { Int(face.grade) <= Int(grade) }
    }
}

pub fn Footprint.new(outline: [Span], faces: [FaceCells]) -> Footprint {
  claim every y: Int {
    every x: Int { is_need_at(outline, faces, x, y, result.need_at(x, y)) }
  }

  reach = reach_of(outline)
  nothing: Grade? = none
  var rows = List.filled(2 * reach + 1, List.filled(2 * reach + 1, nothing))
  draw(edit rows, reach, outline, :outline)
  for done, face in faces {
    invariant every y: Int {
      every x: Int {
        is_need_at(outline, faces[..done], x, y, need_in(rows, reach, x, y))
      }
    }

    draw(edit rows, reach, face.spans, :face(face.grade))
  }

  Footprint { reach, spans: Frozen.of(grid.joined(outline)), rows: Frozen.of(rows) }
}

pub fn Footprint.need_at(self, x: Int, y: Int) -> Grade? {
  if not (-@reach <= x <= @reach and -@reach <= y <= @reach) { return none }
  @rows.value[y + @reach][x + @reach]
}

fn reach_of(spans: [Span]) -> Reach {
  claim every span in spans { max(span.y.abs(), max(-span.first, span.last)) <= result }

  var reach = 0
  for span in spans {
    reach = max(max(reach, span.y.abs()), max(-span.first, span.last))
  }

  reach
}

spec fn need_in(rows: [List<Grade?>], reach: Int, x: Int, y: Int) -> Grade? {
  (row, column) = (y + reach, x + reach)
  if 0 <= row < rows.size and 0 <= column < rows[row].size { rows[row][column] } else { none }
}

type Shape = outline | face(Grade)

// The outline takes a cell, and a face only raises the need of one that's taken.
fn need_under(shape: Shape, need: Grade?) -> Grade? {
  :face(grade) = shape else return hidden_edge
  other = try need
  if Int(other) > Int(grade) { other } else { grade }
}

spec fn is_drawn(
  rows: [List<Grade?>],
  before: [List<Grade?>],
  reach: Int,
  spans: [Span],
  shape: Shape,
) -> Bool {
  is_square(rows, reach) and every y in -reach..=reach {
    every x in -reach..=reach {
      need_in(rows, reach, x, y)
        == if grid.includes(spans, x, y) {
          need_under(shape, need_in(before, reach, x, y))
        } else {
          need_in(before, reach, x, y)
        }
    }
  }
}

// A face may run outside the square.
fn draw(edit rows: List<List<Grade?>>, reach: Reach, spans: [Span], shape: Shape) {
  proved require is_square(rows, reach)

  claim is_drawn(rows, old rows, reach, spans, shape)

  for span in spans {
    if not (-reach <= span.y <= reach) { continue }
    draw_in_row(edit rows[span.y + reach], span.first + reach, span.last + reach, shape)
  }
}

fn draw_in_row(edit row: List<Grade?>, first: Int, last: Int, shape: Shape) {
  claim row.size == old row.size
  claim every column, need in old row {
    row[column] == if first <= column <= last { need_under(shape, need) } else { need }
  }

  for column in max(first, 0)..=min(last, row.size - 1) {
    row[column] = need_under(shape, row[column])
  }
}
