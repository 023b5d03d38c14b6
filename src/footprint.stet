// The grade that a piece needs in each cell around its middle, which is cell (0, 0).
import ./grid { Span }
import ./hide { Grade }

// Cells that need this grade or better, if the piece takes them.
pub data Layer { grade: Grade, spans: List<Span> }

// In cells. It's enough for a part's 400 mm, in the largest size.
pub type Reach = Int where 0 <= it <= 81

// A square. The rules look at all of it, so it's no larger than its piece needs.
pub type Footprint {
  pub readonly reach: Reach,
  // The cells that have a need. For a thin piece, these are far quicker to go through than the
  // rows.
  pub readonly spans: Frozen<List<Span>>,
  rows: Frozen<List<List<Grade?>>>,
}
  claim is_square(@rows.value, @reach)
  claim every y: Int {
    every x: Int {
      grid.includes(@spans.value, x, y) == (need_in(@rows.value, @reach, x, y) is not none)
    }
  }

spec fn is_square(rows: [List<Grade?>], reach: Int) -> Bool {
  rows.size == 2 * reach + 1 and every row in rows { row.size == 2 * reach + 1 }
}

// Whether the need is none outside the outline, and inside it the best grade of the faces that have
// this cell. Where none has, even a scar will do.
pub spec fn is_need_at(outline: [Span], faces: [Layer], x: Int, y: Int, need: Grade?) -> Bool {
  grade = need else return not grid.includes(outline, x, y)
  grid.includes(outline, x, y)
    and (grade is :scarred
      or any face in faces { grid.includes(face.spans, x, y) and face.grade == grade })
    and every face in faces {
      if grid.includes(face.spans, x, y) { Int(face.grade) <= Int(grade) }
    }
}

pub fn Footprint.new(outline: [Span], faces: [Layer]) -> Footprint {
  claim every y: Int {
    every x: Int { is_need_at(outline, faces, x, y, result.need_at(x, y)) }
  }

  reach = reach_of(outline)
  var rows = hidden_edge(outline, reach)
  for done, face in faces {
    invariant every y: Int {
      every x: Int {
        is_need_at(outline, faces[..done], x, y, need_in(rows, reach, x, y))
      }
    }

    mark(edit rows, reach, face)
  }

  Footprint { reach, spans: Frozen.of(grid.joined(outline)), rows: Frozen.of(rows) }
}

pub fn Footprint.need_at(self, x: Int, y: Int) -> Grade? {
  if not (-@reach <= x <= @reach and -@reach <= y <= @reach) { return none }
  @rows.value[y + @reach][x + @reach]
}

fn reach_of(spans: [Span]) -> Reach {
  var reach = 0
  for span in spans {
    reach = max(max(reach, span.y.abs()), max(-span.first, span.last))
  }

  reach
}

spec fn need_in(rows: [List<Grade?>], reach: Int, x: Int, y: Int) -> Grade? {
  (row, column) = (y + reach, x + reach)
  if 0 <= row < rows.size and 0 <= column < rows[row].size { rows[row][column] } else { none }
}

spec fn is_all_hidden_edge(rows: [List<Grade?>], reach: Int, spans: [Span]) -> Bool {
  is_square(rows, reach) and every y: Int {
    every x: Int {
      need_in(rows, reach, x, y)
        == if grid.includes(spans, x, y) { some(Grade.scarred) } else { none }
    }
  }
}

// The rows for a piece that has no faces.
fn hidden_edge(outline: [Span], reach: Reach) -> List<List<Grade?>> {
  claim is_all_hidden_edge(result, reach, outline)

  nothing: Grade? = none
  var rows = List.filled(2 * reach + 1, List.filled(2 * reach + 1, nothing))
  for span in outline {
    take_all(edit rows[span.y + reach], span.first + reach, span.last + reach)
  }

  rows
}

fn take_all(edit row: List<Grade?>, first: Int, last: Int) {
  claim row.size == old row.size and (first > last or 0 <= first <= last < row.size)
  claim every column, need in old row {
    row[column] == if first <= column <= last { some(Grade.scarred) } else { need }
  }

  for column in first..=last { row[column] = :scarred }
}

// A cell that the piece doesn't take stays free.
fn raised(need: Grade?, grade: Grade) -> Grade? {
  other = try need
  if Int(other) > Int(grade) { other } else { grade }
}

spec fn is_marked(
  rows: [List<Grade?>],
  before: [List<Grade?>],
  reach: Int,
  spans: [Span],
  grade: Grade,
) -> Bool {
  is_square(rows, reach) and every y: Int {
    every x: Int {
      need_in(rows, reach, x, y)
        == if grid.includes(spans, x, y) {
          raised(need_in(before, reach, x, y), grade)
        } else {
          need_in(before, reach, x, y)
        }
    }
  }
}

// A face may run outside the square.
fn mark(edit rows: List<List<Grade?>>, reach: Reach, layer: Layer) {
  proved require is_square(rows, reach)

  claim is_marked(rows, old rows, reach, layer.spans, layer.grade)

  for span in layer.spans {
    if not (-reach <= span.y <= reach) { continue }
    raise_all(edit rows[span.y + reach], span.first + reach, span.last + reach, layer.grade)
  }
}

fn raise_all(edit row: List<Grade?>, first: Int, last: Int, grade: Grade) {
  claim row.size == old row.size
  claim every column, need in old row {
    row[column] == if first <= column <= last { raised(need, grade) } else { need }
  }

  for column in max(first, 0)..=min(last, row.size - 1) { row[column] = raised(row[column], grade) }
}
