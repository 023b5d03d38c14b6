// The grade that a piece needs in each cell around its middle, which is cell (0, 0).
import ./grid { Span }
import ./hide { Grade }

// Cells that need this grade or better.
pub data Layer { grade: Grade, spans: List<Span> }

// In cells. It's enough for a part's 400 mm and a face's overhang, in the largest size.
pub type Reach = Int where 0 <= it <= 81

// A square. The rules look at all of it, so it's no larger than its piece needs.
pub type Footprint { pub readonly reach: Reach, rows: Frozen<List<List<Grade?>>> }
  claim is_square(@rows.value, @reach)

spec fn is_square(rows: [List<Grade?>], reach: Int) -> Bool {
  rows.size == 2 * reach + 1 and every row in rows { row.size == 2 * reach + 1 }
}

// Whether the need is the best grade of the layers that have this cell, or none if none has it.
pub spec fn is_best_of(layers: [Layer], x: Int, y: Int, need: Grade?) -> Bool {
  grade = need else return every layer in layers { not grid.includes(layer.spans, x, y) }
  (any layer in layers { grid.includes(layer.spans, x, y) and layer.grade == grade })
    and every layer in layers {
      if grid.includes(layer.spans, x, y) { Int(layer.grade) <= Int(grade) }
    }
}

pub fn Footprint.new(layers: [Layer]) -> Footprint {
  claim every y: Int {
    every x: Int { is_best_of(layers, x, y, result.need_at(x, y)) }
  }

  reach = reach_of(layers)
  nothing: Grade? = none
  var rows = List.filled(2 * reach + 1, List.filled(2 * reach + 1, nothing))
  for done, layer in layers {
    invariant every y: Int {
      every x: Int { is_best_of(layers[..done], x, y, need_in(rows, reach, x, y)) }
    }

    mark(edit rows, reach, layer)
  }

  Footprint { reach, rows: Frozen.of(rows) }
}

pub fn Footprint.need_at(self, x: Int, y: Int) -> Grade? {
  if not (-@reach <= x <= @reach and -@reach <= y <= @reach) { return none }
  @rows.value[y + @reach][x + @reach]
}

fn reach_of(layers: [Layer]) -> Reach {
  var reach = 0
  for layer in layers {
    for span in layer.spans {
      reach = max(max(reach, span.y.abs()), max(-span.first, span.last))
    }
  }

  reach
}

spec fn need_in(rows: [List<Grade?>], reach: Int, x: Int, y: Int) -> Grade? {
  (row, column) = (y + reach, x + reach)
  if 0 <= row < rows.size and 0 <= column < rows[row].size { rows[row][column] } else { none }
}

fn raised(need: Grade?, grade: Grade) -> Grade {
  if need is some(other) and Int(other) > Int(grade) { other } else { grade }
}

spec fn is_marked(
  rows: [List<Grade?>],
  before: [List<Grade?>],
  reach: Int,
  spans: [Span],
  grade: Grade,
) -> Bool {
  is_square(rows, reach) and every y: Int {
    every x: Int {
      need_in(rows, reach, x, y)
        == if grid.includes(spans, x, y) {
          some(raised(need_in(before, reach, x, y), grade))
        } else {
          need_in(before, reach, x, y)
        }
    }
  }
}

fn mark(edit rows: List<List<Grade?>>, reach: Reach, layer: Layer) {
  proved require is_square(rows, reach)

  claim is_marked(rows, old rows, reach, layer.spans, layer.grade)

  for done, span in layer.spans {
    invariant is_marked(rows, old rows, reach, layer.spans[..done], layer.grade)

    raise_all(edit rows[span.y + reach], span.first + reach, span.last + reach, layer.grade)
  }
}

fn raise_all(edit row: List<Grade?>, first: Int, last: Int, grade: Grade) {
  claim row.size == old row.size and (first > last or 0 <= first <= last < row.size)
  claim every column, need in old row {
    row[column] == if first <= column <= last { some(raised(need, grade)) } else { need }
  }

  for column in first..=last { row[column] = raised(row[column], grade) }
}
