// A hide on the cutting table: where there's leather, how good it is, and which way it stretches.
import ./grid { Span }

// From worst to best.
pub table Grade | title: Str {
  scarred       | "a scar"
  c             | "grade C"
  b             | "grade B"
  a             | "grade A"
}

pub table Zone | grade: Grade {
  a            | :a
  b            | :b
  c            | :c
}

// The slope of a line, in degrees counterclockwise from level. Leather stretches both ways along
// it, so 180 would be the same as 0.
pub type Axis = u8 where it < 180

// The finest turn that a key gives a piece or the leather's stretch, in degrees.
pub const turn_step = 5

// One cell of leather. A scar is kept apart from the zone, so that painting a zone can't hide it.
pub data Leather { zone: Zone = :c, is_scarred: Bool = false, stretch: Axis? = none }

pub fn Leather.grade(self) -> Grade {
  if @is_scarred { :scarred } else { @zone.grade }
}

pub type Paint = leather | hole | zone(Zone) | scar | no_scar | stretch(Axis)

fn painted(cell: Leather?, paint: Paint) -> Leather? {
  // Only tracing makes leather, and only a hole takes it away.
  claim (result is not none) == (paint is :leather or (cell is not none and paint is not :hole))

  // New leather is grade C, with no scar and no stretch marked.
  claim if cell is none and result is some(traced) {
    traced.zone is :c and not traced.is_scarred and traced.stretch is none
  }

  // Each paint changes just the mark that it's for. So a zone keeps a scar.
  claim if cell is some(before) and result is some(after) {
    after.zone == (if paint is :zone(zone) { zone } else { before.zone })
      and after.is_scarred == (paint is :scar or (before.is_scarred and paint is not :no_scar))
      and after.stretch == (if paint is :stretch(axis) { axis } else { before.stretch })
  }

  match paint {
    :leather => cell else Leather {}
    :hole => none
    :zone(zone) => Leather { ..try cell, zone }
    :scar => Leather { ..try cell, is_scarred: true }
    :no_scar => Leather { ..try cell, is_scarred: false }
    :stretch(axis) => Leather { ..try cell, stretch: axis }
  }
}

// 5 m, which is larger than any hide. Without a limit, a damaged file could use up the memory.
pub const max_extent = 1000

// A side of the table, in cells.
pub type Extent = Int where 1 <= it <= max_extent

// Versions that are kept for undo share the rows that haven't changed.
pub type Hide {
  pub readonly width: Extent,
  pub readonly height: Extent,
  rows: List<Frozen<List<Leather?>>>,
}
  claim @rows.size == @height and every row in @rows { row.value.size == @width }

pub spec fn Hide.is_on_table(self, x: Int, y: Int) -> Bool { 0 <= x < @width and 0 <= y < @height }

// An empty table.
pub fn Hide.new(width: Extent, height: Extent) -> Hide {
  claim result.width == width and result.height == height
  claim every y: Int {
    every x: Int { result.at(x, y) is none }
  }

  bare: Leather? = none
  Hide { width, height, rows: List.filled(height, Frozen.of(List.filled(width, bare))) }
}

// It's none for a hole, for the bare table and for anywhere beyond the table.
pub fn Hide.at(self, x: Int, y: Int) -> Leather? {
  claim result is none or @is_on_table(x, y)

  if 0 <= y < @rows.size and 0 <= x < @rows[y].value.size { @rows[y].value[x] } else { none }
}

// Whether this is `before` with the spans' cells painted, and with every other cell as it was.
pub spec fn Hide.is_painted_from(self, before: Hide, spans: [Span], paint: Paint) -> Bool {
  @width == before.width and @height == before.height and every y: Int {
    every x: Int {
      @at(x, y)
        == if @is_on_table(x, y) and grid.includes(spans, x, y) {
          painted(before.at(x, y), paint)
        } else {
          before.at(x, y)
        }
    }
  }
}

// Paint that falls off the table is ignored.
pub fn Hide.paint(edit self, spans: [Span], paint: Paint) {
  claim @is_painted_from(old self, spans, paint)

  for done, span in spans {
    invariant @is_painted_from(old self, spans[..done], paint)

    if not (0 <= span.y < @height) { continue }
    (first, last) = (max(span.first, 0), min(span.last, @width - 1))
    @rows[span.y].edit_value(row => {
      for x in first..=last { row[x] = painted(row[x], paint) }
    })
  }
}

pub fn Hide.is_changed_by(self, spans: [Span], paint: Paint) -> Bool {
  claim result == not @is_painted_from(self, spans, paint)

  spans.any(span => {
    0 <= span.y < @height and any x in max(span.first, 0)..=min(span.last, @width - 1) {
      painted(@at(x, span.y), paint) != @at(x, span.y)
    }
  })
}

pub fn Hide.whole_table(self) -> List<Span> {
  List.filled_by(@height, y => Span { y, first: 0, last: @width - 1 })
}

pub spec fn Hide.has_only(self, leathers: Set<Leather>) -> Bool {
  every y: Int {
    every x: Int {
      if @at(x, y) is some(leather) { leathers.has(leather) }
    }
  }
}

spec fn are_among(cells: [Leather?], leathers: Set<Leather>) -> Bool {
  every cell in cells {
    if cell is some(leather) { leathers.has(leather) }
  }
}

// Each kind of leather that it has, by zone, scar and stretch.
pub fn Hide.leathers(self) -> Set<Leather> {
  claim @has_only(result)

  var found = Set<Leather>(), previous: Leather? = none
  for y, row in @rows {
    invariant are_among([previous], found)

    for x, cell in row.value {
      invariant every earlier in @rows[..y] { are_among(earlier.value, found) }
      invariant are_among(row.value[..x], found)

      if cell == previous { continue }
      if cell is some(leather) { found.add(leather) }
      previous = cell
    }
  }

  found
}

spec fn Hide.leather_cells_in_row(self, y: Int) -> Int {
  range_list(0, @width).count(x => @is_on_table(x, y) and @at(x, y) is not none)
}

// In square millimeters. Scars count, and holes don't.
pub fn Hide.area(self) -> Int {
  claim result == 25 * range_list(0, @height).sum(y => @leather_cells_in_row(y))

  @rows.sum(row => row.value.count(cell => cell is not none)) * grid.cell_mm * grid.cell_mm
}
