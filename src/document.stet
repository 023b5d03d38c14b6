// A layout as JSON, with its shoe and its yield.
import json { Json }
import ./derby { DerbyKind }
import ./design { Design, ShoeSize }
import ./grid { Span }
import ./hide { Extent, Hide, Leather, max_extent }
import ./layout { Layout, Refusal }
import ./piece { Piece, Position, Turn }
import ./shoe { Foot, Kind, Shoe }
import ./tally { Need, SizeTally, Tally }

part document_v1

// The yield is there for other readers. This program works it out again from the pieces.
data Document {
  yield: Text,
  tally: Tally,
  shoe: Design,
  pieces: List<Placement>,
  width: Extent,
  rows: List<List<Run>>,
}

data PartName { kind: Kind, foot: Foot, size: ShoeSize }
data Placement { part: PartName, turn: Turn, x: Position, y: Position }

// Cells that are side by side, and alike.
data Run { cells: Extent, leather: Leather? = none }

Document is Json {
  is_saved = true
  version = 2
  fn upgrade(take old: DocumentV1) -> Document { upgraded(old) }
}

pub data Invalid { reason: Text }

spec fn width_of(runs: [Run]) -> Int {
  claim result >= 0

  runs.sum(run => run.cells)
}

// What a row's runs have in this column.
spec fn leather_in(runs: [Run], x: Int) -> Leather? {
  claim result is none or 0 <= x < width_of(runs)

  last = runs.last() else return none
  earlier = runs[..runs.size - 1]
  if width_of(earlier) <= x < width_of(earlier) + last.cells {
    last.leather
  } else {
    leather_in(earlier, x)
  }
}

spec fn describes_row(runs: [Run], hide: Hide, y: Int) -> Bool {
  0 <= y < hide.height
    and width_of(runs) == hide.width
    and every x in 0..hide.width { leather_in(runs, x) == hide.at(x, y) }
}

spec fn Document.describes_hide(self, hide: Hide) -> Bool {
  @width == hide.width
    and @rows.size == hide.height
    and every y, runs in @rows { describes_row(runs, hide, y) }
}

spec fn describes_pieces(placements: [Placement], pieces: [Piece]) -> Bool {
  placements.size == pieces.size and every index, piece in pieces {
    placements[index] == Placement {
      part: PartName { kind: piece.part.kind, foot: piece.part.foot, size: piece.part.size },
      turn: piece.turn,
      x: piece.x,
      y: piece.y,
    }
  }
}

spec fn Document.describes(self, layout: Layout) -> Bool {
  opaque
  @describes_hide(layout.hide)
    and @shoe == layout.shoe.design.value
    and describes_pieces(@pieces, layout.pieces)
}

// Whether a file with these contents has this layout in it.
pub spec fn holds(contents: [u8], layout: Layout) -> Bool {
  opaque
  text = json.unmarked(contents)
  is_utf8(text) and any document: Document {
    json.means_as_saved(text, document) and document.describes(layout)
  }
}

fn runs_in_row(hide: Hide, y: Int) -> List<Run> {
  claim if 0 <= y < hide.height { describes_row(result, hide, y) }

  var runs = List<Run>(), start = 0
  for x in 1..=hide.width {
    invariant 0 <= start < x and width_of(runs) == start
    invariant every column in 0..start { leather_in(runs, column) == hide.at(column, y) }
    invariant every column in start..x { hide.at(column, y) == hide.at(start, y) }

    if x < hide.width and hide.at(x, y) == hide.at(start, y) { continue }
    runs.push(Run { cells: x - start, leather: hide.at(start, y) })
    start = x
  }

  runs
}

fn placement_of(piece: Piece) -> Placement {
  part = PartName { kind: piece.part.kind, foot: piece.part.foot, size: piece.part.size }
  Placement { part, turn: piece.turn, x: piece.x, y: piece.y }
}

fn document_of(layout: Layout) -> Document {
  claim result.describes(layout)
  claim result.tally == Tally.new(layout) and result.yield == Tally.new(layout).yield_percent()

  tally = Tally.new(layout)
  Document {
    yield: tally.yield_percent(),
    tally,
    shoe: layout.shoe.design.value,
    pieces: layout.pieces.map(placement_of),
    width: layout.hide.width,
    rows: List.filled_by(layout.hide.height, y => runs_in_row(layout.hide, y)),
  }
}

pub fn encode(layout: Layout) -> Text {
  claim json.means_as_saved(result, document_of(layout))
  claim holds(result, layout)

  json.encode(document_of(layout)) + "\n"
}

fn add_leather(edit hide: Hide, span: Span, leather: Leather) {
  claim hide.width == old hide.width and hide.height == old hide.height
  claim every y in 0..hide.height {
    every x in 0..hide.width {
      if y == span.y and span.first <= x <= span.last {
        (old hide).at(x, y) is not none or hide.at(x, y) == leather
      } else {
        hide.at(x, y) == (old hide).at(x, y)
      }
    }
  }

  hide.paint([span], :leather)
  hide.paint([span], :zone(leather.zone))
  if leather.is_scarred { hide.paint([span], :scar) }
  if leather.stretch is some(axis) { hide.paint([span], :stretch(axis)) }
}

// Whether the hide has all the rows above y, these runs in row y, and nothing else.
spec fn Document.is_read_up_to(self, hide: Hide, y: Int, runs: [Run]) -> Bool {
  @width == hide.width and @rows.size == hide.height and every row in 0..hide.height {
    every x in 0..hide.width {
      hide.at(x, row)
        == if row < y {
          leather_in(@rows[row], x)
        } else if row == y {
          leather_in(runs, x)
        } else {
          none
        }
    }
  }
}

fn hide_in(document: Document) -> Hide {
  claim succeeds
    == (1 <= document.rows.size <= max_extent
      and every runs in document.rows { width_of(runs) == document.width })
  claim if succeeds { document.describes_hide(result) }

  height = Extent.of(document.rows.size)
    else fail Invalid { reason: "it has {document.rows.size} rows" }
  var hide = Hide.new(document.width, height)
  for y, runs in document.rows {
    invariant document.is_read_up_to(hide, y, [])

    if runs.sum(run => run.cells) != document.width {
      fail Invalid { reason: "row {y + 1} isn't as wide as the table" }
    }

    var x = 0
    for done, run in runs {
      invariant x == width_of(runs[..done])
      invariant document.is_read_up_to(hide, y, runs[..done])

      span = Span { y, first: x, last: x + run.cells - 1 }
      if run.leather is some(leather) { add_leather(edit hide, span, leather) }
      x += run.cells
    }
  }

  hide
}

fn unknown_part(design: Design, index: Int, part: PartName) -> Text {
  if part.kind >= design.parts.size {
    "\"pieces[{index}].part.kind\": must be 0 to {design.parts.size - 1}"
  } else {
    "\"pieces[{index}].part.size\": must be {design.smallest} to {design.largest}"
  }
}

// A file may have been edited, so each piece is placed again, under the same rules as on the
// screen.
fn layout_in(document: Document) -> Layout {
  claim if succeeds { document.describes(result) }
  claim every original: Layout {
    if document.describes(original) { succeeds and result == original }
  }

  shoe = Shoe.new(document.shoe) catch e { fail Invalid { reason: "in its shoe, {e.reason}" } }
  var layout = Layout.new(hide_in(document), shoe)
  for index, saved in document.pieces {
    invariant layout.shoe == shoe
    invariant every original: Layout {
      if document.describes(original) {
        layout.hide == original.hide and layout.pieces == original.pieces[..index]
      }
    }

    part = shoe.part(saved.part.kind, saved.part.foot, saved.part.size)
      else fail Invalid { reason: unknown_part(document.shoe, index, saved.part) }

    layout.place(Piece.new(part, saved.turn, saved.x, saved.y)) catch refusal {
      fail Invalid { reason: "piece {index + 1} is refused, because {refusal.message()}" }
    }
  }

  layout
}

pub fn decode(contents: [u8]) -> Layout {
  claim every original: Layout {
    if holds(contents, original) { succeeds and result == original }
  }

  document = json.decode_saved<Document>(contents) catch e { fail Invalid { reason: "{e}" } }
  layout_in(document)
}

// Every layout opens again just as it was saved. This is only here for its claim.
pub fn reads_back(layout: Layout) -> Bool {
  claim succeeds and result

  decode(encode(layout)) == layout
}
