// A layout as JSON, with its yield.
import json { Json }
import ./grid { Span }
import ./hide { Extent, Hide, Leather }
import ./layout { Layout, Refusal }
import ./piece { Piece, Position, Turn }
import ./shoe { Part }
import ./tally { Tally }

// The yield is there for other readers. This program works it out again from the pieces.
data Document {
  yield: Text,
  tally: Tally,
  pieces: List<Placement>,
  width: Extent,
  rows: List<List<Run>>,
}

data Placement { part: Part, turn: Turn, x: Position, y: Position }

// Cells that are side by side, and alike.
data Run { cells: Extent, leather: Leather? = none }

Document is Json { is_saved = true }

pub data Invalid { reason: Text }

fn runs_in_row(hide: Hide, y: Int) -> List<Run> {
  var runs = List<Run>(), start = 0
  for x in 1..=hide.width {
    if x < hide.width and hide.at(x, y) == hide.at(start, y) { continue }
    runs.push(Run { cells: x - start, leather: hide.at(start, y) })
    start = x
  }

  runs
}

pub fn encode(layout: Layout) -> Text {
  tally = Tally.new(layout)
  json.encode(Document {
    yield: tally.yield_percent(),
    tally,
    pieces: layout.pieces.map(piece => Placement {
      part: piece.part,
      turn: piece.turn,
      x: piece.x,
      y: piece.y,
    }),
    width: layout.hide.width,
    rows: List.filled_by(layout.hide.height, y => runs_in_row(layout.hide, y)),
  }) + "\n"
}

fn add_leather(edit hide: Hide, span: Span, leather: Leather) {
  hide.paint([span], :leather)
  hide.paint([span], :zone(leather.zone))
  if leather.is_scarred { hide.paint([span], :scar) }
  if leather.stretch is some(axis) { hide.paint([span], :stretch(axis)) }
}

fn hide_in(document: Document) -> Hide {
  height = Extent.of(document.rows.size)
    else fail Invalid { reason: "it has {document.rows.size} rows" }
  var hide = Hide.new(document.width, height)
  for y, runs in document.rows {
    if runs.sum(run => run.cells) != document.width {
      fail Invalid { reason: "row {y + 1} isn't as wide as the table" }
    }

    var x = 0
    for run in runs {
      span = Span { y, first: x, last: x + run.cells - 1 }
      if run.leather is some(leather) { add_leather(edit hide, span, leather) }
      x += run.cells
    }
  }

  hide
}

// A file may have been edited, so each piece is placed again, under the same rules as on the
// screen.
pub fn decode(contents: [u8]) -> Layout {
  document = json.decode_saved<Document>(contents) catch e { fail Invalid { reason: "{e}" } }
  var layout = Layout.new(hide_in(document))
  for index, saved in document.pieces {
    layout.place(Piece.new(saved.part, saved.turn, saved.x, saved.y)) catch refusal {
      fail Invalid { reason: "piece {index + 1} is refused, because {refusal.message()}" }
    }
  }

  layout
}
