import ./grid { Span }
import ./hide { Extent, Hide }
import ./layout { Layout }
import ./piece { Piece, Position, Turn }
import ./shoe { Kind, Part }

// A table that's covered by grade A leather, which suits any unturned piece.
pub fn perfect_layout(width: Extent, height: Extent) -> Layout {
  var layout = Layout.new(Hide.new(width, height))
  layout.paint(layout.hide.whole_table(), :leather)
  layout.paint(layout.hide.whole_table(), :zone(:a))
  layout.paint(layout.hide.whole_table(), :stretch(90))
  layout
}

pub fn left_piece(kind: Kind, x: Position, y: Position, turn: Turn = 0) -> Piece {
  Piece.new(Part { kind, foot: :left, size: 40 }, turn, x, y)
}

pub fn one_cell(x: Int, y: Int) -> List<Span> { [Span { y, first: x, last: x }] }
