import ./derby
import ./layout { Layout }
import ./nesting
import ./piece { Piece }
import ./tally

test "the practice hide gives a pair, and then the best leather runs out" {
  var layout = Layout.new(calf_side(), derby.built_in())
  loop {
    next = Piece.new(tally.holding_back(layout.shoe, layout.pieces, 40), 0, 0, 0)
    layout.place(nesting.find_room(layout, next) else break)
  }

  expect (
    tally.pairs_of(layout.shoe, layout.pieces, 40),
    tally.holding_back(layout.shoe, layout.pieces, 40).pattern().name,
  ) == (1, "vamp")
}
