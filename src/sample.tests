import ./layout { Layout }
import ./nesting
import ./piece { Piece }
import ./tally

test "the practice hide gives a pair, and then the best leather runs out" {
  var layout = Layout.new(calf_side())
  loop {
    next = Piece.new(tally.holding_back(layout.pieces, 40), 0, 0, 0)
    layout.place(nesting.find_room(layout, next) else break)
  }

  expect (tally.pairs_of(layout.pieces, 40), tally.holding_back(layout.pieces, 40).kind)
    == (1, :vamp)
}
