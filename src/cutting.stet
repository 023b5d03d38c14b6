// What a trainee does: choosing, turning, sliding and placing pieces.
part of app

pub fn App.in_hand(self) -> Piece { Piece.new(@part, @turn, @cursor.x, @cursor.y) }

spec fn App.is_holding(self, piece: Piece) -> Bool {
  @part == piece.part and @turn == piece.turn and @cursor.x == piece.x and @cursor.y == piece.y
}

fn App.hold(edit self, piece: Piece) {
  proved require @layout().hide.is_on_table(piece.x, piece.y) and piece.part.shoe == @layout().shoe

  (@part, @turn, @cursor) = (piece.part, piece.turn, Point { x: piece.x, y: piece.y })
}

// Nothing changes if the shoe has no such part.
pub fn App.choose_kind(edit self, kind: Int) {
  @part = @part.shoe.part(kind, @part.foot, @part.size) else return
}

pub fn App.step_kind(edit self, step: Int) {
  @choose_kind((@part.kind + step).floor_mod(@part.shoe.design.parts.size))
}

pub fn App.switch_foot(edit self) {
  @part.foot = if @part.foot is :left { :right } else { :left }
}

pub fn App.change_size(edit self, change: Int) {
  design = @part.shoe.design
  @part = @part.shoe.part(@part.kind, @part.foot, @part.size + change)
    else return @warn("Sizes run from {design.smallest} to {design.largest}.")
}

pub fn App.choose_needed(edit self) {
  @part = tally.holding_back(@layout().shoe, @layout().pieces, @part.size)
}

pub fn App.turn_piece(edit self, degrees: Int) { @turn = (@turn + degrees).floor_mod(360) }

pub fn App.slide(edit self, direction: Direction) {
  claim @layout() == old @layout()
  claim @is_holding(nesting.slide(@layout(), old @in_hand(), direction) else old @in_hand())

  slid = nesting.slide(@layout(), @in_hand(), direction)
    else return @warn("It doesn't fit anywhere in that direction.")

  @hold(slid)
}

pub fn App.find_room(edit self) {
  claim @layout() == old @layout()
  claim if nesting.find_room(@layout(), old @in_hand()) is some(room) {
    @is_holding(room) and @notice == old @notice
  } else {
    @is_holding(old @in_hand()) and @notice is some(:warning(_))
  }

  found = nesting.find_room(@layout(), @in_hand())
    else return @warn("There's no room left for a {@part.title()} in size {@part.size}.")

  @hold(found)
}

// Places the piece in hand, and takes up the one that's needed next.
pub fn App.place(edit self) {
  spec before = old @layout()
  spec piece = old @in_hand()

  claim @layout().hide == before.hide
  claim @layout().pieces
    == if rules.fits(before.hide, before.pieces, piece) {
      before.pieces + [piece]
    } else {
      before.pieces
    }

  var next: Layout = @layout()
  next.place(@in_hand()) catch refusal { return @warn("Refused: {refusal.message()}.") }

  pairs_before = @tally().pairs
  @history.begin_step()
  @history.change(next)
  cheer = if @tally().pairs > pairs_before { " That completes a pair!" } else { "" }
  @say("Placed the {@part.title()}.{cheer}")
  @choose_needed()
}

pub fn App.lift(edit self) {
  spec before = old @layout()
  spec at = old @cursor

  claim @layout().hide == before.hide
  claim @layout().pieces == before.pieces.filter(piece => not piece.covers(at.x, at.y))

  var next: Layout = @layout()
  lifted = next.lift(@cursor.x, @cursor.y) else return @warn("No piece is under the cursor.")
  proof rules.middle_is_on_table(@layout().hide, lifted)
  @history.begin_step()
  @history.change(next)
  @hold(lifted)
  @say("Picked up the {@part.title()}.")
}
