// What a trainee does: choosing, turning, sliding and placing pieces.
part of app

pub fn App.in_hand(self) -> Piece { Piece.new(@part, @turn, @cursor.x, @cursor.y) }

fn App.hold(edit self, piece: Piece) {
  (@part, @turn, @cursor) = (piece.part, piece.turn, Point { x: piece.x, y: piece.y })
}

pub fn App.choose_kind(edit self, kind: Kind) { @part.kind = kind }

pub fn App.switch_foot(edit self) {
  @part.foot = if @part.foot is :left { :right } else { :left }
}

pub fn App.change_size(edit self, change: Int) {
  @part.size = ShoeSize.of(@part.size + change)
    else return @warn("Sizes run from {shoe.smallest_size} to {shoe.largest_size}.")
}

pub fn App.choose_needed(edit self) { @part = tally.holding_back(@layout().pieces, @part.size) }

pub fn App.turn_piece(edit self, degrees: Int) { @turn = (@turn + degrees).floor_mod(360) }

pub fn App.slide(edit self, direction: Direction) {
  slid = nesting.slide(@layout(), @in_hand(), direction)
    else return @warn("It doesn't fit anywhere in that direction.")

  @hold(slid)
}

pub fn App.find_room(edit self) {
  found = nesting.find_room(@layout(), @in_hand())
    else return @warn("There's no room left for a {@part.title()} in size {@part.size}.")

  @hold(found)
}

// Places the piece in hand, and takes up the one that's needed next.
pub fn App.place(edit self) {
  var next: Layout = @layout()
  next.place(@in_hand()) catch refusal { return @warn("Refused: {refusal.message()}.") }

  pairs_before = @tally().pairs
  @history.begin_step()
  @history.change(next)
  cheer = if @tally().pairs > pairs_before { " That completes a pair!" } else { "" }
  @say("Placed the {@part.title()}.{cheer}")
  @choose_needed()
}

pub fn App.lift(edit self) {
  var next: Layout = @layout()
  lifted = next.lift(@cursor.x, @cursor.y) else return @warn("No piece is under the cursor.")
  @history.begin_step()
  @history.change(next)
  @hold(lifted)
  @say("Picked up the {@part.title()}.")
}
