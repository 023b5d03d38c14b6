// What a layout yields: its complete pairs, what the next pair lacks, and the leather that's used.
import ./layout { Layout }
import ./piece { Piece }
import ./shoe { Foot, Kind, Part, ShoeSize, all_sizes }

part proofs/tally

pub fn count_of(pieces: [Piece], part: Part) -> Size {
  claim result == placed(pieces, part.kind, part.foot, part.size)

  pieces.count(piece => piece.part == part)
}

spec fn placed(pieces: [Piece], kind: Kind, foot: Foot, size: Int) -> Int {
  pieces.count(
    piece => piece.part.kind == kind and piece.part.foot == foot and piece.part.size == size
  )
}

// Whether there are enough pieces of this size to make so many pairs.
spec fn can_make(pieces: [Piece], size: Int, pairs: Int) -> Bool {
  every kind: Kind {
    placed(pieces, kind, :left, size) >= pairs and placed(pieces, kind, :right, size) >= pairs
  }
}

// The most pairs that the pieces of this size can make.
spec fn most_pairs(pieces: [Piece], size: Int) -> Int {
  opaque

  claim result >= 0
  claim can_make(pieces, size, result) and not can_make(pieces, size, result + 1)

  var fewest: Int = pieces.size
  for kind in Kind.all {
    fewest = min(fewest, min(placed(pieces, kind, :left, size), placed(pieces, kind, :right, size)))
  }

  fewest
}

// Those that are hardest to place come first.
pub fn parts_of_pair(size: ShoeSize) -> List<Part> {
  claim every part in result { part.size == size }
  claim every kind: Kind {
    result.has(Part { kind, foot: :left, size }) and result.has(Part { kind, foot: :right, size })
  }

  Kind.all.flat_map(kind => [Part { kind, foot: :left, size }, Part { kind, foot: :right, size }])
}

// The part that's holding back another pair of this size. If several are, it's the hardest to
// place.
pub fn holding_back(pieces: [Piece], size: ShoeSize) -> Part {
  claim result.size == size
  claim can_make(pieces, size, placed(pieces, result.kind, result.foot, size))

  parts_of_pair(size).min_by(part => count_of(pieces, part)) else panic("a pair has parts")
}

pub fn pairs_of(pieces: [Piece], size: ShoeSize) -> Size {
  claim can_make(pieces, size, result) and not can_make(pieces, size, result + 1)
  claim result == most_pairs(pieces, size)

  count_of(pieces, holding_back(pieces, size))
}

// Every part that the next pair of this size lacks.
pub fn missing(pieces: [Piece], size: ShoeSize) -> List<Part> {
  claim every part: Part {
    result.has(part) == (part.size == size and count_of(pieces, part) <= pairs_of(pieces, size))
  }

  pairs = pairs_of(pieces, size)
  parts_of_pair(size).filter(part => count_of(pieces, part) == pairs)
}

pub data SizeTally { size: ShoeSize, pairs: Size, next_pair_needs: List<Part> }

fn tally_of_size(pieces: [Piece], size: ShoeSize) -> SizeTally {
  SizeTally { size, pairs: pairs_of(pieces, size), next_pair_needs: missing(pieces, size) }
}

pub data Tally {
  pairs: Int,
  hide_mm2: Int,
  pieces_mm2: Int,
  // The area of just the pieces that are in complete pairs.
  pairs_mm2: Int,
  // Only the sizes that have a piece on the hide.
  sizes: List<SizeTally>,
}

// The area of a left and a right of every part.
spec fn pair_mm2(size: ShoeSize) -> Int {
  opaque
  Kind.all.sum(
    kind => Part { kind, foot: :left, size }.area() + Part { kind, foot: :right, size }.area()
  )
}

fn area_of_pair(size: ShoeSize) -> Int {
  claim result == pair_mm2(size)

  Kind.all.sum(kind => Foot.all.sum(foot => Part { kind, foot, size }.area()))
}

pub spec fn total_pairs(pieces: [Piece], sizes: [ShoeSize]) -> Int {
  sizes.sum(size => most_pairs(pieces, size))
}

pub spec fn mm2_in_pairs(pieces: [Piece], sizes: [ShoeSize]) -> Int {
  sizes.sum(size => most_pairs(pieces, size) * pair_mm2(size))
}

fn is_begun(pieces: [Piece], size: ShoeSize) -> Bool {
  pieces.any(piece => piece.part.size == size)
}

fn tallies_by_size(pieces: [Piece]) -> List<SizeTally> {
  claim result.sum(row => row.pairs) == total_pairs(pieces, all_sizes)
  claim result.sum(row => row.pairs * pair_mm2(row.size)) == mm2_in_pairs(pieces, all_sizes)
  claim result.map(row => row.size)
    == all_sizes.filter(size => pieces.any(piece => piece.part.size == size))
  claim every row in result {
    row.pairs == most_pairs(pieces, row.size) and row.next_pair_needs == missing(pieces, row.size)
  }

  var rows = List<SizeTally>()
  for done, size in all_sizes {
    invariant rows.sum(row => row.pairs) == total_pairs(pieces, all_sizes[..done])
    invariant rows.sum(row => row.pairs * pair_mm2(row.size))
      == mm2_in_pairs(pieces, all_sizes[..done])

    prove is_begun(pieces, size) or placed(pieces, :vamp, :left, size) == 0
    prove is_begun(pieces, size) or most_pairs(pieces, size) == 0
    if is_begun(pieces, size) { rows.push(tally_of_size(pieces, size)) }
  }

  rows
}

pub fn Tally.new(layout: Layout) -> Tally {
  claim result.pairs == total_pairs(layout.pieces, all_sizes)
  claim result.pairs_mm2 == mm2_in_pairs(layout.pieces, all_sizes)
  claim result.pieces_mm2 == layout.pieces.sum(piece => piece.part.area())
  claim result.hide_mm2 == layout.hide.area()
  claim result.sizes == tallies_by_size(layout.pieces)

  // A trainee is never credited with more leather than their pieces have.
  claim 0 <= result.pairs_mm2 <= result.pieces_mm2 by { pairs_are_made_of_pieces(layout.pieces) }

  sizes = tallies_by_size(layout.pieces)
  Tally {
    pairs: sizes.sum(row => row.pairs),
    hide_mm2: layout.hide.area(),
    pieces_mm2: layout.pieces.sum(piece => piece.part.area()),
    pairs_mm2: sizes.sum(row => row.pairs * area_of_pair(row.size)),
    sizes,
  }
}

// Whether the text gives this share as a percentage, to the tenth that's at or just below it.
pub spec fn shows_share(text: Str, part: Int, whole: Int) -> Bool {
  if whole == 0 { return text == "0.0%" }
  any tenths: Int {
    text == "{tenths / 10}.{tenths % 10}%" and tenths * whole <= part * 1000 < (tenths + 1) * whole
  }
}

// It's rounded down, so that a yield is never overstated.
fn percent(part: Int, whole: Int) -> Text {
  claim if part >= 0 and whole >= 0 { shows_share(result, part, whole) }

  tenths = if whole == 0 { 0 } else { part * 1000 / whole }
  "{tenths / 10}.{tenths % 10}%"
}

// The share of the hide that becomes complete pairs.
pub fn Tally.yield_percent(self) -> Text { percent(@pairs_mm2, @hide_mm2) }

// The share of the hide that's under any piece.
pub fn Tally.used_percent(self) -> Text { percent(@pieces_mm2, @hide_mm2) }

// The percentages that a trainee sees are true of the layout.
pub proof fn percentages_are_true(layout: Layout) {
  claim shows_share(
    Tally.new(layout).yield_percent(),
    mm2_in_pairs(layout.pieces, all_sizes),
    layout.hide.area(),
  )
  claim shows_share(
    Tally.new(layout).used_percent(),
    layout.pieces.sum(piece => piece.part.area()),
    layout.hide.area(),
  )
}

pub fn square_decimeters(mm2: Int) -> Text { "{mm2 / 10_000}.{mm2 / 1000 % 10} dm²" }

pub fn Tally.report(self) -> Text {
  var report = "{@pairs.with_noun("pair", "pairs")} from {square_decimeters(@hide_mm2)}"
  report.add(": yield {@yield_percent()}, used {@used_percent()}")
  for row in @sizes {
    needs = row.next_pair_needs.map(part => part.title()).join(", ")
    report.add("\nSize {row.size}: {row.pairs.with_noun("pair", "pairs")}. The next needs: {needs}")
  }

  report
}
