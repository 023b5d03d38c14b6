// What a layout yields: its complete pairs, what the next pair lacks, and the leather that's used.
import ./layout { Layout }
import ./piece { Piece }
import ./shoe { Foot, Kind, Part, ShoeSize }

pub fn count_of(pieces: [Piece], part: Part) -> Size {
  claim result == placed(pieces, part.kind, part.foot, part.size)

  pieces.count(piece => piece.part == part)
}

spec fn placed(pieces: [Piece], kind: Kind, foot: Foot, size: Int) -> Int {
  pieces.count(
    piece => piece.part.kind == kind and piece.part.foot == foot and piece.part.size == size
  )
}

// Whether there are enough pieces of this size to make so many pairs.
spec fn can_make(pieces: [Piece], size: Int, pairs: Int) -> Bool {
  every kind: Kind {
    placed(pieces, kind, :left, size) >= pairs and placed(pieces, kind, :right, size) >= pairs
  }
}

// Those that are hardest to place come first.
pub fn parts_of_pair(size: ShoeSize) -> List<Part> {
  claim every part in result { part.size == size }
  claim every kind: Kind {
    result.has(Part { kind, foot: :left, size }) and result.has(Part { kind, foot: :right, size })
  }

  Kind.all.flat_map(kind => [Part { kind, foot: :left, size }, Part { kind, foot: :right, size }])
}

// The part that's holding back another pair of this size. If several are, it's the hardest to
// place.
pub fn holding_back(pieces: [Piece], size: ShoeSize) -> Part {
  claim result.size == size
  claim can_make(pieces, size, placed(pieces, result.kind, result.foot, size))

  parts_of_pair(size).min_by(part => count_of(pieces, part)) else panic("a pair has parts")
}

pub fn pairs_of(pieces: [Piece], size: ShoeSize) -> Size {
  claim can_make(pieces, size, result) and not can_make(pieces, size, result + 1)

  count_of(pieces, holding_back(pieces, size))
}

// Every part that the next pair of this size lacks.
pub fn missing(pieces: [Piece], size: ShoeSize) -> List<Part> {
  claim every part: Part {
    result.has(part) == (part.size == size and count_of(pieces, part) <= pairs_of(pieces, size))
  }

  pairs = pairs_of(pieces, size)
  parts_of_pair(size).filter(part => count_of(pieces, part) == pairs)
}

pub data SizeTally { size: ShoeSize, pairs: Size, next_pair_needs: List<Part> }

fn tally_of_size(pieces: [Piece], size: ShoeSize) -> SizeTally {
  SizeTally { size, pairs: pairs_of(pieces, size), next_pair_needs: missing(pieces, size) }
}

pub data Tally {
  pairs: Int,
  hide_mm2: Int,
  pieces_mm2: Int,
  // The area of just the pieces that are in complete pairs.
  pairs_mm2: Int,
  // Only the sizes that have a piece on the hide.
  sizes: List<SizeTally>,
}

pub fn Tally.new(layout: Layout) -> Tally {
  begun = Set.of(layout.pieces.map(piece => piece.part.size)).keys().sorted()
  sizes = begun.map(size => tally_of_size(layout.pieces, size))
  Tally {
    pairs: sizes.sum(row => row.pairs),
    hide_mm2: layout.hide.area(),
    pieces_mm2: layout.pieces.sum(piece => piece.part.area()),
    pairs_mm2: sizes.sum(row => row.pairs * parts_of_pair(row.size).sum(part => part.area())),
    sizes,
  }
}

// It's rounded down, so that a yield is never overstated.
fn percent(part: Int, whole: Int) -> Text {
  tenths = if whole == 0 { 0 } else { part * 1000 / whole }
  "{tenths / 10}.{tenths % 10}%"
}

// The share of the hide that becomes complete pairs.
pub fn Tally.yield_percent(self) -> Text { percent(@pairs_mm2, @hide_mm2) }

// The share of the hide that's under any piece.
pub fn Tally.used_percent(self) -> Text { percent(@pieces_mm2, @hide_mm2) }

pub fn square_decimeters(mm2: Int) -> Text { "{mm2 / 10_000}.{mm2 / 1000 % 10} dm²" }

pub fn Tally.report(self) -> Text {
  var report = "{@pairs.with_noun("pair", "pairs")} from {square_decimeters(@hide_mm2)}"
  report.add(": yield {@yield_percent()}, used {@used_percent()}")
  for row in @sizes {
    needs = row.next_pair_needs.map(part => part.title()).join(", ")
    report.add("\nSize {row.size}: {row.pairs.with_noun("pair", "pairs")}. The next needs: {needs}")
  }

  report
}
