// What a layout yields: its complete pairs, what the next pair lacks, and the leather that's used.
import ./design { ShoeSize, max_size, min_size }
import ./layout { Layout }
import ./piece { Piece }
import ./shoe { Foot, Kind, Part, Shoe }

part proofs/tally

pub fn count_of(pieces: [Piece], part: Part) -> Size {
  claim result == placed(pieces, part.kind, part.foot, part.size)

  pieces.count(
    piece => (piece.part.kind, piece.part.foot, piece.part.size)
      == (part.kind, part.foot, part.size)
  )
}

spec fn placed(pieces: [Piece], kind: Int, foot: Foot, size: Int) -> Int {
  pieces.count(
    piece => piece.part.kind == kind and piece.part.foot == foot and piece.part.size == size
  )
}

// Whether there are enough pieces of this size to make so many pairs.
spec fn can_make(shoe: Shoe, pieces: [Piece], size: Int, pairs: Int) -> Bool {
  every kind, pattern in shoe.design.parts {
    placed(pieces, kind, :left, size) >= pairs * pattern.per_foot
      and placed(pieces, kind, :right, size) >= pairs * pattern.per_foot
  }
}

// The most pairs that the pieces of this size can make.
spec fn most_pairs(shoe: Shoe, pieces: [Piece], size: Int) -> Int {
  opaque

  claim result >= 0
  claim can_make(shoe, pieces, size, result) and not can_make(shoe, pieces, size, result + 1)

  most_pairs_up_to(shoe, pieces, size, pieces.size)
}

spec fn most_pairs_up_to(shoe: Shoe, pieces: [Piece], size: Int, limit: Int) -> Int {
  claim result >= 0 and can_make(shoe, pieces, size, result)
  claim result >= limit or not can_make(shoe, pieces, size, result + 1)

  if limit <= 0 { return 0 }
  if can_make(shoe, pieces, size, limit) {
    limit
  } else {
    most_pairs_up_to(shoe, pieces, size, limit - 1)
  }
}

// In the shoe's order, left before right.
pub fn parts_of_pair(shoe: Shoe, size: ShoeSize) -> List<Part> {
  require shoe.has_size(size)

  claim every part in result { part.shoe == shoe and part.size == size }
  claim result.size == 2 * shoe.design.parts.size
  claim every index, part in result { index == 2 * part.kind + Int(part.foot) }
  claim every kind, _ in shoe.design.parts {
    result[2 * kind] == Part { shoe, kind, foot: :left, size }
      and result[2 * kind + 1] == Part { shoe, kind, foot: :right, size }
  }

  List.filled_by(2 * shoe.design.parts.size, index => Part {
    shoe,
    kind: index / 2,
    foot: Foot.all[index % 2],
    size,
  })
}

// How many more of one piece the next pair of this size needs. It's 0 or less if it needs none.
spec fn shortfall(shoe: Shoe, pieces: [Piece], kind: Int, foot: Foot, size: Int) -> Int {
  pattern = shoe.design.parts.get(kind) else return 0
  (most_pairs(shoe, pieces, size) + 1) * pattern.per_foot - placed(pieces, kind, foot, size)
}

// How many pairs there's enough of this part for.
fn pairs_supplied(pieces: [Piece], part: Part) -> Size {
  count_of(pieces, part) / part.pattern().per_foot
}

// The part that's holding back another pair of this size. If several are, it's the first.
pub fn holding_back(shoe: Shoe, pieces: [Piece], size: ShoeSize) -> Part {
  claim result.shoe == shoe and result.size == size
  claim shortfall(shoe, pieces, result.kind, result.foot, size) > 0
  claim result.foot is :left or shortfall(shoe, pieces, result.kind, :left, size) <= 0
  claim every kind in 0..result.kind {
    every foot: Foot { shortfall(shoe, pieces, kind, foot, size) <= 0 }
  }

  pairs = pairs_of(shoe, pieces, size)
  parts_of_pair(shoe, size).first_where(part => still_needed(pieces, part, pairs + 1) > 0)
    else panic("the next pair lacks something")
}

pub fn pairs_of(shoe: Shoe, pieces: [Piece], size: ShoeSize) -> Size {
  claim result == most_pairs(shoe, pieces, size)

  parts_of_pair(shoe, size).map(part => pairs_supplied(pieces, part)).min()
    else panic("a pair has parts")
}

fn still_needed(pieces: [Piece], part: Part, pairs: Int) -> Int {
  pairs * part.pattern().per_foot - count_of(pieces, part)
}

pub data Need { kind: Kind, foot: Foot, count: Int }

// Every part that the next pair of this size lacks, and how many of it.
pub fn missing(shoe: Shoe, pieces: [Piece], size: ShoeSize) -> List<Need> {
  claim every need: Need {
    result.has(need)
      == (need.count > 0 and need.count == shortfall(shoe, pieces, need.kind, need.foot, size))
  }

  pairs = pairs_of(shoe, pieces, size)
  var needs = List<Need>()
  for done, part in parts_of_pair(shoe, size) {
    invariant every need: Need {
      needs.has(need)
        == (2 * need.kind + Int(need.foot) < done
          and need.count > 0
          and need.count == shortfall(shoe, pieces, need.kind, need.foot, size))
    }

    count = still_needed(pieces, part, pairs + 1)
    if count > 0 { needs.push(Need { kind: part.kind, foot: part.foot, count }) }
  }

  needs
}

pub data SizeTally { size: ShoeSize, pairs: Size, next_pair_needs: List<Need> }

fn tally_of_size(shoe: Shoe, pieces: [Piece], size: ShoeSize) -> SizeTally {
  SizeTally {
    size,
    pairs: pairs_of(shoe, pieces, size),
    next_pair_needs: missing(shoe, pieces, size),
  }
}

pub data Tally {
  pairs: Int,
  hide_mm2: Int,
  pieces_mm2: Int,
  // The area of just the pieces that are in complete pairs.
  pairs_mm2: Int,
  // Only the sizes that have a piece on the hide.
  sizes: List<SizeTally>,
}

// The area of a pair's lefts and rights of one part.
spec fn mm2_per_pair(shoe: Shoe, kind: Int, size: ShoeSize) -> Int {
  pattern = shoe.design.parts.get(kind) else return 0
  2 * pattern.per_foot * shoe.area_of(kind, size)
}

spec fn pair_mm2(shoe: Shoe, size: ShoeSize) -> Int {
  opaque
  range_list(0, shoe.design.parts.size).sum(kind => mm2_per_pair(shoe, kind, size))
}

fn area_of_pair(shoe: Shoe, size: ShoeSize) -> Int {
  claim result == pair_mm2(shoe, size)

  var area = 0
  for kind, pattern in shoe.design.parts { area += 2 * pattern.per_foot * shoe.area_of(kind, size) }
  area
}

// Those that any shoe may have.
const all_sizes: List<ShoeSize> =
  List.filled_by(max_size - min_size + 1, index => ShoeSize(min_size + index))

claim every size: ShoeSize { all_sizes.count(other => other == size) == 1 }

pub spec fn total_pairs(shoe: Shoe, pieces: [Piece], sizes: [ShoeSize]) -> Int {
  sizes.sum(size => most_pairs(shoe, pieces, size))
}

pub spec fn mm2_in_pairs(shoe: Shoe, pieces: [Piece], sizes: [ShoeSize]) -> Int {
  sizes.sum(size => most_pairs(shoe, pieces, size) * pair_mm2(shoe, size))
}

fn is_begun(pieces: [Piece], size: ShoeSize) -> Bool {
  pieces.any(piece => piece.part.size == size)
}

fn tallies_by_size(shoe: Shoe, pieces: [Piece]) -> List<SizeTally> {
  claim result.sum(row => row.pairs) == total_pairs(shoe, pieces, all_sizes)
  claim result.sum(row => row.pairs * pair_mm2(shoe, row.size))
    == mm2_in_pairs(shoe, pieces, all_sizes)
  claim result.map(row => row.size)
    == all_sizes.filter(size => pieces.any(piece => piece.part.size == size))
  claim every row in result {
    row.pairs == most_pairs(shoe, pieces, row.size)
      and row.next_pair_needs == missing(shoe, pieces, row.size)
  }

  var rows = List<SizeTally>()
  for done, size in all_sizes {
    invariant rows.sum(row => row.pairs) == total_pairs(shoe, pieces, all_sizes[..done])
    invariant rows.sum(row => row.pairs * pair_mm2(shoe, row.size))
      == mm2_in_pairs(shoe, pieces, all_sizes[..done])

    prove is_begun(pieces, size) or placed(pieces, 0, :left, size) == 0
    prove is_begun(pieces, size) or most_pairs(shoe, pieces, size) == 0
    if is_begun(pieces, size) { rows.push(tally_of_size(shoe, pieces, size)) }
  }

  rows
}

pub fn Tally.new(layout: Layout) -> Tally {
  claim result.pairs == total_pairs(layout.shoe, layout.pieces, all_sizes)
  claim result.pairs_mm2 == mm2_in_pairs(layout.shoe, layout.pieces, all_sizes)
  claim result.pieces_mm2 == layout.pieces.sum(piece => piece.part.area())
  claim result.hide_mm2 == layout.hide.area()
  claim result.sizes == tallies_by_size(layout.shoe, layout.pieces)

  // A trainee is never credited with more leather than their pieces have.
  claim 0 <= result.pairs_mm2 <= result.pieces_mm2 by {
    pairs_are_made_of_pieces(layout.shoe, layout.pieces)
  }

  sizes = tallies_by_size(layout.shoe, layout.pieces)
  Tally {
    pairs: sizes.sum(row => row.pairs),
    hide_mm2: layout.hide.area(),
    pieces_mm2: layout.pieces.sum(piece => piece.part.area()),
    pairs_mm2: sizes.sum(row => row.pairs * area_of_pair(layout.shoe, row.size)),
    sizes,
  }
}

// Whether the text gives this share as a percentage, to the tenth that's at or just below it.
pub spec fn shows_share(text: Str, part: Int, whole: Int) -> Bool {
  if whole == 0 { return text == "0.0%" }
  any tenths: Int {
    text == "{tenths / 10}.{tenths % 10}%" and tenths * whole <= part * 1000 < (tenths + 1) * whole
  }
}

// It's rounded down, so that a yield is never overstated.
fn percent(part: Int, whole: Int) -> Text {
  claim if part >= 0 and whole >= 0 { shows_share(result, part, whole) }

  tenths = if whole == 0 { 0 } else { part * 1000 / whole }
  "{tenths / 10}.{tenths % 10}%"
}

// The share of the hide that becomes complete pairs.
pub fn Tally.yield_percent(self) -> Text { percent(@pairs_mm2, @hide_mm2) }

// The share of the hide that's under any piece.
pub fn Tally.used_percent(self) -> Text { percent(@pieces_mm2, @hide_mm2) }

// The percentages that a trainee sees are true of the layout.
pub proof fn percentages_are_true(layout: Layout) {
  claim shows_share(
    Tally.new(layout).yield_percent(),
    mm2_in_pairs(layout.shoe, layout.pieces, all_sizes),
    layout.hide.area(),
  )
  claim shows_share(
    Tally.new(layout).used_percent(),
    layout.pieces.sum(piece => piece.part.area()),
    layout.hide.area(),
  )
}

pub fn square_decimeters(mm2: Int) -> Text { "{mm2 / 10_000}.{mm2 / 1000 % 10} dm²" }

fn Need.title(self, shoe: Shoe) -> Text {
  shoe.title_of(@kind, @foot) + if @count > 1 { " ×{@count}" } else { "" }
}

pub fn report(layout: Layout) -> Text {
  tally = Tally.new(layout)
  var text = "{tally.pairs.with_noun("pair", "pairs")} from {square_decimeters(tally.hide_mm2)}"
  text.add(": yield {tally.yield_percent()}, used {tally.used_percent()}")
  for row in tally.sizes {
    needs = row.next_pair_needs.map(need => need.title(layout.shoe)).join(", ")
    text.add("\nSize {row.size}: {row.pairs.with_noun("pair", "pairs")}. The next needs: {needs}")
  }

  text + "\nShoe: {layout.shoe.design.name}"
}
