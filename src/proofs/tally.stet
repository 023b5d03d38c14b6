// Why the area in complete pairs is never more than that of the pieces.
part of tally

spec fn mm2_in_size(pieces: [Piece], size: ShoeSize) -> Int {
  pieces.sum(piece => if piece.part.size == size { piece.part.area() } else { 0 })
}

spec fn are_from(shoe: Shoe, pieces: [Piece]) -> Bool {
  every piece in pieces { piece.part.shoe == shoe }
}

spec fn mm2_of_kind(shoe: Shoe, pieces: [Piece], kind: Int, size: ShoeSize) -> Int {
  if not (0 <= kind < shoe.design.parts.size) { return 0 }
  (placed(pieces, kind, :left, size) + placed(pieces, kind, :right, size))
    * shoe.area_of(kind, size)
}

proof fn area_adds_up_by_part(shoe: Shoe, pieces: [Piece], size: ShoeSize) {
  require are_from(shoe, pieces)
  claim mm2_in_size(pieces, size)
    == range_list(0, shoe.design.parts.size).sum(kind => mm2_of_kind(shoe, pieces, kind, size))

  last = pieces.last() else return
  earlier = pieces[..pieces.size - 1]
  area_adds_up_by_part(shoe, earlier, size)
  sum_differs_at(
    range_list(0, shoe.design.parts.size),
    last.part.kind,
    kind => mm2_of_kind(shoe, pieces, kind, size),
    kind => mm2_of_kind(shoe, earlier, kind, size),
  )
}

proof fn area_adds_up_by_size(pieces: [Piece]) {
  claim all_sizes.sum(size => mm2_in_size(pieces, size)) == pieces.sum(piece => piece.part.area())

  sum_by_rows_or_columns(
    all_sizes,
    pieces,
    (size, piece) => if piece.part.size == size { piece.part.area() } else { 0 },
    size => mm2_in_size(pieces, size),
    piece => piece.part.area(),
  )
}

proof fn pairs_in_size_are_made_of_pieces(shoe: Shoe, pieces: [Piece], size: ShoeSize) {
  require are_from(shoe, pieces)
  claim 0 <= most_pairs(shoe, pieces, size) * pair_mm2(shoe, size) <= mm2_in_size(pieces, size)

  area_adds_up_by_part(shoe, pieces, size)
  kinds = range_list(0, shoe.design.parts.size)
  pairs = most_pairs(shoe, pieces, size)
  sum_scaled(
    kinds,
    pairs,
    kind => mm2_per_pair(shoe, kind, size),
    kind => pairs * mm2_per_pair(shoe, kind, size),
  )
  sum_le(
    kinds,
    kind => pairs * mm2_per_pair(shoe, kind, size),
    kind => mm2_of_kind(shoe, pieces, kind, size),
  )
}

proof fn pairs_are_made_of_pieces(shoe: Shoe, pieces: [Piece]) {
  require are_from(shoe, pieces)
  claim 0 <= mm2_in_pairs(shoe, pieces, all_sizes) <= pieces.sum(piece => piece.part.area())

  prove every size in all_sizes {
    0 <= most_pairs(shoe, pieces, size) * pair_mm2(shoe, size) <= mm2_in_size(pieces, size)
  } by {
    pairs_in_size_are_made_of_pieces(shoe, pieces, size)
  }

  area_adds_up_by_size(pieces)
}
