// Why the area in complete pairs is never more than that of the pieces.
part of tally

spec fn mm2_in_size(pieces: [Piece], size: ShoeSize) -> Int {
  pieces.sum(piece => if piece.part.size == size { piece.part.area() } else { 0 })
}

spec fn mm2_of_part(pieces: [Piece], kind: Kind, foot: Foot, size: ShoeSize) -> Int {
  placed(pieces, kind, foot, size) * Part { kind, foot, size }.area()
}

proof fn area_adds_up_by_part(pieces: [Piece], size: ShoeSize) {
  claim mm2_in_size(pieces, size) == Kind.all.sum(
    kind => mm2_of_part(pieces, kind, :left, size) + mm2_of_part(pieces, kind, :right, size)
  )

  if pieces.size > 0 { area_adds_up_by_part(pieces[..pieces.size - 1], size) }
}

proof fn area_adds_up_by_size(pieces: [Piece]) {
  claim all_sizes.sum(size => mm2_in_size(pieces, size)) == pieces.sum(piece => piece.part.area())

  sum_by_rows_or_columns(
    all_sizes,
    pieces,
    (size, piece) => if piece.part.size == size { piece.part.area() } else { 0 },
    size => mm2_in_size(pieces, size),
    piece => piece.part.area(),
  )
}

proof fn pairs_in_size_are_made_of_pieces(pieces: [Piece], size: ShoeSize) {
  claim 0 <= most_pairs(pieces, size) * pair_mm2(size) <= mm2_in_size(pieces, size)

  area_adds_up_by_part(pieces, size)
}

proof fn pairs_are_made_of_pieces(pieces: [Piece]) {
  claim 0 <= mm2_in_pairs(pieces, all_sizes) <= pieces.sum(piece => piece.part.area())

  prove every size in all_sizes {
    0 <= most_pairs(pieces, size) * pair_mm2(size) <= mm2_in_size(pieces, size)
  } by {
    pairs_in_size_are_made_of_pieces(pieces, size)
  }

  area_adds_up_by_size(pieces)
}
