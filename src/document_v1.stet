// Layouts as they were saved when every shoe was the derby.
part of document

data DocumentV1 {
  yield: Text,
  tally: TallyV1,
  pieces: List<PlacementV1>,
  width: Extent,
  rows: List<List<Run>>,
}

DocumentV1 is Json

type SizeV1 = Int where 35 <= it <= 46

data PartV1 { kind: DerbyKind, foot: Foot, size: SizeV1 }
data PlacementV1 { part: PartV1, turn: Turn, x: Position, y: Position }
data SizeTallyV1 { size: SizeV1, pairs: Size, next_pair_needs: List<PartV1> }

data TallyV1 {
  pairs: Int,
  hide_mm2: Int,
  pieces_mm2: Int,
  pairs_mm2: Int,
  sizes: List<SizeTallyV1>,
}

fn upgraded(take first: DocumentV1) -> Document {
  Document {
    yield: first.yield,
    tally: first.tally.upgraded(),
    shoe: derby.drawing,
    pieces: first.pieces.map(placement => placement.upgraded()),
    width: first.width,
    rows: first.rows,
  }
}

fn PlacementV1.upgraded(self) -> Placement {
  part = PartName { kind: Int(@part.kind), foot: @part.foot, size: @part.size }
  Placement { part, turn: @turn, x: @x, y: @y }
}

fn TallyV1.upgraded(self) -> Tally {
  sizes = @sizes.map(row => SizeTally {
    size: row.size,
    pairs: row.pairs,
    next_pair_needs: row.next_pair_needs.map(part => Need {
      kind: Int(part.kind),
      foot: part.foot,
      count: 1,
    }),
  })

  Tally {
    pairs: @pairs,
    hide_mm2: @hide_mm2,
    pieces_mm2: @pieces_mm2,
    pairs_mm2: @pairs_mm2,
    sizes,
  }
}
