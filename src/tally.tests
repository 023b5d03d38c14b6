import ./derby { DerbyKind }
import ./design { Pattern, PerFoot }
import ./helpers { DerbyPart, bare_layout, derby_layout, derby_part, sandal, shoe_of }

fn pieces_of(parts: [Part]) -> List<Piece> { parts.map(part => Piece.new(part, 0, 0, 0)) }

test "a pair takes twelve pieces, and any one of them can hold it back" {
  shoe = derby.built_in()
  var parts = parts_of_pair(shoe, 40) + parts_of_pair(shoe, 40)
  expect parts.size == 24 and pairs_of(shoe, pieces_of(parts), 40) == 2

  absent = parts.remove(each(0..12))
  pieces = pieces_of(parts)
  expect pairs_of(shoe, pieces, 40) == 1
  expect holding_back(shoe, pieces, 40) == absent
    and missing(shoe, pieces, 40) == [Need { kind: absent.kind, foot: absent.foot, count: 1 }]
}

test "neither the other foot nor another size stands in for a piece" {
  shoe = derby.built_in()
  var parts = parts_of_pair(shoe, 40)
  absent = parts[0]
  parts[0] = each(Part { ..absent, foot: :right }, Part { ..absent, size: 41 })
  expect pairs_of(shoe, pieces_of(parts), 40) == 0 and pairs_of(shoe, pieces_of(parts), 41) == 0
  expect missing(shoe, pieces_of(parts), 40)
    == [Need { kind: absent.kind, foot: absent.foot, count: 1 }]
}

test "with nothing placed, the hardest part is named" {
  shoe = derby.built_in()
  expect holding_back(shoe, [], 38) == derby_part(:vamp, :left, 38)
  expect missing(shoe, [], 38).size == 12
}

test "missing pieces are named in the order of README.md's table, left before right" {
  shoe = derby.built_in()
  var parts = List<Part>()
  for _ in 0..12 { parts.push(holding_back(shoe, pieces_of(parts), 40)) }
  kinds = ["vamp", "toe cap", "outer quarter", "inner quarter", "heel", "tongue"]
  expect parts.map(part => part.title()) == kinds.flat_map(kind => ["left {kind}", "right {kind}"])
}

// Takes one shoe's parts from the heap, as a stitcher would. Returns false if any isn't there.
fn take_shoe(edit heap: List<Part>, foot: Foot) -> Bool {
  for kind in DerbyKind.all {
    heap.remove(heap.find(derby_part(kind, foot, 40)) else return false)
  }

  true
}

test "the count is what a stitcher would get" (extra: [DerbyPart; 8], lost: [u8; 3]) {
  shoe = derby.built_in()
  var heap = parts_of_pair(shoe, 40) + parts_of_pair(shoe, 40) + parts_of_pair(shoe, 41)
  heap.extend(extra.map(drawn => drawn.part()))
  for index in lost { heap.remove(index % heap.size) }
  counted = pairs_of(shoe, pieces_of(heap), 40)

  var stitched = 0
  while take_shoe(edit heap, :left) and take_shoe(edit heap, :right) { stitched += 1 }
  expect counted == stitched
}

test "spare pieces use leather but add nothing to the yield" {
  shoe = derby.built_in()
  var layout = derby_layout(200, 200)
  for index, part in parts_of_pair(shoe, 40) + [derby_part(:heel, :left, 36)] {
    layout.place(Piece.new(part, 0, 25 + index % 4 * 50, 25 + index / 4 * 50))
  }

  tally = Tally.new(layout)
  expect tally.sizes.map(row => (row.size, row.pairs, row.next_pair_needs.size))
    == [(36, 0, 11), (40, 1, 12)]
  expect report(layout).lines()[0] == "1 pair from 100.0 dm²: yield 13.8%, used 14.4%"
  expect report(layout).lines()[2].starts_with("Size 40: 1 pair. The next needs: left vamp, right")
}

test "the smallest and largest sizes add up, and a lone left shoe adds nothing" {
  shoe = derby.built_in()
  left_shoe = parts_of_pair(shoe, 40).filter(part => part.foot is :left)
  var layout = derby_layout(400, 350)
  for index, part in parts_of_pair(shoe, 46)
      + left_shoe
      + parts_of_pair(shoe, 35)
      + parts_of_pair(shoe, 35) {
    layout.place(Piece.new(part, 0, 25 + index % 8 * 50, 25 + index / 8 * 50))
  }

  tally = Tally.new(layout)
  expect tally.sizes.map(row => (row.size, row.pairs)) == [(35, 2), (40, 0), (46, 1)]
  expect report(layout).lines()[0] == "3 pairs from 350.0 dm²: yield 11.2%, used 13.2%"
}

test "an empty table yields nothing" {
  expect report(bare_layout(9, 9)) == "0 pairs from 0.0 dm²: yield 0.0%, used 0.0%\nShoe: derby"
}

test "with any numbers per foot, a stitcher runs out where the count says" (
  per_foot: [PerFoot; 3],
  cut: [u8; 6],
) {
  patterns = List.filled_by(3, kind => Pattern {
    ..sandal().design.parts[1],
    name: "strap {kind}",
    per_foot: per_foot[kind],
  })

  shoe = shoe_of(patterns)
  parts = parts_of_pair(shoe, 40)
  var heap = parts_of_pair(shoe, 41)
  for index, part in parts { heap.grow_by((Int(cut[index]) + 5) % 13, part) }
  pieces = pieces_of(heap)

  var stitched = 0, lacking = List<Part>()
  loop {
    for part in parts.flat_map(part => List.filled(per_foot[part.kind], part)) {
      if heap.find(part) is some(index) { heap.remove(index) } else { lacking.push(part) }
    }

    if not lacking.is_empty() { break }
    stitched += 1
  }

  expect pairs_of(shoe, pieces, 40) == stitched and holding_back(shoe, pieces, 40) == lacking[0]
  expect missing(shoe, pieces, 40).flat_map(need => List.filled(need.count, (need.kind, need.foot)))
    == lacking.map(part => (part.kind, part.foot))
}
