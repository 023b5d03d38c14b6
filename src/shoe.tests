import ./derby { DerbyKind }
import ./helpers { derby_part, sandal, sandal_json, sandal_with }

test "a printed shoe has the values that its file had" {
  expect json.normalize(encode(sandal())) == json.normalize(sandal_json) and reads_back(sandal())
}

test "a shoe with a bad field or a bad shape is refused" {
  expect decode(sandal_with("200", each("2.5", "364"))) fails BadShoe { .. }
}

test "a damaged shoe file is read or refused, and never panics" (position: u16, byte: u8?) {
  var contents = copy sandal_json.bytes
  index = position % contents.size
  if byte is some(other) { contents[index] = other } else { contents.truncate(index) }
  _ = decode(contents) catch BadShoe(_) { return }
}

// These were worked out separately, by adding up the trapezoids under each outline.
test "a part's area is its outline's, and grows with the square of its size" {
  (kind, areas): (DerbyKind, [Int; 3]) = each(
    (:vamp, [16245, 21218, 28060]),
    (:toe_cap, [7107, 9283, 12276]),
    (:outer_quarter, [9834, 12845, 16987]),
    (:inner_quarter, [9399, 12277, 16236]),
    (:heel, [6093, 7959, 10525]),
    (:tongue, [4326, 5651, 7473]),
  )

  foot = each(Foot.all)
  sizes: [ShoeSize; 3] = [35, 40, 46]
  expect sizes.map(size => derby_part(kind, foot, size).area()) == areas
}

test "a speck that's scaled down has no area to count" {
  strap = "[[-200,-10],[200,-10],[200,10],[-200,10]]"
  shoe = decode(sandal_with(strap, "[[-1,-1],[1,0],[0,1]]"))
  expect (shoe.area_of(1, 40), shoe.area_of(1, 30)) == (1, 0)
}
