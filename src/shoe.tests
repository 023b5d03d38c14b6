// These were worked out separately, by adding up the trapezoids under each outline.
test "a part's area is its outline's, and grows with the square of its size" {
  (kind, areas): (Kind, [Int; 3]) = each(
    (:vamp, [16245, 21218, 28060]),
    (:toe_cap, [7107, 9283, 12276]),
    (:outer_quarter, [9834, 12845, 16987]),
    (:inner_quarter, [9399, 12277, 16236]),
    (:heel, [6093, 7959, 10525]),
    (:tongue, [4326, 5651, 7473]),
  )

  foot = each(Foot.all)
  sizes: [ShoeSize; 3] = [35, 40, 46]
  expect sizes.map(size => Part { kind, foot, size }.area()) == areas
}
