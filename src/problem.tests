import ./model { plain, special_box }

test "a problem is possible exactly when trying everything finds a way" {
  for small in model.small_problems(5, 3) {
    expect small.is_possible() == (model.all_ways(small).size > 0)
  }
}

test "the largest numbers don't overflow" {
  largest = 1 << 48
  expect plain(largest, :distinct, largest, :distinct).is_possible()
  expect not plain(largest, :distinct, largest, :distinct, least: largest).is_possible()
}

test "a box is special only if its limit sets it apart" {
  free = plain(4, :distinct, 2, :distinct)
  expect free.with_limits(Limit {}, [special_box(1)]) == free
  expect free.with_limits(Limit {}, [special_box(0, most: 3), special_box(1, most: 3)])
    == plain(4, :distinct, 2, :distinct, most: 3)

  uneven = free.with_limits(Limit {}, [special_box(1, most: 3)])
  expect uneven.limit_of(0) == Limit {} and uneven.limit_of(1) == Limit { most: 3 }
}
