import ./model { plain }

test "a listing is full exactly when the count is within what is wanted" {
  six = solver.solve(plain(2, :identical, 3, :distinct))
  wanted = each(1, 5, 6, 7, 1 << 48)
  listed = list(six, wanted)
  expect listed.is_full == (wanted >= 6) and listed.cases.size == min(wanted, 6)
}

test "a count beyond 64 bits can be listed in part" {
  listed = list(solver.solve(plain(64, :distinct, 2, :distinct)), 3)
  expect not listed.is_full and listed.cases.size == 3
}

test "the checks reject cases that are wrong" {
  shares = plain(3, :identical, 2, :identical, most: 2)
  expect fits(shares, [2, 1]) and is_standard(shares, [2, 1])
  expect not fits(shares, [3, 0]) and not fits(shares, [1, 1]) and not fits(shares, [1, 1, 1])
  expect not is_standard(shares, [1, 2])

  groups = plain(3, :distinct, 2, :identical, most: 2)
  expect fits(groups, [0, 1, 0]) and is_standard(groups, [0, 1, 0])
  expect not fits(groups, [0, 0, 0]) and not fits(groups, [0, 1, 2]) and not fits(groups, [0, 1])
  expect not is_standard(groups, [1, 0, 1])

  expect has_repeat([[0, 1], [1, 0], [0, 1]]) and not has_repeat([[0, 1], [1, 0]])
}

test "leaving out boxes that are out of reach changes none of the first cases" {
  wanted = each(1, 2, 4)
  for small in model.small_problems(3, 12) {
    listed = list(solver.solve(small), wanted).cases
    size = if small.item_kind == :identical { small.boxes } else { small.items }
    expect listed.map(case => case + List.filled(size - case.size, 0))
      == cases.first_cases(small, wanted)
  }
}
