import ./model { plain }

fn contents(stated: Problem, case: Case) -> model.Picture {
  if stated.item_kind == :identical { return case.map(size => List.filled(size, 0)) }

  var picture = groups(case)
  picture.grow_to(stated.boxes, [])
  picture
}

test "the cases are just those that trying everything finds, once each" {
  for small in model.small_problems(6, 4) {
    pictures = first_cases(small, 10_000).map(case => model.blurred(small, contents(small, case)))
    expect (small, pictures.sorted()) == (small, model.all_ways(small).keys().sorted())
  }
}

test "the cases come in a predictable order" {
  expect first_cases(plain(4, :identical, 3, :identical), 9)
    == [[4, 0, 0], [3, 1, 0], [2, 2, 0], [2, 1, 1]]
  expect first_cases(plain(2, :distinct, 2, :distinct), 3) == [[0, 0], [0, 1], [1, 0]]
}

test "tight limits on a large problem don't lead into dead ends" {
  tight = plain(300, each(problem.Kind.all), 30, each(problem.Kind.all), 9, 11)
  expect first_cases(tight, 10).size == 10
}
