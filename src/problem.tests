import ./model { plain, special_box }

test "a problem is possible exactly when trying everything finds a way" {
  for small in model.small_problems(5, 3) {
    expect small.is_possible() == (model.all_ways(small).size > 0)
  }
}

test "the largest numbers don't overflow" {
  largest = 1 << 48
  expect plain(largest, :distinct, largest, :distinct).is_possible()
  expect not plain(largest, :distinct, largest, :distinct, least: largest).is_possible()
}

test "a box is special only if its limit sets it apart" {
  free = plain(4, :distinct, 2, :distinct)
  expect free.with_limits(Limit {}, [special_box(1)]) == free
  expect free.with_limits(Limit {}, [special_box(0, most: 3), special_box(1, most: 3)])
    == plain(4, :distinct, 2, :distinct, most: 3)

  uneven = free.with_limits(Limit {}, [special_box(1, most: 3)])
  expect uneven.limit_of(0) == Limit {} and uneven.limit_of(1) == Limit { most: 3 }
}

test "two problems are the same exactly when they mean the same, however they are worded" {
  limits = [Limit {}, Limit { least: 1 }]
  var wordings = List<Problem>()
  for boxes in 0..=3 {
    var worded = limits.map(usual => Problem { ..plain(2, :distinct, boxes, :distinct), usual })
    for box in 0..boxes {
      worded += worded.flat_map(earlier => limits.map(limit => {
        Problem { ..earlier, special: earlier.special + [SpecialBox { box, limit }] }
      }))
    }

    wordings += worded
  }

  wordings += model.small_problems(1, 1)
  for first in wordings {
    for second in wordings {
      expect first.is_same_as(second) == (model.meaning(first) == model.meaning(second))
    }
  }
}
