import ./listener
import ./model { plain, special_box }

test "a problem is read back with each of its limits" {
  expect statement(plain(1, :distinct, 1, :identical)) == [
    "The problem is to put 1 distinct item into 1 identical box.",
    "Each box holds any number of items, or none.",
  ]

  special = [special_box(0, most: 1), special_box(1, 2, 2), special_box(3, 1, 4)]
  expect statement(plain(1200, :identical, 4, :distinct).with_limits(Limit { least: 1 }, special))
    == [
      "The problem is to put 1,200 identical items into 4 distinct boxes.",
      "Box 1 holds at most 1 item.",
      "Box 2 holds exactly 2 items.",
      "Box 4 holds from 1 to 4 items.",
      "Each remaining box holds at least 1 item.",
    ]
}

test "every small problem is speakable" {
  for small in model.small_problems(2, 3) { listener.expect_speakable(statement(small)) }
}

test "what is read back is the problem that was stated" {
  for small in model.small_problems(2, 4) {
    expect model.meaning(listener.problem_in(statement(small))) == model.meaning(small)
  }
}

test "a long answer's size comes before its digits" {
  expect answer(Nat.from_u64(1)) == ["The answer is 1 way."]
  expect answer(Nat.from_u64(999_999_999_999_999)) == ["The answer is 999,999,999,999,999 ways."]
  expect answer(Nat.from_u64(1_000_000_000_000_000))
    == ["The answer has 16 digits.", "The answer is 1,000,000,000,000,000 ways."]
}
