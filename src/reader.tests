import ./listener
import ./model { plain, special_box }

fn understood(sentence: Str) -> Problem {
  var input = Words(sentence)
  stated = read_problem(edit input)
  expect input.is_done()
  stated
}

fn refusal(sentence: Str) -> Text {
  _ = understood(sentence) catch e {
    listener.expect_speakable(e.lines)
    return e.lines.join(" ")
  }

  "accepted"
}

test "a problem can be worded in several ways" {
  expect understood(
    each(
      "5 identical items into 3 distinct boxes at least 1 at most 2",
      "5 identical 3 distinct boxes at most 2 at least 1",
      "٥ Indistinguishable items in ٣ different boxes, with at least ١ and at most ٢.",
    )
  ) == plain(5, :identical, 3, :distinct, 1, 2)

  expect understood("1 distinct item in 1 identical box exactly 1")
    == plain(1, :distinct, 1, :identical, 1, 1)
}

test "a box's own bound replaces the general one, and it keeps the other" {
  stated = understood(
    "9 distinct 4 distinct boxes at least 1 at most 3 box 4 at most 5 and box 2 holds at least 0"
  )
  expect stated.usual == Limit { least: 1, most: 3 }
  expect stated.special == [special_box(1, 0, 3), special_box(3, 1, 5)]
}

test "a problem that makes no sense is refused with the reason" {
  start = "5 distinct items into 3 distinct boxes"
  expect refusal("5")
    == "The request ends too soon. I expected the word distinct or the word identical."
  expect refusal("{start} at least 3 at most 2")
    == "The minimum for each box is 3, but its maximum is only 2."
  expect refusal("{start} at least 1 box 2 at most 0")
    == "The minimum for box 2 is 1, but its maximum is only 0."
  expect refusal("{start} at most 3 exactly 2") == "The maximum for each box is given twice."
  expect refusal("{start} box 1 at most 3 box 1 at most 2")
    == "The maximum for box 1 is given twice."
  expect refusal("{start} box {each(0, 4)} at most 1").starts_with("There is no box")
  expect refusal("{start} at most 1 box 2")
    .ends_with("I expected a limit for box 2, such as at most 2.")
  expect refusal("{start} at best 2").ends_with("I expected the word least or the word most.")
  expect refusal("5 distinct 3 identical boxes box 1 at most 1")
    .starts_with("Identical boxes must all have the same limits.")
}

fn typed(limit: Limit) -> Text {
  if limit.most is some(most) {
    "at least {limit.least} at most {most}"
  } else {
    "at least {limit.least}"
  }
}

test "each box gets the limit that was typed for it, in whatever order" {
  for small in model.small_problems(2, 4) {
    var limits = List<Text>()
    for box, limit in model.limits_by_box(small) { limits.push("box {box + 1} {typed(limit)}") }
    if small.special.is_empty() { limits = [typed(small.usual)] }

    start =
      "{small.items} {small.item_kind.name} items into {small.boxes} {small.box_kind.name} boxes"
    for ending in [limits.join(" "), limits.reversed().join(" ")] {
      expect model.meaning(understood("{start} {ending}")) == model.meaning(small)
    }
  }
}
