import ./model { plain, special_box }
import ./problem { Limit }
import ./transcript { explanation_of }

// What is heard under "Here is the method", and the whole working that follows it.
fn method_and_working(stated: Problem) -> (List<Text>, List<Text>) {
  lines = explanation_of(stated, :every_step)
  start = lines.find("Here is the method.") else panic("there is always a method")
  end = lines.find_where(line => line.starts_with("The working has")) else panic("it has steps")
  (copy lines[start + 1..end], copy lines[end..])
}

fn method_for(stated: Problem) -> Text { method_and_working(stated).0.join("\n") }

fn mentions(lines: [Text], phrase: Str) -> Bool {
  lines.any(line => line.lower_ascii().contains(phrase))
}

// Whether a student who has just heard the problem can act on this sentence.
fn can_open(stated: Problem, sentence: Str) -> Bool {
  limits = model.limits_by_box(stated)
  match sentence.cut(',').0 {
    "Check whether the items can fit the boxes at all." => model.all_ways(stated).size == 0
    "First give each box its minimum." =>
      stated.item_kind == :identical and limits.any(limit => limit.least > 0)
    "While some box has a limit" => limits.any(limit => limit != Limit {})
    "With no limits" => limits.all(limit => limit == Limit {})
    "When the only limit is that no box is empty" | "With no box empty" =>
      limits.all(limit => limit == Limit { least: 1 })
    "When the only limit is at most 1 item per box" => stated.item_kind == :distinct
      and stated.box_kind == :distinct
      and limits.all(limit => limit == Limit { most: 1 })
    "The boxes are identical" => stated.box_kind == :identical
    "Items and boxes are both identical" =>
      stated.item_kind == :identical and stated.box_kind == :identical
    // With more than one item, there is a recurrence to name first.
    "When there are more boxes than items" => stated.items == 1 and stated.boxes > 1
    "With only one box" => stated.boxes == 1
    "With no items to place" => stated.items == 0
    else => false
  }
}

test "a method opens with a sentence about the stated problem" {
  expect model.small_requests(5, 4)
      .filter(small => not can_open(small, method_and_working(small).0[0]))
    == []
}

test "a method speaks of a minimum or a maximum only if the problem has one" {
  for small in model.small_requests(5, 4) {
    method = method_and_working(small).0
    limits = model.limits_by_box(small)
    if mentions(method, "minimum") { expect limits.any(limit => limit.least > 0) }
    if mentions(method, "maximum") { expect limits.any(limit => limit.most is not none) }
  }
}

test "the working does nothing that the method hasn't introduced" {
  introductions = [
    (" plus ", "add "),
    (" times ", "multiply "),
    ("companion", "companion"),
    ("spare", "spare"),
    ("its minimum", "its minimum"),
    ("nothing to place", "with no items"),
    ("everything goes in that box", "with only one box"),
  ]

  for small in model.small_requests(5, 4) {
    (method, working) = method_and_working(small)
    for (done, introduced) in introductions {
      if mentions(working, done) { expect mentions(method, introduced) }
    }

    if working.join(" ").contains("per box. There is only one possibility.") {
      expect mentions(method, "skip any possibility")
    }

    if mentions(method, "possibility") { expect mentions(working, "possibilit") }
  }
}

test "the method for integer partitions names its recurrence first" {
  expect method_for(plain(8, :identical, 3, :identical)) == """
    Items and boxes are both identical, so use the recurrence for integer partitions.
    Either some box is empty, or no box is.
    If some box is empty, remove one empty box and count again.
    If no box is empty, remove one item from every box and count again.
    Add the two counts.
    When there are more boxes than items, the spare boxes must stay empty.
    The boxes are identical, so removing the spares does not change the count.
    With only one box, all the items go in it, and that is 1 way.
    With no items to place, there is nothing to choose, and that is 1 way.
    """
}

test "the method for integer partitions says what becomes of a maximum" {
  expect method_for(plain(7, :identical, 2, :identical, 1, 4)) == """
    First give each box its minimum.
    The items are identical, so there is only one way to do that.
    Any maximum drops by what its box was given.
    Then share out the items that are left.
    Items and boxes are both identical, so use the recurrence for integer partitions.
    Either some box is empty, or no box is.
    If some box is empty, remove one empty box and count again.
    If no box is empty, remove one item from every box and count again.
    Removing those items lowers the maximum by one.
    Add the two counts.
    When there are more boxes than items, the spare boxes must stay empty.
    The boxes are identical, so removing the spares does not change the count.
    With only one box, all the items go in it, and that is 1 way.
    Skip any possibility that would break a limit.
    """
}

test "the method for onto functions, word for word" {
  expect method_for(plain(5, :distinct, 3, :distinct, least: 1)) == """
    When the only limit is that no box is empty, use the recurrence for onto functions.
    The last item is either alone or sharing a box.
    If it is alone, the other items must fill the other boxes.
    If it is sharing, the other items must fill all the boxes.
    Either way its box can be any box, so multiply each count by the number of boxes.
    Add the two products.
    With only one box, all the items go in it, and that is 1 way.
    Skip any possibility that would break a limit.
    """
}

test "the falling factorial is named just when distinct items fit distinct boxes, at most 1 in each" {
  for small in model.small_requests(5, 4).filter(each => each.special.is_empty()) {
    expect mentions(method_and_working(small).0, "falling factorial")
      == (small == plain(small.items, :distinct, small.boxes, :distinct, most: 1)
        and small.boxes > 1
        and 1 <= small.items <= small.boxes)
  }
}

test "a limited box is filled before the product rule takes over" {
  stated = plain(2, :distinct, 3, :distinct).with_limits(Limit {}, [special_box(1, most: 1)])
  expect method_for(stated) == """
    While some box has a limit, fill the boxes one at a time.
    Take one box, and try each number of items that it may hold.
    The items are distinct, so count the choices of which items go in.
    Multiply by the ways to put the other items in the other boxes.
    Add those products.
    With no limits, use the product rule.
    The last item can go in any box, wherever the other items are.
    So multiply the number of boxes by the ways to place the other items.
    With no items to place, there is nothing to choose, and that is 1 way.
    Skip any possibility that would break a limit.
    """
}

test "a limited box is filled before Pascal's recurrence takes over" {
  stated = plain(2, :identical, 3, :distinct).with_limits(Limit {}, [special_box(1, most: 1)])
  expect method_for(stated) == """
    While some box has a limit, fill the boxes one at a time.
    Take one box, and try each number of items that it may hold.
    The items are identical, so only that number matters.
    For each number, count the ways to put the other items in the other boxes.
    Add those counts.
    With no limits, use Pascal's recurrence.
    The last box is either empty or not.
    If it is empty, remove that box and count again.
    If it is not empty, remove one item from it and count again.
    Add the two counts.
    With only one box, all the items go in it, and that is 1 way.
    With no items to place, there is nothing to choose, and that is 1 way.
    Skip any possibility that would break a limit.
    """
}

test "the boxes in use are chosen before Stirling's recurrence takes over" {
  expect method_and_working(plain(4, :distinct, 2, :identical)).0[..5] == [
    "The boxes are identical, so it does not matter which ones stay empty.",
    "Try each number of boxes that could be in use.",
    "For each number, count the ways with none of those boxes empty.",
    "Add those counts.",
    "With no box empty, use the recurrence for Stirling numbers of the second kind.",
  ]
}

test "the method of companions, word for word" {
  expect method_for(plain(4, :distinct, 2, :identical, least: 2)) == """
    The boxes are identical, so pick out a box by an item inside it.
    Take the box with the last item, and try each number of companions for that item.
    Count the choices of which items those companions are.
    Multiply by the ways to put the other items in the other boxes.
    Add those products.
    With only one box, all the items go in it, and that is 1 way.
    Skip any possibility that would break a limit.
    """
}

test "no limit is left to break once the minimums are set aside" {
  expect not method_for(plain(5, :identical, 3, :distinct, least: 1)).contains("Skip")
}
