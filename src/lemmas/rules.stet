// Why each rule's branches add up to the number of ways.
part of recurrence

// The same kinds of thing in these numbers, with one limit for every box.
spec fn is_like(rest: Problem, problem: Problem, items: Int, boxes: Int, span: Span) -> Bool {
  rest.item_kind == problem.item_kind
    and rest.box_kind == problem.box_kind
    and rest.items == items
    and rest.boxes == boxes
    and rest.special.is_empty()
    and span_of(rest.usual) == span
}

spec fn is_smaller(rest: Problem, problem: Problem, items: Int, boxes: Int) -> Bool {
  problem.special.is_empty()
    and is_like(rest, problem, problem.items - items, problem.boxes - boxes, span_of(problem.usual))
}

proof fn only_way(problem: Problem, case: [Int]) {
  require ways.is_way(problem, case)
  require every other in ways.all_ways(problem) {
    if ways.is_way(problem, other) { other == case }
  }

  claim number_of_ways(problem) == 1

  ways.no_way_is_left_out(problem, case)
  ways.no_way_is_counted_twice(problem)
  all = ways.all_ways(problem)
  if all.size > 1 { prove ways.are_same(problem, all[1], all[0]) }
}

proof fn base_case(problem: Problem) {
  require ways.has_capacity(problem), problem.items == 0 or problem.boxes == 1
  claim number_of_ways(problem) == 1

  prove every box in 0..problem.boxes {
    ways.is_within(ways.box_limit(problem, box), problem.items)
  }

  if problem.item_kind == :distinct {
    only_way(problem, ways.zeros(problem.items))
  } else if problem.items == 0 {
    prove every other in ways.all_ways(problem) {
      if ways.is_way(problem, other) { other == ways.zeros(problem.boxes) }
    } by {
      ways.no_part_exceeds_sum(other)
    }

    only_way(problem, ways.zeros(problem.boxes))
  } else {
    only_way(problem, [problem.items])
  }
}

proof fn product_rule(problem: Problem, rest: Problem) {
  require rule_for(problem) == :product, is_smaller(rest, problem, 1, 0)
  claim number_of_ways(problem) == problem.boxes * number_of_ways(rest)

  ways.placings_are_the_ways(problem)
  ways.placings_in_free_boxes(boxes_of(problem), problem.items)
}

proof fn falling_factorial_rule(problem: Problem, rest: Problem) {
  require rule_for(problem) == :falling_factorial, is_smaller(rest, problem, 1, 1)
  claim number_of_ways(problem) == problem.boxes * number_of_ways(rest)

  ways.placings_are_the_ways(problem)
  ways.placings_one_per_box(boxes_of(problem), boxes_of(rest), problem.items)
}

// How many ways there are to put groups of items in the boxes, one in each.
spec fn arrangements(problem: Problem) -> Int {
  if problem.box_kind == :distinct { ways.factorial(problem.boxes) } else { 1 }
}

proof fn with_no_box_empty(problem: Problem) {
  require problem.item_kind == :distinct,
    problem.special.is_empty(),
    problem.usual == Limit { least: 1 }
  claim number_of_ways(problem)
    == arrangements(problem) * ways.groupings(0, problem.boxes, problem.items)

  ways.placings_are_the_ways(problem)
  match problem.box_kind {
    :distinct => ways.placings_that_fill_known_boxes(boxes_of(problem), problem.items)
    :identical => ways.placings_that_fill_fresh_boxes(boxes_of(problem), problem.items)
  }
}

proof fn alone_or_sharing_rule(problem: Problem, alone: Problem, sharing: Problem) {
  require rule_for(problem) is :onto | :stirling
  require is_smaller(alone, problem, 1, 1), is_smaller(sharing, problem, 1, 0)
  claim number_of_ways(problem)
    == (if problem.box_kind == :distinct { problem.boxes } else { 1 }) * number_of_ways(alone)
      + problem.boxes * number_of_ways(sharing)

  with_no_box_empty(problem)
  with_no_box_empty(alone)
  with_no_box_empty(sharing)
  ways.groupings_by_last_item(0, problem.boxes, problem.items)
}

proof fn boxes_used_rule(problem: Problem) {
  require rule_for(problem) == :boxes_used
  claim number_of_ways(problem)
    == ways.groupings_up_to(0, min(problem.boxes, problem.items), problem.items)
  claim ways.groupings_up_to(0, 0, problem.items) == 0

  ways.placings_are_the_ways(problem)
  ways.placings_with_no_limits(boxes_of(problem), problem.items)
}

proof fn pascal_rule(problem: Problem, if_empty: Problem, if_used: Problem) {
  require rule_for(problem) == :pascal
  require is_smaller(if_empty, problem, 0, 1), is_smaller(if_used, problem, 1, 0)
  claim number_of_ways(problem) == number_of_ways(if_empty) + number_of_ways(if_used)

  last = problem.boxes - 1
  ways.shares_are_the_ways(problem)
  ways.any_box_can_go_first(spans(problem), last, problem.items)
  prove spans(if_empty) == spans(problem).without(last)

  // With no limits, a box that has had an item can take as many as before.
  prove spans(if_used) == ways.after_giving(spans(problem), last, 1)
}

proof fn spare_boxes_rule(problem: Problem, rest: Problem) {
  require rule_for(problem) == :spare_boxes,
    is_smaller(rest, problem, 0, problem.boxes - problem.items)
  claim number_of_ways(problem) == number_of_ways(rest)

  most = span_of(problem.usual).most_of(problem.items)
  ways.sum_over_boxes(problem, span => span.least)
  ways.partitions_are_the_ways(problem, most)
  ways.partitions_are_the_ways(rest, most)
  ways.partitions_ignore_spare_boxes(problem.boxes, most, problem.items)
}

proof fn partition_rule(problem: Problem, some_empty: Problem, none_empty: Problem) {
  require rule_for(problem) == :partition, is_smaller(some_empty, problem, 0, 1)
  require is_like(
    none_empty,
    problem,
    problem.items - problem.boxes,
    problem.boxes,
    span_of(problem.usual).lowered(1),
  )
  claim number_of_ways(problem) == number_of_ways(some_empty) + number_of_ways(none_empty)

  most = span_of(problem.usual).most_of(problem.items)
  ways.sum_over_boxes(problem, span => span.least)
  ways.partitions_are_the_ways(problem, most)
  ways.partitions_are_the_ways(some_empty, most)
  ways.partitions_are_the_ways(none_empty, most - 1)
  ways.partitions_by_empty_box(problem.boxes, most, problem.items)
  ways.partitions_after_minimums(problem.boxes, 1, most, problem.items)
}

// `special` is the problem's special boxes, each after its minimum has been given.
proof fn set_aside_rule(problem: Problem, usual: Limit, special: [SpecialBox], rest: Problem) {
  require rule_for(problem) == :set_aside,
    rest.item_kind == :identical,
    rest.box_kind == problem.box_kind
  require rest.boxes == problem.boxes, rest.items == problem.items - ways.total_minimum(problem)
  require is_topped_up(usual, problem.usual), special.size == problem.special.size
  require every i, entry in problem.special {
    special[i].box == entry.box and is_topped_up(special[i].limit, entry.limit)
  }

  require every box in 0..rest.boxes {
    ways.box_limit(rest, box) == ways.limit_among(usual, special, box)
  }

  claim number_of_ways(problem) == number_of_ways(rest)

  match problem.box_kind {
    :distinct => {
      ways.shares_are_the_ways(problem)
      ways.shares_after_minimums(spans(problem), spans(rest), problem.items, problem.boxes)
    }
    :identical => {
      least = problem.usual.least
      most = span_of(problem.usual).most_of(problem.items)
      prove is_topped_up(ways.box_limit(rest, 0), ways.box_limit(problem, 0))
      ways.sum_over_boxes(problem, span => span.least)
      ways.partitions_are_the_ways(problem, most)
      ways.partitions_are_the_ways(rest, most - least)
      ways.partitions_after_minimums(problem.boxes, least, most, problem.items)
    }
  }
}

spec fn is_topped_up(lowered: Limit, limit: Limit) -> Bool {
  span_of(lowered) == span_of(limit).lowered(limit.least)
}

// The ways in which the last item has exactly this many companions.
spec fn ways_with_companions(problem: Problem, companions: Int) -> Int {
  ways.placings_with(
    span_of(problem.usual).lowered(1),
    boxes_of(problem).after_placing(0).without(0),
    problem.items - 1,
    companions,
  )
}

proof fn companions_rule(problem: Problem) {
  spec most = span_of(problem.usual).most_of(problem.items)

  require rule_for(problem) == :companions

  claim number_of_ways(problem)
    == range_list(0, most).sum(others => ways_with_companions(problem, others))

  ways.placings_are_the_ways(problem)
  opened = boxes_of(problem).after_placing(0)
  prove number_of_ways(problem) == ways.placings(opened, problem.items - 1)
  ways.placings_by_contents(opened, 0, problem.items - 1)
  sum_ends_early(most, problem.items, others => ways_with_companions(problem, others))
}

proof fn companions_branch(problem: Problem, others: Int, rest: Problem) {
  require rule_for(problem) == :companions, others >= 0, span_of(problem.usual).allows(others + 1)
  require is_smaller(rest, problem, others + 1, 1)
  claim ways_with_companions(problem, others)
    == ways.choose(problem.items - 1, others) * number_of_ways(rest)

  ways.placings_are_the_ways(rest)
  prove boxes_of(rest) == boxes_of(problem).after_placing(0).without(0)
}

// The ways in which a distinct box holds exactly this many items.
spec fn ways_with_size(problem: Problem, box: Int, size: Int) -> Int {
  span = span_of(ways.box_limit(problem, box))
  others = boxes_of(problem).without(box)
  match problem.item_kind {
    :identical => ways.shares_with(span, others.known, problem.items, size)
    :distinct => ways.placings_with(span, others, problem.items, size)
  }
}

proof fn one_box_rule(problem: Problem, box: Int) {
  spec most = span_of(ways.box_limit(problem, box)).most_of(problem.items)

  require problem.box_kind == :distinct, 0 <= box < problem.boxes

  claim number_of_ways(problem)
    == range_list(0, most + 1).sum(size => ways_with_size(problem, box, size))

  match problem.item_kind {
    :identical => {
      ways.shares_are_the_ways(problem)
      ways.shares_by_size(spans(problem), box, problem.items, problem.items + 1)
    }
    :distinct => {
      ways.placings_are_the_ways(problem)
      ways.placings_by_contents(boxes_of(problem), box, problem.items)
    }
  }

  prove number_of_ways(problem)
    == range_list(0, problem.items + 1).sum(size => ways_with_size(problem, box, size))
  sum_ends_early(most + 1, problem.items + 1, size => ways_with_size(problem, box, size))
}

proof fn one_box_branch(problem: Problem, box: Int, size: Int, rest: Problem) {
  require problem.box_kind == :distinct,
    0 <= box < problem.boxes,
    ways.is_within(ways.box_limit(problem, box), size)
  require rest.box_kind == :distinct,
    rest.item_kind == problem.item_kind,
    rest.items == problem.items - size
  require spans(rest) == spans(problem).without(box)
  claim ways_with_size(problem, box, size) == contents_choices(problem, size) * number_of_ways(rest)

  match problem.item_kind {
    :identical => ways.shares_are_the_ways(rest)
    :distinct => ways.placings_are_the_ways(rest)
  }
}

spec fn contents_choices(problem: Problem, size: Int) -> Int {
  if problem.item_kind == :distinct { ways.choose(problem.items, size) } else { 1 }
}

spec fn box_to_fill(problem: Problem) -> Int {
  if problem.special.last() is some(entry) { entry.box } else { problem.boxes - 1 }
}

// No special box comes after the one that is filled, so none needs a new number.
proof fn other_boxes_keep_their_limits(problem: Problem, others: Problem) {
  spec special = problem.special[..max(problem.special.size - 1, 0)]

  require others.boxes == problem.boxes - 1
  require every box in 0..others.boxes {
    ways.box_limit(others, box) == ways.limit_among(problem.usual, special, box)
  }

  claim spans(others) == spans(problem).without(box_to_fill(problem))
}

proof fn sum_ends_early(early: Int, end: Int, f: fn(Int) -> Int) {
  require 0 <= early <= end, every i in early..end { f(i) == 0 }
  claim range_list(0, end).sum(f) == range_list(0, early).sum(f)

  if early < end { sum_ends_early(early, end - 1, f) }
}
