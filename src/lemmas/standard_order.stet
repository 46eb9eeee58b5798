// Why every way is the same as exactly one way in standard order.
part of ways

// Identical boxes go from fullest to emptiest, or in order of their first items.
pub spec fn in_standard_order(problem: Problem, case: [Int]) -> Bool {
  match (problem.item_kind, problem.box_kind) {
    (_, :distinct) => true
    (:identical, :identical) => is_falling(case)
    (:distinct, :identical) => opens_in_order(case)
  }
}

pub proof fn standard_is_unique(problem: Problem, a: [Int], b: [Int]) {
  require in_standard_order(problem, a), in_standard_order(problem, b)
  claim if are_same(problem, a, b) { a == b }

  if problem.box_kind == :identical and are_same(problem, a, b) {
    match problem.item_kind {
      :identical => falling_order_is_unique(a, b)
      :distinct => opening_order_is_unique(a, b, a.size)
    }
  }
}

spec fn is_falling(sizes: [Int]) -> Bool {
  every i in 1..sizes.size { sizes[i - 1] >= sizes[i] }
}

proof fn falling_order_is_unique(a: [Int], b: [Int]) {
  require is_falling(a), is_falling(b), is_permutation(a, b)
  claim a == b

  permutation_sorted(a, b, (x, y) => x > y)
}

// No box is used until the one before it has been.
spec fn opens_in_order(case: [Int]) -> Bool {
  every i in 0..case.size { may_follow(case[..i], case[i]) }
}

spec fn may_follow(earlier: [Int], box: Int) -> Bool {
  opaque

  box == 0 or (box > 0 and earlier.has(box - 1))
}

proof fn lower_box_is_used_earlier(case: [Int], item: Int, box: Int) {
  require opens_in_order(case), 0 <= item < case.size, 0 <= box < case[item]
  claim case[..item].has(box)
  decreases item

  if box < case[item] - 1 and case[..item].find(case[item] - 1) is some(earlier) {
    lower_box_is_used_earlier(case, earlier, box)
  }
}

// At the first item where they differed, the lower box would hold an earlier item. One case would
// group the two items, and the other wouldn't.
proof fn opening_order_is_unique(a: [Int], b: [Int], items: Int) {
  require opens_in_order(a), opens_in_order(b), have_same_groups(a, b), 0 <= items <= a.size
  claim every i in 0..items { a[i] == b[i] }
  decreases items

  if items > 0 {
    last = items - 1
    opening_order_is_unique(a, b, last)
    if a[last] < b[last] { lower_box_is_used_earlier(b, last, a[last]) }
    if b[last] < a[last] { lower_box_is_used_earlier(a, last, b[last]) }
  }
}

spec fn standard_form(problem: Problem, case: [Int]) -> [Int] {
  match (problem.item_kind, problem.box_kind) {
    (_, :distinct) => case
    (:identical, :identical) => fullest_first(case)
    (:distinct, :identical) => renumbered(case, 0, 0)
  }
}

proof fn standard_exists(problem: Problem, case: [Int]) {
  spec standard = standard_form(problem, case)

  require is_way(problem, case)

  claim is_way(problem, standard),
    in_standard_order(problem, standard),
    are_same(problem, case, standard)

  if problem.box_kind == :identical {
    match problem.item_kind {
      :identical => permutation_all(standard, case, size => is_within(problem.usual, size))
      :distinct => renumbering_keeps_way(problem, case, 0, 0)
    }
  }
}

spec fn fullest_first(sizes: [Int]) -> [Int] {
  claim is_falling(result), is_permutation(sizes, result)

  if sizes.size == 0 { [] } else { inserted(fullest_first(sizes[1..]), sizes[0]) }
}

spec fn inserted(sizes: [Int], size: Int) -> [Int] {
  claim is_permutation([size] + sizes, result)
  claim result.size > 0 and (result[0] == size or (sizes.size > 0 and result[0] == sizes[0]))
  claim if is_falling(sizes) { is_falling(result) }

  if sizes.size == 0 or size >= sizes[0] {
    [size] + sizes
  } else {
    [sizes[0]] + inserted(sizes[1..], size)
  }
}

// The items before `item` use the boxes below `opened`. Each later box takes the next free number.
spec fn renumbered(case: [Int], item: Int, opened: Int) -> [Int] {
  decreases case.size - item

  if not (0 <= item < case.size) { return case }
  if case[item] < opened { return renumbered(case, item + 1, opened) }
  renumbered(exchanged(case, case[item], opened), item + 1, opened + 1)
}

spec fn other_of(box: Int, a: Int, b: Int) -> Int {
  if box == a { b } else if box == b { a } else { box }
}

spec fn exchanged(case: [Int], a: Int, b: Int) -> [Int] { case.map(box => other_of(box, a, b)) }

proof fn exchange_moves_counts(case: [Int], a: Int, b: Int, box: Int) {
  claim exchanged(case, a, b).count_of(box) == case.count_of(other_of(box, a, b))
}

proof fn exchange_keeps_way(problem: Problem, case: [Int], a: Int, b: Int) {
  require problem.item_kind == :distinct, problem.box_kind == :identical, is_way(problem, case)
  require 0 <= a < problem.boxes, 0 <= b < problem.boxes
  claim is_way(problem, exchanged(case, a, b)), have_same_groups(case, exchanged(case, a, b))

  prove every box in 0..problem.boxes {
    is_within(problem.usual, exchanged(case, a, b).count_of(box))
  } by {
    exchange_moves_counts(case, a, b, box)
  }
}

proof fn renumbering_keeps_way(problem: Problem, case: [Int], item: Int, opened: Int) {
  spec standard = renumbered(case, item, opened)

  require problem.item_kind == :distinct, problem.box_kind == :identical, is_way(problem, case)
  require 0 <= item <= case.size, has_opened(case[..item], opened)

  claim is_way(problem, standard), opens_in_order(standard), have_same_groups(case, standard)

  decreases case.size - item

  if item == case.size { return }
  if case[item] < opened {
    renumbering_keeps_way(problem, case, item + 1, opened)
  } else {
    next = exchanged(case, case[item], opened)
    exchange_keeps_way(problem, case, case[item], opened)
    renumbering_keeps_way(problem, next, item + 1, opened + 1)
  }
}

spec fn has_opened(case: [Int], opened: Int) -> Bool {
  opens_in_order(case)
    and every box in case { box < opened }
    and every box in 0..opened { case.has(box) }
    and opened >= 0
}

// As many different ways as there are must include each one.
pub proof fn enough_ways_are_all(problem: Problem, found: [List<Int>], way: [Int]) {
  require is_way(problem, way), found.size == number_of_ways(problem)
  require every case in found { is_way(problem, case) }
  require every i in 0..found.size {
    every j in 0..i { not are_same(problem, found[i], found[j]) }
  }

  claim any case in found { are_same(problem, way, case) }

  prove every i in 0..found.size {
    every j in 0..i {
      standard_form(problem, found[i]) != standard_form(problem, found[j])
    }
  } by {
    same_standard_is_same_way(problem, found[i], found[j])
  }

  pigeonhole(found, case => standard_form(problem, case), all_ways(problem))
  standard_is_counted(problem, way)
}

proof fn standard_is_counted(problem: Problem, case: [Int]) {
  require is_way(problem, case)
  claim all_ways(problem).has(standard_form(problem, case))

  standard_exists(problem, case)
  way_is_candidate(problem, standard_form(problem, case))
}

proof fn same_standard_is_same_way(problem: Problem, a: [Int], b: [Int]) {
  require is_way(problem, a), is_way(problem, b)
  claim if standard_form(problem, a) == standard_form(problem, b) { are_same(problem, a, b) }

  standard_exists(problem, a)
  standard_exists(problem, b)  // Each is the same as the one standard form.
}
