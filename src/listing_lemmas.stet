// Why two cases in standard order can be the same case only if they're equal.
part of listing

proof fn standard_is_unique(problem: Problem, a: Case, b: Case) {
  require a.size <= 1 << 48, b.size <= 1 << 48, is_standard(problem, a), is_standard(problem, b)
  claim if are_same(problem, a, b) { a == b }

  if problem.box_kind == :identical and are_same(problem, a, b) {
    match problem.item_kind {
      :identical => falling_order_is_unique(a, b)
      :distinct => opening_order_is_unique(a, b, a.size)
    }
  }
}

spec fn is_falling(sizes: [Int]) -> Bool {
  every i in 1..sizes.size { sizes[i - 1] >= sizes[i] }
}

proof fn falling_order_is_unique(a: [Int], b: [Int]) {
  require is_falling(a), is_falling(b), is_permutation(a, b)
  claim a == b

  permutation_sorted(a, b, (x, y) => x > y)
}

// No box is used until the one before it has been.
spec fn opens_in_order(case: [Int]) -> Bool {
  every i in 0..case.size { case[i] == 0 or (case[i] > 0 and case[..i].has(case[i] - 1)) }
}

proof fn lower_box_is_used_earlier(case: [Int], item: Int, box: Int) {
  require opens_in_order(case), 0 <= item < case.size, 0 <= box < case[item]
  claim case[..item].has(box)
  decreases item

  if box < case[item] - 1 and case[..item].find(case[item] - 1) is some(earlier) {
    lower_box_is_used_earlier(case, earlier, box)
  }
}

// At the first item where they differed, the lower box would hold an earlier item. One case would
// group the two items, and the other wouldn't.
proof fn opening_order_is_unique(a: [Int], b: [Int], items: Int) {
  require opens_in_order(a), opens_in_order(b), have_same_groups(a, b), 0 <= items <= a.size
  claim every i in 0..items { a[i] == b[i] }
  decreases items

  if items > 0 {
    last = items - 1
    opening_order_is_unique(a, b, last)
    if a[last] < b[last] { lower_box_is_used_earlier(b, last, a[last]) }
    if b[last] < a[last] { lower_box_is_used_earlier(a, last, b[last]) }
  }
}
