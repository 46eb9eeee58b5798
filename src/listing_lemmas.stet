// Why two cases in standard order can be the same case only if they're equal, and why checking a
// listing without its empty boxes is enough.
part of listing

proof fn standard_is_unique(problem: Problem, a: Case, b: Case) {
  require a.size <= 1 << 48, b.size <= 1 << 48, is_standard(problem, a), is_standard(problem, b)
  claim if are_same(problem, a, b) { a == b }

  if problem.box_kind == :identical and are_same(problem, a, b) {
    match problem.item_kind {
      :identical => falling_order_is_unique(a, b)
      :distinct => opening_order_is_unique(a, b, a.size)
    }
  }
}

spec fn is_falling(sizes: [Int]) -> Bool {
  every i in 1..sizes.size { sizes[i - 1] >= sizes[i] }
}

proof fn falling_order_is_unique(a: [Int], b: [Int]) {
  require is_falling(a), is_falling(b), is_permutation(a, b)
  claim a == b

  permutation_sorted(a, b, (x, y) => x > y)
}

// No box is used until the one before it has been.
spec fn opens_in_order(case: [Int]) -> Bool {
  every i in 0..case.size { case[i] == 0 or (case[i] > 0 and case[..i].has(case[i] - 1)) }
}

proof fn lower_box_is_used_earlier(case: [Int], item: Int, box: Int) {
  require opens_in_order(case), 0 <= item < case.size, 0 <= box < case[item]
  claim case[..item].has(box)
  decreases item

  if box < case[item] - 1 and case[..item].find(case[item] - 1) is some(earlier) {
    lower_box_is_used_earlier(case, earlier, box)
  }
}

// At the first item where they differed, the lower box would hold an earlier item. One case would
// group the two items, and the other wouldn't.
proof fn opening_order_is_unique(a: [Int], b: [Int], items: Int) {
  require opens_in_order(a), opens_in_order(b), have_same_groups(a, b), 0 <= items <= a.size
  claim every i in 0..items { a[i] == b[i] }
  decreases items

  if items > 0 {
    last = items - 1
    opening_order_is_unique(a, b, last)
    if a[last] < b[last] { lower_box_is_used_earlier(b, last, a[last]) }
    if b[last] < a[last] { lower_box_is_used_earlier(a, last, b[last]) }
  }
}

spec fn is_narrowing(narrow: Problem, wide: Problem) -> Bool {
  narrow.items == wide.items
    and narrow.item_kind == wide.item_kind
    and narrow.box_kind == wide.box_kind
    and narrow.usual == wide.usual
    and narrow.special == wide.special
    and (narrow.boxes == wide.boxes or (narrow.boxes < wide.boxes and wide.usual.least == 0))
}

proof fn cases_widen(narrow: Problem, wide: Problem, found: [Case]) {
  require is_narrowing(narrow, wide), every case in found { is_way(narrow, case) }
  require every i in 0..found.size {
    every j in 0..i { not are_same(narrow, found[i], found[j]) }
  }

  claim every case in found { is_way(wide, in_full(wide, case)) } by {
    way_widens(narrow, wide, case)
  }

  claim every i in 0..found.size {
    every j in 0..i {
      not are_same(wide, in_full(wide, found[i]), in_full(wide, found[j]))
    }
  } by {
    difference_widens(narrow, wide, found[i], found[j])
  }
}

proof fn way_widens(narrow: Problem, wide: Problem, case: [Int]) {
  require is_narrowing(narrow, wide), is_way(narrow, case)
  claim is_way(wide, in_full(wide, case))

  prove every box in 0..narrow.boxes { wide.limit_of(box) == narrow.limit_of(box) }
  prove every box in narrow.boxes..wide.boxes { wide.limit_of(box) == wide.usual }
}

proof fn difference_widens(narrow: Problem, wide: Problem, a: [Int], b: [Int]) {
  require is_narrowing(narrow, wide), a.size == b.size, not are_same(narrow, a, b)
  claim not are_same(wide, in_full(wide, a), in_full(wide, b))
}
