// Distinct items in boxes whose only limit, if any, is that they can't be empty.
part of ways

// The ways to place items in `known` boxes with no limits, and in exactly `groups` identical ones.
// With no known boxes, it's a Stirling number of the second kind.
pub spec fn groupings(known: Int, groups: Int, items: Int) -> Int {
  decreases items
  claim if groups < 0 or groups > max(items, 0) { result == 0 }

  if items <= 0 { return Int(groups == 0) }
  known * groupings(known, groups, items - 1) + groupings(known + 1, groups - 1, items - 1)
}

pub spec fn groupings_up_to(known: Int, groups: Int, items: Int) -> Int {
  decreases groups + 1

  if groups < 0 {
    0
  } else {
    groupings_up_to(known, groups - 1, items) + groupings(known, groups, items)
  }
}

pub spec fn factorial(n: Int) -> Int {
  if n <= 0 { 1 } else { n * factorial(n - 1) }
}

pub spec fn power(base: Int, exponent: Int) -> Int {
  if exponent <= 0 { 1 } else { base * power(base, exponent - 1) }
}

pub proof fn groupings_by_last_item(known: Int, groups: Int, items: Int) {
  require items > 0
  claim groupings(known, groups, items)
    == groupings(known, groups - 1, items - 1)
      + (known + groups) * groupings(known, groups, items - 1)
  decreases items

  if items > 1 {
    groupings_by_last_item(known, groups, items - 1)
    groupings_by_last_item(known + 1, groups - 1, items - 1)
  }
}

proof fn groupings_up_to_by_first_item(known: Int, groups: Int, items: Int) {
  require items > 0
  claim groupings_up_to(known, groups, items)
    == known * groupings_up_to(known, groups, items - 1)
      + groupings_up_to(known + 1, groups - 1, items - 1)
  decreases groups + 1

  if groups >= 0 { groupings_up_to_by_first_item(known, groups - 1, items) }
}

pub proof fn placings_in_free_boxes(boxes: Boxes, items: Int) {
  spec known = boxes.known.size

  require items > 0, every span in boxes.known { span == Span {} }

  claim placings(boxes, items)
    == known * placings(boxes, items - 1)
      + if boxes.fresh > 0 { placings(boxes.after_placing(known), items - 1) } else { 0 }

  // An item makes no difference to a box that has no limits.
  prove every box in 0..known { boxes.after_placing(box) == boxes }
  same = placings(boxes, items - 1)
  sum_bounds(range_list(0, known), box => placings(boxes.after_placing(box), items - 1), same, same)
}

pub proof fn placings_that_fill_fresh_boxes(boxes: Boxes, items: Int) {
  require boxes.usual == Span { least: 1 }, every span in boxes.known { span == Span {} }
  claim placings(boxes, items) == groupings(boxes.known.size, boxes.fresh, items)
  decreases items

  if items > 0 {
    placings_in_free_boxes(boxes, items)
    placings_that_fill_fresh_boxes(boxes, items - 1)
    placings_that_fill_fresh_boxes(boxes.after_placing(boxes.known.size), items - 1)
  }
}

pub proof fn placings_with_no_limits(boxes: Boxes, items: Int) {
  require boxes.usual == Span {}, every span in boxes.known { span == Span {} }
  claim placings(boxes, items) == groupings_up_to(boxes.known.size, boxes.fresh, items)
  decreases items

  if items > 0 {
    placings_in_free_boxes(boxes, items)
    placings_with_no_limits(boxes, items - 1)
    placings_with_no_limits(boxes.after_placing(boxes.known.size), items - 1)
    groupings_up_to_by_first_item(boxes.known.size, boxes.fresh, items)
  } else {
    groups_never_outnumber_items(boxes.known.size, boxes.fresh, items)
  }
}

proof fn groups_never_outnumber_items(known: Int, groups: Int, items: Int) {
  claim groupings_up_to(known, groups, items)
    == groupings_up_to(known, min(groups, max(items, 0)), items)

  if groups > max(items, 0) { groups_never_outnumber_items(known, groups - 1, items) }
}

spec fn unfilled(known: [Span]) -> Int { known.count(span => span.least > 0) }

pub proof fn placings_that_fill_known_boxes(boxes: Boxes, items: Int) {
  require boxes.fresh == 0, every span in boxes.known { span == Span { least: 1 } }
  claim placings(boxes, items)
    == factorial(boxes.known.size) * groupings(0, boxes.known.size, items)

  placings_that_fill_some(boxes, items)
}

// The groups can be matched with the unfilled boxes in any order.
spec fn fillings(boxes: Int, empty: Int, items: Int) -> Int {
  opaque

  factorial(empty) * groupings(boxes - empty, empty, items)
}

proof fn placings_that_fill_some(boxes: Boxes, items: Int) {
  require boxes.fresh == 0, every span in boxes.known { span.least <= 1 and span.most is none }
  claim placings(boxes, items) == fillings(boxes.known.size, unfilled(boxes.known), items)
  decreases items

  if items <= 0 { return }

  known = boxes.known
  if_empty = fillings(known.size, unfilled(known) - 1, items - 1)
  if_filled = fillings(known.size, unfilled(known), items - 1)
  prove every box in 0..known.size {
    placings(boxes.after_placing(box), items - 1)
      == if known[box].least > 0 { if_empty } else { if_filled }
  } by {
    placings_that_fill_some(boxes.after_placing(box), items - 1)
  }

  sum_of_two_kinds(known, box => placings(boxes.after_placing(box), items - 1), if_empty, if_filled)
}

proof fn sum_of_two_kinds(known: [Span], f: fn(Int) -> Int, if_empty: Int, if_filled: Int) {
  require every box in 0..known.size {
    f(box) == if known[box].least > 0 { if_empty } else { if_filled }
  }

  claim range_list(0, known.size).sum(f)
    == unfilled(known) * if_empty + (known.size - unfilled(known)) * if_filled

  if known.size > 0 {
    sum_of_two_kinds(known[..known.size - 1], f, if_empty, if_filled)
  }
}
