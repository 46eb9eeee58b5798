// Why distinct items can be counted a box at a time, by choosing that box's contents.
part of ways

pub spec fn choose(n: Int, k: Int) -> Int {
  decreases n
  claim if k < 0 or k > max(n, 0) { result == 0 }
  claim if k == 0 or k == n >= 0 { result == 1 }

  if n <= 0 { Int(k == 0) } else { choose(n - 1, k - 1) + choose(n - 1, k) }
}

pub proof fn choose_one_more(n: Int, k: Int) {
  require n >= 0
  claim choose(n, k) * (n - k) == choose(n, k + 1) * (k + 1)
  decreases n

  if n > 0 {
    choose_one_more(n - 1, k)
    choose_one_more(n - 1, k - 1)
  }
}

pub proof fn choose_the_others(n: Int, k: Int) {
  require n >= 0
  claim choose(n, k) == choose(n, n - k)
  decreases n

  if n > 0 {
    choose_the_others(n - 1, k)
    choose_the_others(n - 1, k - 1)
  }
}

pub spec fn Boxes.without(self, box: Int) -> Boxes {
  if 0 <= box < @known.size { Boxes { ..self, known: @known.without(box) } } else { self }
}

// The placings in which a box holds exactly `size` items.
pub spec fn placings_with(span: Span, others: Boxes, items: Int, size: Int) -> Int {
  if span.allows(size) { choose(items, size) * placings(others, items - size) } else { 0 }
}

pub spec fn by_contents(span: Span, others: Boxes, items: Int) -> Int {
  range_list(0, items + 1).sum(size => placings_with(span, others, items, size))
}

// Both sides split in the same way, by where the next item goes.
pub proof fn placings_by_contents(boxes: Boxes, box: Int, items: Int) {
  require 0 <= box < boxes.known.size, items >= 0
  claim placings(boxes, items) == by_contents(boxes.known[box], boxes.without(box), items)
  decreases items

  span = boxes.known[box]
  others = boxes.without(box)
  if items == 0 { return }

  placings_by_contents(boxes.after_placing(box), box, items - 1)
  prove boxes.after_placing(box).without(box) == others
  prove every other in 0..others.choices() {
    placings(boxes.after_placing(skipping(box, other)), items - 1)
      == by_contents(span, others.after_placing(other), items - 1)
  } by {
    placings_by_contents(boxes.after_placing(skipping(box, other)), box, items - 1)
    placing_leaves_box_alone(boxes, box, other)
  }

  sum_skipping(
    boxes.choices(),
    box,
    each => placings(boxes.after_placing(each), items - 1),
    other => by_contents(span, others.after_placing(other), items - 1),
  )
  contents_by_next_item(span, others, items)
}

// Whichever box the next item fills, the same boxes are left for the other items.
pub proof fn placings_one_per_box(boxes: Boxes, others: Boxes, items: Int) {
  spec known = boxes.known.size

  require items > 0, boxes.fresh == 0, every span in boxes.known { span == Span { most: 1 } }
  require known > 0, others == boxes.without(0)

  claim placings(boxes, items) == known * placings(others, items - 1)

  same = placings(others, items - 1)
  prove every box in 0..known { placings(boxes.after_placing(box), items - 1) == same } by {
    placings_by_contents(boxes.after_placing(box), box, items - 1)
    prove boxes.after_placing(box).without(box) == others
    full_box_stays_as_it_is(others, items - 1, items)
  }

  sum_bounds(range_list(0, known), box => placings(boxes.after_placing(box), items - 1), same, same)
}

proof fn full_box_stays_as_it_is(others: Boxes, items: Int, end: Int) {
  require end > 0
  claim range_list(0, end).sum(size => placings_with(Span { most: 0 }, others, items, size))
    == placings(others, items)
  decreases end

  if end > 1 { full_box_stays_as_it_is(others, items, end - 1) }
}

spec fn skipping(box: Int, other: Int) -> Int {
  if other < box { other } else { other + 1 }
}

proof fn placing_leaves_box_alone(boxes: Boxes, box: Int, other: Int) {
  spec next = boxes.after_placing(skipping(box, other))

  require 0 <= box < boxes.known.size, 0 <= other < boxes.choices() - 1

  claim next.known[box] == boxes.known[box],
    next.without(box) == boxes.without(box).after_placing(other)
}

proof fn sum_skipping(end: Int, box: Int, f: fn(Int) -> Int, g: fn(Int) -> Int) {
  require 0 <= box < end, every other in 0..end - 1 { f(skipping(box, other)) == g(other) }
  claim range_list(0, end).sum(f) == f(box) + range_list(0, end - 1).sum(g)
  decreases end

  if box < end - 1 {
    sum_skipping(end - 1, box, f, g)
    prove f(skipping(box, end - 2)) == g(end - 2)
  } else {
    sum_same(range_list(0, box), f, g)
  }
}

// Those of `placings_with` in which the next item goes in one of the other boxes.
spec fn placed_elsewhere(span: Span, others: Boxes, items: Int, size: Int) -> Int {
  if span.allows(size) { choose(items - 1, size) * placings(others, items - size) } else { 0 }
}

proof fn contents_by_next_item(span: Span, others: Boxes, items: Int) {
  require items > 0
  claim by_contents(span, others, items)
    == by_contents(span.lowered(1), others, items - 1) + range_list(0, others.choices())
      .sum(other => by_contents(span, others.after_placing(other), items - 1))

  here_or_elsewhere(span, others, items, items)
  prove placed_elsewhere(span, others, items, items) == 0
  prove every size in range_list(0, items) {
    placed_elsewhere(span, others, items, size) == range_list(0, others.choices())
      .sum(other => placings_with(span, others.after_placing(other), items - 1, size))
  } by {
    elsewhere_by_box(span, others, items, size)
  }

  sum_by_rows_or_columns(
    range_list(0, items),
    range_list(0, others.choices()),
    (size, other) => placings_with(span, others.after_placing(other), items - 1, size),
    size => placed_elsewhere(span, others, items, size),
    other => by_contents(span, others.after_placing(other), items - 1),
  )
}

proof fn elsewhere_by_box(span: Span, others: Boxes, items: Int, size: Int) {
  require size < items
  claim placed_elsewhere(span, others, items, size) == range_list(0, others.choices())
    .sum(other => placings_with(span, others.after_placing(other), items - 1, size))

  sum_scaled(
    range_list(0, others.choices()),
    if span.allows(size) { choose(items - 1, size) } else { 0 },
    other => placings(others.after_placing(other), items - size - 1),
    other => placings_with(span, others.after_placing(other), items - 1, size),
  )
}

proof fn here_or_elsewhere(span: Span, others: Boxes, items: Int, largest: Int) {
  require items > 0, largest >= 0
  claim range_list(0, largest + 1).sum(size => placings_with(span, others, items, size))
    == range_list(0, largest).sum(size => placings_with(span.lowered(1), others, items - 1, size))
      + range_list(0, largest + 1).sum(size => placed_elsewhere(span, others, items, size))
  decreases largest

  if largest > 0 { here_or_elsewhere(span, others, items, largest - 1) }
}
