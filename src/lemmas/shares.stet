// The number of ways for identical items in distinct boxes.
part of ways

// The first box either gets no more items, or gets one more.
pub spec fn shares(boxes: [Span], items: Int) -> Int {
  decreases (boxes.size, items + 1)

  if items < 0 { return 0 }
  if boxes.size == 0 { return Int(items == 0) }
  if_closed = if boxes[0].allows(0) { shares(boxes.without(0), items) } else { 0 }
  if_closed + shares(after_giving(boxes, 0, 1), items - 1)
}

// Those in which a box holds exactly `size` items.
pub spec fn shares_with(span: Span, others: [Span], items: Int, size: Int) -> Int {
  if span.allows(size) { shares(others, items - size) } else { 0 }
}

pub proof fn any_box_can_go_first(boxes: [Span], box: Int, items: Int) {
  require 0 <= box < boxes.size
  claim shares(boxes, items)
    == shares_with(boxes[box], boxes.without(box), items, 0)
      + shares(after_giving(boxes, box, 1), items - 1)
  decreases (boxes.size, items + 1)

  if box == 0 or items < 0 { return }
  closed = boxes.without(0)
  given = after_giving(boxes, 0, 1)
  any_box_can_go_first(closed, box - 1, items)
  any_box_can_go_first(given, box, items - 1)
  prove after_giving(closed, box - 1, 1) == after_giving(boxes, box, 1).without(0)
  prove given.without(box) == after_giving(boxes.without(box), 0, 1)
  prove after_giving(given, box, 1) == after_giving(after_giving(boxes, box, 1), 0, 1)
}

// A box holds one of the sizes below `given`, or else at least that many.
pub proof fn shares_by_size(boxes: [Span], box: Int, items: Int, given: Int) {
  require 0 <= box < boxes.size, given >= 0
  claim shares(boxes, items)
    == range_list(0, given).sum(size => shares_with(boxes[box], boxes.without(box), items, size))
      + shares(after_giving(boxes, box, given), items - given)
  decreases given

  if given > 0 {
    earlier = after_giving(boxes, box, given - 1)
    shares_by_size(boxes, box, items, given - 1)
    any_box_can_go_first(earlier, box, items - (given - 1))
    prove earlier.without(box) == boxes.without(box)
  }
}

// Giving the first `done` boxes their minimums doesn't change the number.
pub proof fn shares_after_minimums(boxes: [Span], lowered: [Span], items: Int, done: Int) {
  require 0 <= done <= boxes.size, lowered.size == boxes.size
  require every box, span in boxes { lowered[box] == span.lowered(span.least) }
  claim shares(boxes, items)
    == shares(lowered[..done] + boxes[done..], items - boxes[..done].sum(span => span.least))
  decreases done

  if done > 0 {
    box = done - 1
    earlier = lowered[..box] + boxes[box..]
    shares_after_minimums(boxes, lowered, items, box)
    shares_after_minimum(earlier, box, items - boxes[..box].sum(span => span.least))
  }
}

proof fn shares_after_minimum(boxes: [Span], box: Int, items: Int) {
  require 0 <= box < boxes.size
  claim shares(boxes, items)
    == shares(after_giving(boxes, box, boxes[box].least), items - boxes[box].least)

  shares_by_size(boxes, box, items, boxes[box].least)
}

pub proof fn shares_are_the_ways(problem: Problem) {
  require problem.item_kind == :identical, problem.box_kind == :distinct
  claim number_of_ways(problem) == shares(spans(problem), problem.items)

  count_by_other_test(problem, case => is_sharing(spans(problem), problem.items, case))
  shares_counts_sharings(spans(problem), problem.items, problem.items + 1)
}

spec fn is_sharing(boxes: [Span], items: Int, case: [Int]) -> Bool {
  opaque

  claim if result { items >= 0 }

  case.size == boxes.size
    and case.sum() == items
    and every box, size in case { boxes[box].allows(size) }
}

proof fn shares_counts_sharings(boxes: [Span], items: Int, base: Int) {
  require items < base, base >= 0
  claim sequences(boxes.size, base).count(case => is_sharing(boxes, items, case))
    == shares(boxes, items)
  decreases boxes.size

  if boxes.size == 0 { return }
  first = boxes[0]
  others = boxes.without(0)
  tails = sequences(others.size, base)
  prove every head in 0..base {
    shares_with(first, others, items, head)
      == with_head(tails, head).count(case => is_sharing(boxes, items, case))
  } by {
    prove every tail in tails {
      is_sharing(boxes, items, [head] + tail)
        == (first.allows(head) and is_sharing(others, items - head, tail))
    }

    if first.allows(head) { shares_counts_sharings(others, items - head, base) }
  }

  count_by_head(
    tails,
    base,
    case => is_sharing(boxes, items, case),
    head => shares_with(first, others, items, head),
  )
  shares_by_size(boxes, 0, items, base)
}
