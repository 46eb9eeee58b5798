// The limits of all the boxes as one list, and why limits that can't be met leave no ways.
part of ways

// Like a Limit, but its maximum goes below zero if a box is given too much.
pub spec data Span { least: Int = 0, most: Int? = none } where least >= 0

pub spec fn span_of(limit: Limit) -> Span {
  if limit.most is some(most) {
    Span { least: limit.least, most }
  } else {
    Span { least: limit.least }
  }
}

pub spec fn Span.allows(self, size: Int) -> Bool { @least <= size <= (@most else size) }

pub spec fn Span.most_of(self, items: Int) -> Int { min(@most else items, items) }

// What a box may still take, once it has been given some items.
pub spec fn Span.lowered(self, given: Int) -> Span {
  least = max(@least - given, 0)
  if @most is some(most) { Span { least, most: most - given } } else { Span { least } }
}

pub spec fn after_giving(boxes: [Span], box: Int, given: Int) -> [Span] {
  if 0 <= box < boxes.size { boxes.with_item_at(box, boxes[box].lowered(given)) } else { boxes }
}

pub spec fn spans(problem: Problem) -> [Span] {
  opaque

  claim result.size == problem.boxes
  claim every box in 0..problem.boxes { result[box] == span_of(box_limit(problem, box)) }

  range_list(0, problem.boxes).map(box => span_of(box_limit(problem, box)))
}

pub spec fn total_minimum(problem: Problem) -> Int { spans(problem).sum(span => span.least) }

pub spec fn total_room(problem: Problem) -> Int {
  spans(problem).sum(span => span.most_of(problem.items))
}

pub spec fn has_capacity(problem: Problem) -> Bool {
  total_minimum(problem) <= problem.items <= total_room(problem)
}

pub spec fn are_in_order(special: [SpecialBox], boxes: Int) -> Bool {
  every entry in special { entry.box < boxes }
    and every i in 1..special.size { special[i - 1].box < special[i].box }
}

pub proof fn special_boxes_have_their_limits(usual: Limit, special: [SpecialBox], boxes: Int) {
  require are_in_order(special, boxes)
  claim every j in 0..special.size {
    every i in 0..j { special[i].box + (j - i) <= special[j].box }
  }

  claim every entry in special { limit_among(usual, special, entry.box) == entry.limit }
}

pub proof fn sum_over_boxes(problem: Problem, f: fn(Span) -> Int) {
  claim spans(problem).sum(f)
    == f(span_of(problem.usual)) * (problem.boxes - problem.special.size)
      + problem.special.sum(entry => f(span_of(entry.limit)))

  sum_over_first_boxes(problem, f, problem.boxes, problem.special.size)
}

// `passed` is how many of these boxes are special.
proof fn sum_over_first_boxes(problem: Problem, f: fn(Span) -> Int, boxes: Int, passed: Int) {
  require 0 <= boxes <= problem.boxes, 0 <= passed <= problem.special.size
  require every i, entry in problem.special { (entry.box < boxes) == (i < passed) }
  claim spans(problem)[..boxes].sum(f)
    == f(span_of(problem.usual)) * (boxes - passed)
      + problem.special[..passed].sum(entry => f(span_of(entry.limit)))
  decreases boxes

  if passed > 0 and problem.special[passed - 1].box == boxes - 1 {
    sum_over_first_boxes(problem, f, boxes - 1, passed - 1)
  } else if boxes > 0 {
    sum_over_first_boxes(problem, f, boxes - 1, passed)
  }
}

pub proof fn no_capacity_leaves_no_way(problem: Problem) {
  claim has_capacity(problem) or number_of_ways(problem) == 0

  if all_ways(problem).first() is some(case) { way_needs_capacity(problem, case) }
}

proof fn way_needs_capacity(problem: Problem, case: [Int]) {
  require is_way(problem, case)
  claim has_capacity(problem)

  match problem.item_kind {
    :identical => sizes_need_capacity(spans(problem), case, problem.items)
    :distinct => {
      sizes_add_up(case, problem.boxes)
      sizes_need_capacity(spans(problem), box_sizes(case, problem.boxes), problem.items)
    }
  }
}

spec fn box_sizes(case: [Int], boxes: Int) -> [Int] {
  claim result.size == max(boxes, 0), every box in 0..boxes { result[box] == case.count_of(box) }

  if boxes <= 0 { [] } else { box_sizes(case, boxes - 1) + [case.count_of(boxes - 1)] }
}

proof fn sizes_add_up(case: [Int], boxes: Int) {
  require boxes >= 0, every box in case { box >= 0 }
  claim box_sizes(case, boxes).sum() == case.count(box => box < boxes)

  if boxes > 0 { sizes_add_up(case, boxes - 1) }
}

proof fn sizes_need_capacity(boxes: [Span], sizes: [Int], items: Int) {
  require sizes.size == boxes.size, sizes.sum() <= items
  require every box, size in sizes { boxes[box].allows(size) }
  claim boxes.sum(span => span.least) <= sizes.sum() <= boxes.sum(span => span.most_of(items))

  if boxes.size > 0 { sizes_need_capacity(boxes[1..], sizes[1..], items) }
}
