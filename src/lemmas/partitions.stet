// The number of ways for identical items in identical boxes.
part of ways

// The fullest box either holds `most` items, or holds fewer.
pub spec fn partitions(boxes: Int, least: Int, most: Int, items: Int) -> Int {
  decreases (boxes, most - least + 1)

  if boxes <= 0 { return Int(items == 0) }
  if most < least { return 0 }
  partitions(boxes - 1, least, most, items - most) + partitions(boxes, least, most - 1, items)
}

pub proof fn partitions_by_empty_box(boxes: Int, most: Int, items: Int) {
  require boxes > 0, most >= 0
  claim partitions(boxes, 0, most, items)
    == partitions(boxes - 1, 0, most, items) + partitions(boxes, 1, most, items)
  decreases (boxes, most)

  if most > 0 {
    partitions_by_empty_box(boxes, most - 1, items)
    if boxes > 1 { partitions_by_empty_box(boxes - 1, most, items - most) }
  }
}

pub proof fn partitions_after_minimums(boxes: Int, least: Int, most: Int, items: Int) {
  require boxes >= 0
  claim partitions(boxes, least, most, items)
    == partitions(boxes, 0, most - least, items - boxes * least)
  decreases (boxes, most - least + 1)

  if boxes > 0 and most >= least {
    partitions_after_minimums(boxes, least, most - 1, items)
    partitions_after_minimums(boxes - 1, least, most, items - most)
  }
}

proof fn partitions_need_minimums(boxes: Int, least: Int, most: Int, items: Int) {
  require boxes >= 0, items < boxes * least
  claim partitions(boxes, least, most, items) == 0
  decreases (boxes, most - least + 1)

  if boxes > 0 and most >= least {
    partitions_need_minimums(boxes, least, most - 1, items)
    partitions_need_minimums(boxes - 1, least, most, items - most)
  }
}

pub proof fn partitions_ignore_spare_boxes(boxes: Int, most: Int, items: Int) {
  require 0 <= items <= boxes, most >= 0
  claim partitions(boxes, 0, most, items) == partitions(items, 0, most, items)
  decreases boxes

  if boxes > items {
    partitions_by_empty_box(boxes, most, items)
    partitions_need_minimums(boxes, 1, most, items)
    partitions_ignore_spare_boxes(boxes - 1, most, items)
  }
}

proof fn partitions_ignore_spare_room(boxes: Int, least: Int, most: Int, items: Int) {
  require least >= 0
  claim partitions(boxes, least, most, items) == partitions(boxes, least, min(most, items), items)
  decreases most - items

  if most > items and boxes > 0 {
    partitions_need_minimums(boxes - 1, least, most, items - most)
    partitions_ignore_spare_room(boxes, least, most - 1, items)
  }
}

// If the limit lets a box hold all the items, `most` can be any number that does too.
pub proof fn partitions_are_the_ways(problem: Problem, most: Int) {
  require problem.item_kind == :identical, problem.box_kind == :identical
  require min(most, problem.items) == span_of(problem.usual).most_of(problem.items)
  claim number_of_ways(problem)
    == partitions(problem.boxes, problem.usual.least, most, problem.items)

  boxes = problem.boxes
  items = problem.items
  least = problem.usual.least
  fullest = min(most, items)
  prove every case in candidates(problem) {
    is_partition(boxes, least, fullest, items, case)
      == (is_way(problem, case) and in_standard_order(problem, case))
  }

  partitions_counts_cases(boxes, least, fullest, items, items + 1)
  partitions_ignore_spare_room(boxes, least, most, items)
}

spec fn is_partition(boxes: Int, least: Int, most: Int, items: Int, case: [Int]) -> Bool {
  opaque

  case.size == boxes
    and case.sum() == items
    and is_falling(case)
    and every size in case { least <= size <= most }
}

proof fn partition_by_head(boxes: Int, least: Int, most: Int, items: Int, head: Int, tail: [Int]) {
  claim is_partition(boxes, least, most, items, [head] + tail)
    == (least <= head <= most and is_partition(boxes - 1, least, head, items - head, tail))
}

// Those whose fullest box holds exactly `size` items.
spec fn partitions_with(boxes: Int, least: Int, most: Int, items: Int, size: Int) -> Int {
  if least <= size <= most { partitions(boxes - 1, least, size, items - size) } else { 0 }
}

proof fn partitions_by_fullest_box(boxes: Int, least: Int, most: Int, items: Int, end: Int) {
  require boxes > 0, least >= 0, end >= 0
  claim range_list(0, end).sum(size => partitions_with(boxes, least, most, items, size))
    == partitions(boxes, least, min(most, end - 1), items)

  if end > 0 {
    partitions_by_fullest_box(boxes, least, most, items, end - 1)
  }
}

proof fn partitions_counts_cases(boxes: Int, least: Int, most: Int, items: Int, base: Int) {
  require boxes >= 0, least >= 0, 0 <= most < base
  claim sequences(boxes, base).count(case => is_partition(boxes, least, most, items, case))
    == partitions(boxes, least, most, items)
  decreases boxes

  if boxes == 0 { return }
  tails = sequences(boxes - 1, base)
  prove every head in 0..base {
    partitions_with(boxes, least, most, items, head)
      == with_head(tails, head).count(case => is_partition(boxes, least, most, items, case))
  } by {
    prove every tail in tails {
      is_partition(boxes, least, most, items, [head] + tail)
        == (least <= head <= most and is_partition(boxes - 1, least, head, items - head, tail))
    } by {
      partition_by_head(boxes, least, most, items, head, tail)
    }

    if least <= head <= most {
      partitions_counts_cases(boxes - 1, least, head, items - head, base)
    }
  }

  count_by_head(
    tails,
    base,
    case => is_partition(boxes, least, most, items, case),
    head => partitions_with(boxes, least, most, items, head),
  )
  partitions_by_fullest_box(boxes, least, most, items, base)
}
