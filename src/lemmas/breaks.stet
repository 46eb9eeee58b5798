// Why the ways that break one box's limit can be counted from the ways that keep it.
part of ways

// The ways without any limits in which this distinct box is outside the limit that it was given.
pub spec fn ways_that_break(problem: Problem, box: Int) -> Int {
  all_ways(unlimited(problem)).count(case => {
    not is_within(box_limit(problem, box), items_in(problem, case, box))
  })
}

pub spec fn unlimited(problem: Problem) -> Problem {
  Problem { ..problem, usual: Limit {}, special: [] }
}

spec fn items_in(problem: Problem, case: [Int], box: Int) -> Int {
  if problem.item_kind == :distinct { case.count_of(box) } else { case.get(box) else 0 }
}

// The ways in which one distinct box keeps to this span, and the others have no limit.
pub spec fn ways_that_keep(problem: Problem, span: Span) -> Int {
  opaque

  others = free_spans(problem.boxes - 1)
  match problem.item_kind {
    :identical =>
      range_list(0, problem.items + 1).sum(size => shares_with(span, others, problem.items, size))
    :distinct => by_contents(span, Boxes { known: others }, problem.items)
  }
}

spec fn free_spans(boxes: Int) -> [Span] { range_list(0, boxes).map(_ => Span {}) }

pub spec fn has_one_limit(single: Problem, problem: Problem, box: Int, limit: Limit) -> Bool {
  single.box_kind == :distinct
    and unlimited(single) == unlimited(problem)
    and 0 <= box < problem.boxes
    and every each in 0..problem.boxes {
      box_limit(single, each) == if each == box { limit } else { Limit {} }
    }
}

pub proof fn any_box_can_keep_it(single: Problem, problem: Problem, box: Int, limit: Limit) {
  require has_one_limit(single, problem, box, limit)
  claim number_of_ways(single) == ways_that_keep(problem, span_of(limit))

  prove spans(single).without(box) == free_spans(problem.boxes - 1)

  match problem.item_kind {
    :identical => {
      shares_are_the_ways(single)
      shares_by_size(spans(single), box, problem.items, problem.items + 1)
    }
    :distinct => {
      placings_are_the_ways(single)
      placings_by_contents(boxes_of(single), box, problem.items)
    }
  }
}

proof fn ways_keep_it_or_break_it(single: Problem, problem: Problem, box: Int) {
  spec limit = box_limit(problem, box)

  require has_one_limit(single, problem, box, limit)

  claim number_of_ways(single) + ways_that_break(problem, box) == number_of_ways(unlimited(problem))

  free = unlimited(problem)
  prove every case in candidates(free) {
    is_way(single, case) == (is_way(free, case) and is_within(limit, items_in(problem, case, box)))
  }

  count_by_other_test(single, case => is_way(single, case))
}

pub proof fn breaks_by_limit(problem: Problem) {
  spec total = number_of_ways(unlimited(problem))

  require problem.box_kind == :distinct

  claim range_list(0, problem.boxes).sum(box => ways_that_break(problem, box))
    == (total - ways_that_keep(problem, span_of(problem.usual)))
        * (problem.boxes - problem.special.size)
      + problem.special.sum(entry => total - ways_that_keep(problem, span_of(entry.limit)))

  breaks_of_first_boxes(problem, problem.boxes)
  sum_over_boxes(problem, span => total - ways_that_keep(problem, span))
}

proof fn breaks_of_first_boxes(problem: Problem, boxes: Int) {
  spec total = number_of_ways(unlimited(problem))

  require problem.box_kind == :distinct, 0 <= boxes <= problem.boxes

  claim range_list(0, boxes).sum(box => ways_that_break(problem, box))
    == spans(problem)[..boxes].sum(span => total - ways_that_keep(problem, span))

  decreases boxes

  if boxes == 0 { return }
  box = boxes - 1
  limit = box_limit(problem, box)
  single = Problem { ..problem, usual: Limit {}, special: [SpecialBox { box, limit }] }
  any_box_can_keep_it(single, problem, box, limit)
  ways_keep_it_or_break_it(single, problem, box)
  breaks_of_first_boxes(problem, box)
}
