// What "the number of ways" means, with no recurrence in it. Only claims use this module.
import ./problem { Limit, Problem, SpecialBox }

part lemmas/sequences, lemmas/standard_order, lemmas/spans, lemmas/shares, lemmas/partitions
part lemmas/placings, lemmas/binomials, lemmas/stirling, lemmas/breaks

// Every item is in a box, and every box is within its limit. For distinct items, a case gives the
// box of each item. For identical items, it gives the number of items in each box.
pub spec fn is_way(problem: Problem, case: [Int]) -> Bool {
  match problem.item_kind {
    :identical => case.size == problem.boxes
      and case.sum() == problem.items
      and every box, size in case { is_within(box_limit(problem, box), size) }
    :distinct => case.size == problem.items
      and every box in case { 0 <= box < problem.boxes }
      and every box in 0..problem.boxes { is_within(box_limit(problem, box), case.count_of(box)) }
  }
}

pub spec fn box_limit(problem: Problem, box: Int) -> Limit {
  limit_among(problem.usual, problem.special, box)
}

pub spec fn limit_among(usual: Limit, special: [SpecialBox], box: Int) -> Limit {
  at = special.find_where(entry => entry.box == box) else return usual
  special[at].limit
}

// It makes no difference which limit is the usual one, or whether any box has it.
pub spec fn are_same_problem(a: Problem, b: Problem) -> Bool {
  (a.items, a.item_kind, a.boxes, a.box_kind) == (b.items, b.item_kind, b.boxes, b.box_kind)
    and every box in 0..a.boxes { box_limit(a, box) == box_limit(b, box) }
}

pub spec fn is_within(limit: Limit, size: Int) -> Bool {
  size >= limit.least and if limit.most is some(most) { size <= most } else { true }
}

// Moving identical boxes around doesn't make a new case.
pub spec fn are_same(problem: Problem, a: [Int], b: [Int]) -> Bool {
  match (problem.item_kind, problem.box_kind) {
    (_, :distinct) => a == b
    (:identical, :identical) => is_permutation(a, b)
    (:distinct, :identical) => have_same_groups(a, b)
  }
}

pub spec fn have_same_groups(a: [Int], b: [Int]) -> Bool {
  a.size == b.size and every i in 0..a.size {
    every j in 0..a.size { (a[i] == a[j]) == (b[i] == b[j]) }
  }
}

pub spec fn number_of_ways(problem: Problem) -> Int {
  opaque

  claim result >= 0

  all_ways(problem).size
}

// Writes down every list of numbers that could be a case, and keeps the ways whose identical boxes
// are in standard order. The two lemmas below show that this has each way exactly once.
pub spec fn all_ways(problem: Problem) -> List<List<Int>> {
  candidates(problem).filter(case => is_way(problem, case) and in_standard_order(problem, case))
}

pub proof fn no_way_is_counted_twice(problem: Problem) {
  spec all = all_ways(problem)
  claim every case in all { is_way(problem, case) }
  claim every i in 0..all.size {
    every j in 0..i { not are_same(problem, all[i], all[j]) }
  } by {
    all_ways_differ(problem)
    standard_is_unique(problem, all[i], all[j])
  }
}

pub proof fn no_way_is_left_out(problem: Problem, case: [Int]) {
  require is_way(problem, case)
  claim any counted in all_ways(problem) { are_same(problem, case, counted) }

  standard_exists(problem, case)
  standard_is_counted(problem, case)
}

pub spec fn zeros(size: Int) -> [Int] {
  claim result.size == max(size, 0), result.sum() == 0, every zero in result { zero == 0 }

  if size <= 0 { [] } else { zeros(size - 1) + [0] }
}
