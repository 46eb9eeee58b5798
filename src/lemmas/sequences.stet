// All the lists of a given length, and how to count some of them by their first entries.
part of ways

spec fn candidates(problem: Problem) -> List<List<Int>> {
  match problem.item_kind {
    :identical => sequences(problem.boxes, problem.items + 1)
    :distinct => sequences(problem.items, problem.boxes)
  }
}

// Every list of this length whose entries are in 0..base.
spec fn sequences(length: Int, base: Int) -> List<List<Int>> {
  if length <= 0 { [[]] } else { with_heads(sequences(length - 1, base), base) }
}

// Each number in 0..heads, followed by each tail.
spec fn with_heads(tails: [List<Int>], heads: Int) -> List<List<Int>> {
  claim every case in result { case.size > 0 and case[0] < heads }

  if heads <= 0 { [] } else { with_heads(tails, heads - 1) + with_head(tails, heads - 1) }
}

spec fn with_head(tails: [List<Int>], head: Int) -> List<List<Int>> {
  tails.map(tail => [head] + tail)
}

proof fn way_is_candidate(problem: Problem, case: [Int]) {
  require is_way(problem, case)
  claim candidates(problem).has(case)

  match problem.item_kind {
    :identical => is_sequence(case, problem.items + 1)
    :distinct => is_sequence(case, problem.boxes)
  }
}

pub proof fn no_part_exceeds_sum(sizes: [Int]) {
  require every size in sizes { size >= 0 }
  claim sizes.sum() >= 0, every size in sizes { size <= sizes.sum() }
}

proof fn is_sequence(case: [Int], base: Int) {
  require every entry in case { 0 <= entry < base }
  claim sequences(case.size, base).has(case)

  if case.size > 0 {
    is_sequence(case[1..], base)
    has_each_head(sequences(case.size - 1, base), base, case[0], case[1..])
  }
}

proof fn has_each_head(tails: [List<Int>], heads: Int, head: Int, tail: [Int]) {
  require 0 <= head < heads, tails.has(tail)
  claim with_heads(tails, heads).has([head] + tail)

  if head < heads - 1 { has_each_head(tails, heads - 1, head, tail) }
}

pub spec fn all_differ(found: [List<Int>]) -> Bool {
  every i in 0..found.size {
    every j in 0..i { found[i] != found[j] }
  }
}

proof fn all_ways_differ(problem: Problem) {
  claim all_differ(all_ways(problem))

  sequences_differ(problem.boxes, problem.items + 1)  // For identical items.
  sequences_differ(problem.items, problem.boxes)      // For distinct items.
}

proof fn sequences_differ(length: Int, base: Int) {
  claim all_differ(sequences(length, base))

  if length > 0 {
    sequences_differ(length - 1, base)
    headed_differ(sequences(length - 1, base), base)
  }
}

proof fn headed_differ(tails: [List<Int>], heads: Int) {
  require all_differ(tails)
  claim all_differ(with_heads(tails, heads))

  if heads > 0 { headed_differ(tails, heads - 1) }
}

proof fn count_by_head(
  tails: [List<Int>],
  heads: Int,
  keep: fn(List<Int>) -> Bool,
  kept_with: fn(Int) -> Int,
) {
  require every head in 0..heads { kept_with(head) == with_head(tails, head).count(keep) }
  claim with_heads(tails, heads).count(keep) == range_list(0, heads).sum(kept_with)

  if heads > 0 { count_by_head(tails, heads - 1, keep, kept_with) }
}

proof fn count_by_other_test(problem: Problem, keep: fn(List<Int>) -> Bool) {
  require every case in candidates(problem) {
    keep(case) == (is_way(problem, case) and in_standard_order(problem, case))
  }

  claim number_of_ways(problem) == candidates(problem).count(keep)
}
