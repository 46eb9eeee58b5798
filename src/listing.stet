// Lists a problem's cases, and checks them against the count before anyone hears them.
import ./cases { Case }
import ./problem { Count, Limit, Problem }
import ./solver { Solution }

part listing_lemmas

pub data Listing { cases: List<Case>, is_full: Bool }

// Every item is in a box, and every box is within its limit.
pub spec fn is_way(problem: Problem, case: [Int]) -> Bool {
  match problem.item_kind {
    :identical => case.size == problem.boxes
      and case.sum() == problem.items
      and every box, size in case { is_within(problem.limit_of(box), size) }
    :distinct => case.size == problem.items
      and every box in case { 0 <= box < problem.boxes }
      and every box in 0..problem.boxes {
        is_within(problem.limit_of(box), case.count(used => used == box))
      }
  }
}

pub spec fn is_within(limit: Limit, size: Int) -> Bool {
  size >= limit.least and if limit.most is some(most) { size <= most } else { true }
}

// Moving identical boxes around doesn't make a new case.
pub spec fn are_same(problem: Problem, a: [Int], b: [Int]) -> Bool {
  match (problem.item_kind, problem.box_kind) {
    (_, :distinct) => a == b
    (:identical, :identical) => is_permutation(a, b)
    (:distinct, :identical) => have_same_groups(a, b)
  }
}

pub spec fn have_same_groups(a: [Int], b: [Int]) -> Bool {
  a.size == b.size and every i in 0..a.size {
    every j in 0..a.size { (a[i] == a[j]) == (b[i] == b[j]) }
  }
}

// Lists every case, or just the first `wanted` if there are more.
pub fn list(solution: Solution, wanted: Count) -> Listing {
  claim result.is_full == (solution.count.value() <= wanted)
  claim result.cases.size == min(solution.count.value(), wanted)
  claim every case in result.cases { is_way(solution.problem, case) }
  claim every i in 0..result.cases.size {
    every j in 0..i {
      not are_same(solution.problem, result.cases[i], result.cases[j])
    }
  }

  // One case more than is wanted shows whether the cases end where the count says they do.
  var found = cases.first_cases(solution.problem, wanted + 1)
  count = solution.count.to_integer().to_int()
  expected = min(count else (wanted + 1), wanted + 1)
  if found.size != expected { panic("the listing disagrees with the count") }

  is_full = found.size <= wanted
  found.truncate(wanted)
  check_cases(solution.problem, found)
  Listing { cases: found, is_full }
}

fn check_cases(problem: Problem, found: [Case]) {
  claim every case in found { is_way(problem, case) }
  claim every i in 0..found.size {
    every j in 0..i { not are_same(problem, found[i], found[j]) }
  }

  if not found.all(case => fits(problem, case)) { panic("a case doesn't fit the problem") }
  if not found.all(case => is_standard(problem, case)) { panic("a case's boxes are out of order") }
  if has_repeat(found) { panic("a case is listed twice") }

  prove every i in 0..found.size {
    every j in 0..i { not are_same(problem, found[i], found[j]) }
  } by {
    standard_is_unique(problem, found[i], found[j])
  }
}

fn fits(problem: Problem, case: [Int]) -> Bool {
  match problem.item_kind {
    :identical => case.size == problem.boxes
      and case.sum() == problem.items
      and every box in 0..problem.boxes { problem.limit_of(box).allows(case[box]) }
    :distinct => case.size == problem.items
      and case.all(box => 0 <= box < problem.boxes)
      and every box in 0..problem.boxes {
        problem.limit_of(box).allows(case.count(used => used == box))
      }
  }
}

// Identical boxes have one standard order, so that a case can't appear twice in different orders.
fn is_standard(problem: Problem, case: [Int]) -> Bool {
  match (problem.item_kind, problem.box_kind) {
    (_, :distinct) => true
    (:identical, :identical) => every box in 1..case.size { case[box - 1] >= case[box] }
    (:distinct, :identical) => every item in 0..case.size {
      case[item] == 0 or (case[item] > 0 and case[..item].has(case[item] - 1))
    }
  }
}

fn has_repeat(found: [Case]) -> Bool {
  claim result or every i in 0..found.size {
    every j in 0..i { found[i] != found[j] }
  }

  var seen = Set<Case>()
  for case in found {
    if seen.has(case) { return true }
    seen.add(case)
  }

  false
}
