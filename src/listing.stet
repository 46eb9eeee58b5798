// Lists a problem's cases, and checks them against the count before anyone hears them.
import ./cases { Case }
import ./problem { Count, Problem }
import ./solver { Solution }
import ./ways { are_same, is_way }

part lemmas/empty_boxes

// A case of identical items may leave off empty boxes at its end, since there can be billions.
pub data Listing { cases: List<Case>, is_full: Bool }

// A listed case with those boxes put back.
pub spec fn in_full(problem: Problem, case: [Int]) -> [Int] {
  if problem.item_kind == :identical { case + ways.zeros(problem.boxes - case.size) } else { case }
}

// Lists every case, or just the first `wanted` if there are more.
pub fn list(solution: Solution, wanted: Count) -> Listing {
  spec problem = solution.problem
  claim result.is_full == (solution.count.value() <= wanted)
  claim result.cases.size == min(solution.count.value(), wanted)
  claim every case in result.cases { is_way(problem, in_full(problem, case)) }
  claim every i in 0..result.cases.size {
    every j in 0..i {
      not are_same(problem, in_full(problem, result.cases[i]), in_full(problem, result.cases[j]))
    }
  }

  // No way is missing from a full listing.
  claim every way: List<Int> {
    if result.is_full and is_way(problem, way) {
      any case in result.cases { are_same(problem, way, in_full(problem, case)) }
    }
  } by {
    if result.is_full and is_way(problem, way) {
      ways.enough_ways_are_all(problem, result.cases.map(case => in_full(problem, case)), way)
    }
  }

  // One case more than is wanted shows whether the cases end where the count says they do.
  expected = count_up_to(solution, wanted + 1)
  narrow = within_reach(solution.problem, expected)
  var found = cases.first_cases(narrow, wanted + 1)
  if found.size != expected { panic("the listing disagrees with the count") }

  is_full = found.size <= wanted
  found.truncate(wanted)
  check_cases(narrow, found)
  proof cases_widen(narrow, problem, found)
  Listing { cases: found, is_full }
}

// Roughly how much work `list` does. It's a float, since it can outgrow 128 bits.
pub fn estimated_size(solution: Solution, wanted: Count) -> F64 {
  case_count = count_up_to(solution, wanted + 1)
  narrow = within_reach(solution.problem, case_count)
  per_box = 5 + if narrow.item_kind == :distinct { narrow.items } else { 0 }
  F64(case_count) * F64(narrow.boxes + 5) * F64(per_box)
}

fn count_up_to(solution: Solution, most: Size) -> Size {
  min(solution.count.to_integer().to_int() else most, most)
}

// Drops the last boxes, if they're sure to be empty in this many of the first cases. Beyond the
// special boxes and one box for each item, every further distinct box gives at least one more case.
fn within_reach(problem: Problem, case_count: Size) -> Problem {
  claim is_narrowing(result, problem)

  if problem.usual.least > 0 { return problem }
  reach = match problem.box_kind {
    :identical => problem.items
    :distinct => (problem.special.last()?.box else 0) + 1 + problem.items + case_count
  }

  Problem { ..problem, boxes: min(problem.boxes, reach) }
}

fn check_cases(problem: Problem, found: [Case]) {
  claim every case in found { is_way(problem, case) }
  claim every i in 0..found.size {
    every j in 0..i { not are_same(problem, found[i], found[j]) }
  }

  if not found.all(case => fits(problem, case)) { panic("a case doesn't fit the problem") }
  if not found.all(case => is_standard(problem, case)) { panic("a case's boxes are out of order") }
  if has_repeat(found) { panic("a case is listed twice") }

  prove every i in 0..found.size {
    every j in 0..i { not are_same(problem, found[i], found[j]) }
  } by {
    ways.standard_is_unique(problem, found[i], found[j])
  }
}

fn fits(problem: Problem, case: [Int]) -> Bool {
  claim result == is_way(problem, case)

  match problem.item_kind {
    :identical => case.size == problem.boxes
      and case.sum() == problem.items
      and every box in 0..problem.boxes { problem.limit_of(box).allows(case[box]) }
    :distinct => case.size == problem.items
      and case.all(box => 0 <= box < problem.boxes)
      and every box in 0..problem.boxes {
        problem.limit_of(box).allows(case.count(used => used == box))
      }
  }
}

// Identical boxes have one standard order, so that a case can't appear twice in different orders.
fn is_standard(problem: Problem, case: [Int]) -> Bool {
  claim result == ways.in_standard_order(problem, case)

  match (problem.item_kind, problem.box_kind) {
    (_, :distinct) => true
    (:identical, :identical) => every box in 1..case.size { case[box - 1] >= case[box] }
    (:distinct, :identical) => every item in 0..case.size {
      case[item] == 0 or (case[item] > 0 and case[..item].has(case[item] - 1))
    }
  }
}

fn has_repeat(found: [Case]) -> Bool {
  claim result or every i in 0..found.size {
    every j in 0..i { found[i] != found[j] }
  }

  var seen = Set<Case>()
  for case in found {
    if seen.has(case) { return true }
    seen.add(case)
  }

  false
}
