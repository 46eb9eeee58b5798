// Lists a problem's cases, and checks them against the count before anyone hears them.
import ./cases { Case }
import ./problem { Count, Problem }
import ./solver { Solution }

pub data Listing { cases: List<Case>, is_full: Bool }

// Lists every case, or just the first `wanted` if there are more.
pub fn list(solution: Solution, wanted: Count) -> Listing {
  // One case more than is wanted shows whether the cases end where the count says they do.
  var found = cases.first_cases(solution.problem, wanted + 1)
  count = solution.count.to_integer().to_int()
  expected = min(count else (wanted + 1), wanted + 1)
  if found.size != expected { panic("the listing disagrees with the count") }

  is_full = found.size <= wanted
  found.truncate(wanted)
  check_cases(solution.problem, found)
  Listing { cases: found, is_full }
}

fn check_cases(problem: Problem, found: [Case]) {
  if not found.all(case => fits(problem, case)) { panic("a case doesn't fit the problem") }
  if not found.all(case => is_standard(problem, case)) { panic("a case's boxes are out of order") }
  if has_repeat(found) { panic("a case is listed twice") }
}

fn fits(problem: Problem, case: [Int]) -> Bool {
  match problem.item_kind {
    :identical => case.size == problem.boxes
      and case.sum() == problem.items
      and every box in 0..problem.boxes { problem.limit_of(box).allows(case[box]) }
    :distinct => case.size == problem.items
      and case.all(box => 0 <= box < problem.boxes)
      and every box in 0..problem.boxes {
        problem.limit_of(box).allows(case.count(used => used == box))
      }
  }
}

// Identical boxes have one standard order, so that a case can't appear twice in different orders.
fn is_standard(problem: Problem, case: [Int]) -> Bool {
  match (problem.item_kind, problem.box_kind) {
    (_, :distinct) => true
    (:identical, :identical) => every box in 1..case.size { case[box - 1] >= case[box] }
    (:distinct, :identical) => every item in 0..case.size {
      case[item] == 0 or (case[item] > 0 and case[..item].has(case[item] - 1))
    }
  }
}

fn has_repeat(found: [Case]) -> Bool {
  var seen = Set<Case>()
  for case in found {
    if seen.has(case) { return true }
    seen.add(case)
  }

  false
}
