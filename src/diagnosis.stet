// Looks for altered assumptions and wrong methods that reproduce a student's wrong answer.
import big { Nat }
import ./cost
import ./problem { Problem }
import ./slip { Slip }
import ./solver { Counted, Solution }
import ./ways { number_of_ways }
import ./wrong_method { Miscount }

// `altered` is the problem that these slips lead to.
pub data Suggestion { slips: List<Slip>, altered: Counted }

pub data Causes { suggestions: List<Suggestion>, miscounts: List<Miscount> }

pub fn Causes.count(self) -> Int { @suggestions.size + @miscounts.size }

spec fn has_no_version_twice(found: [Suggestion]) -> Bool {
  every i in 0..found.size {
    every j in 0..i {
      not ways.are_same_problem(found[j].altered.problem, found[i].altered.problem)
    }
  }
}

pub fn find_causes(solution: Solution, answer: Nat) -> Causes {
  claim every suggestion in result.suggestions {
    number_of_ways(suggestion.altered.problem) == answer.value()
  }

  // That number comes from the very slips that the student is told about.
  claim every suggestion in result.suggestions {
    slip.apply_all(solution.problem, suggestion.slips) == suggestion.altered.problem
  }

  claim has_no_version_twice(result.suggestions)

  claim every miscount in result.miscounts {
    miscount.problem == solution.problem and miscount.outcome == answer
  }

  singles = Causes {
    suggestions: suggest(solution, slip.singles, answer),
    miscounts: find_miscounts(solution, answer),
  }

  // The more slips are combined, the likelier a match is to be chance. So pairs are a last resort.
  if singles.count() > 0 { return singles }
  Causes { suggestions: suggest(solution, slip.pairs, answer), miscounts: [] }
}

pub fn find_miscounts(solution: Solution, answer: Nat) -> List<Miscount> {
  claim every miscount in result {
    miscount.problem == solution.problem and miscount.outcome == answer
  }

  if answer.is_zero() { return [] }

  stated = solution.problem
  var found = List<Miscount>()
  for method in wrong_method.methods_for(stated) {
    counted = method.side_problem(stated) else stated
    allowance = cost.allowance_for(counted, stated, solution.cost) else continue
    if method.reproduce(solution, answer, allowance) is some(miscount) { found.push(miscount) }
  }

  found
}

// Every altered problem that `find_causes` may count. A wrong method's side problem is one of
// these, or else is no larger than the stated problem.
//
// `suggest` counts each problem once, but this list has repeats. The warning adds up their sizes,
// and its threshold was set with the repeats of singles and of pairs in order. A backward pair
// often leads where one of those does, so it's listed only if its problem is new. Dropping more
// repeats, or fewer, would change which checks get the warning.
pub fn all_guesses(stated: Problem) -> List<Problem> {
  var guesses = List<Problem>()
  for slips in slip.singles + slip.pairs {
    guess = slip.apply_all(stated, slips) else continue
    if slip.is_backward(slips) { guesses.push_unique(guess) } else { guesses.push(guess) }
  }

  guesses.filter(guess => not cost.is_skipped(guess, stated))
}

// Where several candidates lead to the same problem, only the first is tried and named.
fn suggest(solution: Solution, candidates: [List<Slip>], answer: Nat) -> List<Suggestion> {
  claim every suggestion in result { suggestion.altered.count.value() == answer.value() }
  claim every suggestion in result {
    slip.apply_all(solution.problem, suggestion.slips) == suggestion.altered.problem
  }

  claim has_no_version_twice(result)

  stated = solution.problem
  var found = List<Suggestion>(), tried = List<Problem>()
  for slips in candidates {
    invariant every suggestion in found { tried.has(suggestion.altered.problem) }

    guess = slip.apply_all(stated, slips) else continue
    allowance = cost.allowance_for(guess, stated, solution.cost) else continue
    if tried.any(earlier => earlier.is_same_as(guess)) { continue }

    tried.push(guess)
    altered = solver.solve_up_to(guess, answer, allowance) else continue
    if altered.count.compare(answer) == 0 {
      found.push(Suggestion { slips, altered: altered.without_working() })
    }
  }

  found
}
