// Looks for altered assumptions and wrong methods that reproduce a student's wrong answer.
import big { Nat }
import ./budget { Cost }
import ./problem { Problem }
import ./recurrence
import ./slip { Slip }
import ./solver { Counted, Solution }
import ./ways { number_of_ways }
import ./wrong_method { Miscount }

// `altered` is the problem that these slips lead to.
pub data Suggestion { slips: List<Slip>, altered: Counted }

pub data Causes { suggestions: List<Suggestion>, miscounts: List<Miscount> }

pub fn Causes.count(self) -> Int { @suggestions.size + @miscounts.size }

spec fn has_no_version_twice(found: [Suggestion]) -> Bool {
  every i in 0..found.size {
    every j in 0..i {
      not ways.are_same_problem(found[j].altered.problem, found[i].altered.problem)
    }
  }
}

pub fn find_causes(solution: Solution, answer: Nat) -> Causes {
  claim every suggestion in result.suggestions {
    number_of_ways(suggestion.altered.problem) == answer.value()
  }

  // That number comes from the very slips that the student is told about.
  claim every suggestion in result.suggestions {
    slip.apply_all(solution.problem, suggestion.slips) == suggestion.altered.problem
  }

  claim has_no_version_twice(result.suggestions)

  claim every miscount in result.miscounts {
    miscount.problem == solution.problem and miscount.outcome == answer
  }

  singles = Causes {
    suggestions: suggest(solution, slip.singles, answer),
    miscounts: find_miscounts(solution, answer),
  }

  // The more slips are combined, the likelier a match is to be chance. So pairs are a last resort.
  if singles.count() > 0 { return singles }
  Causes { suggestions: suggest(solution, slip.pairs, answer), miscounts: [] }
}

pub fn find_miscounts(solution: Solution, answer: Nat) -> List<Miscount> {
  claim every miscount in result {
    miscount.problem == solution.problem and miscount.outcome == answer
  }

  if answer.is_zero() { return [] }

  stated = solution.problem
  var found = List<Miscount>()
  for method in wrong_method.methods_for(stated) {
    counted = method.side_problem(stated) else stated
    if not is_affordable(stated, counted) { continue }

    allowed = allowed_cost(solution, counted)
    if method.reproduce(solution, answer, allowed) is some(miscount) { found.push(miscount) }
  }

  found
}

// Every altered problem that `find_causes` may count. A wrong method's side problem is one of
// these, or else is no larger than the stated problem.
//
// `suggest` counts each problem once, but this list has repeats. The warning adds up their sizes,
// and its threshold was set with the repeats of singles and of pairs in order. A backward pair
// often leads where one of those does, so it's listed only if its problem is new. Dropping more
// repeats, or fewer, would change which checks get the warning.
pub fn all_guesses(stated: Problem) -> List<Problem> {
  var guesses = List<Problem>()
  for slips in slip.singles + slip.pairs {
    guess = slip.apply_all(stated, slips) else continue
    if slip.is_backward(slips) { guesses.push_unique(guess) } else { guesses.push(guess) }
  }

  guesses.filter(guess => is_affordable(stated, guess))
}

// Where several candidates lead to the same problem, only the first is tried and named.
fn suggest(solution: Solution, candidates: [List<Slip>], answer: Nat) -> List<Suggestion> {
  claim every suggestion in result { suggestion.altered.count.value() == answer.value() }
  claim every suggestion in result {
    slip.apply_all(solution.problem, suggestion.slips) == suggestion.altered.problem
  }

  claim has_no_version_twice(result)

  stated = solution.problem
  var found = List<Suggestion>(), tried = List<Problem>()
  for slips in candidates {
    invariant every suggestion in found { tried.has(suggestion.altered.problem) }

    guess = slip.apply_all(stated, slips) else continue
    if not is_affordable(stated, guess) { continue }
    if tried.any(earlier => earlier.is_same_as(guess)) { continue }

    tried.push(guess)
    altered = solver.solve_up_to(guess, answer, allowed_cost(solution, guess)) else continue
    if altered.count.compare(answer) == 0 {
      found.push(Suggestion { slips, altered: altered.without_working() })
    }
  }

  found
}

// An altered problem within both of these is always counted.
const many_items = 1_000
const many_steps = 2_000_000

// Three keys in four billion hash buckets are counted at once. With identical keys, or with the two
// numbers swapped, the count would run out of memory before any cause was spoken.
fn is_affordable(stated: Problem, guess: Problem) -> Bool {
  guess.items <= max(stated.items, many_items)
    and recurrence.estimated_steps(guess) <= max(recurrence.estimated_steps(stated), many_steps)
}

// About what `many_steps` simple steps take, which is two seconds and 700 megabytes.
const large_cost = Cost { work: 250_000_000, memory: 90_000_000 }

// Estimates can't tell that 5,000 items in 5,000 boxes take 2 steps with a minimum, or that one
// step may take a minute. So a guess with many items is held to what the stated problem really
// cost.
fn allowed_cost(solution: Solution, guess: Problem) -> Cost? {
  if guess.items <= many_items { return none }

  // One that seems to have too many steps gets a brief try, since its limits may leave only a few.
  divisor = if recurrence.estimated_steps(guess) > many_steps { 10 } else { 1 }
  Cost {
    work: max(2 * solution.cost.work, large_cost.work / divisor),
    memory: max(2 * solution.cost.memory, large_cost.memory / divisor),
  }
}
