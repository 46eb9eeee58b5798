// Judges a student's answer, and looks for altered assumptions that reproduce a wrong one.
import big { Nat }
import ./problem { Problem }
import ./recurrence
import ./slip { Slip }
import ./solver { Solution }
import ./ways { number_of_ways }

// `altered` is the solution of the problem that these slips lead to.
pub data Suggestion { slips: List<Slip>, altered: Solution }

pub type Verdict = right | wrong(List<Suggestion>)

pub fn judge(solution: Solution, answer: Nat) -> Verdict {
  claim (result is :right) == (answer.value() == solution.count.value())
  claim if result is :wrong(suggestions) {
    every suggestion in suggestions { suggestion.altered.count.value() == answer.value() }
  }

  // That number comes from the very slips that the student is told about.
  claim if result is :wrong(suggestions) {
    every suggestion in suggestions {
      slip.apply_all(solution.problem, suggestion.slips) == suggestion.altered.problem
    }
  }

  // Both hold of the true numbers of ways, and not only of the computed ones.
  claim (result is :right) == (answer.value() == number_of_ways(solution.problem))
  claim if result is :wrong(suggestions) {
    every suggestion in suggestions { number_of_ways(suggestion.altered.problem) == answer.value() }
  }

  if answer.compare(solution.count) == 0 { return :right }

  // The more slips are combined, the likelier a match is to be chance. So pairs are a last resort.
  found = suggest(solution.problem, single_slips(), answer)
  :wrong(if found.is_empty() { suggest(solution.problem, slip_pairs(), answer) } else { found })
}

// Every altered problem that `judge` may count.
pub fn all_guesses(stated: Problem) -> List<Problem> {
  (single_slips() + slip_pairs())
    .filter_map(slips => slip.apply_all(stated, slips))
    .filter(guess => is_affordable(stated, guess))
}

fn single_slips() -> List<List<Slip>> { Slip.all.map(only => List.filled(1, only)) }

fn slip_pairs() -> List<List<Slip>> {
  var pairs = List<List<Slip>>()
  for index, first in Slip.all {
    for second in Slip.all[index + 1..] {
      if not slip.contradict(first, second) { pairs.push([first, second]) }
    }
  }

  pairs
}

fn suggest(stated: Problem, candidates: [List<Slip>], answer: Nat) -> List<Suggestion> {
  claim every suggestion in result { suggestion.altered.count.value() == answer.value() }
  claim every suggestion in result {
    slip.apply_all(stated, suggestion.slips) == suggestion.altered.problem
  }

  var found = List<Suggestion>()
  for slips in candidates {
    guess = slip.apply_all(stated, slips) else continue
    if not is_affordable(stated, guess) { continue }
    if found.any(earlier => earlier.altered.problem == guess) { continue }

    altered = solver.solve_up_to(guess, answer) else continue
    if altered.count.compare(answer) == 0 { found.push(Suggestion { slips, altered }) }
  }

  found
}

// Three keys in four billion hash buckets are counted at once. With identical keys, or with the two
// numbers swapped, the count would use up the machine's memory before the verdict was spoken.
fn is_affordable(stated: Problem, guess: Problem) -> Bool {
  guess.items <= max(stated.items, 1_000)
    and recurrence.estimated_steps(guess) <= max(recurrence.estimated_steps(stated), 1_000_000)
}
