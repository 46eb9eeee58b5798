// Guesses which work will be slow. Without a word of warning, a long silence sounds just like a
// fault. Each threshold is where the slowest problems begin to take about a second.
import ./diagnosis
import ./listing
import ./problem { Problem }
import ./recurrence
import ./request { Task }
import ./solver { Solution }

pub fn count_may_be_slow(problem: Problem) -> Bool {
  steps = recurrence.estimated_steps(problem)
  steps > 500_000 or steps * problem.items > 5_000_000
}

// A problem that is counted at once may still have a long listing, or slow altered versions.
pub fn task_may_be_slow(solution: Solution, task: Task) -> Bool {
  match task {
    :explain(_) => false
    :list(wanted) => listing.estimated_steps(solution, wanted) > 100_000_000.0
    :check(answer) =>
      answer != solution.count and diagnosis.all_guesses(solution.problem).any(count_may_be_slow)
  }
}
