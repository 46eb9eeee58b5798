// Guesses which work will be slow, by the measures in cost.stet. Without a word of warning, a long
// silence sounds just like a fault. Each threshold is where the slowest problems begin to take
// about a second.
import ./cost { weighted_steps }
import ./diagnosis
import ./listing
import ./problem { Problem }
import ./request { Task }
import ./solver { Solution }

pub fn count_may_be_slow(problem: Problem) -> Bool { weighted_steps(problem) > 5_000_000.0 }

// Dozens of quick counts can add up to a slow search, though most of them stop early.
fn search_may_be_slow(stated: Problem) -> Bool {
  guesses = diagnosis.all_guesses(stated)
  guesses.any(count_may_be_slow) or guesses.sum(weighted_steps) > 20_000_000.0
}

// A problem that is counted at once may still have a long listing, or slow altered versions.
pub fn task_may_be_slow(solution: Solution, task: Task) -> Bool {
  match task {
    :explain(_) => false
    :list(wanted) => listing.estimated_size(solution, wanted) > 100_000_000.0
    :check(given) => given.number != solution.count and search_may_be_slow(solution.problem)
  }
}
