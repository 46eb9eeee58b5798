// Counts the ways for a problem, by first counting each smaller problem that it depends on.
import big { Nat }
import ./problem { Problem }
import ./recurrence { Branch, Rule }

// A branch with its numbers filled in.
pub type Term { pub readonly branch: Branch, pub readonly rest_count: Nat, pub readonly ways: Nat }
  claim @ways.value() == @branch.choices.value() * @rest_count.value()

// One use of a rule, as the explanation reads it out.
pub type Step {
  pub readonly problem: Problem,
  pub readonly rule: Rule,
  pub readonly terms: List<Term>,
  pub readonly count: Nat,
}
  claim @count.value() == recurrence.starting_count(@rule) + @terms.sum(term => term.ways.value())

pub type Solution {
  pub readonly problem: Problem,
  pub readonly count: Nat,
  // Every problem that was counted, each after those that it depends on.
  pub readonly counts: Map<Problem, Nat>,
}

fn work_step(problem: Problem, take branches: List<Branch>, counts: Map<Problem, Nat>) -> Step {
  rule = recurrence.rule_for(problem)
  var terms = List<Term>(), count = Nat.from_u64(recurrence.starting_count(rule))
  for branch in take branches {
    rest_count = counts.get(branch.rest) else panic("smaller problems are counted first")
    ways = branch.choices.mul(rest_count)
    count = count.add(ways)
    terms.push(Term { branch, rest_count, ways })
  }

  Step { problem, rule, terms, count }
}

// Returns none as soon as the count is known to be above the ceiling. No problem has fewer ways
// than one that it depends on, so that is often long before the end.
pub fn solve_up_to(problem: Problem, ceiling: Nat?) -> Solution? {
  claim if result is some(solution) { solution.problem == problem }

  // This keeps its own stack, since a chain of smaller problems can be a million long.
  var counts = Map<Problem, Nat>(), waiting: List<Problem> = [problem]
  while waiting.pop() is some(next) {
    if counts.has(next) { continue }

    branches = recurrence.branches(next)
    unknown = branches.map(branch => branch.rest).filter(rest => not counts.has(rest))
    if unknown.is_empty() {
      count = work_step(next, branches, counts).count
      if ceiling is some(highest) and count.compare(highest) > 0 { return none }
      counts[next] = count
    } else {
      waiting.push(next)
      waiting.append(unknown)
    }
  }

  count = counts.get(problem) else panic("the problem itself is counted last")
  Solution { problem, count, counts }
}

pub fn solve(problem: Problem) -> Solution {
  claim result.problem == problem

  solve_up_to(problem, none) else panic("there is no ceiling to pass")
}

// Works out the step for one of the problems in `counts` again. Keeping every step's terms would
// take far more memory than the counts do.
pub fn Solution.step(self, problem: Problem) -> Step {
  work_step(problem, recurrence.branches(problem), @counts)
}
