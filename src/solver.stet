// Counts the ways for a problem, by first counting each smaller problem that it depends on.
import big { Nat }
import ./cost { Allowance, Budget, Cost }
import ./problem { Problem }
import ./recurrence { Branch, Rule, is_later_seating, is_seating }
import ./ways { number_of_ways }

// A branch with its numbers filled in.
pub type WorkedBranch {
  pub readonly branch: Branch,
  pub readonly rest_count: Nat,
  pub readonly ways: Nat,
}
  claim @ways.value() == @branch.choices.value() * @rest_count.value()
  claim @rest_count.value() == number_of_ways(@branch.rest)

// One use of a rule, as the explanation reads it out.
pub type Step {
  pub readonly problem: Problem,
  pub readonly rule: Rule,
  pub readonly branches: List<WorkedBranch>,
  pub readonly count: Nat,
}
  claim @count.value()
    == recurrence.starting_count(@rule) + @branches.sum(each => each.ways.value())
  claim @count.value() == number_of_ways(@problem)

pub type Solution {
  pub readonly problem: Problem,
  pub readonly count: Nat,
  // Every problem that was counted, each after those that it depends on.
  pub readonly counts: Map<Problem, Nat>,
  pub readonly cost: Cost,
}
  claim @count.value() == number_of_ways(@problem)
  claim @counts.get(@problem) == @count, are_true(@counts)

// A problem's count without its working, which may take hundreds of megabytes.
pub type Counted { pub readonly problem: Problem, pub readonly count: Nat }
  claim @count.value() == number_of_ways(@problem)

pub fn Solution.without_working(self) -> Counted { Counted { problem: @problem, count: @count } }

spec fn are_true(counts: Map<Problem, Nat>) -> Bool {
  every problem, count in counts { count.value() == number_of_ways(problem) }
}

fn work_step(problem: Problem, take branches: List<Branch>, counts: Map<Problem, Nat>) -> Step {
  proved require are_true(counts), recurrence.add_up(problem, branches)
  claim result.problem == problem
  claim every each in result.branches { counts.get(each.branch.rest) == each.rest_count }

  rule = recurrence.rule_for(problem)
  var worked = List<WorkedBranch>(), count = Nat.from_u64(recurrence.starting_count(rule))
  for done, branch in take branches {
    invariant count.value()
      == recurrence.starting_count(rule) + recurrence.total_ways((old branches)[..done])

    rest_count = counts.get(branch.rest) else panic("smaller problems are counted first")
    product = branch.choices.mul(rest_count)
    count = count.add(product)
    worked.push(WorkedBranch { branch, rest_count, ways: product })
  }

  Step { problem, rule, branches: worked, count }
}

// Returns none as soon as the count is known to be above the ceiling. No problem has fewer ways
// than one that it depends on, so that is often long before the end. It also returns none if it
// would cost more than is allowed.
pub fn solve_up_to(
  problem: Problem,
  ceiling: Nat?,
  allowance: Allowance = :unlimited,
) -> Solution? {
  claim if result is some(solution) { solution.problem == problem }
  claim if result is some(solution) and is_seating(problem) {
    solution.counts.size <= problem.items + 1
  }

  var budget = Budget(allowance)

  // This keeps its own stack, since a chain of smaller problems can be a million long.
  var counts = Map<Problem, Nat>(), waiting: List<Problem> = [problem]
  while waiting.pop() is some(next) {
    invariant are_true(counts)
    invariant if is_seating(problem) {
      every each in waiting { is_later_seating(each, problem) }
        and every each, _ in counts { is_later_seating(each, problem) }
    }

    if counts.has(next) { continue }
    if not budget.spend(cost.work_to_split(next)) { return none }

    branches = recurrence.branches(next)
    unknown = branches.map(branch => branch.rest).filter(rest => not counts.has(rest))
    if unknown.is_empty() {
      branch_count = branches.size
      count = work_step(next, branches, counts).count
      if not budget.spend(cost.work_to_add_up(branch_count, count)) { return none }
      if ceiling is some(highest) and count.compare(highest) > 0 { return none }
      budget.keep(count)
      counts[next] = count
    } else {
      waiting.push(next)
      waiting.append(unknown)
    }
  }

  proof if is_seating(problem) { one_step_per_item(problem, counts.keys()) }
  count = counts.get(problem) else panic("the problem itself is counted last")
  Solution { problem, count, counts, cost: budget.spent }
}

proof fn one_step_per_item(problem: Problem, steps: [Problem]) {
  require steps.all_distinct(step => step), every step in steps { is_later_seating(step, problem) }
  claim steps.size <= problem.items + 1

  pigeonhole_in_range(steps, step => step.items, 0, problem.items + 1)
}

pub fn solve(problem: Problem) -> Solution {
  claim result.problem == problem

  // The working doesn't grow with the number of boxes.
  claim if is_seating(problem) { result.counts.size <= problem.items + 1 }

  solve_up_to(problem, none) else panic("there is no ceiling to pass")
}

// Works out the step for one of the problems in `counts` again. Keeping every step's branches would
// take far more memory than the counts do.
pub fn Solution.step(self, problem: Problem) -> Step {
  claim result.problem == problem

  // The main step gives the solution's count, and each step uses the counts that others gave.
  claim if problem == @problem { result.count.value() == @count.value() }
  claim if @counts.get(problem) is some(count) { result.count.value() == count.value() }
  claim every each in result.branches { @counts.get(each.branch.rest) == each.rest_count }

  work_step(problem, recurrence.branches(problem), @counts)
}
