// The textbook's closed form for a problem, where there is a short one. The formula that a student
// types is in answer.stet.
import big { Nat }
import ./arithmetic
import ./cost { Budget }
import ./problem { Problem }
import ./recurrence
import ./ways { factorial, number_of_ways }

pub type ClosedForm =
  | power(base: Int, exponent: Int)
  | stars_and_bars(places: Int, bars: Int)
  | factorial_of(Int)
  | factorial_over_factorial(above: Int, below: Int)

spec fn works_out_to(form: ClosedForm, count: Int) -> Bool {
  match form {
    :power(base, exponent) => ways.power(base, exponent) == count
    :stars_and_bars(places, bars) => ways.choose(places, bars) == count
    :factorial_of(n) => factorial(n) == count
    :factorial_over_factorial(above, below) => factorial(above) == count * factorial(below)
  }
}

pub fn closed_form_for(problem: Problem) -> ClosedForm? {
  claim if result is some(form) { works_out_to(form, number_of_ways(problem)) } by {
    match recurrence.rule_for(problem) {
      :product => recurrence.product_closed_form(problem)
      :pascal => recurrence.pascal_closed_form(problem)
      :falling_factorial => recurrence.falling_factorial_closed_form(problem)
      else => {}
    }
  }

  Problem { items, boxes, .. } = problem
  match recurrence.rule_for(problem) {
    :product => :power(boxes, items)
    :pascal => :stars_and_bars(items + boxes - 1, boxes - 1)
    :falling_factorial if items == boxes => :factorial_of(boxes)
    :falling_factorial => :factorial_over_factorial(boxes, boxes - items)
    else => none
  }
}

// Follows the recurrence only as far as a power, or stars and bars, so it needs little memory. It
// remembers no steps, and is only quick for distinct boxes of which at most one has a limit.
// Returns none if the budget runs out.
pub fn count_by_closed_form(problem: Problem, edit budget: Budget) -> Nat? {
  claim if result is some(count) { count.value() == number_of_ways(problem) }

  match closed_form_for(problem) {
    some(:power(base, exponent)) => {
      if not budget.spend(cost.work_for_power(base, exponent)) { return none }
      arithmetic.power(base, exponent)
    }
    some(:stars_and_bars(places, bars)) => {
      if not budget.spend(cost.work_to_choose(places, bars)) { return none }
      arithmetic.choose(places, bars)
    }
    else => {
      if not budget.spend(cost.work_to_split(problem)) { return none }

      start = recurrence.starting_count(recurrence.rule_for(problem))
      branches = recurrence.branches(problem)
      var count = Nat.from_u64(start)
      for done, branch in branches {
        invariant count.value() == start + recurrence.total_ways(branches[..done])

        count = count.add(branch.choices.mul(try count_by_closed_form(branch.rest, edit budget)))
      }

      count
    }
  }
}
