// Why following a rule to its end gives the textbook's closed form.
part of recurrence

pub proof fn product_closed_form(problem: Problem) {
  require rule_for(problem) == :product
  claim number_of_ways(problem) == ways.power(problem.boxes, problem.items)
  decreases problem.items

  rest = without(problem, items: 1)
  product_rule(problem, rest)
  if rest.items == 0 { base_case(rest) } else { product_closed_form(rest) }
}

pub proof fn pascal_closed_form(problem: Problem) {
  require rule_for(problem) == :pascal
  claim number_of_ways(problem) == ways.choose(problem.items + problem.boxes - 1, problem.boxes - 1)
  decreases problem.items + problem.boxes

  if_empty = without(problem, boxes: 1)
  if_used = without(problem, items: 1)
  pascal_rule(problem, if_empty, if_used)
  if if_empty.boxes == 1 { base_case(if_empty) } else { pascal_closed_form(if_empty) }
  if if_used.items == 0 { base_case(if_used) } else { pascal_closed_form(if_used) }
}

pub proof fn falling_factorial_closed_form(problem: Problem) {
  require rule_for(problem) == :falling_factorial
  claim ways.factorial(problem.boxes)
    == number_of_ways(problem) * ways.factorial(problem.boxes - problem.items)
  decreases problem.items

  rest = without(problem, items: 1, boxes: 1)
  falling_factorial_rule(problem, rest)
  if rest.items == 0 or rest.boxes == 1 {
    base_case(rest)
  } else {
    falling_factorial_closed_form(rest)
  }
}
