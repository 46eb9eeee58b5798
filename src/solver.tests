import ./model { plain, special_box }

fn solved(problem: Problem) -> Text { solve(problem).count.decimal() }

test "every small count matches trying every item in every box" {
  for small in model.small_problems(6, 4) {
    expect (small, solved(small)) == (small, "{model.all_ways(small).size}")
  }
}

test "larger counts match published values" {
  expect solved(plain(100, :distinct, 2, :distinct)) == "1267650600228229401496703205376"
  expect solved(plain(10, :distinct, 5, :distinct, least: 1)) == "5103000"
  expect solved(plain(10, :distinct, 5, :identical, least: 1)) == "42525"

  // Bridge deals, 100 choose 50, and three dice that total 10.
  expect solved(plain(52, :distinct, 4, :distinct, 13, 13)) == "53644737765488792839237440000"
  expect solved(plain(50, :identical, 51, :distinct)) == "100891344545564193334812497256"
  expect solved(plain(10, :identical, 3, :distinct, 1, 6)) == "27"

  // A Bell number, pairings of 20 people, and partitions of 200.
  expect solved(plain(25, :distinct, 25, :identical)) == "4638590332229999353"
  expect solved(plain(20, :distinct, 10, :identical, 2, 2)) == "654729075"
  expect solved(plain(200, :identical, 200, :identical)) == "3972999029388"
}

test "each kind of problem gets its textbook recurrence" {
  expect recurrence.rule_for(plain(5, :distinct, 3, :distinct)) == :product
  expect recurrence.rule_for(plain(3, :distinct, 5, :distinct, most: 1)) == :falling_factorial
  expect recurrence.rule_for(plain(5, :distinct, 3, :distinct, least: 1)) == :onto
  expect recurrence.rule_for(plain(5, :distinct, 3, :identical, least: 1)) == :stirling
  expect recurrence.rule_for(plain(5, :identical, 3, :distinct)) == :pascal
  expect recurrence.rule_for(plain(5, :identical, 3, :identical)) == :partition

  uneven =
    plain(5, :identical, 3, :distinct).with_limits(problem.Limit {}, [special_box(0, least: 2)])
  expect recurrence.branches(uneven).map(branch => branch.rest)
    == [plain(3, :identical, 3, :distinct)]
}

test "a long chain of smaller problems doesn't overflow the stack" {
  expect solved(plain(100_000, :identical, 2, :distinct)) == "100001"
}

test "identical boxes that must stay empty cost nothing" {
  expect solved(plain(5, :identical, 1 << 48, :identical)) == "7"
  expect solved(plain(5, :distinct, 1 << 48, :identical)) == "52"
}

test "a ceiling stops the work exactly when the count is above it" {
  for small in model.small_problems(5, 3) {
    count = solve(small).count
    expect solve_up_to(small, count)?.count == count
    if count.checked_sub(Nat.from_u64(1)) is some(lower) {
      expect solve_up_to(small, lower) is none
    }
  }
}

test "a budget stops the work exactly when the count takes more" {
  for small in model.small_problems(4, 3) {
    solution = solve(small)
    spent = solution.cost
    expect solve_up_to(small, none, :up_to(spent))?.count == solution.count
    expect solve_up_to(small, none, :up_to(Cost { ..spent, work: spent.work - 1 })) is none
    expect solve_up_to(small, none, :up_to(Cost { ..spent, memory: spent.memory - 1 })) is none
  }
}

test "a step that would overrun the budget is never begun" {
  halves = plain(1_000_000, :distinct, 2, each(problem.Kind.all), 500_000, 500_000)
  expect solve_up_to(halves, none, :up_to(Cost { work: 1 << 30, memory: 1 << 30 })) is none
}
