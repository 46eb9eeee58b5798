// Explains a solution in order: the answer, then the method, then the working.
import big { Nat }
import ./closed_form { ClosedForm, closed_form_for }
import ./method
import ./problem { Limit, Problem }
import ./recurrence { Event, Rule }
import ./solver { Solution, Step, WorkedBranch }
import ./speech { choose, label, number, ways }

pub type Detail = main_step | every_step

// The main step reads out this many possibilities. If several more follow, it gives their total.
const spoken_possibilities = 5

pub fn explain(solution: Solution, detail: Detail, say: fn([Text])) {
  say(speech.answer(solution.count))
  say(method_lines(solution))
  match detail {
    :main_step => say(main_step_lines(solution))
    :every_step => {
      say(["The working has {speech.counted(solution.counts.size, "step", "steps")}."])
      for index, problem in solution.counts.keys() {
        say(["Step {label(index)}."])
        say(step_lines(solution.step(problem), detail))
      }
    }
  }

  say(["So the answer is {ways(solution.count)}."])
}

fn method_lines(solution: Solution) -> List<Text> {
  var used = Set<Rule>(), may_skip = false
  for problem, _ in solution.counts {
    rule = recurrence.rule_for(problem)
    used.add(rule)
    if has_possibilities(rule) and problem.has_limits() { may_skip = true }
  }

  var lines: List<Text> = ["Here is the method."]
  for rule in Rule.all {
    if used.has(rule) { lines.append(method.describe(rule, solution.problem)) }
  }

  if may_skip { lines.push("Skip any possibility that would break a limit.") }
  lines
}

fn has_possibilities(rule: Rule) -> Bool {
  rule is not :impossible | :no_items | :one_box | :product | :falling_factorial | :set_aside
    | :spare_boxes
}

fn main_step_lines(solution: Solution) -> List<Text> {
  var step = solution.step(solution.problem)
  var lines: List<Text> = ["Here is the main step."]
  lines.append(step_lines(step, :main_step))

  // These rules only restate the problem, so the recurrence itself is still to come.
  while step.rule is :set_aside | :spare_boxes {
    step = solution.step(step.branches[0].branch.rest)
    lines.push("Here is where that number comes from.")
    lines.append(step_lines(step, :main_step))
  }

  lines
}

fn step_lines(step: Step, detail: Detail) -> List<Text> {
  problem = step.problem
  var lines: List<Text> = ["Consider {in_brief(problem)}."]
  if not problem.special.is_empty() { lines.append(speech.limits(problem)) }

  lines.append(match step.rule {
    :impossible => [why_impossible(problem)]
    :no_items => ["There is nothing to place."]
    :one_box => ["Everything goes in that box."]
    :product | :falling_factorial | :set_aside | :spare_boxes =>
      branch_lines(problem, step.branches[0])
    else => possibility_lines(step, detail)
  })

  lines.push("This step gives {ways(step.count)}.")
  if detail == :main_step and closed_form_for(problem) is some(form) {
    lines.push(closed_form_sentence(form))
  }

  lines
}

fn in_brief(problem: Problem) -> Text {
  limits: Text = if not problem.special.is_empty() {
    "with limits that differ"
  } else if problem.usual == Limit {} {
    "with no limits"
  } else {
    "with {speech.allowance(problem.usual)} per box"
  }

  "{speech.items(problem.items)} in {speech.boxes(problem.boxes)}, {limits}"
}

fn why_impossible(problem: Problem) -> Text {
  if problem.needed() > problem.items {
    needed = "{problem.needed()}".with_commas()
    "There are too few items, because the minimums add up to {needed}."
  } else {
    "There are too many items, because there is room for only {Int(problem.room()).with_commas()}."
  }
}

fn possibility_lines(step: Step, detail: Detail) -> List<Text> {
  all = step.branches.size
  is_shortened = detail == :main_step and all > spoken_possibilities + 1
  spoken = if is_shortened { spoken_possibilities } else { all }
  opening: Text = if all == 1 {
    "There is only one possibility."
  } else {
    "There are {all.with_commas()} possibilities."
  }

  var lines: List<Text> = [opening], total = Nat.zero()
  for index, worked in step.branches[..spoken] {
    if all > 1 { lines.push("Possibility {label(index)}.") }
    lines.append(branch_lines(step.problem, worked))
    if index > 0 { lines.push(running_total(total, worked.ways)) }
    total = total.add(worked.ways)
  }

  if is_shortened {
    others = step.count.checked_sub(total) else panic("a step's count is the sum of its branches")
    lines.push("The other {(all - spoken).with_commas()} possibilities follow the same pattern.")
    lines.push("Together they have {ways(others)}.")
    lines.push(running_total(total, others))
  }

  lines
}

// A running total spares the listener from holding a list of numbers in mind.
fn running_total(before: Nat, added: Nat) -> Text {
  "Add to the total so far. {number(before)} plus {number(added)} is {number(before.add(added))}."
}

fn branch_lines(problem: Problem, worked: WorkedBranch) -> List<Text> {
  branch = worked.branch
  has_choice = branch.choices.to_u64() != 1
  var lines: List<Text> = [event_sentence(branch.event)]
  if has_choice {
    lines.push(choice_sentence(problem, branch.event, branch.choices))
  }

  lines.push("That leaves {in_brief(branch.rest)}.")
  lines.push("That simpler problem has {ways(worked.rest_count)}.")
  if has_choice {
    lines.push(
      "{number(branch.choices)} times {number(worked.rest_count)} is {number(worked.ways)}."
    )
  }

  lines
}

fn event_sentence(event: Event) -> Text {
  match event {
    :last_item_placed => "Place the last item."
    :last_item_alone | :last_item_with(0) => "The last item is alone in its box."
    :last_item_shares => "The last item shares its box."
    :last_item_with(others) =>
      "The last item has {speech.counted(others, "companion", "companions")}."
    :last_box_empty | :last_box_holds(0) => "The last box is empty."
    :last_box_used => "The last box is not empty, so remove one item from it."
    :last_box_holds(size) => "The last box gets {speech.items(size)}."
    :box_holds(box, size) => "Box {label(box)} gets {speech.items(size)}."
    :boxes_in_use(boxes) => "The items use exactly {speech.boxes(boxes)}."
    :some_box_empty => "Some box is empty, so remove it."
    :no_box_empty => "No box is empty, so remove one item from each."
    :minimums_given => "Give each box its minimum."
    :spares_removed => "Remove the spare boxes."
  }
}

fn choice_sentence(problem: Problem, event: Event, choices: Nat) -> Text {
  match event {
    :last_item_placed | :last_item_alone | :last_item_shares =>
      "There are {number(choices)} choices for its box."
    :last_item_with(others) =>
      "The number of choices is {choose(problem.items - 1, others)}, which is {number(choices)}."
    :last_box_holds(size) | :box_holds(_, size) =>
      "The number of choices is {choose(problem.items, size)}, which is {number(choices)}."
    else => panic("every other event happens in just one way")
  }
}

fn closed_form_sentence(form: ClosedForm) -> Text {
  match form {
    :power(base, exponent) => "As a formula, that is {speech.power(base, exponent)}."
    :stars_and_bars(places, bars) =>
      "By the stars and bars formula, that is {choose(places, bars)}."
    :factorial_of(n) => "As a formula, that is {speech.factorial(n)}."
    :factorial_over_factorial(above, below) =>
      "As a formula, that is {speech.factorial(above)} divided by {speech.factorial(below)}."
  }
}
