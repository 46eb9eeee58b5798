// The classic ways to miscount a problem that was read rightly.
import big { Nat }
import ./arithmetic { Calculation, factorial_up_to }
import ./cost { Allowance, Budget }
import ./closed_form { count_by_closed_form }
import ./problem { Count, Limit, Problem, SpecialBox }
import ./solver { Solution }
import ./ways { box_limit, number_of_ways, span_of, unlimited, ways_that_break, ways_that_keep }

// Methods are said in this order.
pub type WrongMethod =
  | minimums_first
  | nothing_added_back
  | breaking_ways
  | bar_for_each_box
  | order_inside_boxes
  | times_box_orders
  | over_box_orders

// A wrong method, as it works out on one problem.
pub type Miscount {
  pub readonly method: WrongMethod,
  pub readonly problem: Problem,
  pub readonly calculation: Calculation,
  pub readonly outcome: Nat,
}
  claim is_meant_for(@method, @problem)
  claim is_working(@method, @problem, @calculation)
  claim @calculation.works_out_to(@outcome.value())

spec fn is_meant_for(method: WrongMethod, stated: Problem) -> Bool {
  items_differ = stated.item_kind == :distinct
  boxes_differ = stated.box_kind == :distinct
  has_no_maximum = every box in 0..stated.boxes { box_limit(stated, box).most is none }
  are_alike = every box in 0..stated.boxes { box_limit(stated, box) == box_limit(stated, 0) }
  stated.items >= 2 and stated.boxes >= 2 and match method {
    :minimums_first => items_differ and boxes_differ and has_no_maximum
    :nothing_added_back => boxes_differ
    :breaking_ways => true
    :bar_for_each_box => not items_differ and boxes_differ and has_no_maximum
    :order_inside_boxes => items_differ and boxes_differ
    :times_box_orders => boxes_differ and are_alike
    :over_box_orders => not boxes_differ
  }
}

// What a student who follows the method writes down, in terms of true numbers of ways.
spec fn is_working(method: WrongMethod, stated: Problem, calculation: Calculation) -> Bool {
  Problem { items, boxes, .. } = stated
  needed = ways.total_minimum(stated)
  if not (0 <= needed <= items) { return false }

  total = number_of_ways(unlimited(stated))
  match (method, calculation) {
    (:minimums_first, :times(fillings, rest)) => fillings.value()
        == ways.choose(items, needed) * number_of_ways(Problem { ..stated, items: needed })
      and rest.value() == number_of_ways(Problem { ..unlimited(stated), items: items - needed })
    (:nothing_added_back, :minus(all, breaks)) => all.value() == total
      and breaks.value() == range_list(0, boxes).sum(box => ways_that_break(stated, box))
    (:breaking_ways, :minus(all, right)) =>
      all.value() == total and right.value() == number_of_ways(stated)
    (:bar_for_each_box, :choose(places, bars)) => places == items - needed + boxes and bars == boxes
    (:order_inside_boxes, :times(orders, count)) => orders.value() == ways.factorial(items)
      and count.value() == number_of_ways(Problem { ..stated, item_kind: :identical })
    (:times_box_orders, :times(count, orders)) => orders.value() == ways.factorial(boxes)
      and count.value() == number_of_ways(Problem {
        ..stated,
        box_kind: :identical,
        usual: box_limit(stated, 0),
        special: [],
      })
    (:over_box_orders, :divided_by(count, orders)) => orders.value() == ways.factorial(boxes)
      and count.value() == number_of_ways(Problem { ..stated, box_kind: :distinct })
    else => false
  }
}

pub fn methods_for(stated: Problem) -> List<WrongMethod> {
  WrongMethod.all.filter(method => method.applies_to(stated))
}

pub fn WrongMethod.applies_to(self, stated: Problem) -> Bool {
  claim if result { is_meant_for(self, stated) } by {
    ways.special_boxes_have_their_limits(stated.usual, stated.special, stated.boxes)
  }

  if stated.items < 2 or stated.boxes < 2 or not stated.is_possible() { return false }

  kinds = (stated.item_kind, stated.box_kind)
  match self {
    :minimums_first => kinds == (:distinct, :distinct) and not stated.has_maximum()
    :nothing_added_back => stated.box_kind == :distinct
    :breaking_ways => stated.has_limits()  // Without any it gives 0, which is never tried.
    :bar_for_each_box => kinds == (:identical, :distinct) and not stated.has_maximum()
    :order_inside_boxes => kinds == (:distinct, :distinct)
    :times_box_orders => stated.box_kind == :distinct and stated.special.is_empty()
    :over_box_orders => stated.box_kind == :identical
  }
}

// The largest other problem that the method counts step by step, if there is one. The search goes
// by this to decide what the method may spend.
pub fn WrongMethod.side_problem(self, stated: Problem) -> Problem? {
  match self {
    :minimums_first => Problem { ..stated, items: Int(stated.needed()) }
    :breaking_ways if stated.box_kind == :identical => stated.without_limits()
    :order_inside_boxes => Problem { ..stated, item_kind: :identical }
    :times_box_orders => Problem { ..stated, box_kind: :identical, special: [] }
    :over_box_orders => Problem { ..stated, box_kind: :distinct }
    :nothing_added_back | :breaking_ways | :bar_for_each_box => none
  }
}

// Returns none unless the method gives exactly this answer, and its counts cost no more than is
// allowed.
pub fn WrongMethod.reproduce(
  self,
  solution: Solution,
  answer: Nat,
  allowance: Allowance,
) -> Miscount? {
  proved require @applies_to(solution.problem)
  claim if result is some(miscount) {
    miscount.problem == solution.problem and miscount.outcome == answer
  }

  calculation = try @work_toward(solution, answer, allowance)
  if not calculation.gives(answer) { return none }
  Miscount { method: self, problem: solution.problem, calculation, outcome: answer }
}

// Gives up as soon as one of the method's numbers is too large to lead to the answer.
fn WrongMethod.work_toward(
  self,
  solution: Solution,
  answer: Nat,
  allowance: Allowance,
) -> Calculation? {
  proved require @applies_to(solution.problem)
  claim if result is some(calculation) { is_working(self, solution.problem, calculation) }

  stated = solution.problem
  match self {
    :minimums_first => fill_minimums_first(stated, answer, allowance)
    :nothing_added_back => add_nothing_back(stated, allowance)
    :breaking_ways => count_breaking_ways(solution, answer, allowance)
    :bar_for_each_box => :choose(spare_items(stated) + stated.boxes, stated.boxes)
    :order_inside_boxes => count_order_inside_boxes(stated, answer, allowance)
    :times_box_orders => multiply_by_box_orders(stated, answer, allowance)
    :over_box_orders => divide_by_box_orders(stated, answer, allowance)
  }
}

fn fill_minimums_first(stated: Problem, answer: Nat, allowance: Allowance) -> Calculation? {
  proved require WrongMethod.minimums_first.applies_to(stated)
  claim if result is some(calculation) { is_working(:minimums_first, stated, calculation) }

  // Choose the items for all the minimums together, and then share those out.
  spare = spare_items(stated)
  sharings = try side_count(:minimums_first, stated, answer, allowance)
  fillings = arithmetic.choose(stated.items, stated.items - spare).mul(sharings)
  :times(fillings, try count_without_limits(Problem { ..stated, items: spare }, allowance))
}

fn add_nothing_back(stated: Problem, allowance: Allowance) -> Calculation? {
  proved require WrongMethod.nothing_added_back.applies_to(stated)
  claim if result is some(calculation) { is_working(:nothing_added_back, stated, calculation) }

  // There is a count for each special box, so these share one budget.
  var budget = Budget(allowance)
  total = try count_by_closed_form(stated.without_limits(), edit budget)
  :minus(total, try count_breaks_box_by_box(stated, total, edit budget))
}

fn count_breaking_ways(solution: Solution, answer: Nat, allowance: Allowance) -> Calculation? {
  proved require WrongMethod.breaking_ways.applies_to(solution.problem)
  claim if result is some(calculation) { is_working(:breaking_ways, solution.problem, calculation) }

  total = try match solution.problem.box_kind {
    :distinct => count_without_limits(solution.problem, allowance)
    :identical => total_for_identical_boxes(solution, answer, allowance)
  }

  :minus(total, solution.count)
}

// This has no closed form, and can need far more memory than the stated problem. So first count
// just the ways in which one box has the smallest size that breaks the limit. That is the side
// problem with one box fewer, and if it alone has more ways than the answer, the method can't fit.
fn total_for_identical_boxes(solution: Solution, answer: Nat, allowance: Allowance) -> Nat? {
  proved require solution.problem.box_kind == :identical, solution.problem.boxes > 0
  claim if result is some(total) { total.value() == number_of_ways(unlimited(solution.problem)) }

  stated = solution.problem
  size = if stated.usual.least > 0 { 0 } else { stated.usual.most_of(stated.items) + 1 }
  items = try Count.of(stated.items - size)
  others = Problem { ..stated.without_limits(), items, boxes: stated.boxes - 1 }
  if solver.solve_up_to(others, answer, allowance) is none { return none }

  side_count(:breaking_ways, stated, answer.add(solution.count), allowance)
}

fn count_order_inside_boxes(stated: Problem, answer: Nat, allowance: Allowance) -> Calculation? {
  proved require WrongMethod.order_inside_boxes.applies_to(stated)
  claim if result is some(calculation) { is_working(:order_inside_boxes, stated, calculation) }

  orders = try factorial_up_to(stated.items, answer)
  :times(orders, try side_count(:order_inside_boxes, stated, answer, allowance))
}

fn multiply_by_box_orders(stated: Problem, answer: Nat, allowance: Allowance) -> Calculation? {
  proved require WrongMethod.times_box_orders.applies_to(stated)
  claim if result is some(calculation) { is_working(:times_box_orders, stated, calculation) }

  orders = try factorial_up_to(stated.boxes, answer)
  :times(try side_count(:times_box_orders, stated, answer, allowance), orders)
}

fn divide_by_box_orders(stated: Problem, answer: Nat, allowance: Allowance) -> Calculation? {
  proved require WrongMethod.over_box_orders.applies_to(stated)
  claim if result is some(calculation) { is_working(:over_box_orders, stated, calculation) }

  // The count that is divided can't be above this one, which is quick.
  most = try count_without_limits(Problem { ..stated, box_kind: :distinct }, allowance)
  orders = try factorial_up_to(stated.boxes, most)
  :divided_by(try side_count(:over_box_orders, stated, answer.mul(orders), allowance), orders)
}

// The items that are left once every box has its minimum.
fn spare_items(stated: Problem) -> Int { stated.items - Int(stated.needed()) }

fn side_count(method: WrongMethod, stated: Problem, ceiling: Nat, allowance: Allowance) -> Nat? {
  side = method.side_problem(stated) else panic("the method has a side problem")
  solver.solve_up_to(side, ceiling, allowance)?.count
}

// It's only quick for distinct boxes.
fn count_without_limits(problem: Problem, allowance: Allowance) -> Nat? {
  claim if result is some(count) { count.value() == number_of_ways(unlimited(problem)) }

  var budget = Budget(allowance)
  count_by_closed_form(problem.without_limits(), edit budget)
}

// There may be billions of usual boxes, so one of them stands for all.
fn count_breaks_box_by_box(stated: Problem, total: Nat, edit budget: Budget) -> Nat? {
  proved require stated.box_kind == :distinct, stated.boxes > 0
  proved require total.value() == number_of_ways(unlimited(stated))
  claim if result is some(breaks) {
    breaks.value() == range_list(0, stated.boxes).sum(box => ways_that_break(stated, box))
  } by {
    ways.breaks_by_limit(stated)
  }

  var sum = Nat.zero()
  for done, entry in stated.special {
    invariant sum.value() == stated.special[..done].sum(
      each => total.value() - ways_that_keep(stated, span_of(each.limit))
    )

    sum = sum.add(try count_breaks(stated, entry.limit, total, edit budget))
  }

  usual_breaks = try count_breaks(stated, stated.usual, total, edit budget)
  sum.add(usual_breaks.mul(Nat.from_u64(u64(stated.usual_boxes()))))
}

// The ways in which one box breaks this limit. It makes no difference which box that is.
fn count_breaks(stated: Problem, limit: Limit, total: Nat, edit budget: Budget) -> Nat? {
  proved require stated.box_kind == :distinct, stated.boxes > 0
  claim if result is some(breaks) {
    breaks.value() == total.value() - ways_that_keep(stated, span_of(limit))
  }

  keeping = stated.with_limits(Limit {}, [SpecialBox { box: 0, limit }])
  proof ways.any_box_can_keep_it(keeping, stated, 0, limit)
  kept = try count_by_closed_form(keeping, edit budget)
  total.checked_sub(kept) else panic("a limit adds no ways")
}
