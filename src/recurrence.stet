// Chooses the recurrence for a problem, and splits the problem into smaller ones by it. The count
// and the explanation both come from this one split, so they can't drift apart.
import big { Nat }
import ./arithmetic { next_binomial }
import ./problem { Count, Limit, Problem, SpecialBox }
import ./ways { Span, boxes_of, number_of_ways, span_of, spans }

part lemmas/rules, lemmas/closed_forms

// An explanation describes its rules in this order, so each comes before those that finish its
// work.
pub type Rule =
  | impossible
  | set_aside
  | choose_size
  | choose_contents
  | boxes_used
  | product
  | falling_factorial
  | onto
  | pascal
  | stirling
  | companions
  | partition
  | spare_boxes
  | one_box
  | no_items

// What the ways in one branch have in common.
pub type Event =
  | last_item_placed
  | last_item_alone
  | last_item_shares
  | last_item_with(others: Count)
  | last_box_empty
  | last_box_used
  | last_box_holds(size: Count)
  | box_holds(box: Count, size: Count)
  | boxes_in_use(boxes: Count)
  | some_box_empty
  | no_box_empty
  | minimums_given
  | spares_removed

// The event can happen in `choices` ways, and each of them leaves the problem `rest`.
pub data Branch { event: Event, choices: Nat, rest: Problem }

pub fn rule_for(problem: Problem) -> Rule {
  if not problem.is_possible() { return :impossible }
  if problem.items == 0 { return :no_items }
  if problem.boxes == 1 { return :one_box }

  is_free = not problem.has_limits()
  is_onto = problem.special.is_empty() and problem.usual == Limit { least: 1 }
  is_one_per_box = problem.special.is_empty() and problem.usual == Limit { most: 1 }
  match (problem.item_kind, problem.box_kind) {
    (:distinct, :distinct) if is_free => :product
    (:distinct, :distinct) if is_one_per_box => :falling_factorial
    (:distinct, :distinct) if is_onto => :onto
    (:distinct, :distinct) => :choose_contents
    (:distinct, :identical) if is_free => :boxes_used
    (:distinct, :identical) if is_onto => :stirling
    (:distinct, :identical) => :companions
    (:identical, _) if problem.needed() > 0 => :set_aside
    (:identical, :distinct) if is_free => :pascal
    (:identical, :distinct) => :choose_size
    (:identical, :identical) if problem.boxes > problem.items => :spare_boxes
    (:identical, :identical) => :partition
  }
}

// The count that a recurrence starts from. A rule with branches adds theirs to this.
pub table starting_count(rule: Rule) -> u64 {
  :no_items or :one_box => 1
  _                     => 0
}

pub spec fn total_ways(found: [Branch]) -> Int {
  found.sum(each => each.choices.value() * number_of_ways(each.rest))
}

pub spec fn add_up(problem: Problem, found: [Branch]) -> Bool {
  starting_count(rule_for(problem)) + total_ways(found) == number_of_ways(problem)
}

// Like seating people in chairs.
pub spec fn is_seating(problem: Problem) -> Bool {
  problem.item_kind == :distinct
    and problem.box_kind == :distinct
    and problem.special.is_empty()
    and problem.usual == Limit { most: 1 }
}

// What is left of a seating once some people, or none, have taken their chairs.
pub spec fn is_later_seating(later: Problem, first: Problem) -> Bool {
  is_seating(later) and first.boxes - later.boxes == first.items - later.items >= 0
}

// Every way of solving the problem is in exactly one branch, and every branch has a way.
pub fn branches(problem: Problem) -> List<Branch> {
  claim add_up(problem, result)
  claim if is_seating(problem) {
    every each in result { is_later_seating(each.rest, problem) }
  }

  var found = split(problem)
  found.retain(each => each.rest.is_possible())
  found
}

fn split(problem: Problem) -> List<Branch> {
  claim add_up(problem, result) by {
    match rule_for(problem) {
      :no_items | :one_box => base_case(problem)
      :product => product_rule(problem, result[0].rest)
      :falling_factorial => falling_factorial_rule(problem, result[0].rest)
      :pascal => pascal_rule(problem, result[0].rest, result[1].rest)
      :spare_boxes => spare_boxes_rule(problem, result[0].rest)
      :onto | :stirling => alone_or_sharing_rule(problem, result[0].rest, result[1].rest)
      :partition => partition_rule(problem, result[0].rest, result[1].rest)
      else => {}
    }
  }

  match rule_for(problem) {
    :impossible | :no_items | :one_box => []
    :product => [branch(:last_item_placed, without(problem, items: 1), problem.boxes)]
    :falling_factorial => [
      branch(:last_item_placed, without(problem, items: 1, boxes: 1), problem.boxes),
    ]
    :onto => alone_or_sharing(problem, lone_choices: problem.boxes)
    :stirling => alone_or_sharing(problem, lone_choices: 1)
    :choose_contents | :choose_size => fill_one_box(problem)
    :set_aside => [branch(:minimums_given, after_minimums(problem))]
    :pascal => [
      branch(:last_box_empty, without(problem, boxes: 1)),
      branch(:last_box_used, without(problem, items: 1)),
    ]
    :boxes_used => by_boxes_used(problem)
    :companions => by_companions(problem)
    :spare_boxes => [branch(:spares_removed, Problem { ..problem, boxes: problem.items })]
    :partition => empty_box_or_none(problem)
  }
}

fn branch(event: Event, take rest: Problem, choices: Count = 1) -> Branch {
  Branch { event, choices: Nat.from_u64(u64(choices)), rest }
}

fn without(problem: Problem, items: Count = 0, boxes: Count = 0) -> Problem {
  Problem { ..problem, items: problem.items - items, boxes: problem.boxes - boxes }
}

fn alone_or_sharing(problem: Problem, lone_choices: Count) -> List<Branch> {
  [
    branch(:last_item_alone, without(problem, items: 1, boxes: 1), lone_choices),
    branch(:last_item_shares, without(problem, items: 1), problem.boxes),
  ]
}

// Special boxes are filled first, so that what remains is a problem from the textbook.
fn fill_one_box(problem: Problem) -> List<Branch> {
  spec box = box_to_fill(problem)
  proved require problem.box_kind == :distinct, problem.boxes > 0
  claim total_ways(result) == number_of_ways(problem) by { one_box_rule(problem, box) }

  var special = copy problem.special
  chosen = special.pop()
  limit = chosen?.limit else problem.usual
  others =
    Problem { ..problem, boxes: problem.boxes - 1, special: [] }.with_limits(problem.usual, special)

  proof ways.special_boxes_have_their_limits(problem.usual, problem.special, problem.boxes)
  prove ways.are_in_order(special, others.boxes) and limit == ways.box_limit(problem, box)
  proof other_boxes_keep_their_limits(problem, others)

  var found = List<Branch>(), choices = Nat.from_u64(1)
  for size in 0..limit.most_of(problem.items) + 1 {
    invariant choices.value() == contents_choices(problem, size)
    invariant total_ways(found)
      == range_list(0, size).sum(each => ways_with_size(problem, box, each))

    if size >= limit.least {
      event: Event = if chosen is some(entry) {
        :box_holds(entry.box, size)
      } else {
        :last_box_holds(size)
      }

      rest = without(others, items: size)
      prove spans(rest) == spans(others)
      proof one_box_branch(problem, box, size, rest)
      found.push(Branch { event, choices, rest })
    }

    if problem.item_kind == :distinct { choices = next_binomial(choices, problem.items, size) }
  }

  found
}

fn by_companions(problem: Problem) -> List<Branch> {
  proved require rule_for(problem) == :companions
  claim total_ways(result) == number_of_ways(problem) by { companions_rule(problem) }

  var found = List<Branch>(), choices = Nat.from_u64(1)
  for others in 0..problem.usual.most_of(problem.items) {
    invariant choices.value() == ways.choose(problem.items - 1, others)
    invariant total_ways(found)
      == range_list(0, others).sum(each => ways_with_companions(problem, each))

    if others + 1 >= problem.usual.least {
      rest = without(problem, items: others + 1, boxes: 1)
      proof companions_branch(problem, others, rest)
      found.push(Branch { event: :last_item_with(others), choices, rest })
    }

    choices = next_binomial(choices, problem.items - 1, others)
  }

  found
}

fn by_boxes_used(problem: Problem) -> List<Branch> {
  proved require rule_for(problem) == :boxes_used
  claim total_ways(result) == number_of_ways(problem)

  proof boxes_used_rule(problem)
  var found = List<Branch>()
  for boxes in 1..=min(problem.boxes, problem.items) {
    invariant total_ways(found) == ways.groupings_up_to(0, boxes - 1, problem.items)

    rest = Problem { ..problem, boxes, usual: Limit { least: 1 } }
    proof with_no_box_empty(rest)
    found.push(branch(:boxes_in_use(boxes), rest))
  }

  found
}

// The limit on what a box can still take, once it has been given its minimum or more.
fn topping_up(limit: Limit, given: Count) -> Limit {
  if limit.most is some(most) { Limit { most: most - given } } else { Limit {} }
}

fn after_minimums(problem: Problem) -> Problem {
  proved require rule_for(problem) == :set_aside
  claim number_of_ways(result) == number_of_ways(problem)

  usual = topping_up(problem.usual, problem.usual.least)
  special = problem.special.map(entry => {
    SpecialBox { box: entry.box, limit: topping_up(entry.limit, entry.limit.least) }
  })

  rest = without(problem, items: Int(problem.needed())).with_limits(usual, special)
  proof set_aside_rule(problem, usual, special, rest)
  rest
}

fn empty_box_or_none(problem: Problem) -> List<Branch> {
  lowered = Problem {
    ..without(problem, items: problem.boxes),
    usual: topping_up(problem.usual, 1),
  }

  [branch(:some_box_empty, without(problem, boxes: 1)), branch(:no_box_empty, lowered)]
}
