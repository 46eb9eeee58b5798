// The assumptions that a student may have got wrong, and the problem that each one leads to.
import ./problem { Count, Kind, Limit, Problem, SpecialBox }

pub type Topic = numbers | items | boxes | minimum | maximum | direction | scope

// Single slips are named in this order, and most pairs are applied in it. The slip about boxes is
// late, since boxes can become identical only once their limits are alike.
pub table Slip       | topic: Topic {
  item_kind          | :items
  no_minimum         | :minimum
  no_maximum         | :maximum
  lower_minimum      | :minimum
  higher_maximum     | :maximum
  higher_minimum     | :minimum
  lower_maximum      | :maximum
  none_empty         | :minimum
  one_per_box        | :maximum
  reversed_limits    | :direction
  limit_on_every_box | :scope
  swapped_numbers    | :numbers
  limit_on_one_box   | :scope
  equal_shares       | :scope
  box_kind           | :boxes
}

pub const singles: List<List<Slip>> = Slip.all.map(only => List.filled(1, only))

// Every pair that can be a cause, in the order that they're named.
pub const pairs: List<List<Slip>> = pairs_in_order() + backward_pairs

fn pairs_in_order() -> List<List<Slip>> {
  var found = List<List<Slip>>()
  for index, first in Slip.all {
    for second in Slip.all[index + 1..] {
      if not contradict(first, second) { found.push([first, second]) }
    }
  }

  found
}

// These pairs go against the table's order, since the first slip may be what makes the second
// possible. Where the general limit can't be made any tighter, one box's own limit may still be.
const backward_pairs: List<List<Slip>> = [
  [:limit_on_every_box, :higher_minimum],
  [:limit_on_every_box, :lower_maximum],
  [:limit_on_every_box, :none_empty],
  [:limit_on_every_box, :one_per_box],
  [:box_kind, :limit_on_one_box],
]

pub fn is_backward(slips: List<Slip>) -> Bool { backward_pairs.has(slips) }

// Whether two slips can't make one cause. They may be given in either order.
fn contradict(one: Slip, other: Slip) -> Bool {
  one.topic == other.topic or undoes(one, other) or undoes(other, one)
}

// Whether a slip would make untrue what the other one says of the boxes.
table undoes(slip: Slip, other: Slip) -> Bool {
  :reversed_limits  | _                           => other.topic is :minimum | :maximum
  :limit_on_one_box | :none_empty or :one_per_box => true
  _                 | _                           => false
}

// Returns none if one of the slips makes no sense for the problem, or would change nothing.
pub fn apply_all(stated: Problem, slips: [Slip]) -> Problem? {
  var altered = stated
  for slip in slips {
    next = try slip.apply(altered)
    if next == altered { return none }
    altered = next
  }

  altered
}

fn Slip.apply(self, stated: Problem) -> Problem? {
  are_alike = stated.special.is_empty()
  match self {
    :item_kind => Problem { ..stated, item_kind: opposite(stated.item_kind) }
    :box_kind if are_alike => Problem { ..stated, box_kind: opposite(stated.box_kind), special: [] }
    :swapped_numbers if are_alike => Problem {
      ..stated,
      items: stated.boxes,
      boxes: stated.items,
      special: [],
    }
    :limit_on_every_box if stated.special.size == 1 =>
      stated.with_limits(stated.special[0].limit, [])
    :limit_on_one_box if are_alike and stated.box_kind == :distinct and stated.boxes > 1 =>
      stated.with_limits(Limit {}, [SpecialBox { box: 0, limit: stated.usual }])
    :equal_shares if stated.boxes > 1 and stated.items % stated.boxes == 0 => {
      share = stated.items / stated.boxes
      stated.with_limits(Limit { least: share, most: share }, [])
    }
    :box_kind | :swapped_numbers | :limit_on_every_box | :limit_on_one_box | :equal_shares => none
    else => @apply_to_limits(stated)
  }
}

fn opposite(kind: Kind) -> Kind {
  if kind == :distinct { :identical } else { :distinct }
}

fn Slip.apply_to_limits(self, stated: Problem) -> Problem? {
  var special = List<SpecialBox>()
  for entry in stated.special {
    special.push(SpecialBox { box: entry.box, limit: try @apply_to_limit(entry.limit) })
  }

  // If every box has a limit of its own, the usual one is no part of the problem.
  usual = if stated.usual_boxes() > 0 { try @apply_to_limit(stated.usual) } else { stated.usual }
  stated.with_limits(usual, special)
}

fn Slip.apply_to_limit(self, limit: Limit) -> Limit? {
  least = limit.least
  match (self, limit.most) {
    (:no_minimum, most) => Limit { most }
    (:no_maximum, _) => Limit { least }
    (:lower_minimum, most) if least > 0 => between(least - 1, most)
    (:higher_minimum, most) if least > 0 => between(try Count.of(least + 1), most)
    (:lower_maximum, some(most)) => between(least, try Count.of(most - 1))
    (:higher_maximum, some(most)) => between(least, try Count.of(most + 1))
    (:none_empty, most) => between(max(least, 1), most)
    (:one_per_box, _) => between(least, limit.most_of(1))
    (:reversed_limits, none) if least > 0 => Limit { most: least }
    (:reversed_limits, some(most)) if least == 0 and most > 0 => Limit { least: most }
    else => limit
  }
}

fn between(least: Count, most: Count?) -> Limit? {
  if least <= (most else least) { Limit { least, most } } else { none }
}

// Finishes the sentence "You may have".
pub fn Slip.phrase(self, stated: Problem) -> Text {
  match self {
    :item_kind =>
      "treated the items as {opposite(stated.item_kind).name}, but they are {stated.item_kind.name}"
    :box_kind =>
      "treated the boxes as {opposite(stated.box_kind).name}, but they are {stated.box_kind.name}"
    :swapped_numbers => "swapped the number of items with the number of boxes"
    :no_minimum => "left out the minimum, and allowed empty boxes"
    :no_maximum => "left out the maximum"
    :lower_minimum => "let a box hold one item fewer than its minimum"
    :higher_maximum => "let a box hold one item more than its maximum"
    :higher_minimum => "thought that a box cannot hold exactly its minimum"
    :lower_maximum => "thought that a box cannot hold exactly its maximum"
    :none_empty => "assumed that no box can be empty"
    :one_per_box => "assumed that no box can hold more than one item"
    :reversed_limits => "mixed up the words at least and at most"
    :limit_on_every_box => "applied one box's limit to every box"
    :limit_on_one_box => "applied the limit to only one box"
    :equal_shares => "assumed that every box gets the same number of items"
  }
}
