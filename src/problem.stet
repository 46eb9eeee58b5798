// What a student can ask: how many items go into how many boxes, and within which limits.
import ./ways

// A number of items or boxes. A listed case has an entry for each, and no list can be longer.
pub type Count = Int where 0 <= it <= 1 << 48

pub type Kind = distinct | identical

// How many items a box may hold.
pub data Limit { least: Count = 0, most: Count? = none } where least <= (most else least)

// A box with a limit of its own. Boxes are numbered from 0 here, and from 1 when they are spoken.
pub data SpecialBox { box: Count, limit: Limit }

pub data Problem {
  items: Count,
  item_kind: Kind,
  boxes: Count,
  box_kind: Kind,
  usual: Limit = Limit {},  // The limit of every box that isn't special.
  special: List<SpecialBox> = [],
}
  where box_kind == :distinct or special.is_empty(),
    every entry in special { entry.box < boxes },
    every i in 1..special.size { special[i - 1].box < special[i].box }

pub fn Limit.allows(self, size: Int) -> Bool { @least <= size <= (@most else size) }

// The most that the box can take of this many items.
pub fn Limit.most_of(self, items: Count) -> Count { min(@most else items, items) }

pub fn Problem.limit_of(self, box: Int) -> Limit {
  claim result == ways.box_limit(self, box)

  @special.first_where(entry => entry.box == box)?.limit else @usual
}

// Unlike `==`, this goes by each box's limit, and not by which limit is the usual one.
pub fn Problem.is_same_as(self, other: Problem) -> Bool {
  claim if ways.are_same_problem(self, other) { result }

  if @without_limits() != other.without_limits() { return false }

  // There may be billions of boxes, but a limit can only change at a special box or just after one.
  for entry in @special + other.special {
    if @differs_at(other, entry.box) or @differs_at(other, entry.box + 1) { return false }
  }

  not @differs_at(other, 0)
}

fn Problem.differs_at(self, other: Problem, box: Size) -> Bool {
  claim if ways.are_same_problem(self, other) { not result }

  box < @boxes and @limit_of(box) != other.limit_of(box)
}

// Replaces the limits, and keeps a box special only if its limit really sets it apart.
pub fn Problem.with_limits(self, usual: Limit, special: [SpecialBox]) -> Problem {
  claim (result.items, result.item_kind, result.boxes, result.box_kind)
    == (@items, @item_kind, @boxes, @box_kind)
  claim if ways.are_in_order(special, @boxes) {
    every box in 0..@boxes {
      ways.box_limit(result, box) == ways.limit_among(usual, special, box)
    }
  } by {
    ways.special_boxes_have_their_limits(usual, special, @boxes)
  }

  if special.first() is some(first) and special.count(s => s.limit == first.limit) == @boxes {
    return Problem { ..self, usual: first.limit, special: [] }
  }

  Problem { ..self, usual, special: special.filter(entry => entry.limit != usual) }
}

pub fn Problem.without_limits(self) -> Problem { Problem { ..self, usual: Limit {}, special: [] } }

pub fn Problem.has_limits(self) -> Bool { @usual != Limit {} or not @special.is_empty() }

pub fn Problem.has_maximum(self) -> Bool {
  (@usual_boxes() > 0 and @usual.most is not none)
    or @special.any(entry => entry.limit.most is not none)
}

pub fn Problem.usual_boxes(self) -> Int { @boxes - @special.size }

// How many items it takes to give every box its minimum.
pub fn Problem.needed(self) -> i128 {
  claim result == ways.total_minimum(self) by { ways.sum_over_boxes(self, span => span.least) }

  var total = i128(@usual.least) * @usual_boxes()
  for entry in @special { total += entry.limit.least }
  total
}

// How many items the boxes can hold together. No box counts for more than all the items.
pub fn Problem.room(self) -> i128 {
  claim result == ways.total_room(self) by {
    ways.sum_over_boxes(self, span => span.most_of(@items))
  }

  var total = i128(@usual.most_of(@items)) * @usual_boxes()
  for entry in @special { total += entry.limit.most_of(@items) }
  total
}

pub fn Problem.is_possible(self) -> Bool {
  claim result == ways.has_capacity(self)
  claim result or ways.number_of_ways(self) == 0 by { ways.no_capacity_leaves_no_way(self) }

  @needed() <= @items <= @room()
}
