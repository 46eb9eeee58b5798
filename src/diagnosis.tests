import ./model { plain, special_box }
import ./slip_model { could_make, mistaken, versions_after_pairs }

fn causes_of(stated: Problem, answer: Size) -> Causes {
  find_causes(solver.solve(stated), Nat.from_u64(u64(answer)))
}

fn suggestions(stated: Problem, answer: Size) -> List<Suggestion> {
  causes_of(stated, answer).suggestions
}

fn suggests(stated: Problem, answer: Size, slips: [Slip]) -> Bool {
  suggestions(stated, answer).any(suggestion => suggestion.slips == slips)
}

test "each slip is found from a number that was worked out by hand" {
  shares = plain(6, :identical, 3, :distinct)
  expect suggests(shares, 729, [:item_kind])
  expect suggests(shares, 7, [:box_kind])
  expect suggests(shares, 56, [:swapped_numbers])
  expect suggests(shares, 10, [:none_empty])
  expect suggests(plain(3, :distinct, 5, :distinct), 60, [:one_per_box])
  expect suggests(plain(6, :distinct, 3, :distinct), 90, [:equal_shares])

  at_least_two = plain(10, :identical, 3, :distinct, least: 2)
  expect suggests(at_least_two, 66, [:no_minimum])
  expect suggests(at_least_two, 36, [:lower_minimum])
  expect suggests(at_least_two, 3, [:higher_minimum])
  expect suggests(at_least_two, 45, [:limit_on_one_box])

  at_most_four = plain(8, :identical, 3, :distinct, most: 4)
  expect suggests(at_most_four, 45, [:no_maximum])
  expect suggests(at_most_four, 3, [:lower_maximum])
  expect suggests(at_most_four, 27, [:higher_maximum])

  first_has_two = shares.with_limits(problem.Limit {}, [special_box(0, least: 2)])
  expect suggests(first_has_two, 1, [:limit_on_every_box])
  expect suggests(first_has_two, 18, [:reversed_limits])
}

test "a student who makes one slip hears the version that they solved, with one slip named" {
  for small in slip_model.requests() {
    solution = solver.solve(small)
    one_box = small.special.first()?.box else 0
    for mistake in Slip.all.filter(each => could_make(small, model.meaning(small), each)) {
      solved = mistaken(model.meaning(small), "{mistake.phrase(small)}.", one_box) else continue
      answer = Nat.from_u64(u64(model.count_of(solved)))
      if answer == solution.count { continue }

      found = find_causes(solution, answer).suggestions
      expect found.count(each => model.meaning(each.altered.problem) == solved) == 1
      expect found.all(each => each.slips.size == 1)
    }
  }
}

test "a student who makes two slips hears the version that they solved, unless one cause fits" {
  set_time_limit(120s)
  for small in slip_model.requests() {
    solution = solver.solve(small)
    for solved in versions_after_pairs(small) {
      answer = Nat.from_u64(u64(model.count_of(solved)))
      if answer == solution.count { continue }

      found = find_causes(solution, answer)
      if found.count() > found.suggestions.count(each => each.slips.size == 2) { continue }

      heard_versions = found.suggestions.map(each => model.meaning(each.altered.problem))
      expect heard_versions.has(solved)
    }
  }
}

test "two slips are suggested only if no single one will do" {
  onto = plain(5, :distinct, 3, :distinct, least: 1)
  expect suggestions(onto, 243).map(each => each.slips) == [[:no_minimum]]
  expect suggestions(onto, 21).map(each => each.slips) == [[:item_kind, :no_minimum]]
}

test "a wrong method is a single cause, and replaces pairs" {
  stated = plain(4, :identical, 2, :distinct, 2, 2)
  expect not suggest(solver.solve(stated), slip.pairs, Nat.from_u64(2)).is_empty()

  found = causes_of(stated, 2)
  expect found.suggestions.is_empty()
  expect found.miscounts.map(each => each.method) == [:times_box_orders]
}

test "a number that is merely close gets no suggestion" {
  expect suggestions(plain(6, :identical, 3, :distinct), each(728, 730)).is_empty()
}

test "trying everything confirms each suggestion" {
  for small in model.small_problems(4, 3) {
    right = model.all_ways(small).size
    for answer in [0, 1, 3, 6, right, right + 1] {
      expect suggestions(small, answer)
        .all(each => model.all_ways(each.altered.problem).size == answer)
    }
  }
}

test "limits at the end of their range can't be pushed past it" {
  expect suggests(plain(2, :identical, 2, :distinct, 1 << 48, 1 << 48), 3, [:no_minimum])
}

test "a few items in billions of boxes are diagnosed at once" {
  buckets = 4_000_000_000
  expect suggests(plain(1, :distinct, buckets, :distinct), 1, [:box_kind])
  expect suggestions(plain(3, :distinct, buckets, :distinct), 12_345).is_empty()
  expect suggestions(plain(3, :distinct, buckets, :distinct), buckets).is_empty()
}

test "at most 1 item in each of a million boxes or more is diagnosed at once" {
  buckets = each(1_000_000, 50_000_000, 999_999_999, 1_000_000_000, 4_000_000_000, 1 << 48)
  seating = plain(2, :distinct, buckets, :distinct, most: 1)
  expect suggestions(seating, 12_345).is_empty()
  expect find_causes(solver.solve(seating), Nat.from_u64(u64(buckets)).pow(2)).suggestions
      .map(each => each.slips)
    == [[:no_maximum]]
}

test "a general limit that no box has isn't blamed, and hides no cause" {
  two_boxes = plain(6, :identical, 2, :distinct)
  maximums = [special_box(0, most: 4), special_box(1, most: 5)]
  replaced = two_boxes.with_limits(problem.Limit { least: 2, most: 2 }, maximums)
  expect suggestions(replaced, 2).map(each => each.slips) == [[:lower_maximum]]

  minimums = [special_box(0, least: 1), special_box(1, least: 2)]
  never_empty = two_boxes.with_limits(problem.Limit {}, minimums)
  expect not suggestions(never_empty, 3).any(each => each.slips.has(:none_empty))
}

test "no cause says that no box is empty, and then lets boxes be empty" {
  // There are 15 ways with at least 1 item in box 1 alone.
  expect suggestions(plain(5, :identical, 3, :distinct), 15).is_empty()
}

test "an altered problem is tried if its items times its boxes is at most a million" {
  (items, boxes) = each((1, 1_000_000), (3, 333_333), (1_000, 1_000))
  stated = plain(items, :distinct, boxes, :distinct)
  expect all_guesses(stated).has(plain(items, :identical, boxes, :distinct))
}

test "a problem that the falling factorial makes quick has only its quick versions tried" {
  (items, boxes) = each((1, 999_999_999), (3, 1_000_000), (50_000, 50_000))
  guesses = all_guesses(plain(items, :distinct, boxes, :distinct, most: 1))
  expect guesses.has(plain(items, :distinct, boxes, :distinct))
  expect not guesses.has(plain(items, :identical, boxes, :distinct, most: 1))
  expect not guesses.has(plain(items, :distinct, boxes, :distinct, most: 2))
}

type FewItems = Int where 1 <= it <= 1_000
type SomeBoxes = Int where 1 <= it <= 1 << 48  // With no box, there is no limit to get wrong.

// Problems that are one slip away from distinct items in distinct boxes, at most 1 in each.
fn near_seatings(items: FewItems, boxes: SomeBoxes) -> List<(Problem, Slip)> {
  [
    (plain(items, :distinct, boxes, :distinct), :one_per_box),
    (plain(items, :distinct, boxes, :distinct, 1, 1), :no_minimum),
    (plain(items, :distinct, boxes, :distinct, least: 1), :reversed_limits),
    (plain(items, :distinct, boxes, :identical, most: 1), :box_kind),
  ]
}

test "a version with at most 1 item per box is tried, however many boxes there are" (
  items: FewItems,
  boxes: SomeBoxes,
) {
  for (stated, _) in near_seatings(items, boxes) {
    expect all_guesses(stated).has(plain(items, :distinct, boxes, :distinct, most: 1))
  }
}

test "each slip that leads to at most 1 item in each of a million boxes is found, and named once" {
  for (stated, mistake) in near_seatings(3, 1_000_000) {
    answer = Nat.from_u64(1_000_000 * 999_999 * 999_998)
    expect find_causes(solver.solve(stated), answer).suggestions.map(cause => cause.slips)
      == [[mistake]]
  }
}

test "a single slip replaces pairs, however many boxes its version has" {
  buckets = 4_000_000_000
  expect suggestions(plain(1, :distinct, buckets, :distinct, 1, 1), buckets).map(each => each.slips)
    == [[:no_minimum]]
}

test "a wrong method counts nothing large that the warning doesn't know of" {
  for small in model.small_requests(6, 4) + model.requests_with_own_limits() {
    for side in wrong_method.methods_for(small).filter_map(method => method.side_problem(small)) {
      is_smaller = side == Problem { ..small, items: min(side.items, small.items) }
      expect is_smaller or all_guesses(small).has(side)
    }
  }
}

test "distinct boxes with the limit on one of them come after the other pairs that fit" {
  var times_with_others = 0
  for small in model.small_requests(6, 3).filter(each => each.box_kind == :identical) {
    guess = slip.apply_all(small, [:box_kind, :limit_on_one_box]) else continue
    pairs = suggestions(small, model.all_ways(guess).size).filter(each => each.slips.size == 2)
    if pairs.size > 1 {
      expect pairs[pairs.size - 1].slips == [:box_kind, :limit_on_one_box]
      times_with_others += 1
    }
  }

  expect times_with_others > 0
}

test "one box's limit can be spread and then tightened, where the general limit is exact" {
  // With from 2 to 5 items in each box, there are 12 ways.
  stated = plain(10, :identical, 3, :distinct)
    .with_limits(problem.Limit { least: 2, most: 2 }, [special_box(0, 2, 6)])
  expect suggests(stated, 12, [:limit_on_every_box, :lower_maximum])
}
