import ./listener { value }
import ./model { factorial, plain }
import ./transcript { explanation_of }

// Redoes each sum that is spoken, as a student would.
fn expect_sound_arithmetic(lines: [Text]) {
  var step_count = 0
  for line in lines {
    for sentence in line.split('.') {
      match sentence.words().list() {
        [a, "plus", b, "is", c] => expect value(a) + value(b) == value(c)
        [a, "times", b, "is", c] => expect value(a) * value(b) == value(c)
        [.., n, "choose", k, "which", "is", c] =>
          expect model.choose(value(n), value(k)) == value(c)
        ["This", "step", "gives", count, _] => step_count = value(count)
        [.., n, "choose", k] => expect model.choose(value(n), value(k)) == step_count
        [.., base, "to", "the", "power", n] => expect value(base).pow(value(n)) == step_count
        [.., above, "factorial", "divided", "by", below, "factorial"] =>
          expect factorial(value(above)) == step_count * factorial(value(below))
        [.., n, "factorial"] if sentence.starts_with("As a formula") =>
          expect factorial(value(n)) == step_count
        else => {}
      }
    }
  }
}

// Follows the working from its words alone. A count may be used only after its own step, and each
// step has to give the sum of what was said in it.
fn expect_readable_in_order(lines: [Text]) {
  var known = Set<(Text, Int)>(), current = "", simpler = "", terms = List<Int>(), last_count = 0
  for line in lines {
    if line.strip_prefix("Consider ") is some(brief) { current = brief }
    if line.strip_prefix("That leaves ") is some(brief) { simpler = brief }
    match line.trim_suffix(".").words().list() {
      ["That", "simpler", "problem", "has", count, _] => {
        expect known.has((simpler, value(count)))
        terms.push(value(count))
      }
      [_, "times", count, "is", product] => {
        expect terms.pop() == value(count)
        terms.push(value(product))
      }
      ["This", "step", "gives", count, _] => {
        last_count = value(count)
        expect terms.is_empty() or terms.sum() == last_count
        known.add((current, last_count))
        terms.clear()
      }
      ["So", "the", "answer", "is", count, _] => expect value(count) == last_count
      else => {}
    }
  }
}

test "every small explanation is speakable, and its arithmetic is right" {
  detail = each(Detail.all)
  for small in model.small_problems(5, 3) {
    lines = explanation_of(small, detail)
    listener.expect_speakable(lines)
    expect_sound_arithmetic(lines)
  }
}

test "the full working never uses a count before it has been worked out" {
  for small in model.small_problems(5, 4) {
    expect_readable_in_order(explanation_of(small, :every_step))
  }
}

test "a Stirling number, word for word" {
  expect explanation_of(plain(4, :distinct, 2, :identical, least: 1), :main_step).join("\n") == """
    The answer is 7 ways.
    Here is the method.
    With no box empty, use the recurrence for Stirling numbers of the second kind.
    The last item is either alone or sharing a box.
    If it is alone, the other items must fill the other boxes.
    If it is sharing, the other items must fill all the boxes.
    Those boxes now differ by their contents, so multiply this second count by the number of boxes.
    Add the two results.
    With only one box, all the items go in it, and that is 1 way.
    Skip any possibility that would break a limit.
    Here is the main step.
    Consider 4 items in 2 boxes, with at least 1 item per box.
    There are 2 possibilities.
    Possibility 1.
    The last item is alone in its box.
    That leaves 3 items in 1 box, with at least 1 item per box.
    That simpler problem has 1 way.
    Possibility 2.
    The last item shares its box.
    There are 2 choices for its box.
    That leaves 3 items in 2 boxes, with at least 1 item per box.
    That simpler problem has 3 ways.
    2 times 3 is 6.
    Add to the total so far. 1 plus 6 is 7.
    This step gives 7 ways.
    So the answer is 7 ways.
    """
}

test "the main step sums up a long run of possibilities, and the full working doesn't" {
  wide = plain(12, :distinct, 2, :distinct, least: 2)
  lines = explanation_of(wide, :main_step)
  listener.expect_speakable(lines)
  expect_sound_arithmetic(lines)
  expect lines.has("The other 4 possibilities follow the same pattern.")
  expect lines.has("Add to the total so far. 2,497 plus 1,573 is 4,070.")
  expect explanation_of(wide, :every_step).has("Possibility 9.")
}

test "after the minimums are set aside, the recurrence is still explained" {
  expect explanation_of(plain(7, :identical, 3, :distinct, least: 1), :main_step)
    .has("By the stars and bars formula, that is 6 choose 2.")
}

test "the main step of a falling factorial has a formula for the answer, and the full working doesn't" {
  for boxes in 2..=12 {
    for items in 1..=boxes {
      seating = plain(items, :distinct, boxes, :distinct, most: 1)
      lines = explanation_of(seating, :main_step)
      expect_sound_arithmetic(lines)
      expect lines[lines.size - 2].starts_with("As a formula, that is {boxes} factorial")
      expect not explanation_of(seating, :every_step).any(line => line.contains("formula"))
    }
  }
}

test "an impossible problem says why" {
  expect explanation_of(plain(5, :distinct, 3, :distinct, least: 2), :main_step)
    .has("There are too few items, because the minimums add up to 6.")
  expect explanation_of(plain(7, :identical, 3, :identical, most: 2), :main_step)
    .has("There are too many items, because there is room for only 6.")
}

test "a step says so when the limits leave it one possibility" {
  expect explanation_of(plain(2, :distinct, 2, :identical, least: 1), :main_step)
    .has("There is only one possibility.")
}

test "limits aren't said to differ once only one box is left" {
  special = [model.special_box(0, most: 2), model.special_box(1, most: 1)]
  expect explanation_of(
    plain(2, :identical, 2, :distinct).with_limits(Limit {}, special),
    :main_step,
  ).has("That leaves 2 items in 1 box, with at most 2 items per box.")
}
