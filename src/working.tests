// Follows the working from its words alone, and tries everything to see whether they are true.
import ./explanation { Detail }
import ./listener { value, words_of }
import ./model { Meaning, Picture }
import ./problem { Limit, Problem }
import ./transcript { explanation_of }

data HeardPossibility { event: Text, leaves: Text = "", rest_count: Int = 0, choices: Int = 1 }

data HeardStep {
  brief: Text,
  problem: Problem,
  announced: Int? = none,
  possibilities: List<HeardPossibility> = [],
  count: Int? = none,
}

// A step doesn't repeat which things can be told apart.
fn considered(stated: Problem, lines: [Text]) -> Problem {
  words = words_of(lines[0])
  unlimited = model.plain(value(words[1]), stated.item_kind, value(words[4]), stated.box_kind)
  if words[7..] == ["limits", "that", "differ"] {
    listener.with_heard_limits(unlimited, lines[1..])
  } else {
    Problem { ..unlimited, usual: listener.limit_in(words[7..]) }
  }
}

fn HeardStep.latest(self) -> edit HeardPossibility { @possibilities[@possibilities.size - 1] }

// Any sentence that isn't listed here is taken for an event, which `left_after` has to know.
fn HeardStep.hear(edit self, line: Str) {
  match words_of(line) {
    ["There", "is", "only", "one", "possibility"] => @announced = 1
    ["There", "are", count, "possibilities"] => @announced = value(count)
    ["Possibility", number] => expect value(number) == @possibilities.size + 1
    ["There", "are", choices, "choices", "for", "its", "box"]
      | ["The", "number", "of", "choices", "is", _, "choose", _, "which", "is", choices] =>
        @latest().choices = value(choices)
    ["That", "leaves", ..] => @latest().leaves = line.trim_prefix("That leaves ")
    ["That", "simpler", "problem", "has", count, _] => @latest().rest_count = value(count)
    [choices, "times", count, "is", _] =>
      expect (value(choices), value(count)) == (@latest().choices, @latest().rest_count)
    ["Add", "to", "the", "total", "so", "far", _, "plus", added, "is", total] => {
      expect value(added) == @latest().choices * @latest().rest_count
      expect value(total) == @possibilities.sum(each => each.choices * each.rest_count)
    }
    ["This", "step", "gives", count, _] => @count = value(count)
    ["There", "is", "nothing", "to", "place"] => expect @problem.items == 0
    ["Everything", "goes", "in", "that", "box"] => expect @problem.boxes == 1
    [
      "There",
      "are",
      "too",
      "few",
      "items",
      "because",
      "the",
      "minimums",
      "add",
      "up",
      "to",
      needed,
    ] => expect @problem.items < value(needed)
      and value(needed) == model.limits_by_box(@problem).sum(limit => limit.least)
    [
      "There",
      "are",
      "too",
      "many",
      "items",
      "because",
      "there",
      "is",
      "room",
      "for",
      "only",
      room,
    ] => {
      maximums = model.limits_by_box(@problem).map(limit => limit.most else panic("there is room"))
      expect @problem.items > value(room) and value(room) == maximums.sum()
    }
    ["Box", _, "holds", ..] | ["Each", ..] => expect not @problem.special.is_empty()
    // explanation.tests redoes these.
    ["As", "a", "formula", ..] | ["By", "the", "stars", ..] => {}
    ["Step", _] | ["Here", "is", "where", "that", "number", "comes", "from"] => {}
    else => @possibilities.push(HeardPossibility { event: line })
  }
}

fn steps_in(stated: Problem, lines: [Text]) -> List<HeardStep> {
  var steps = List<HeardStep>()
  for at, line in lines {
    if line.strip_prefix("Consider ") is some(brief) {
      steps.push(HeardStep { brief, problem: considered(stated, lines[at..]) })
    } else if edit steps.last() is some(step) {
      step.hear(line)
    }
  }

  steps
}

// If the event is true of this way, what is left to do once the event has been dealt with.
fn left_after(event: Str, whole: Meaning, way: Picture) -> Meaning? {
  last_box = way.size - 1
  home = way.find_where(items => items.has(whole.items - 1))
  used = way.count(items => not items.is_empty())
  var left = whole
  is_true = match words_of(event) {
    // A box that is then full is no part of what's left.
    ["Place", "the", "last", "item"] if whole.limits[try home].most == 1 =>
      remove_box(edit left, way, try home, 1)
    ["Place", "the", "last", "item"] => {
      left.items -= 1
      true
    }
    ["The", "last", "item", "shares", "its", "box"] => {
      left.items -= 1
      way[try home].size > 1
    }
    ["The", "last", "item", "is", "alone", "in", "its", "box"] =>
      remove_box(edit left, way, try home, 1)
    ["The", "last", "item", "has", others, "companion" | "companions"] =>
      remove_box(edit left, way, try home, value(others) + 1)
    ["The", "last", "box", "is", "empty"] => remove_box(edit left, way, last_box, 0)
    ["The", "last", "box", "gets", size, _] => remove_box(edit left, way, last_box, value(size))
    ["Box", box, "gets", size, _] => remove_box(edit left, way, value(box) - 1, value(size))
    ["Some", "box", "is", "empty", "so", "remove", "it"] =>
      remove_box(edit left, way, try way.find([]), 0)
    ["The", "last", "box", "is", "not", "empty", "so", "remove", "one", "item", "from", "it"] =>
      remove_items(edit left, way, last_box, 1)
    ["No", "box", "is", "empty", "so", "remove", "one", "item", "from", "each"] =>
      List.filled_by(way.size, box => box).all(box => remove_items(edit left, way, box, 1))
    ["Give", "each", "box", "its", "minimum"] => List
      .filled_by(way.size, box => box)
      .all(box => remove_items(edit left, way, box, whole.limits[box].least))
    ["The", "items", "use", "exactly", boxes, _] => {
      left.limits = List.filled(value(boxes), Limit { least: 1 })
      used == value(boxes)
    }
    ["Remove", "the", "spare", "boxes"] => {
      left.limits.truncate(whole.items)
      way.size > whole.items
    }
    else => panic("the listener doesn't know this sentence")
  }

  if is_true { left } else { none }
}

// Takes away a box and its items. Returns whether it holds this many.
fn remove_box(edit left: Meaning, way: Picture, box: Int, size: Int) -> Bool {
  left.items -= size
  _ = left.limits.remove(box)
  way[box].size == size
}

// Takes items out of a box, which lowers its limits. Returns false if it holds too few.
fn remove_items(edit left: Meaning, way: Picture, box: Int, count: Int) -> Bool {
  if way[box].size < count { return false }

  Limit { least, most } = left.limits[box]
  left.limits[box] = Limit { least: max(least - count, 0), most: most.map(size => size - count) }
  left.items -= count
  true
}

// Returns the problem that each possibility really leaves.
fn expect_true(step: HeardStep) -> List<Meaning> {
  whole = model.meaning(step.problem)
  ways = model.all_ways(step.problem).keys()
  expect step.count == ways.size
  if step.announced is some(count) { expect count == step.possibilities.size }
  if step.possibilities.is_empty() { return [] }

  for way in ways {
    expect step.possibilities.count(each => left_after(each.event, whole, way) is not none) == 1
  }

  step.possibilities.map(possibility => {
    lefts = ways.filter_map(way => left_after(possibility.event, whole, way))
    expect lefts.size == possibility.choices * possibility.rest_count
    expect possibility.rest_count == model.count_of(lefts[0])
    lefts[0]
  })
}

fn heard_steps(stated: Problem, detail: Detail) -> List<HeardStep> {
  var lines = explanation_of(stated, detail)
  ending = lines.pop() else panic("something is always said")
  expect ending.starts_with("So the answer is {model.all_ways(stated).size.with_commas()} way")
  steps_in(stated, lines)
}

test "every step that is heard is true, and builds on the steps that it names" {
  for small in model.small_requests(5, 3) {
    steps = heard_steps(small, :every_step)
    var known = Map<Text, Meaning>()
    for step in steps {
      for index, left in expect_true(step) {
        expect known.get(step.possibilities[index].leaves) == left
      }

      // Two steps that sounded alike would leave the listener guessing which is meant.
      expect known.put(step.brief, model.meaning(step.problem)) is none
    }

    expect model.meaning(steps[steps.size - 1].problem) == model.meaning(small)
  }
}

test "the main step is true, and starts from the stated problem" {
  for small in model.small_requests(5, 3) {
    var wanted: List<Meaning> = [model.meaning(small)]
    for step in heard_steps(small, :main_step) {
      expect wanted == [model.meaning(step.problem)]
      wanted = expect_true(step)
    }
  }
}
