// Reads a problem, such as "5 identical items into 3 distinct boxes at least 1 box 2 at most 3".
// It's a sentence and not a set of options, because screen readers often leave dashes unspoken.
import ./problem { Count, Kind, Limit, Problem, SpecialBox }
import ./speech
import ./words { Refusal, Words }

// What the student has said so far, about one box or about all of them.
type Stated { least: Count? = none, most: Count? = none }

// Stops at the first word that isn't part of the problem.
pub fn read_problem(edit input: Words) -> Problem {
  items = input.count("the number of items")
  item_kind = read_kind(edit input)
  _ = input.accept(["items", "item"])
  _ = input.accept(["into", "in"])
  boxes = input.count("the number of boxes")
  box_kind = read_kind(edit input)
  if not input.accept(["boxes", "box"]) { fail input.expected("the word boxes") }

  read_limits(edit input, Problem { items, item_kind, boxes, box_kind })
}

fn read_kind(edit input: Words) -> Kind {
  if input.accept(["distinct", "different", "distinguishable"]) { return :distinct }
  if input.accept(["identical", "indistinguishable"]) { return :identical }
  fail input.expected("the word distinct or the word identical")
}

fn read_limits(edit input: Words, unlimited: Problem) -> Problem {
  var for_all = Stated {}, by_box = Map<Count, Stated>()
  _ = read_bounds(edit input, edit for_all, "each box")
  while input.accept(["box"]) {
    box = read_box(edit input, unlimited)
    edit stated = by_box.get_or_insert(box, Stated {})
    if not read_bounds(edit input, edit stated, "box {speech.label(box)}") {
      fail input.expected("a limit for box {speech.label(box)}, such as at most 2")
    }
  }

  usual = to_limit(for_all, "each box")
  var special = List<SpecialBox>()
  for box, own in by_box {
    stated = Stated { least: own.least else for_all.least, most: own.most else for_all.most }
    special.push(SpecialBox { box, limit: to_limit(stated, "box {speech.label(box)}") })
  }

  special.sort_by(entry => entry.box)
  unlimited.with_limits(usual, special)
}

fn read_box(edit input: Words, unlimited: Problem) -> Count {
  if unlimited.box_kind == :identical {
    fail Refusal {
      lines: [
        "Identical boxes must all have the same limits.",
        "A box with its own limit can be told apart, so say distinct boxes.",
      ],
    }
  }

  spoken = input.count("the number of the box")
  if not (1 <= spoken <= unlimited.boxes) {
    fail Refusal {
      lines: [
        "There is no box {spoken.with_commas()}.",
        "The problem has {speech.boxes(unlimited.boxes)}, and their numbers start at 1.",
      ],
    }
  }

  spoken - 1
}

// Returns whether there was a bound to read.
fn read_bounds(edit input: Words, edit stated: Stated, subject: Str) -> Bool {
  before = stated
  loop {
    if input.accept(["with", "and", "holds"]) { continue }

    if input.accept(["exactly"]) {
      size = input.count("the limit")
      state_once(edit stated.least, size, "minimum for {subject}")
      state_once(edit stated.most, size, "maximum for {subject}")
    } else if not input.accept(["at"]) {
      return stated != before
    } else if input.accept(["least"]) {
      state_once(edit stated.least, input.count("the minimum"), "minimum for {subject}")
    } else if input.accept(["most"]) {
      state_once(edit stated.most, input.count("the maximum"), "maximum for {subject}")
    } else {
      fail input.expected("the word least or the word most")
    }
  }
}

fn state_once(edit bound: Count?, size: Count, name: Str) {
  if bound is not none { fail Refusal { lines: ["The {name} is given twice."] } }
  bound = size
}

fn to_limit(stated: Stated, subject: Str) -> Limit {
  least = stated.least else 0
  if stated.most is some(most) and most < least {
    fail Refusal {
      lines: [
        "The minimum for {subject} is {least.with_commas()}, but its maximum is only {most.with_commas()}.",
      ],
    }
  }

  Limit { least, most: stated.most }
}
