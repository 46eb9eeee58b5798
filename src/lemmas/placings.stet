// The number of ways for distinct items, found by placing them one at a time.
part of ways

// A box is known if it's distinct, or has an item to tell it by. The fresh ones are all alike.
pub spec data Boxes { known: List<Span>, fresh: Int = 0, usual: Span = Span {} } where fresh >= 0

pub spec fn boxes_of(problem: Problem) -> Boxes {
  match problem.box_kind {
    :distinct => Boxes { known: spans(problem) }
    :identical => Boxes { known: [], fresh: problem.boxes, usual: span_of(problem.usual) }
  }
}

spec fn Boxes.choices(self) -> Int { @known.size + Int(@fresh > 0) }

spec fn Boxes.total(self) -> Int { @known.size + @fresh }

spec fn Boxes.span(self, box: Int) -> Span { @known.get(box) else @usual }

pub spec fn Boxes.after_placing(self, box: Int) -> Boxes {
  if box == @known.size and @fresh > 0 {
    Boxes { known: @known + [@usual.lowered(1)], fresh: @fresh - 1, usual: @usual }
  } else {
    Boxes { ..self, known: after_giving(@known, box, 1) }
  }
}

pub spec fn placings(boxes: Boxes, items: Int) -> Int {
  decreases items

  if items <= 0 {
    return Int(
      boxes.known.all(span => span.allows(0)) and (boxes.fresh == 0 or boxes.usual.allows(0))
    )
  }

  range_list(0, boxes.choices()).sum(box => placings(boxes.after_placing(box), items - 1))
}

pub proof fn placings_are_the_ways(problem: Problem) {
  require problem.item_kind == :distinct
  claim number_of_ways(problem) == placings(boxes_of(problem), problem.items)

  boxes = boxes_of(problem)
  items = problem.items
  prove every case in candidates(problem) {
    is_placing(boxes, items, case) == (is_way(problem, case) and in_standard_order(problem, case))
  }

  placings_counts_cases(boxes, items)
}

spec fn is_placing(boxes: Boxes, items: Int, case: [Int]) -> Bool {
  opaque

  case.size == items and keeps_spans(boxes, case) and opens_from(boxes.known.size, case)
}

spec fn keeps_spans(boxes: Boxes, case: [Int]) -> Bool {
  every box in case { 0 <= box < boxes.total() }
    and every box in 0..boxes.total() { boxes.span(box).allows(case.count_of(box)) }
}

spec fn opens_from(known: Int, case: [Int]) -> Bool {
  every i in 0..case.size { is_in_turn(known, case, i) }
}

spec fn is_in_turn(known: Int, case: [Int], i: Int) -> Bool {
  opaque

  0 <= i < case.size and (case[i] <= known or case[..i].has(case[i] - 1))
}

proof fn placing_by_head(boxes: Boxes, items: Int, head: Int, tail: [Int]) {
  require 0 <= head < boxes.total()
  claim is_placing(boxes, items, [head] + tail)
    == (head < boxes.choices() and is_placing(boxes.after_placing(head), items - 1, tail))
}

spec fn placings_from(boxes: Boxes, items: Int, head: Int) -> Int {
  if head < boxes.choices() { placings(boxes.after_placing(head), items - 1) } else { 0 }
}

proof fn placings_by_head(boxes: Boxes, items: Int, end: Int) {
  claim range_list(0, end).sum(head => placings_from(boxes, items, head))
    == range_list(0, min(end, boxes.choices()))
      .sum(box => placings(boxes.after_placing(box), items - 1))

  if end > 0 { placings_by_head(boxes, items, end - 1) }
}

proof fn placings_counts_cases(boxes: Boxes, items: Int) {
  require items >= 0
  claim sequences(items, boxes.total()).count(case => is_placing(boxes, items, case))
    == placings(boxes, items)
  decreases items

  if items == 0 { return }

  tails = sequences(items - 1, boxes.total())
  prove every head in 0..boxes.total() {
    placings_from(boxes, items, head)
      == with_head(tails, head).count(case => is_placing(boxes, items, case))
  } by {
    next = boxes.after_placing(head)
    prove every tail in tails {
      is_placing(boxes, items, [head] + tail)
        == (head < boxes.choices() and is_placing(next, items - 1, tail))
    } by {
      placing_by_head(boxes, items, head, tail)
    }

    if head < boxes.choices() { placings_counts_cases(next, items - 1) }
  }

  count_by_head(
    tails,
    boxes.total(),
    case => is_placing(boxes, items, case),
    head => placings_from(boxes, items, head),
  )
  placings_by_head(boxes, items, boxes.total())
}
