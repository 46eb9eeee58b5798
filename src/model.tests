// A slow and obvious model, and the small problems that tests try. It calls none of the real code.
import ./problem { Count, Kind, Limit, Problem, SpecialBox }

pub fn plain(
  items: Count,
  item_kind: Kind,
  boxes: Count,
  box_kind: Kind,
  least: Count = 0,
  most: Count? = none,
) -> Problem {
  Problem { items, item_kind, boxes, box_kind, usual: Limit { least, most } }
}

pub fn special_box(box: Count, least: Count = 0, most: Count? = none) -> SpecialBox {
  SpecialBox { box, limit: Limit { least, most } }
}

fn small_limits() -> List<Limit> {
  var limits = List<Limit>()
  for least in 0..=2 {
    limits.push(Limit { least })
    for most in least..=3 { limits.push(Limit { least, most }) }
  }

  limits
}

fn small_specials(boxes: Count, box_kind: Kind) -> List<List<SpecialBox>> {
  var choices: List<List<SpecialBox>> = [[]]
  if box_kind == :identical { return choices }
  if boxes >= 1 { choices.push([special_box(0, least: 2)]) }
  if boxes >= 2 {
    choices.push([special_box(0), special_box(1, least: 1, most: 2)])
  }

  if boxes >= 3 {
    choices.push([special_box(0, most: 0), special_box(2, most: 1)])
  }

  choices
}

// Every kind of problem up to these sizes, with a range of limits.
pub fn small_problems(max_items: Count, max_boxes: Count) -> List<Problem> {
  var problems = List<Problem>()
  for items in 0..=max_items {
    for boxes in 0..=max_boxes {
      for box_kind in Kind.all {
        for special in small_specials(boxes, box_kind) {
          for usual in small_limits() {
            for item_kind in Kind.all {
              problems.push(Problem { items, item_kind, boxes, box_kind, usual, special })
            }
          }
        }
      }
    }
  }

  problems
}

// Those of the small problems that the reader can give: a box is special only if it stands out.
pub fn small_requests(max_items: Count, max_boxes: Count) -> List<Problem> {
  small_problems(max_items, max_boxes).filter(small => {
    small.special.all(entry => small.boxes > 1 and entry.limit != small.usual)
  })
}

// Two boxes that each have a limit of their own, so that the general limit is left with no box.
pub fn requests_with_own_limits() -> List<Problem> {
  var problems = List<Problem>()
  for usual in [Limit {}, Limit { least: 1 }, Limit { least: 2, most: 2 }] {
    own = small_limits().filter(limit => limit != usual)
    for first in own {
      for second in own.filter(limit => limit != first) {
        special = [SpecialBox { box: 0, limit: first }, SpecialBox { box: 1, limit: second }]
        for item_kind in Kind.all {
          problems.push(Problem { ..plain(4, item_kind, 2, :distinct), usual, special })
        }
      }
    }
  }

  problems
}

// Each small limit on the second of three boxes, beside each other one on the rest.
pub fn requests_with_one_special_box() -> List<Problem> {
  var problems = List<Problem>()
  for usual in small_limits() {
    for limit in small_limits().filter(each => each != usual) {
      special = [SpecialBox { box: 1, limit }]
      problems.push(Problem { ..plain(4, :distinct, 3, :distinct), usual, special })
    }
  }

  problems
}

pub fn factorial(n: Int) -> Int {
  if n == 0 { 1 } else { n * factorial(n - 1) }
}

pub fn choose(n: Int, k: Int) -> Int {
  if k > n { 0 } else { factorial(n) / factorial(k) / factorial(n - k) }
}

// The items in each box.
pub type Picture = List<List<Int>>

// Rubs out whatever can't be told apart, so that two pictures of the same case are equal.
pub fn blurred(problem: Problem, picture: Picture) -> Picture {
  seen = picture.map(box => box.map(item => if problem.item_kind == :distinct { item } else { 0 }))
  if problem.box_kind == :distinct { seen } else { seen.sorted() }
}

pub fn limits_by_box(problem: Problem) -> List<Limit> {
  var limits = List.filled(problem.boxes, problem.usual)
  for entry in problem.special { limits[entry.box] = entry.limit }
  limits
}

// All that a problem means to a student, however its limits were worded.
pub data Meaning { items: Int, item_kind: Kind, box_kind: Kind, limits: List<Limit> }

pub fn meaning(problem: Problem) -> Meaning {
  Problem { items, item_kind, box_kind, .. } = problem
  Meaning { items, item_kind, box_kind, limits: limits_by_box(problem) }
}

fn keeps_limits(problem: Problem, picture: Picture) -> Bool {
  for box, limit in limits_by_box(problem) {
    if picture[box].size < limit.least { return false }
    if limit.most is some(most) and picture[box].size > most { return false }
  }

  true
}

// Tries every item in every box, and keeps the outcomes that look different.
pub fn all_ways(problem: Problem) -> Set<Picture> {
  var ways = Set<Picture>()
  for code in 0..problem.boxes.pow(problem.items) {
    var picture = List.filled(problem.boxes, List<Int>()), digits = code
    for item in 0..problem.items {
      picture[digits % problem.boxes].push(item)
      digits /= problem.boxes
    }

    if keeps_limits(problem, picture) { ways.add(blurred(problem, picture)) }
  }

  ways
}

pub fn count_of(meant: Meaning) -> Int {
  var problem = plain(meant.items, meant.item_kind, meant.limits.size, meant.box_kind)
  for box, limit in meant.limits {
    if meant.box_kind == :distinct {
      problem.special.push(SpecialBox { box, limit })
    } else {
      problem.usual = limit
    }
  }

  all_ways(problem).size
}
