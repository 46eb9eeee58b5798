// Compares what a student hears with each method worked slowly, by trying every item in every box.
import ./diagnosis
import ./diagnosis_speech
import ./listener
import ./model { choose, factorial, plain }

// It's worked even where the method doesn't apply, to check that it isn't suggested there.
type Worked { applies: Bool, mistake: Text, flaw: Text, first: Int, operation: Text, second: Int }

fn count(problem: Problem) -> Int { model.all_ways(problem).size }

fn worked_slowly(stated: Problem) -> List<Worked> {
  limits = model.limits_by_box(stated)
  items_differ = stated.item_kind == :distinct
  boxes_differ = stated.box_kind == :distinct
  has_no_maximum = limits.all(limit => limit.most is none)
  unlimited = model.all_ways(plain(stated.items, stated.item_kind, stated.boxes, stated.box_kind))
  var fillings = 1, spare: Int = stated.items, breaks = 0
  for box, limit in limits {
    breaks += unlimited.count(
      way => way[box].size < limit.least or way[box].size > (limit.most else stated.items)
    )
    fillings *= choose(spare, limit.least)
    spare = max(spare - limit.least, 0)
  }

  [
    Worked {
      applies: items_differ and boxes_differ and has_no_maximum,
      mistake: "You may have filled each minimum first, and then placed the rest freely.",
      flaw: "That counts some ways more than once.",
      first: fillings,
      operation: "times",
      second: stated.boxes.pow(spare),
    },
    Worked {
      applies: boxes_differ,
      mistake: "You may have subtracted the ways that break each box's limit, and added nothing back.",
      flaw: "A way that breaks two limits is then subtracted twice.",
      first: unlimited.size,
      operation: "minus",
      second: breaks,
    },
    Worked {
      applies: true,
      mistake: "You may have counted the ways that break a limit.",
      flaw: "Those must still be subtracted from all the ways.",
      first: unlimited.size,
      operation: "minus",
      second: count(stated),
    },
    Worked {
      applies: not items_differ and boxes_differ and has_no_maximum,
      mistake: "You may have used one bar for each box.",
      flaw: "Bars go between boxes, so you need one fewer.",
      first: spare + stated.boxes,
      operation: "choose",
      second: stated.boxes,
    },
    Worked {
      applies: items_differ and boxes_differ,
      mistake: "You may have counted the order inside each box.",
      flaw: "That order does not matter.",
      first: factorial(stated.items),
      operation: "times",
      second: count(Problem { ..stated, item_kind: :identical }),
    },
    Worked {
      applies: boxes_differ and limits.all(limit => limit == limits[0]),
      mistake: "You may have multiplied by the orders of the boxes.",
      flaw: "That fails when two boxes are empty, or have the same contents.",
      first: count(Problem { ..stated, box_kind: :identical, special: [] }),
      operation: "times",
      second: factorial(stated.boxes),
    },
    Worked {
      applies: not boxes_differ,
      mistake: "You may have divided by the orders of the boxes.",
      flaw: "That fails when two boxes are empty, or have the same contents.",
      first: count(Problem { ..stated, box_kind: :distinct }),
      operation: "divided by",
      second: factorial(stated.boxes),
    },
  ]
}

fn Worked.outcome(self) -> Int {
  match @operation {
    "times" => @first * @second
    "minus" => @first - @second
    "divided by" => @first / @second
    "choose" => choose(@first, @second)
    else => panic("the model doesn't know this operation")
  }
}

fn Worked.fits(self, given: Int) -> Bool {
  is_fraction = @operation == "divided by" and @first % @second != 0
  @applies and @outcome() == given and not is_fraction
}

fn Worked.lines(self) -> List<Text> {
  calculation = "{@first.with_commas()} {@operation} {@second.with_commas()}"
  [
    @mistake,
    @flaw,
    "That method gives {calculation}, which is {@outcome().with_commas()}.",
    "That is exactly your number.",
  ]
}

fn miscounts(solution: Solution, given: Int) -> List<Miscount> {
  diagnosis.find_miscounts(solution, Nat.from_u64(u64(given)))
}

test "the methods that are heard are just those that give the student's number, in order" {
  set_time_limit(120s)
  var named = Set<WrongMethod>()
  for small in model.small_requests(4, 4) + model.requests_with_own_limits() {
    solution = solver.solve(small)
    right = count(small)
    all = worked_slowly(small)
    nearby = all.flat_map(worked => [-1, 0, 1].map(gap => (worked.outcome() + gap).abs()))
    for given in Set.of(nearby + [0]).filter(number => number != right) {
      are_tried = small.items >= 2 and small.boxes >= 2 and given > 0 and right > 0
      found = miscounts(solution, given)
      heard = found.map(diagnosis_speech.describe_miscount)
      expect heard
        == all.filter(worked => are_tried and worked.fits(given)).map(worked => worked.lines())
      for lines in heard { listener.expect_speakable(lines) }
      named.extend(found.map(miscount => miscount.method))
    }
  }

  expect named.size == WrongMethod.all.size
}

test "the orders of billions of boxes are never worked out" {
  stated = plain(3, :distinct, each(4_000_000_000, 1 << 48), each(problem.Kind.all), most: 1)
  expect miscounts(solver.solve(stated), 1 << 62).is_empty()
}

test "the ways that break each of billions of limits are added up at once" {
  boxes = Nat.from_u64(4_000_000_000)
  solution = solver.solve(plain(4, :distinct, 4_000_000_000, :distinct, most: 1))

  // Four items make two pairs in 3 ways, and each placing of two pairs is subtracted twice.
  twice = boxes.mul(Nat.from_u64(3 * 3_999_999_999))
  answer = solution.count.checked_sub(twice) else panic("most ways have no pair")
  expect diagnosis.find_miscounts(solution, answer).map(each => each.method)
    == [:nothing_added_back]
}
