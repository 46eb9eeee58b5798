// Produces a problem's cases one after another. It never tries a dead end, so the first few cases
// come quickly however many there are. It uses no recurrence, so it's a second opinion on the
// count.
import ./problem { Limit, Problem }

// For distinct items, the box of each item. For identical items, the number of items in each box.
// Identical boxes are put in order of their first items, or from fullest to emptiest.
pub type Case = List<Int>

pub fn first_cases(problem: Problem, wanted: Size) -> List<Case> {
  var found = List<Case>()
  if not problem.is_possible() { return found }

  limits = List.filled_by(problem.boxes, box => problem.limit_of(box))
  sizes = List.filled(problem.boxes, 0)
  match problem.item_kind {
    :identical => {
      var shares = Shares { problem, limits, sizes }
      shares.fill_from(0, problem.items)
      while found.size < wanted {
        found.push(shares.sizes)
        if not shares.advance() { break }
      }
    }
    :distinct => {
      var placing = Placing { problem, limits, sizes, shortfall: Int(problem.needed()) }
      placing.fill()
      while found.size < wanted {
        found.push(placing.boxes)
        if not placing.advance() { break }
      }
    }
  }

  found
}

// Identical items. The cases start with as many items as possible in the first boxes.
type Shares { problem: Problem, limits: List<Limit>, sizes: List<Int> }

fn Shares.fill_from(edit self, start: Int, items: Int) {
  var left = items, reserved = @limits[start..].sum(limit => limit.least)
  for box in start..@sizes.size {
    reserved -= @limits[box].least
    var size: Int = @limits[box].most_of(left - reserved)
    if @problem.box_kind == :identical and box > 0 { size = min(size, @sizes[box - 1]) }
    @sizes[box] = size
    left -= size
  }
}

// Finds the last box that can pass an item on to later ones. Returns false if there is none.
fn Shares.advance(edit self) -> Bool {
  var later_items = 0, later_has_room = false
  for box in reverse 0..@sizes.size {
    size = @sizes[box]
    can_pass_on = match @problem.box_kind {
      :distinct => later_has_room
      :identical => later_items < i128(size - 1) * (@sizes.size - box - 1)
    }

    if can_pass_on and size > @limits[box].least {
      @sizes[box] -= 1
      @fill_from(box + 1, later_items + 1)
      return true
    }

    later_items += size
    if @limits[box].allows(size + 1) { later_has_room = true }
  }

  false
}

// Distinct items. Each item in turn goes in the first box that lets the rest be placed.
type Placing {
  problem: Problem,
  limits: List<Limit>,
  sizes: List<Int>,
  shortfall: Int,         // How many more items the boxes need to reach their minimums.
  boxes: List<Int> = [],  // The box of each item that has been placed.
}

fn Placing.can_place(self, box: Int) -> Bool {
  if @problem.box_kind == :identical and box > 0 and @sizes[box - 1] == 0 { return false }
  if @sizes[box] < @limits[box].least { return true }
  @limits[box].allows(@sizes[box] + 1) and @problem.items - @boxes.size > @shortfall
}

// Places the next item in the first box that can take it, starting from `start`.
fn Placing.place_from(edit self, start: Int) -> Bool {
  for box in start..@sizes.size {
    if not @can_place(box) { continue }
    if @sizes[box] < @limits[box].least { @shortfall -= 1 }
    @sizes[box] += 1
    @boxes.push(box)
    return true
  }

  false
}

fn Placing.fill(edit self) {
  while @boxes.size < @problem.items {
    if not @place_from(0) { panic("each item leaves a place for the rest") }
  }
}

// Takes items back until one can move to a later box. Returns false if none can.
fn Placing.advance(edit self) -> Bool {
  while @boxes.pop() is some(box) {
    @sizes[box] -= 1
    if @sizes[box] < @limits[box].least { @shortfall += 1 }
    if @place_from(box + 1) {
      @fill()
      return true
    }
  }

  false
}

// The distinct items in each box, up to the last box that is used.
pub fn groups(case: [Int]) -> List<List<Int>> {
  var boxes = List.filled((case.max() else -1) + 1, List<Int>())
  for item, box in case { boxes[box].push(item) }
  boxes
}
