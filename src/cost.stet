// The measures of what a request takes, and what the search for a cause may spend. None of them
// uses a clock, so a request gets the same warning and causes on every machine.
//
// - `estimated_steps` is known before a count begins. With the number of items, it decides whether
//   the search skips a problem, and whether a large one gets only a brief try.
// - `weighted_steps` is those steps times the items. It decides only whether a count or a search
//   gets the warning, by the thresholds in warning.stet.
// - `listing.estimated_size` decides the same for a listing.
// - `Cost` is the work and memory that a `Budget` adds up as a count goes on. It decides when the
//   search gives up on a problem that it has begun.
//
// The stated problem is never skipped or given up on. Only main's limit on memory can stop it.
import big { Nat }
import ./problem { Problem }
import ./recurrence { rule_for }

// Roughly how many smaller problems have to be counted.
pub fn estimated_steps(problem: Problem) -> i128 {
  item_counts = i128(problem.items) + 1  // A smaller problem may have no items.
  match rule_for(problem) {
    :impossible | :no_items | :one_box => 1
    :product | :falling_factorial => item_counts
    _ if problem.box_kind == :identical => item_counts * min(problem.boxes, problem.items)
    else => item_counts * problem.boxes
  }
}

// With more items, a step has more possibilities and longer numbers.
pub fn weighted_steps(problem: Problem) -> F64 {
  F64(estimated_steps(problem)) * F64(max(problem.items, 10))
}

// Both are in 64-bit words: roughly how many are written in all, and the most that are held at
// once.
pub data Cost { work: i128 = 0, memory: i128 = 0 }

// What one count may cost. Each count starts a Budget of its own from it, since it's sized against
// one count of the stated problem. So whether a cause is found doesn't depend on what was tried
// before it.
pub type Allowance = unlimited | up_to(Cost)

// An altered problem within both of these is always counted.
const many_items = 1_000
const many_steps = 2_000_000

// About what `many_steps` simple steps take, which is two seconds and 700 megabytes.
const large_cost = Cost { work: 250_000_000, memory: 90_000_000 }

// What the search may spend on a guess, given what the stated problem cost. Returns none if the
// guess is to be skipped.
pub fn allowance_for(guess: Problem, stated: Problem, stated_cost: Cost) -> Allowance? {
  if is_skipped(guess, stated) { none } else { allowance_once_begun(guess, stated_cost) }
}

// Three keys in four billion hash buckets are counted at once. With identical keys, or with the two
// numbers swapped, the count would run out of memory before any cause was spoken.
pub fn is_skipped(guess: Problem, stated: Problem) -> Bool {
  guess.items > max(stated.items, many_items)
    or estimated_steps(guess) > max(estimated_steps(stated), many_steps)
}

// Estimates can't tell that 5,000 items in 5,000 boxes take 2 steps with a minimum, or that one
// step may take a minute. So a guess with many items is held to what the stated problem really
// cost.
fn allowance_once_begun(guess: Problem, stated_cost: Cost) -> Allowance {
  if guess.items <= many_items { return :unlimited }

  // One that seems to have too many steps gets a brief try, since its limits may leave only a few.
  divisor = if estimated_steps(guess) > many_steps { 10 } else { 1 }
  :up_to(Cost {
    work: max(2 * stated_cost.work, large_cost.work / divisor),
    memory: max(2 * stated_cost.memory, large_cost.memory / divisor),
  })
}

// What a count has spent so far. The functions after its methods say what each piece of work takes.
pub type Budget { allowance: Allowance, pub readonly spent: Cost = Cost {}, kept: i128 = 0 }

pub fn Budget.new(allowance: Allowance) -> Budget { Budget { allowance } }

// Returns false if this work would go over the allowance. All that it writes may be held at once.
pub fn Budget.spend(edit self, words: i128) -> Bool {
  @spent = Cost { work: @spent.work + words, memory: max(@spent.memory, @kept + words) }
  :up_to(limit) = @allowance else return true
  @spent.work <= limit.work and @spent.memory <= limit.memory
}

// Notes a step's count, which the solver holds in memory until it ends.
pub fn Budget.keep(edit self, count: Nat) { @kept += words_in_an_entry + count.limbs.size }

const words_in_an_entry = 24  // Of the solver's `counts`, as measured with small numbers.
const words_in_a_branch = 16

// For `recurrence.branches`. It has to be known beforehand, since the choices of half a million
// items take a minute in just one step.
pub fn work_to_split(problem: Problem) -> i128 {
  rule = rule_for(problem)
  sizes = (problem.special.last()?.limit else problem.usual).most_of(problem.items) + 1
  possibilities = match rule {
    :choose_size | :choose_contents | :companions => sizes
    :boxes_used => min(problem.boxes, problem.items)
    else => 2
  }

  has_choices = rule is :choose_contents | :companions
  words = if has_choices { most_words_in_choice(problem.items, sizes) } else { 0 }
  i128(possibilities) * (words_in_a_branch + words)
}

// For adding up this many branches into a step's count.
pub fn work_to_add_up(branches: Size, count: Nat) -> i128 { i128(branches + 1) * count.limbs.size }

// For `arithmetic.power`. Most of it goes on the last squaring, which multiplies about 16 pairs of
// words in the time of one unit.
pub fn work_for_power(base: Size, exponent: Size) -> i128 {
  words = i128(exponent) * Nat.from_u64(u64(base)).bit_length() / 64
  words * words / 16
}

// For `arithmetic.choose`.
pub fn work_to_choose(n: Size, k: Size) -> i128 {
  require k <= n

  factors = min(k, n - k)
  i128(factors) * most_words_in_choice(n, factors)
}

// "n choose k" is at most 2 to the power n, and each of its k factors fits in a word.
fn most_words_in_choice(n: Size, k: Size) -> Size { min(n / 64, k) }
