// The student's own answer, which is a number or a formula.
import big { Nat }
import ./arithmetic
import ./fraction
import ./ways

pub const max_operand = 10_000

pub type Operand = Int where 0 <= it <= max_operand

pub type Term =
  | number(Nat)
  | factorial(Operand)
  | choose(n: Operand, k: Operand)
  | power(base: Operand, exponent: Operand)

pub table Operation | words: Str {
  times             | "times"
  divided_by        | "divided by"
}

// What is done next to the value so far, such as "divided by 3 factorial".
pub data Link { operation: Operation, term: Term }

pub table Unworkable | reason: Str {
  divides_by_zero    | "It divides by 0."
  not_whole          | "Its value is not a whole number."
}

// What was typed, and the number that it works out to.
pub type Answer {
  pub readonly first: Term,
  pub readonly links: List<Link>,
  pub readonly number: Nat,
}
  claim works_out_to(@first, @links, @number.value())

spec fn works_out_to(first: Term, links: [Link], outcome: Int) -> Bool {
  divisor = product_of(links, :divided_by)
  divisor > 0 and first.value() * product_of(links, :times) == outcome * divisor
}

// The product of the terms that come after this operation.
spec fn product_of(links: [Link], operation: Operation) -> Int {
  claim if any link in links { link.operation == operation and link.term.value() == 0 } {
    result == 0
  }

  last = links.last() else return 1
  earlier = product_of(links[..links.size - 1], operation)
  if last.operation == operation { earlier * last.term.value() } else { earlier }
}

spec fn Term.value(self) -> Int {
  match self {
    :number(number) => number.value()
    :factorial(n) => ways.factorial(n)
    :choose(n, k) => ways.choose(n, k)
    :power(base, exponent) => ways.power(base, exponent)
  }
}

pub spec fn Answer.value(self) -> Int { @number.value() }

pub fn Answer.is_formula(self) -> Bool { @first is not :number(_) or not @links.is_empty() }

// Goes from left to right, and rounds nothing.
pub fn work_out(first: Term, links: [Link]) -> Answer {
  claim if succeeds { result.first == first and result.links == links }

  // No formula that has a whole value is turned away.
  claim if fails {
    every outcome: Int { not works_out_to(first, links, outcome) }
  }

  var so_far = fraction.whole(first.work_out())
  for done, link in links {
    invariant so_far.is_ratio(
      first.value() * product_of(links[..done], :times),
      product_of(links[..done], :divided_by),
    )

    spec before = so_far
    term = link.term.work_out()
    so_far = match link.operation {
      :times => so_far.times(term)
      :divided_by => so_far.divided_by(term) else fail Unworkable.divides_by_zero
    }

    proof fraction.scaled_alike(
      before,
      so_far,
      first.value() * product_of(links[..done], :times),
      product_of(links[..done], :divided_by),
      if link.operation == :times { term.value() } else { 1 },
      if link.operation == :divided_by { term.value() } else { 1 },
    )
  }

  prove every outcome: Int {
    if works_out_to(first, links, outcome) { so_far.above.value() % so_far.below.value() == 0 }
  } by {
    fraction.whole_alike(
      so_far,
      first.value() * product_of(links, :times),
      product_of(links, :divided_by),
      outcome,
    )
  }

  number = so_far.to_whole() else fail Unworkable.not_whole
  Answer { first, links, number }
}

fn Term.work_out(self) -> Nat {
  claim result.value() == @value()

  match self {
    :number(number) => number
    :factorial(n) => arithmetic.factorial(n)
    :choose(n, k) => arithmetic.choose(n, k)
    :power(base, exponent) => arithmetic.power(base, exponent)
  }
}
