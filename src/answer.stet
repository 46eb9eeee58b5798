// The student's own answer, which is a number or a formula.
import big { Nat }
import ./arithmetic
import ./fraction

pub const max_operand = 10_000

pub type Operand = Int where 0 <= it <= max_operand

pub type Term =
  | number(Nat)
  | factorial(Operand)
  | choose(n: Operand, k: Operand)
  | power(base: Operand, exponent: Operand)

pub table Operation | words: Str {
  times             | "times"
  divided_by        | "divided by"
}

// What is done next to the value so far, such as "divided by 3 factorial".
pub data Link { operation: Operation, term: Term }

pub table Unworkable | reason: Str {
  divides_by_zero    | "It divides by 0."
  not_whole          | "Its value is not a whole number."
}

// What was typed, and the number that it works out to.
pub type Answer {
  pub readonly first: Term,
  pub readonly links: List<Link>,
  pub readonly number: Nat,
}

pub spec fn Answer.value(self) -> Int { @number.value() }

pub fn Answer.is_formula(self) -> Bool { @first is not :number(_) or not @links.is_empty() }

// Goes from left to right, and rounds nothing.
pub fn work_out(first: Term, links: [Link]) -> Answer {
  var so_far = fraction.whole(first.work_out())
  for link in links {
    so_far = match link.operation {
      :times => so_far.times(link.term.work_out())
      :divided_by => so_far.divided_by(link.term.work_out()) else fail Unworkable.divides_by_zero
    }
  }

  number = so_far.to_whole() else fail Unworkable.not_whole
  Answer { first, links, number }
}

fn Term.work_out(self) -> Nat {
  match self {
    :number(number) => number
    :factorial(n) => arithmetic.factorial(n)
    :choose(n, k) => arithmetic.choose(n, k)
    :power(base, exponent) => arithmetic.power(base, exponent)
  }
}
