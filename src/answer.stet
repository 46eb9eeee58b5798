// The student's own answer, which is a number or a formula.
import big { Nat }
import ./arithmetic

pub const max_operand = 10_000

pub type Operand = Int where 0 <= it <= max_operand

pub type Term =
  | number(Nat)
  | factorial(Operand)
  | choose(n: Operand, k: Operand)
  | power(base: Operand, exponent: Operand)

// What was typed, and the number that it works out to.
pub type Answer { pub readonly first: Term, pub readonly number: Nat }

pub spec fn Answer.value(self) -> Int { @number.value() }

pub fn Answer.is_formula(self) -> Bool { @first is not :number(_) }

pub fn work_out(first: Term) -> Answer { Answer { first, number: first.work_out() } }

fn Term.work_out(self) -> Nat {
  match self {
    :number(number) => number
    :factorial(n) => arithmetic.factorial(n)
    :choose(n, k) => arithmetic.choose(n, k)
    :power(base, exponent) => arithmetic.power(base, exponent)
  }
}
