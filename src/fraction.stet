// Exact fractions, which a formula may pass through on its way to a whole number.
import big { Nat }

pub data Fraction { above: Nat, below: Nat }

pub fn whole(number: Nat) -> Fraction { Fraction { above: number, below: Nat.from_u64(1) } }

// Cancels first, so that a long formula's numbers grow only if its value does.
pub fn Fraction.times(self, factor: Nat) -> Fraction {
  rest = lowest_terms(factor, @below)
  Fraction { above: @above.mul(rest.above), below: rest.below }
}

pub fn Fraction.divided_by(self, divisor: Nat) -> Fraction? {
  if divisor.is_zero() { return none }

  rest = lowest_terms(@above, divisor)
  Fraction { above: rest.above, below: @below.mul(rest.below) }
}

pub fn Fraction.to_whole(self) -> Nat? { divide_exactly(@above, @below) }

fn lowest_terms(above: Nat, below: Nat) -> Fraction {
  common = above.gcd(below)
  Fraction {
    above: divide_exactly(above, common) else panic("a common divisor divides both"),
    below: divide_exactly(below, common) else panic("a common divisor divides both"),
  }
}

fn divide_exactly(number: Nat, divisor: Nat) -> Nat? {
  division = try number.div_rem(divisor)
  if division.remainder.is_zero() { division.quotient } else { none }
}
