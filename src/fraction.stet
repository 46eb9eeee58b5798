// Exact fractions, which a formula may pass through on its way to a whole number.
import big { Nat }

pub data Fraction { above: Nat, below: Nat }

// Whether this is `above` divided by `below`.
pub spec fn Fraction.is_ratio(self, above: Int, below: Int) -> Bool {
  @below.value() > 0 and below > 0 and @above.value() * below == above * @below.value()
}

pub fn whole(number: Nat) -> Fraction { Fraction { above: number, below: Nat.from_u64(1) } }

// Cancels first, so that a long formula's numbers grow only if its value does.
pub fn Fraction.times(self, factor: Nat) -> Fraction {
  proved require @below.value() > 0
  claim result.is_ratio(@above.value() * factor.value(), @below.value())

  rest = lowest_terms(factor, @below)
  Fraction { above: @above.mul(rest.above), below: rest.below }
}

pub fn Fraction.divided_by(self, divisor: Nat) -> Fraction? {
  proved require @below.value() > 0
  claim (result is none) == (divisor.value() == 0)
  claim if result is some(quotient) {
    quotient.is_ratio(@above.value(), @below.value() * divisor.value())
  }

  if divisor.is_zero() { return none }

  rest = lowest_terms(@above, divisor)
  Fraction { above: rest.above, below: @below.mul(rest.below) }
}

pub fn Fraction.to_whole(self) -> Nat? { divide_exactly(@above, @below) }

fn lowest_terms(above: Nat, below: Nat) -> Fraction {
  proved require below.value() > 0
  claim result.is_ratio(above.value(), below.value())

  common = above.gcd(below)
  Fraction {
    above: divide_exactly(above, common) else panic("a common divisor divides both"),
    below: divide_exactly(below, common) else panic("a common divisor divides both"),
  }
}

fn divide_exactly(number: Nat, divisor: Nat) -> Nat? {
  claim (result is none) == (divisor.value() == 0 or number.value() % divisor.value() != 0)
  claim if result is some(quotient) { number.value() == quotient.value() * divisor.value() }

  division = try number.div_rem(divisor)
  if division.remainder.is_zero() { division.quotient } else { none }
}

// Equal fractions stay equal when both are multiplied and divided by the same numbers.
pub proof fn scaled_alike(
  start: Fraction,
  scaled: Fraction,
  above: Int,
  below: Int,
  factor: Int,
  divisor: Int,
) {
  require start.is_ratio(above, below)
  require scaled.is_ratio(start.above.value() * factor, start.below.value() * divisor)
  claim scaled.is_ratio(above * factor, below * divisor)
}

// If one of two equal fractions is a whole number, so is the other.
pub proof fn whole_alike(start: Fraction, above: Int, below: Int, quotient: Int) {
  require start.is_ratio(above, below)
  claim if above == quotient * below { start.above.value() % start.below.value() == 0 }
}
