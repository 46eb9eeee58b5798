// Calculations on numbers of any size.
import big { Nat }
import ./ways

pub type Calculation = times(Nat, Nat) | minus(Nat, Nat) | divided_by(Nat, Nat) | choose(Size, Size)

pub spec fn Calculation.works_out_to(self, outcome: Int) -> Bool {
  match self {
    :times(first, second) => first.value() * second.value() == outcome
    :minus(first, second) => first.value() - second.value() == outcome
    :divided_by(first, second) => second.value() > 0 and first.value() == outcome * second.value()
    :choose(n, k) => ways.choose(n, k) == outcome
  }
}

pub fn Calculation.gives(self, outcome: Nat) -> Bool {
  claim result == @works_out_to(outcome.value())

  match self {
    :times(first, second) => first.mul(second).compare(outcome) == 0
    :minus(first, second) => first.compare(outcome.add(second)) == 0
    :divided_by(first, second) => not second.is_zero() and first.compare(outcome.mul(second)) == 0
    :choose(n, k) => choose(n, k).compare(outcome) == 0
  }
}

pub fn factorial(n: Size) -> Nat {
  claim result.value() == ways.factorial(n)

  var product = Nat.from_u64(1)
  for done in 0..n { product = product.mul(Nat.from_u64(u64(done + 1))) }

  product
}

// Returns none as soon as it's above the ceiling, so `n` may be in the billions.
pub fn factorial_up_to(n: Size, ceiling: Nat) -> Nat? {
  claim if result is some(found) { found.value() == ways.factorial(n) }

  var product = Nat.from_u64(1)
  for done in 0..n {
    product = product.mul(Nat.from_u64(u64(done + 1)))
    if product.compare(ceiling) > 0 { return none }
  }

  product
}

pub fn power(base: Size, exponent: Size) -> Nat {
  claim result.value() == ways.power(base, exponent) by { powers_agree(base, exponent) }

  Nat.from_u64(u64(base)).pow(exponent)
}

proof fn powers_agree(base: Int, exponent: Int) {
  claim big.power(base, exponent) == ways.power(base, exponent)

  if exponent > 0 { powers_agree(base, exponent - 1) }
}

pub fn choose(n: Size, k: Size) -> Nat {
  claim result.value() == ways.choose(n, k) by { ways.choose_the_others(n, k) }

  if k > n { return Nat.zero() }

  var binomial = Nat.from_u64(1)
  for chosen in 0..min(k, n - k) { binomial = next_binomial(binomial, n, chosen) }

  binomial
}

// Turns "n choose k" into "n choose k + 1".
pub fn next_binomial(binomial: Nat, n: Size, k: Size) -> Nat {
  proved require binomial.value() == ways.choose(n, k)
  claim result.value() == ways.choose(n, k + 1) by { ways.choose_one_more(n, k) }

  product = binomial.mul(Nat.from_u64(u64(n - k)))
  division = product.div_rem(Nat.from_u64(u64(k + 1))) else panic("k + 1 isn't zero")
  division.quotient
}
