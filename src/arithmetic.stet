// Calculations on numbers of any size.
import big { Nat }
import ./ways

pub type Calculation = times(Nat, Nat) | minus(Nat, Nat) | divided_by(Nat, Nat) | choose(Size, Size)

pub fn Calculation.gives(self, outcome: Nat) -> Bool {
  match self {
    :times(first, second) => first.mul(second) == outcome
    :minus(first, second) => first == outcome.add(second)
    :divided_by(first, second) => not second.is_zero() and first == outcome.mul(second)
    :choose(n, k) => choose(n, k) == outcome
  }
}

// Returns none as soon as it's above the ceiling, so `n` may be in the billions.
pub fn factorial_up_to(n: Size, ceiling: Nat) -> Nat? {
  var product = Nat.from_u64(1)
  for done in 0..n {
    product = product.mul(Nat.from_u64(u64(done + 1)))
    if product.compare(ceiling) > 0 { return none }
  }

  product
}

pub fn choose(n: Size, k: Size) -> Nat {
  if k > n { return Nat.zero() }

  var binomial = Nat.from_u64(1)
  for chosen in 0..min(k, n - k) { binomial = next_binomial(binomial, n, chosen) }
  binomial
}

// Turns "n choose k" into "n choose k + 1".
pub fn next_binomial(binomial: Nat, n: Size, k: Size) -> Nat {
  proved require binomial.value() == ways.choose(n, k)
  claim result.value() == ways.choose(n, k + 1) by { ways.choose_one_more(n, k) }

  product = binomial.mul(Nat.from_u64(u64(n - k)))
  division = product.div_rem(Nat.from_u64(u64(k + 1))) else panic("k + 1 isn't zero")
  division.quotient
}
