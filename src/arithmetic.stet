// Calculations on numbers of any size.
import big { Nat }

pub type Calculation = times(Nat, Nat)

pub fn Calculation.gives(self, outcome: Nat) -> Bool {
  match self {
    :times(first, second) => first.mul(second) == outcome
  }
}

// Returns none as soon as it's above the ceiling, so `n` may be in the billions.
pub fn factorial_up_to(n: Size, ceiling: Nat) -> Nat? {
  var product = Nat.from_u64(1)
  for done in 0..n {
    product = product.mul(Nat.from_u64(u64(done + 1)))
    if product.compare(ceiling) > 0 { return none }
  }

  product
}
