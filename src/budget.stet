// Measures counting as it's done, so that the search for a cause can give up on a count that takes
// too much. A unit of work is about one 64-bit word written, so it stands for both time and memory.
import big { Nat }

pub data Budget { limit: i128? = none, spent: i128 = 0 }

// Returns false if that takes it over its limit.
pub fn Budget.spend(edit self, work: i128) -> Bool {
  @spent += work
  @spent <= (@limit else @spent)
}

pub fn words_in(number: Nat) -> Int { number.limbs.size }
