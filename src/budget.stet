// Measures counting as it's done, so that the search for a cause can give up on a count that takes
// too much. It uses no clock, so a request gets the same causes on every machine.

// Both are in 64-bit words: roughly how many are written in all, and the most that are held at
// once.
pub data Cost { work: i128 = 0, memory: i128 = 0 }

pub type Budget { limit: Cost?, pub readonly spent: Cost = Cost {}, kept: i128 = 0 }

pub fn Budget.new(limit: Cost?) -> Budget { Budget { limit } }

// Returns false if this work would go over the limit. All that it writes may be held at once.
pub fn Budget.spend(edit self, words: i128) -> Bool {
  @spent = Cost { work: @spent.work + words, memory: max(@spent.memory, @kept + words) }
  limit = @limit else return true
  @spent.work <= limit.work and @spent.memory <= limit.memory
}

// Notes memory that stays in use until the count ends.
pub fn Budget.keep(edit self, words: Int) { @kept += words }
