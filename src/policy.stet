// The wear-leveling policies, which differ in how they judge a block's wear.
import ./flash { Block }

pub table Policy | summary: Str {
  greedy         | "no wear leveling"
  dynamic        | "prefers the least erased blocks"
}

// No block's wear is above this, since no limit is.
pub const most_wear = 1_000_000_000

pub data Leveling { policy: Policy }

// Returns how worn the policy takes a block to be. The drive prefers blocks with less wear.
pub fn Leveling.wear(self, block: Block) -> Int {
  match @policy {
    :greedy => 0
    :dynamic => block.erases
  }
}
