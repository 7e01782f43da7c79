// The wear-leveling policies, which differ in how they judge a block's wear, and in whether they
// move cold data off blocks that would otherwise never be erased.
import ./endurance { EraseLimit }
import ./flash { Block }

pub table Policy | moves_cold_data: Bool | summary: Str {
  greedy         | false                 | "no wear leveling"
  dynamic        | false                 | "reuses the least erased blocks first"
  static         | true                  | "also moves cold data, to even out erases"
  aware          | true                  | "like static, but knows each block's limit"
}

// No block's wear is above this, since no limit is.
pub const most_wear = endurance.highest_limit

// A difference in wear, as a percentage of the nominal endurance.
pub type WearGap = Int where 0 <= it <= 100

pub data Leveling { policy: Policy, nominal: EraseLimit, gap: WearGap }

// Returns how worn the policy takes a block to be, in erases of a nominal block. The drive prefers
// blocks with less wear.
pub fn Leveling.wear(self, block: Block) -> Int {
  match @policy {
    :greedy => 0
    :dynamic | :static => block.erases
    :aware => block.erases * @nominal / block.limit
  }
}

// Returns true if a block that has just been erased should rest under the data of a younger one.
pub fn Leveling.should_swap(self, erased: Block, younger: Block) -> Bool {
  @policy.moves_cold_data and (@wear(erased) - @wear(younger)) * 100 > @gap * @nominal
}
