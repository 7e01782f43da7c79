// Turns the quality of a block's silicon into the number of erases that it survives.

// This is far above any real flash, and keeps the arithmetic exact.
pub const highest_limit = 1_000_000_000

pub type EraseLimit = Int where 1 <= it <= highest_limit

pub const best_quality = 10_000

// 0 is the nominal process, and a higher number is better.
pub type Quality = Int where -best_quality <= it <= best_quality

// How far the best and the worst quality move a limit, as a percentage of the nominal one.
pub type Variation = Int where 0 <= it <= 100

pub data Endurance {
  nominal: EraseLimit,
  minimum: EraseLimit,
  maximum: EraseLimit,
  variation: Variation,
} where minimum <= nominal <= maximum

pub fn Endurance.limit_for(self, quality: Quality) -> EraseLimit {
  claim @minimum <= result <= @maximum
  claim if quality == 0 or @variation == 0 { result == @nominal }

  // Unless it's held at the minimum or the maximum, it's within one erase of the exact value.
  claim if @minimum < result < @maximum {
    ((result - @nominal) * 100 * best_quality - @nominal * @variation * quality).abs()
      < 100 * best_quality
  }

  // It's only held there if the exact value is beyond that bound, or within one erase of it.
  claim if result > @minimum {
    (result - 1 - @nominal) * 100 * best_quality < @nominal * @variation * quality
  }

  claim if result < @maximum {
    (result + 1 - @nominal) * 100 * best_quality > @nominal * @variation * quality
  }

  swing = @nominal * @variation
  (@nominal + swing * quality / (100 * best_quality)).clamp(@minimum, @maximum)
}

pub proof fn better_quality_never_lowers_the_limit(
  endurance: Endurance,
  worse: Quality,
  better: Quality,
) {
  require worse <= better

  claim endurance.limit_for(worse) <= endurance.limit_for(better)
}
