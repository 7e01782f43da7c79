// The stream of writes, which depends only on the workload and its seed.
import random

pub type Hundredths = Decimal(2)
pub type Percent = Hundredths where 0 <= it <= 100

// 100 percent, in a Percent's units.
pub const whole = 10_000

// The hot pages are the first ones. Each write picks the hot or the cold pages, and then any one of
// them with equal chance.
pub data Workload { hot_pages: Size, cold_pages: Size, hot_writes: Percent, seed: u64 }
  where hot_pages > 0 or hot_writes == 0,
    cold_pages > 0 or hot_writes == 100,
    hot_pages + cold_pages <= u32.max_value()

// There are writes for a kind of page, and no page of that kind.
pub type Unwritable = no_hot_pages | no_cold_pages

// The number of hot pages is rounded down.
pub fn Workload.new(pages: u32, hot_share: Percent, hot_writes: Percent, seed: u64) -> Workload {
  claim if succeeds { result.page_count() == pages }

  hot_pages = Int(pages) * hot_share.units / whole
  cold_pages = Int(pages) - hot_pages
  if hot_pages == 0 and hot_writes > 0 { fail Unwritable.no_hot_pages }
  if cold_pages == 0 and hot_writes < 100 { fail Unwritable.no_cold_pages }
  Workload { hot_pages, cold_pages, hot_writes, seed }
}

pub fn Workload.page_count(self) -> Int { @hot_pages + @cold_pages }

pub type Stream { pub readonly workload: Workload, rng: random.Rng }

pub fn Workload.stream(self) -> Stream { Stream { workload: self, rng: random.new(@seed) } }

// Returns the number of the next logical page to write.
pub fn Stream.next_page(edit self) -> Size {
  claim never panics
  claim result < @workload.page_count()

  if @rng.below(whole) < @workload.hot_writes.units {
    @rng.below(@workload.hot_pages)
  } else {
    @workload.hot_pages + @rng.below(@workload.cold_pages)
  }
}
