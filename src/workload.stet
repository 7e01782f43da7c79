// The stream of writes, which depends only on the workload.
import random
import ./recording { Player, Recording }
import ./refusal { Refusal }

pub type Workload = mixed(Mix) | recorded(Recording)

// A mix is made for all of a drive's logical pages. A recording may leave the highest ones alone.
pub fn Workload.fits(self, logical_pages: Int) -> Bool {
  match self {
    :mixed(mix) => mix.page_count() == logical_pages
    :recorded(recorded) => recorded.page_count <= logical_pages
  }
}

pub type Stream = sampled(Sampler) | played(Player)

// Every page that it gives is below this.
pub spec fn Stream.page_count(self) -> Int {
  match self {
    :sampled(sampler) => sampler.mix.page_count()
    :played(player) => player.recording.page_count
  }
}

// If the workload is a trace, the stream is playing it, and has given `count` pages.
pub spec fn Stream.follows(self, load: Workload, count: Int) -> Bool {
  if load is :recorded(recorded) {
    self is :played(player) and player.recording == recorded and player.has_played(count)
  }
}

pub fn Workload.stream(self) -> Stream {
  match self {
    :mixed(mix) => :sampled(mix.sampler())
    :recorded(recorded) => :played(recorded.player())
  }
}

// Returns the number of the next logical page to write.
pub fn Stream.next_page(edit self) -> Size {
  claim never panics
  claim result < @page_count() and @page_count() == old @page_count()

  match edit self {
    :sampled(sampler) => sampler.next_page()
    :played(player) => player.next_page()
  }
}

pub type Percent = Decimal(2) where 0 <= it <= 100

// 100 percent, in a Percent's units.
pub const whole = 10_000

// The hot pages are the first ones. Each write picks the hot or the cold pages, and then any one of
// them with equal chance.
pub data Mix { hot_pages: Size, cold_pages: Size, hot_writes: Percent, seed: u64 }
  where hot_pages > 0 or hot_writes == 0,
    cold_pages > 0 or hot_writes == 100,
    hot_pages + cold_pages <= u32.max_value()

// The number of hot pages is rounded down.
pub fn Mix.new(pages: u32, hot_share: Percent, hot_writes: Percent, seed: u64) -> Mix {
  claim if succeeds { result.page_count() == pages }

  hot_pages = Int(pages) * hot_share.units / whole
  cold_pages = Int(pages) - hot_pages
  if hot_pages == 0 and hot_writes > 0 { fail Refusal.no_hot_pages }
  if cold_pages == 0 and hot_writes < 100 { fail Refusal.no_cold_pages }
  Mix { hot_pages, cold_pages, hot_writes, seed }
}

pub fn Mix.page_count(self) -> Int { @hot_pages + @cold_pages }

pub type Sampler { pub readonly mix: Mix, rng: random.Rng }

pub fn Mix.sampler(self) -> Sampler { Sampler { mix: self, rng: random.new(@seed) } }

pub fn Sampler.next_page(edit self) -> Size {
  claim never panics
  claim result < @mix.page_count()

  if @rng.below(whole) < @mix.hot_writes.units {
    @rng.below(@mix.hot_pages)
  } else {
    @mix.hot_pages + @rng.below(@mix.cold_pages)
  }
}
