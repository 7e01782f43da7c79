// Turns what the engineer asked for into a wafer, a drive and a workload, and runs each policy.
import cores
import ./drive { Geometry, logical_pages_in, max_pages, min_spare_blocks }
import ./endurance { Endurance }
import ./flash { Block, PagesPerBlock, survivors }
import ./policy { Leveling, Policy, WearGap }
import ./process { Site }
import ./recording { Recording }
import ./refusal { Refusal }
import ./replay { Outcome, Trial }
import ./wafer { Wafer }
import ./workload { Mix, Percent, Workload }

// What the host is to write, before the size of the drive is known.
pub type Demand = mixed(hot_pages: Percent, hot_writes: Percent, seed: u64) | recorded(Recording)

pub data Request {
  layout: Wafer,
  rating: Endurance,
  wafer_seed: u64,
  pages_per_block: PagesPerBlock,
  spare: Percent,
  initial_erases: Size,
  demand: Demand,
  length: Size?,
  policies: List<Policy>,
  gap: WearGap,
}

// A block's number is the position of its site.
pub data Study { layout: Wafer, sites: List<Site>, trial: Trial, outcomes: List<Outcome> }

pub fn Study.starts_used(self) -> Bool { @trial.geometry.initial_erases > 0 }

pub fn Request.run(self) -> Study {
  claim if succeeds {
    result.layout == @layout
      and identical(result.sites, process.fabricate(@layout, @rating, @wafer_seed))
      and result.trial.geometry.limits == result.sites.map(site => site.limit)
  }

  // The rest of the trial is what was asked for, whichever policies are compared.
  claim if succeeds {
    result.trial.length == @length
      and result.trial.geometry.pages_per_block == @pages_per_block
      and result.trial.geometry.data_blocks == result.sites.size * (10_000 - @spare.units) / 10_000
      and result.trial.geometry.initial_erases == @initial_erases
      and @demand.is_met_by(result.trial.workload)
  }

  // The initial erases are only refused if they leave fewer live blocks than the data fills.
  claim if fails Refusal.too_worn {
    spec sites = process.fabricate(@layout, @rating, @wafer_seed)
    sites.count(site => site.limit > @initial_erases)
      < sites.size * (10_000 - @spare.units) / 10_000
  }

  // Every policy is replayed on that one trial, and nothing else goes into its outcome.
  claim if succeeds {
    result.outcomes.size == @policies.size and every at, chosen in @policies {
      result.outcomes[at]
        == result.trial.run(Leveling { policy: chosen, nominal: @rating.nominal, gap: @gap })
    }
  }

  claim if succeeds {
    every outcome in result.outcomes {
      outcome.accounts_for(result.trial.geometry)
        and fits_the_wafer(outcome.blocks, result.sites, @rating)
    }
  }

  data_blocks = @data_blocks()
  load = @demand.workload_for(u32(logical_pages_in(data_blocks, @pages_per_block)))
  sites = process.fabricate(@layout, @rating, @wafer_seed)
  limits = sites.map(site => site.limit)
  if survivors(limits, @initial_erases) < data_blocks { fail Refusal.too_worn }

  geometry = Geometry {
    limits,
    pages_per_block: @pages_per_block,
    data_blocks,
    initial_erases: @initial_erases,
  }

  trial = Trial { geometry, workload: load, length: @length }
  levelings =
    @policies.map(chosen => Leveling { policy: chosen, nominal: @rating.nominal, gap: @gap })
  outcomes = cores.map(levelings, leveling => trial.run(leveling))
  Study { layout: @layout, sites, trial, outcomes }
}

spec fn Demand.is_met_by(self, load: Workload) -> Bool {
  match self {
    :mixed(hot_pages, hot_writes, seed) => load is :mixed(mix)
      and mix.hot_pages == mix.page_count() * hot_pages.units / 10_000
      and mix.hot_writes == hot_writes
      and mix.seed == seed
    :recorded(asked) => load is :recorded(recorded) and recorded == asked
  }
}

fn Demand.workload_for(self, logical_pages: u32) -> Workload {
  claim if self is :recorded(recorded) { fails == (recorded.page_count > logical_pages) }

  match self {
    :mixed(hot_pages, hot_writes, seed) => :mixed(Mix(logical_pages, hot_pages, hot_writes, seed))
    :recorded(recorded) => {
      if recorded.page_count > logical_pages {
        fail Refusal.too_many_pages(written: recorded.page_count, logical: logical_pages)
      }

      :recorded(recorded)
    }
  }
}

// Each block was simulated with the limit of its own site. That's within the bounds, and no lower
// than the limit of a block of worse quality.
spec fn fits_the_wafer(blocks: [Block], sites: [Site], rating: Endurance) -> Bool {
  blocks.size == sites.size and every number, block in blocks {
    block.limit == sites[number].limit
      and rating.minimum <= block.limit <= rating.maximum
      and every other, site in sites {
        if site.quality <= sites[number].quality { blocks[other].limit <= block.limit }
      }
  }
}

// Returns how many blocks the logical pages fill, which is rounded down.
fn Request.data_blocks(self) -> Size {
  dies = @layout.die_count()
  if dies == 0 { fail Refusal.no_dies }

  if i128(dies) * @layout.blocks_per_die * @pages_per_block > max_pages { fail Refusal.too_large }

  blocks = dies * @layout.blocks_per_die
  data_blocks = blocks * (workload.whole - @spare.units) / workload.whole
  if data_blocks == 0 { fail Refusal.no_data }
  if blocks - data_blocks < min_spare_blocks { fail Refusal.too_few_spares }
  data_blocks
}
