// The command line.
import cli
import ./endurance { Endurance, EraseLimit, Variation }
import ./flash { PagesPerBlock }
import ./policy { Policy, WearGap }
import ./recording { Recording }
import ./span { PageSize }
import ./study { Request }
import ./wafer { BlocksPerDie, Length, Millimeters, Wafer }
import ./workload { Percent }

// Compares wear-leveling policies on a wafer of flash whose blocks don't all wear out alike.
pub data Options {
  out: cli.File,  // the folder to save the maps in
  wafer: Length = 200,  // the wafer's diameter
  edge: Millimeters = 3,  // the width of the rim that has no dies
  die_width: Length = 20,  // the width of a die
  die_height: Length = 20,  // the height of a die
  blocks_per_die: BlocksPerDie = 36,  // erase blocks on each die
  pages_per_block: PagesPerBlock = 16,  // pages in each block
  endurance: EraseLimit = 1000,  // the erase limit of a nominal block
  min_endurance: EraseLimit?,  // the lowest limit (default: half the nominal one)
  max_endurance: EraseLimit?,  // the highest limit (default: twice the nominal one)
  variation: Variation = 40,  // how far the process can move a limit from the nominal one
  wafer_seed: u64 = 1,  // chooses the pattern of variation
  spare: Percent = 20,  // the share of blocks beyond those that the logical pages fill
  // the erases that each block has had before the replay, from 0 to one less than --endurance. A
  // block whose limit is no higher starts retired
  initial_erases: Size = 0,
  hot_pages: Percent?,   // the share of logical pages that are hot (default: 20)
  hot_writes: Percent?,  // the share of writes that go to hot pages (default: 99.9)
  workload_seed: u64?,   // chooses the stream of writes (default: 1)
  // recorded writes to replay over and over, in place of hot and cold pages. Each line is
  // op,offset,length, as in W,8192,4096: W or Write, R or Read, and then two numbers of bytes
  trace: cli.File?,
  page_size: PageSize?,  // the size of a page of the trace (default: 4096)
  writes: Size?,         // the length of the stream (default: until the tenth loss)
  policy: List<Policy>,  // a policy to compare (default: all)
  // the difference in wear at which cold data moves, as a share of --endurance
  wear_gap: WearGap = 5,
}
  where (min_endurance else endurance) <= endurance, "--min-endurance is above --endurance",
    (max_endurance else endurance) >= endurance, "--max-endurance is below --endurance",
    initial_erases < endurance, "--initial-erases has to be below --endurance",
    trace is none or hot_pages is none, "--hot-pages can't be used with --trace",
    trace is none or hot_writes is none, "--hot-writes can't be used with --trace",
    trace is none or workload_seed is none, "--workload-seed can't be used with --trace",
    trace is not none or page_size is none, "--page-size needs --trace"

pub Options is cli.Cli {
  out as "-o --out FOLDER",
  wafer as "--wafer MM",
  edge as "--edge MM",
  die_width as "--die-width MM",
  die_height as "--die-height MM",
  min_endurance as "--min-endurance N",
  variation as "--variation PERCENT",
  spare as "--spare PERCENT",
  hot_pages as "--hot-pages PERCENT",
  hot_writes as "--hot-writes PERCENT",
  trace as "--trace FILE",
  page_size as "--page-size BYTES",
  policy as "-p --policy",
  wear_gap as "--wear-gap PERCENT"
}

pub fn Options.trace_page_size(self) -> PageSize { @page_size else 4096 }

// `recorded` is what was read from the trace, if one was named.
pub fn Options.request(self, recorded: Recording?) -> Request {
  claim never panics
  claim result.rating.nominal == @endurance and result.length == @writes
  claim result.initial_erases == @initial_erases
  claim if recorded is some(recording) { result.demand == :recorded(recording) }

  // Unless they're given, the bounds are half the endurance, rounded up, and twice the endurance.
  claim if @min_endurance is some(given) {
    result.rating.minimum == given
  } else {
    @endurance <= 2 * result.rating.minimum <= @endurance + 1
  }

  claim if @max_endurance is some(given) {
    result.rating.maximum == given
  } else {
    result.rating.maximum == min(2 * @endurance, 1_000_000_000)
  }

  Request {
    layout: Wafer {
      diameter: @wafer,
      edge: @edge,
      die_width: @die_width,
      die_height: @die_height,
      blocks_per_die: @blocks_per_die,
    },
    rating: Endurance {
      nominal: @endurance,
      minimum: @min_endurance else @endurance.ceil_div(2),
      maximum: @max_endurance else min(2 * @endurance, endurance.highest_limit),
      variation: @variation,
    },
    wafer_seed: @wafer_seed,
    pages_per_block: @pages_per_block,
    spare: @spare,
    initial_erases: @initial_erases,
    demand: if recorded is some(recording) {
      :recorded(recording)
    } else {
      :mixed(@hot_pages else 20, @hot_writes else 99.9, @workload_seed else 1)
    },
    length: @writes,
    policies: Set.of(if @policy.is_empty() { Policy.all[..] } else { @policy[..] }).keys(),
    gap: @wear_gap,
  }
}

// The limits come from a request's layout, rating and seed, so this option never changes one.
pub proof fn initial_erases_change_nothing_else(
  given: Options,
  erases: Size,
  recorded: Recording?,
) {
  require erases < given.endurance

  claim identical(Options { ..given, initial_erases: erases }.request(recorded), Request {
    ..given.request(recorded),
    initial_erases: erases,
  })
}
