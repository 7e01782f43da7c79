// Studies that are made by hand, so that a test knows what their pictures should show.
import ./drive { Geometry }
import ./endurance { Endurance, EraseLimit }
import ./flash { Block, PagesPerBlock }
import ./policy { Policy }
import ./process { Site }
import ./recording { Recording }
import ./replay { Outcome, Trial }
import ./span { Span }
import ./study { Study }
import ./wafer { Millimeters, Wafer }
import ./workload { Mix, Workload }

// Two dies side by side, with two blocks each. A millimeter is 8 pixels in a map of its own.
pub fn two_dies() -> Study {
  layout = Wafer { diameter: 90, edge: 0, die_width: 30, die_height: 60, blocks_per_die: 2 }
  blocks: List<Block> = [
    Block { number: 0, limit: 100, erases: 100 },
    Block { number: 1, limit: 200, erases: 100 },
    Block { number: 2, limit: 300, erases: 0 },
    Block { number: 3, limit: 500, erases: 499 },
  ]
  sites = blocks.map(block => {
    die = block.number % 2
    area = layout.block_area(layout.dies()[die], block.number / 2)
    Site { die, area, quality: 0, limit: block.limit }
  })

  geometry = Geometry {
    limits: sites.map(site => site.limit),
    pages_per_block: 1,
    data_blocks: 1,
    initial_erases: 0,
  }

  outcome = Outcome {
    policy: :static,
    blocks,
    losses: [1234],
    writes: 2000,
    moves: 500,
    ending: :worn_out,
  }

  trial = Trial { geometry, workload: :mixed(Mix(1, 0, 0, 1)), length: none }
  Study { layout, sites, trial, outcomes: [outcome] }
}

// Each policy has retired a different block, and left the others unworn.
pub fn four_policies() -> Study {
  order: List<Policy> = [:aware, :greedy, :static, :dynamic]
  outcomes = List.filled_by(4, at => Outcome {
    policy: order[at],
    blocks: two_dies().outcomes[0].blocks.map(block => {
      Block { ..block, erases: if block.number == at { block.limit } else { 0 } }
    }),
    losses: [10 + at],
    writes: 100 + at,
    moves: 0,
    ending: :end_of_stream,
  })

  Study { ..two_dies(), outcomes }
}

// `two_dies`, with a trace that writes one page 1,500 times.
pub fn with_trace() -> Study {
  recorded = Recording.of(List.filled(1500, Span { first: 9, end: 10 })) else panic("it has writes")
  Study { ..two_dies(), trial: Trial { ..two_dies().trial, workload: :recorded(recorded) } }
}

// `four_policies`, on a drive that started at 12 erases.
pub fn used_drive() -> Study {
  geometry = Geometry { ..two_dies().trial.geometry, initial_erases: 12 }
  Study { ..four_policies(), trial: Trial { ..two_dies().trial, geometry } }
}

// The numbers that make a picture's descriptions long or short.
pub data Numbers {
  limits: [EraseLimit; 4],
  erases: Size,
  pages_per_block: PagesPerBlock,
  trace_lines: u8,  // With 0, the workload is a mix.
  writes: Size,
}

pub fn Numbers.study(self) -> Study {
  base = four_policies()
  geometry = Geometry {
    limits: copy @limits[..],
    pages_per_block: @pages_per_block,
    data_blocks: 1,
    initial_erases: @erases % (@limits.max() else panic("there are four")),
  }

  spans = List.filled(@trace_lines, Span { first: 0, end: @pages_per_block })
  load: Workload = if Recording.of(spans) is some(recorded) {
    :recorded(recorded)
  } else {
    :mixed(Mix { hot_pages: @pages_per_block, cold_pages: 0, hot_writes: 100, seed: 1 })
  }

  outcomes = base.outcomes.map(outcome => {
    Outcome { ..outcome, losses: List.filled(10, @writes), writes: @writes }
  })

  Study { ..base, trial: Trial { geometry, workload: load, length: none }, outcomes }
}

// Four square dies in the middle of a 200 mm wafer, whose blocks are unworn unless they're retired.
pub fn square_dies(side: Int, blocks_per_die: Int, retired: [Int]) -> Study {
  layout = Wafer {
    diameter: 200,
    edge: Millimeters.units(10_000 - 150 * side),
    die_width: Millimeters.units(100 * side),
    die_height: Millimeters.units(100 * side),
    blocks_per_die,
  }

  sites =
    process.fabricate(layout, Endurance { nominal: 9, minimum: 9, maximum: 9, variation: 0 }, 1)
  blocks = List.filled_by(sites.size, number => {
    Block { number, limit: 9, erases: if retired.has(number) { 9 } else { 0 } }
  })

  base = two_dies()
  geometry = Geometry { ..base.trial.geometry, limits: sites.map(site => site.limit) }
  Study {
    layout,
    sites,
    trial: Trial { ..base.trial, geometry },
    outcomes: [Outcome { ..base.outcomes[0], blocks }],
  }
}
