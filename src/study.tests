import ./span { Span }

// Four dies of 10 blocks. No two of its numbers are the same, so none can stand in for another.
fn small() -> Request {
  Request {
    layout: Wafer { diameter: 66, edge: 1, die_width: 20, die_height: 22, blocks_per_die: 10 },
    rating: Endurance { nominal: 40, minimum: 15, maximum: 90, variation: 80 },
    wafer_seed: 7,
    pages_per_block: 4,
    spare: 36,
    initial_erases: 0,
    demand: :mixed(hot_pages: 21, hot_writes: 95, seed: 11),
    length: none,
    policies: [:aware, :greedy, :static, :dynamic],
    gap: 12,
  }
}

test "every block is replayed with the limit of its own site" {
  results = small().run()
  expect results.layout == small().layout
  expect results.sites == process.fabricate(small().layout, small().rating, 7)

  limits = results.sites.map(site => site.limit)
  expect Set.of(limits).size > 10 and limits != limits.reversed()
  expect results.trial.geometry.limits == limits
  for outcome in results.outcomes { expect outcome.blocks.map(block => block.limit) == limits }
}

test "each policy is replayed on the drive and the workload that were asked for" {
  length: Size? = each(none, some(2000))
  results = Request { ..small(), length }.run()

  // 64% of 40 blocks is 25.6, and those 25 blocks hold 100 pages.
  limits = results.sites.map(site => site.limit)
  trial = Trial {
    geometry: Geometry { limits, pages_per_block: 4, data_blocks: 25, initial_erases: 0 },
    workload: :mixed(Mix { hot_pages: 21, cold_pages: 79, hot_writes: 95, seed: 11 }),
    length,
  }

  expect results.trial == trial
  expect results.outcomes
    == small().policies.map(chosen => trial.run(Leveling { policy: chosen, nominal: 40, gap: 12 }))
}

test "initial erases wear every policy's blocks alike, and change no limit" {
  (unworn, erases) = (small().run(), each(0..54))
  results = Request { ..small(), initial_erases: erases, length: 0 }.run()
  expect results.sites == unworn.sites and results.trial.workload == unworn.trial.workload
  for outcome in results.outcomes {
    expect outcome.blocks == results.outcomes[0].blocks
    expect outcome.blocks.map(block => (block.limit, Int(block.erases)))
      == unworn.sites.map(site => (site.limit, min(erases, site.limit)))
  }
}

test "initial erases may retire every spare block, and no more" {
  request = Request { ..small(), spare: 35, length: 50 }
  limits = request.run().trial.geometry.limits.sorted()

  // 14 of the 40 blocks are spare.
  expect limits[13] < limits[14]
  for outcome in Request { ..request, initial_erases: limits[13] }.run().outcomes {
    expect outcome.losses.is_empty() and outcome.retired() == 14
    expect outcome.writes == 0 and outcome.ending == :worn_out
  }

  expect Request { ..request, initial_erases: limits[14] }.run() fails :too_worn
}

test "a trace may write every logical page, and no more" {
  full = try Recording.of([Span { first: 500, end: 560 }, Span { first: 0, end: 40 }])
  expect Request { ..small(), demand: :recorded(full) }.run().trial.workload == :recorded(full)

  over = try Recording.of([Span { first: 500, end: 561 }, Span { first: 0, end: 40 }])
  request = Request { ..small(), demand: :recorded(over), length: 0 }
  expect request.run() fails :too_many_pages(written: 101, logical: 100)
}

test "a drive needs one data block and three spare ones, and no more" {
  request = Request {
    ..small(),
    demand: :mixed(hot_pages: 21, hot_writes: 0, seed: 11),
    length: 50,
  }

  expect Request { ..request, spare: 5 }.run() fails :too_few_spares
  expect Request { ..request, spare: 5.01 }.run().trial.geometry.data_blocks == 37
  expect Request { ..request, spare: 97.5 }.run().trial.geometry.data_blocks == 1
  expect Request { ..request, spare: 97.51 }.run() fails :no_data
}

test "a wafer may have 4,294,967,295 pages, and no more" {
  one_die = Wafer { ..small().layout, diameter: 35, blocks_per_die: 65_537 }
  expect Request { ..small(), layout: one_die, pages_per_block: 65_535 }.data_blocks() == 41_943

  square = Wafer { ..one_die, blocks_per_die: 65_536 }
  expect Request { ..small(), layout: square, pages_per_block: 65_536 }.run() fails :too_large
}
