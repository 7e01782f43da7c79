import ./endurance { EraseLimit }
import ./model { Model, ModelBlock }
import ./policy { WearGap }
import ./recording { Recording }
import ./span { Span }
import ./workload { Mix, Percent }

type SmallLimit = Int where 1 <= it <= 9
type PageCount = Int where 1 <= it <= 4
type DataBlocks = Int where 2 <= it <= 8
type SpareBlocks = Int where 3 <= it <= 24

data Sample {
  limits: [SmallLimit; 32],
  pages_per_block: PageCount,
  data_blocks: DataBlocks,
  spare_blocks: SpareBlocks,
  hot_writes: Percent,
  length: u8?,
  gap: WearGap,
  seed: u64,
}

fn Sample.trial(self) -> Trial {
  Trial {
    geometry: Geometry {
      limits: List.filled_by(@data_blocks + @spare_blocks, number => @limits[number]),
      pages_per_block: @pages_per_block,
      data_blocks: @data_blocks,
      initial_erases: 0,
    },
    workload: :mixed(Mix(u32(@data_blocks * @pages_per_block), 50, @hot_writes, @seed)),
    length: @length.map(length => Size(length)),
  }
}

fn expect_same_as_model(trial: Trial, leveling: Leveling) {
  // The stream is made here without knowing the policy, so each policy has to get the same one.
  var stream = trial.workload.stream()
  expect_same_as_model_given(trial, leveling, _ => stream.next_page())
}

// `page_after` gives the model its next page, after so many writes.
fn expect_same_as_model_given(trial: Trial, leveling: Leveling, page_after: fn(Int) -> Int) {
  var plain = Model {
    policy: leveling.policy.name,
    nominal: leveling.nominal,
    gap: leveling.gap,
    pages_per_block: trial.geometry.pages_per_block,
    data_blocks: trial.geometry.data_blocks,
    blocks: trial.geometry.limits.map(limit => ModelBlock { limit }),
  }

  plain.cycle(trial.geometry.initial_erases)
  plain.fill()

  var ending: Ending = if trial.length is none { :tenth_loss } else { :end_of_stream }
  while if trial.length is some(length) { plain.writes < length } else { plain.losses.size < 10 } {
    if not plain.write(page_after(plain.writes)) {
      ending = :worn_out
      break
    }
  }

  outcome = trial.run(leveling)
  expect outcome.blocks.map(block => (Int(block.limit), Int(block.erases)))
    == plain.blocks.map(block => (block.limit, block.erases))
  expect outcome.losses.map(loss => Int(loss)) == plain.losses
  expect outcome.writes == plain.writes and outcome.moves == plain.moves
  expect outcome.ending == ending and outcome.policy == leveling.policy
}

test "a replay agrees with a plain model" (sample: Sample, chosen: Policy) {
  expect_same_as_model(sample.trial(), Leveling { policy: chosen, nominal: 5, gap: sample.gap })
}

test "a replay on a used drive agrees with a plain model" (
  sample: Sample,
  erases: SmallLimit,
  chosen: Policy,
) {
  // Any count that leaves enough live blocks for the data, from none up to the most that does.
  unworn = sample.trial()
  too_many = unworn.geometry.limits.sorted()[sample.spare_blocks]
  geometry = Geometry { ..unworn.geometry, initial_erases: erases % too_many }
  leveling = Leveling { policy: chosen, nominal: 5, gap: sample.gap }
  expect_same_as_model(Trial { ..unworn, geometry }, leveling)
}

type Writes = List<(u8, PageCount)> where it.size > 0

test "a replay of a trace agrees with a plain model" (
  sample: Sample,
  drawn: Writes,
  chosen: Policy,
) {
  // The writes are in two distant regions, which together are no larger than the drive.
  half = sample.data_blocks * sample.pages_per_block / 2
  writes = drawn.map(((place, length)) => {
    (region, first) = (1000 * (1 + Int(place) % 2), Int(place) / 2 % half)
    Span { first: region + first, end: region + min(first + length, half) }
  })

  pages = writes.flat_map(write => List.filled_by(write.size(), at => Int(write.first + at)))
  by_address = Set.of(pages).keys().sorted()
  trial = Trial { ..sample.trial(), workload: :recorded(try Recording.of(writes)) }
  leveling = Leveling { policy: chosen, nominal: 5, gap: sample.gap }
  expect_same_as_model_given(trial, leveling, count => {
    by_address.find(pages[count % pages.size]) else panic("it's written")
  })
}

fn larger_trial(length: Size?) -> Trial {
  limits: List<EraseLimit> = List.filled_by(48, number => 15 + number * 7 % 20)
  Trial {
    geometry: Geometry { limits, pages_per_block: 4, data_blocks: 24, initial_erases: 0 },
    workload: :mixed(Mix(96, 20, 90, 1)),
    length,
  }
}

test "a longer replay agrees with the model, however it ends" {
  leveling = Leveling { policy: each(Policy.all), nominal: 25, gap: 10 }
  expect_same_as_model(larger_trial(each(none, some(1000), some(1_000_000))), leveling)
}

// The lowest limit is 15. 17 erases retire 9 blocks, 18 retire 11, and 23 leave one spare block.
test "a longer replay on a used drive agrees with the model, however many blocks it began without" {
  unworn = larger_trial(each(none, some(1_000_000)))
  geometry = Geometry { ..unworn.geometry, initial_erases: each(14, 15, 17, 18, 23) }
  leveling = Leveling { policy: each(Policy.all), nominal: 25, gap: 10 }
  expect_same_as_model(Trial { ..unworn, geometry }, leveling)
}

test "a stream of a fixed length goes on past the tenth loss, until the drive is worn out" {
  leveling = Leveling { policy: :static, nominal: 25, gap: 10 }
  to_tenth = larger_trial(none).run(leveling)
  to_end = larger_trial(1_000_000).run(leveling)
  expect to_tenth.ending == :tenth_loss and to_end.ending == :worn_out
  expect to_end.losses.size > 10 and to_end.losses[..10] == to_tenth.losses[..10]
}

// At first all blocks are equally worn, and the lowest ones hold the hot pages. Moving those onto a
// worn block would get it erased again at once.
test "static leveling beats dynamic even when blocks last only a few erases" {
  trial = Trial {
    geometry: Geometry {
      limits: List.filled(500, 8),
      pages_per_block: 16,
      data_blocks: 400,
      initial_erases: 0,
    },
    workload: :mixed(Mix(6400, 20, 99.9, 1)),
    length: none,
  }

  leveling = Leveling { policy: :static, nominal: 8, gap: 5 }
  expect trial.run(leveling).losses[0]
    > trial.run(Leveling { ..leveling, policy: :dynamic }).losses[0]
}
