import random
import ./policy { Policy, WearGap }

type SmallLimit = Int where 1 <= it <= 12
type SmallCount = Int where 1 <= it <= 4

// A drive that's small enough to wear out in a test.
data Sample {
  limits: [SmallLimit; 16],
  pages_per_block: SmallCount,
  data_blocks: SmallCount,
  extra_spares: SmallCount,
  policy: Policy,
  gap: WearGap,
  seed: u8,
}

fn Sample.geometry(self) -> Geometry {
  block_count = @data_blocks + min_spare_blocks + 3 * (@extra_spares - 1)
  Geometry {
    limits: List.filled_by(block_count, number => @limits[number]),
    pages_per_block: @pages_per_block,
    data_blocks: @data_blocks,
    initial_erases: 0,
  }
}

fn Sample.leveling(self) -> Leveling { Leveling { policy: @policy, nominal: 6, gap: @gap } }

// Low pages are much hotter than high ones.
fn Sample.pick_page(self, edit rng: random.Rng) -> Size {
  rng.below(1 + rng.below(1 + rng.below(@data_blocks * @pages_per_block)))
}

fn expect_the_rules(drive: Drive, retired_at_start: Int = 0) {
  var found = List<Id<Page>>()
  for id in drive.flash.live.ids() {
    block = drive.flash.live.at(id)
    expect block.erases < block.limit
    expect drive.flash.valid_pages(id).size <= block.written <= drive.flash.pages_per_block
    found.extend(drive.flash.valid_pages(id))
  }

  expect found.size == drive.flash.pages.size() and Set.of(found) == Set.of(drive.flash.pages.ids())
  expect drive.flash.retired.all((_, block) => block.erases == block.limit)
  expect retired_at_start + drive.losses.size == drive.flash.retired.size
}

test "the rules hold after every write, and after the drive wears out" (sample: Sample) {
  var drive = Drive(sample.geometry(), sample.leveling()), rng = random.new(sample.seed)
  while drive.write(sample.pick_page(edit rng)) { expect_the_rules(drive) }
  expect_the_rules(drive)

  // Only lost blocks wear a drive out, and it stays that way.
  expect not drive.losses.is_empty()
  worn = drive.flash.blocks()
  expect not drive.write(0) and drive.flash.blocks() == worn
}

test "a loss is dated by the writes that came before it" {
  geometry = Geometry {
    limits: [1, 9, 9, 9, 9],
    pages_per_block: 1,
    data_blocks: 1,
    initial_erases: 0,
  }

  var drive = Drive(geometry, Leveling { policy: :greedy, nominal: 9, gap: 5 })

  // Two writes leave two blocks free, so the third starts by collecting block 0.
  expect drive.write(0) and drive.write(0) and drive.losses.is_empty()
  expect drive.write(0) and drive.losses == [2]
}

test "a drive that begins with no live spare block holds its pages, but takes no write" {
  limits: List<EraseLimit> = [2, 9, 1, 9, 3]
  geometry = Geometry { limits, pages_per_block: 2, data_blocks: 2, initial_erases: 3 }
  var drive = Drive(geometry, Leveling { policy: each(Policy.all), nominal: 5, gap: 5 })
  expect not drive.write(0) and drive.losses.is_empty()
  expect drive.flash.blocks().map(block => block.erases) == [2, 3, 1, 3, 3]
  expect_the_rules(drive, retired_at_start: 3)
}

// Rewrites one page of a drive whose other pages never change, and returns each block's erases.
fn erases_after_hammering(chosen: Policy) -> List<Size> {
  geometry = Geometry {
    limits: List.filled(8, 1000),
    pages_per_block: 1,
    data_blocks: 3,
    initial_erases: 0,
  }

  var drive = Drive(geometry, Leveling { policy: chosen, nominal: 1000, gap: 1 })
  for _ in 0..602 { expect drive.write(0) }
  drive.flash.blocks().map(block => block.erases)
}

test "dynamic leveling spreads erases over the blocks that hold no cold data" {
  expect erases_after_hammering(:greedy) == [300, 0, 0, 299, 0, 0, 0, 0]
  expect erases_after_hammering(:dynamic) == [100, 0, 0, 100, 100, 100, 100, 99]
}

test "static leveling also wears the blocks that held cold data" {
  erases = erases_after_hammering(:static).sorted()
  expect erases[7] - erases[0] <= 12  // The gap is 10 erases.
}

// Returns the writes before the first loss, on a drive whose blocks have very different limits.
fn first_loss(chosen: Policy) -> Size {
  limits: List<EraseLimit> = [100, 300, 200, 200, 300, 100, 200, 200]
  geometry = Geometry { limits, pages_per_block: 1, data_blocks: 3, initial_erases: 0 }
  var drive = Drive(geometry, Leveling { policy: chosen, nominal: 200, gap: 5 })
  while drive.losses.is_empty() and drive.write(0) {}
  drive.losses[0]
}

test "static leveling is limited by the weakest block, and aware leveling by all of them" {
  expect 700 < first_loss(:static) < 8 * 100 + 80
  expect 1400 < first_loss(:aware) < 1600
}
