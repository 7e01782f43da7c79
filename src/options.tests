import system { FakeEnv }

fn request_for(arguments: Str) -> Request {
  words = "--out maps {arguments}".words().map(word => "{word}")
  with Env = FakeEnv { arguments: words } { cli.given<Options>().request(none) }
}

// No two options have the same value, so none can stand in for another.
test "each option reaches its own place" {
  arguments = """
    --wafer 150.5 --edge 2.25 --die-width 9.5 --die-height 14 --blocks-per-die 12
    --pages-per-block 8 --endurance 300 --min-endurance 210 --max-endurance 370 --variation 25
    --wafer-seed 7 --spare 30 --hot-pages 10 --hot-writes 85.5 --workload-seed 11 --writes 5000
    --policy static --policy greedy --wear-gap 6 --initial-erases 45
    """
  expect request_for(arguments) == Request {
    layout: Wafer {
      diameter: 150.5,
      edge: 2.25,
      die_width: 9.5,
      die_height: 14,
      blocks_per_die: 12,
    },
    rating: Endurance { nominal: 300, minimum: 210, maximum: 370, variation: 25 },
    wafer_seed: 7,
    pages_per_block: 8,
    spare: 30,
    initial_erases: 45,
    demand: :mixed(hot_pages: 10, hot_writes: 85.5, seed: 11),
    length: 5000,
    policies: [:static, :greedy],
    gap: 6,
  }
}

test "an option that's left out has its default" {
  expect request_for("") == Request {
    layout: Wafer { diameter: 200, edge: 3, die_width: 20, die_height: 20, blocks_per_die: 36 },
    rating: Endurance { nominal: 1000, minimum: 500, maximum: 2000, variation: 40 },
    wafer_seed: 1,
    pages_per_block: 16,
    spare: 20,
    initial_erases: 0,
    demand: :mixed(hot_pages: 20, hot_writes: 99.9, seed: 1),
    length: none,
    policies: [:greedy, :dynamic, :static, :aware],
    gap: 5,
  }
}

fn bounds_for(arguments: Str) -> (Int, Int) {
  rating = request_for(arguments).rating
  (rating.minimum, rating.maximum)
}

test "the bounds are half and twice the endurance, unless they're given" {
  expect bounds_for("--endurance 1") == (1, 2)
  expect bounds_for("--endurance 301") == (151, 602)
  expect bounds_for("--endurance 600000000") == (300_000_000, 1_000_000_000)
  expect bounds_for("--endurance 300 --min-endurance 1") == (1, 600)
  expect bounds_for("--endurance 300 --max-endurance 300") == (150, 300)
}
