const layout = Wafer { diameter: 200, edge: 3, die_width: 20, die_height: 20, blocks_per_die: 64 }
const rating = Endurance { nominal: 1000, minimum: 500, maximum: 2000, variation: 30 }

test "blocks are numbered across the dies" {
  dies = layout.dies()
  sites = fabricate(layout, rating, 1)
  expect sites.size == dies.size * 64
  for number, site in sites {
    expect site.die == number % dies.size
    expect site.area == layout.block_area(dies[site.die], number / dies.size)
  }
}

test "a seed repeats its wafer, and another seed makes another" {
  expect fabricate(layout, rating, 1) == fabricate(layout, rating, 1)
  expect fabricate(layout, rating, 1) != fabricate(layout, rating, 2)
}

test "quality varies widely over the wafer, but little between neighbors, even on two dies" {
  sites = fabricate(layout, rating, u64(each(0..8)))
  qualities = sites.map(site => site.quality).sorted()
  expect qualities[qualities.size - 1] - qualities[0] > best_quality

  // The blocks are 2.5 mm squares.
  by_corner = Map.of(sites, site => (corner(site.area), site.quality))
  for (column, row), quality in by_corner {
    for neighbor in [(column + 1, row), (column, row + 1)] {
      if by_corner.get(neighbor) is some(other) {
        expect (other - quality).abs() < best_quality / 6
      }
    }
  }
}

fn corner(area: Rectangle) -> (Int, Int) {
  ((area.left / 2.5).to_int_clamped(-99, 99), (area.top / 2.5).to_int_clamped(-99, 99))
}

test "with no variation, every block has the nominal limit" {
  sites = fabricate(layout, Endurance { ..rating, variation: 0 }, 1)
  expect sites.all(site => site.limit == 1000)
}

test "the wafer's center varies as much as anywhere else" {
  one_block = Wafer { diameter: 30, edge: 0, die_width: 20, die_height: 20, blocks_per_die: 1 }
  qualities =
    List.filled_by(40, seed => fabricate(one_block, rating, u64(seed))[0].quality).sorted()
  expect qualities[0] < -best_quality / 2 and qualities[39] > best_quality / 2
}
