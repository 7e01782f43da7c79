import ./picture { WaferMap }
import ./svg

// Two rows of two dies, with two rows of two blocks on each. Every block has its own color.
fn numbered_map(pixels_per_millimeter: F64) -> WaferMap {
  layout = Wafer { diameter: 100, edge: 0, die_width: 40, die_height: 30, blocks_per_die: 4 }
  dies = layout.dies()
  sites = List.filled_by(4 * dies.size, number => {
    area = layout.block_area(dies[number % dies.size], number / dies.size)
    Site { die: number % dies.size, area, quality: 0, limit: 1 }
  })

  shading = Shading {
    fills: List.filled_by(sites.size, number => colors.rgb(0, 0, u8(number))),
    die_labels: List.filled_by(dies.size, number => "L{number}"),
    die_tooltips: List.filled_by(dies.size, number => "T{number}"),
  }

  WaferMap { group: svg.parse(draw(layout, sites, shading, 100.0 * pixels_per_millimeter).xml()) }
}

test "blocks and dies are drawn in reading order, from the top left" {
  map = numbered_map(2.0)
  for number in 0..16 {
    (die, block) = (number % 4, number / 4)
    (left, top) = (-80 + 80 * (die % 2), -60 + 60 * (die / 2))
    expect map.block_areas()[number]
      == (F64(left + 40 * (block % 2)), F64(top + 30 * (block / 2)), 40.0, 30.0)
    expect map.fills()[number] == "#0000{number.hex(2)}"
    expect map.dies()[die].area == (F64(left), F64(top), 80.0, 60.0)
    expect map.tooltips()[die] == "T{die}"
  }
}

test "a die has a label if there's room for one, and always has its tooltip" {
  (roomy, cramped) = (numbered_map(1.125), numbered_map(1.05))
  expect roomy.labels() == ["L0", "L1", "L2", "L3"] and cramped.group.all("text").is_empty()
  expect cramped.tooltips() == ["T0", "T1", "T2", "T3"]
}
