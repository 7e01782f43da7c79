// Two rows of two dies, with two rows of two blocks on each. Every block has its own color.
fn numbered_map(pixels_per_millimeter: F64) -> Text {
  layout = Wafer { diameter: 100, edge: 0, die_width: 40, die_height: 30, blocks_per_die: 4 }
  dies = layout.dies()
  sites = List.filled_by(4 * dies.size, number => {
    area = layout.block_area(dies[number % dies.size], number / dies.size)
    Site { die: number % dies.size, area, quality: 0, limit: 1 }
  })

  shading = Shading {
    fills: List.filled_by(sites.size, number => colors.rgb(0, 0, u8(number))),
    die_labels: List.filled_by(dies.size, number => "L{number}"),
    die_tooltips: List.filled_by(dies.size, number => "T{number}"),
  }

  draw(layout, sites, shading, 100.0 * pixels_per_millimeter).xml()
}

test "blocks and dies are drawn in reading order, from the top left" {
  svg = numbered_map(2.0)
  for number in 0..16 {
    (die, block) = (number % 4, number / 4)
    (left, top) = (-80 + 80 * (die % 2), -60 + 60 * (die / 2))
    place = "x=\"{left + 40 * (block % 2)}\" y=\"{top + 30 * (block / 2)}\""
    expect svg.contains("<rect {place} width=\"40\" height=\"30\" fill=\"#0000{number.hex(2)}\"/>")
    expect svg.contains(
      "<title>T{die}</title>\n<rect x=\"{left}\" y=\"{top}\" width=\"80\" height=\"60\"/>"
    )
  }
}

test "a die has a label if there's room for one, and always has its tooltip" {
  (roomy, cramped) = (numbered_map(1.125), numbered_map(1.05))
  expect roomy.count(">L3</text>") == 1 and not cramped.contains("<text")
  expect cramped.contains("<title>T3</title>")
}
