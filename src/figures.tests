import ./drive { Geometry }
import ./process { Site }
import ./replay { Trial }
import ./wafer { Wafer }
import ./workload { Workload }

// Two dies side by side, with two blocks each. A millimeter is 8 pixels in a map of its own.
fn two_dies() -> Study {
  layout = Wafer { diameter: 90, edge: 0, die_width: 30, die_height: 60, blocks_per_die: 2 }
  blocks: List<Block> = [
    Block { number: 0, limit: 100, erases: 100 },
    Block { number: 1, limit: 200, erases: 100 },
    Block { number: 2, limit: 300, erases: 0 },
    Block { number: 3, limit: 500, erases: 499 },
  ]
  sites = blocks.map(block => {
    die = block.number % 2
    area = layout.block_area(layout.dies()[die], block.number / 2)
    Site { die, area, quality: 0, limit: block.limit }
  })

  geometry = Geometry { limits: sites.map(site => site.limit), pages_per_block: 1, data_blocks: 1 }
  outcome = Outcome {
    policy: :static,
    blocks,
    losses: [1234],
    writes: 2000,
    moves: 500,
    ending: :worn_out,
  }

  trial = Trial { geometry, workload: Workload(1, 0, 0, 1), length: none }
  Study { layout, sites, trial, outcomes: [outcome] }
}

fn svg_named(file_name: Str) -> Text {
  figures = all(two_dies())
  (figures.first_where(figure => figure.file_name == file_name)
    else panic("it's missing")).svg.xml()
}

fn shows_block(svg: Str, left: Int, fill: Str) -> Bool {
  svg.contains("<rect x=\"{left}\" y=\"-240\" width=\"120\" height=\"480\" fill=\"{fill}\"/>")
}

test "each block is drawn in its place, in the color of its remaining life" {
  svg = svg_named("static.svg")
  expect shows_block(svg, -240, "#ff3b30")  // retired
  expect shows_block(svg, -120, "#fde725")  // unworn
  expect shows_block(svg, 0, "#21918c")     // half worn
  expect shows_block(svg, 120, "#440254")   // one erase left
}

test "each die shows the life that's left in all its blocks" {
  svg = svg_named("static.svg")
  expect svg.contains("Die 1: 75.0% of its life left, 1 of 2 blocks retired")
  expect svg.contains("Die 2: 14.4% of its life left, 0 of 2 blocks retired")
  expect svg.contains(">75%</text>") and svg.contains(">14%</text>")
  expect svg.contains("36.5% left after 2,000 writes · first loss: 1,234 · tenth loss: - ·")
}

test "the map of limits runs from the weakest block to the strongest" {
  svg = svg_named("limits.svg")
  expect shows_block(svg, -240, "#082860") and shows_block(svg, -120, "#58a0d0")
  expect shows_block(svg, 0, "#1c64aa") and shows_block(svg, 120, "#f4f9ff")
  expect svg.contains("Die 1: a mean limit of 200 erases") and svg.contains(">350</text>")
}

test "the comparison has the table and every map" {
  svg = svg_named("comparison.svg")
  cells = svg.split_text("font-weight=\"normal\">").list()[1..].map(rest => rest.cut('<').0)
  expect cells == ["static", "1,234", "-", "2,000", "1", "36.5%", "1.25", "worn out"]
  expect svg.contains("Die 1: a mean limit") and svg.contains("Die 1: 75.0% of its life left")
}
