// These tests draw the studies of sample_studies.tests, and read them back with picture.tests.
import ./painter
import ./picture { Label, Picture, WaferMap }
import ./process { Site }
import ./sample_studies { Numbers, four_policies, square_dies, two_dies, used_drive, with_trace }

const red = "#ff3b30"     // a retired block
const yellow = "#fde725"  // an unworn one

fn drawn(results: Study, file_name: Str) -> Picture {
  figures = all(results)
  found = figures.first_where(figure => figure.file_name == file_name) else panic("it's missing")
  Picture.of(found.svg.xml())
}

// ---- What a map shows ----

test "each block is drawn in its place" {
  expect drawn(two_dies(), each("static.svg", "limits.svg")).map().block_areas()
    == [-240.0, 0.0, -120.0, 120.0].map(left => (left, -240.0, 120.0, 480.0))
}

test "each block has the color of its remaining life" {
  // They are retired, half worn, unworn, and one erase from the limit.
  expect drawn(two_dies(), "static.svg").map().fills() == [red, "#21918c", yellow, "#440254"]
}

test "each die shows the life that's left in all its blocks" {
  shown = drawn(two_dies(), "static.svg")
  expect shown.map().tooltips() == [
    "Die 1: 75.0% of its life left, 1 of 2 blocks retired",
    "Die 2: 14.4% of its life left, 0 of 2 blocks retired",
  ]
  expect shown.map().labels() == ["75%", "14%"]
  expect shown.subtitles()[0]
    == "36.5% left after 2,000 writes · first loss: 1,234 · tenth loss: - · stopped at: worn out"
}

test "a die's numbers are drawn on that die" {
  dies = drawn(two_dies(), "static.svg").map().dies()
  expect dies.map(die => die.area) == [(-240.0, -240.0, 240.0, 480.0), (0.0, -240.0, 240.0, 480.0)]
  expect dies[0].label == Label { text: "75%", x: -120.0, y: 4.0 }
  expect dies[1].label == Label { text: "14%", x: 120.0, y: 4.0 }
}

test "the map of limits runs from the weakest block to the strongest" {
  map = drawn(two_dies(), "limits.svg").map()
  expect map.fills() == ["#082860", "#1c64aa", "#58a0d0", "#f4f9ff"]
  expect map.tooltips()[0] == "Die 1: a mean limit of 200 erases" and map.labels() == ["200", "350"]
}

test "a legend gives the colors that its map uses" {
  (limits, life) = ("100 #082860 to 500 #f4f9ff", "0% #440154 to 100% #fde725")
  expect drawn(two_dies(), "limits.svg").legends() == [limits]
  expect drawn(two_dies(), "static.svg").legends() == [life]
  expect drawn(two_dies(), "comparison.svg").legends() == [limits, life]
}

// ---- What the comparison shows ----

test "the comparison has the table and every map" {
  comparison = drawn(two_dies(), "comparison.svg")
  expect comparison.table_rows()[1..]
    == [["static", "1,234", "-", "2,000", "1", "36.5%", "1.25", "worn out"]]
  expect comparison.panels().map(panel => panel.map.tooltips()[0])
    == ["Die 1: a mean limit of 200 erases", "Die 1: 75.0% of its life left, 1 of 2 blocks retired"]
}

test "the comparison's first panel is the map of limits" {
  first = drawn(four_policies(), "comparison.svg").panels()[0]
  expect first.map.contents() == drawn(two_dies(), "limits.svg").map().contents()
  expect first.subtitle == "the weakest block is retired after 100 erases"
}

test "each policy's map, and its panel in the comparison, show that policy's results" {
  at = each(0..4)
  results = four_policies()
  chosen = results.outcomes[at].policy
  state = "{["90.9%", "81.8%", "72.7%", "54.5%"][at]} left after {100 + at} writes"

  own = drawn(results, "{chosen.name}.svg")
  expect own.title().starts_with("Remaining life under {chosen.name}: ")
  expect own.subtitles()[0]
    == "{state} · first loss: {10 + at} · tenth loss: - · stopped at: end of stream"
  expect own.map().fills()
    == List.filled_by<Text>(4, number => if number == at { red } else { yellow })
  expect own.map().labels().join(" ") == ["75% 100%", "100% 71%", "25% 100%", "100% 29%"][at]

  // The first panel has the limits.
  shown = drawn(results, "comparison.svg").panels()[1 + at]
  expect shown.title.starts_with("{chosen.name}: ") and shown.subtitle == state
  expect shown.map.contents() == own.map().contents()
}

test "with a trace, the comparison describes it, and its table has the passes" {
  comparison = drawn(with_trace(), "comparison.svg")
  expect comparison.subtitles()[0]
    .ends_with(" · 1 logical page, with a trace of 1,500 page writes going to 1 of them")

  rows = comparison.table_rows()
  expect rows[0][3..6] == ["writes", "passes", "retired"]
  expect rows[1..] == [["static", "1,234", "-", "2,000", "1.33", "1", "36.5%", "1.25", "worn out"]]
}

// ---- Layout ----

test "the comparison's panels are side by side, below the table and inside the picture" {
  comparison = drawn(four_policies(), "comparison.svg")
  expect comparison.size() == (1260.0, 1240.0)
  expect comparison.panels().map(panel => panel.corner)
    == [(40.0, 340.0), (440.0, 340.0), (840.0, 340.0), (40.0, 790.0), (440.0, 790.0)]
}

fn expect_grid(results: Study, row_count: Size, columns: [Int]) {
  rows = drawn(results, "comparison.svg").cells()
  expect rows.map(row => row.map(cell => (cell.number("x"), cell.number("y"))))
    == List.filled_by(row_count, at => columns.map(x => (F64(x), F64(18 + 26 * at))))
}

test "the comparison's table has each cell under its heading, and the columns in order" {
  expect_grid(four_policies(), 5, [0, 250, 405, 560, 715, 870, 1025, 1180])
}

test "a trace's passes fit into the same width" {
  expect_grid(with_trace(), 2, [0, 230, 366, 501, 637, 773, 908, 1044, 1180])
}

test "the comparison makes room for a used drive's second line" {
  comparison = drawn(used_drive(), "comparison.svg")
  expect comparison.heading().map(line => (line.number("x"), line.number("y")))
    == [(40.0, 44.0), (40.0, 68.0), (40.0, 86.0)]
  expect comparison.cells()[0][0].style.origin == (40.0, 108.0)
  expect comparison.panels()[0].corner == (40.0, 358.0)
  expect comparison.size() == (1260.0, 1258.0)
}

// ---- The descriptions of the wafer and the workload ----

test "a used drive's description gets a line of its own" {
  wafer_line = "2 dies, 4 blocks, erase limits from 100 to 500"
  workload_line = "1 logical page, with 0% of the writes going to 0 of them"
  expect drawn(two_dies(), "comparison.svg").subtitles() == ["{wafer_line} · {workload_line}"]

  used_line = "{wafer_line}, starting at 12 erases"
  expect drawn(used_drive(), "limits.svg").subtitles() == [used_line]
  expect drawn(used_drive(), "comparison.svg").subtitles() == [used_line, workload_line]
}

fn expect_clear_descriptions(results: Study) {
  printed = report.text(results)
  (wafer_line, workload_line) = (printed.lines()[0], printed.lines()[1])
  for figure in all(results) {
    shown = Picture.of(figure.svg.xml())
    lines = shown.subtitles()
    match figure.file_name {
      "comparison.svg" => expect lines.join(" · ") == "{wafer_line} · {workload_line}"
      "limits.svg" => expect lines.join("") == wafer_line
      else => expect lines.has(wafer_line) and lines.has(workload_line)
    }

    ((width, height), extents) = (shown.size(), painter.extents_in(shown.root))
    for extent in extents { expect 0.0 <= extent.top and extent.bottom <= height }
    for line in lines {
      place = extents.first_where(extent => extent.text == line) else panic("it's drawn")
      expect 0.0 <= place.left and place.right <= width
      expect extents.filter(extent => extent.overlaps(place)) == [place]
    }
  }
}

test "every picture says which drive it shows, in whole lines that nothing covers" (
  numbers: Numbers,
) {
  expect_clear_descriptions(numbers.study())
}

test "the descriptions are whole with an endurance of a billion, and the longest counts" {
  longest = Numbers {
    limits: [999_999_999, 999_999_999, 999_999_999, 1_000_000_000],
    erases: each(0, 999_999_999),
    pages_per_block: 1_000_000_000,
    trace_lines: each(0, 255),
    writes: each(0, 1 << 55),
  }

  expect_clear_descriptions(longest.study())
}

// ---- Marks on retired blocks ----

data Drawing { map: WaferMap, pixels_per_millimeter: F64 }

// Returns the policy's own map, and its panel in the comparison.
fn drawn_maps(results: Study) -> List<Drawing> {
  own = Picture.of(life_figure(results, results.outcomes[0]).xml()).map()
  shown = Picture.of(comparison_figure(results).xml()).panels()[1].map
  [
    Drawing { map: own, pixels_per_millimeter: 3.6 },
    Drawing { map: shown, pixels_per_millimeter: 1.9 },
  ]
}

// Returns what's seen at a point of a block, given as a share of its width and of its height.
fn Drawing.seen_on(self, site: Site, across: F64, down: F64) -> Text {
  (x, y) = (site.area.left + across * site.area.width, site.area.top + down * site.area.height)
  painter.seen_at(@map.group, @pixels_per_millimeter * x, @pixels_per_millimeter * y)
}

// Returns what's seen at the center of a block, in both of its maps.
fn seen_on_block(results: Study, number: Size) -> List<Text> {
  drawn_maps(results).map(drawing => drawing.seen_on(results.sites[number], 0.5, 0.5))
}

test "a retired block can be seen under its die's label" {
  middle = 4 * (7 * 16 + 7)
  expect seen_on_block(square_dies(20, 256, [middle]), middle) == [red, red]
}

test "a retired block can be seen at the edge of its die, though it's smaller than a pixel" {
  expect seen_on_block(square_dies(6, 256, [0]), 0) == [red, red]
}

type Side = Int where 1 <= it <= 60
type BlockCount = Int where 1 <= it <= 300
type Picks = List<u16> where 1 <= it.size <= 10

test "every retired block can be seen, whatever its size and place" (
  side: Side,
  blocks_per_die: BlockCount,
  picks: Picks,
) {
  retired = picks.map(pick => Int(pick) % (4 * blocks_per_die))
  results = square_dies(side, blocks_per_die, retired)
  for drawing in drawn_maps(results) {
    for number in retired {
      expect [0.5, 0.1, 0.9].any(at => drawing.seen_on(results.sites[number], at, at) == red)
    }
  }
}

test "only a retired block gets a mark, and only if it's small enough to be hidden" {
  // The blocks are 18 pixels each way in their own map, and 9.5 in the comparison.
  expect drawn_maps(square_dies(20, 16, [5, 40])).map(drawing => drawing.map.mark_widths())
    == [[], [3.0, 3.0]]
}

test "many marks shrink, so that they don't turn the map red" {
  drawings = drawn_maps(square_dies(20, 400, List.filled_by(1600, number => Int(number))))
  expect drawings[0].map.mark_widths() == List.filled(1600, 1.8)
  expect drawings[1].map.mark_widths() == List.filled(1600, 0.95)
}
