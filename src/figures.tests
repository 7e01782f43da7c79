import ./drive { Geometry }
import ./painter
import ./process { Site }
import ./recording { Recording }
import ./replay { Trial }
import ./sample_studies { Numbers, four_policies, square_dies, two_dies }
import ./span { Span }
import ./svg { Element, parse }

fn svg_named(file_name: Str) -> Text { svg_of(two_dies(), file_name) }

fn svg_of(results: Study, file_name: Str) -> Text {
  figures = all(results)
  (figures.first_where(figure => figure.file_name == file_name)
    else panic("it's missing")).svg.xml()
}

fn shows_block(svg: Str, left: Int, fill: Str) -> Bool {
  svg.contains("<rect x=\"{left}\" y=\"-240\" width=\"120\" height=\"480\" fill=\"{fill}\"/>")
}

test "each block is drawn in its place, in the color of its remaining life" {
  svg = svg_named("static.svg")
  expect shows_block(svg, -240, "#ff3b30")  // retired
  expect shows_block(svg, -120, "#fde725")  // unworn
  expect shows_block(svg, 0, "#21918c")     // half worn
  expect shows_block(svg, 120, "#440254")   // one erase left
}

test "each die shows the life that's left in all its blocks" {
  svg = svg_named("static.svg")
  expect svg.contains("Die 1: 75.0% of its life left, 1 of 2 blocks retired")
  expect svg.contains("Die 2: 14.4% of its life left, 0 of 2 blocks retired")
  expect svg.contains(">75%</text>") and svg.contains(">14%</text>")
  expect svg.contains("36.5% left after 2,000 writes · first loss: 1,234 · tenth loss: - ·")
}

test "the map of limits runs from the weakest block to the strongest" {
  svg = svg_named("limits.svg")
  expect shows_block(svg, -240, "#082860") and shows_block(svg, -120, "#58a0d0")
  expect shows_block(svg, 0, "#1c64aa") and shows_block(svg, 120, "#f4f9ff")
  expect svg.contains("Die 1: a mean limit of 200 erases") and svg.contains(">350</text>")
}

test "the comparison has the table and every map" {
  svg = svg_named("comparison.svg")
  cells = svg.split_text("font-weight=\"normal\">").list()[1..].map(rest => rest.cut('<').0)
  expect cells == ["static", "1,234", "-", "2,000", "1", "36.5%", "1.25", "worn out"]
  expect svg.contains("Die 1: a mean limit") and svg.contains("Die 1: 75.0% of its life left")
}

// Returns what lies between each `start` and the next `end`.
fn between(svg: Str, start: Str, end: Str) -> List<Text> {
  svg.split_text(start).list()[1..].map(rest => "{rest.cut_text(end).0}")
}

data DrawnMap { fills: List<Text>, tooltips: List<Text>, labels: List<Text> }

// Reads the first wafer that's drawn in some SVG.
fn read_map(svg: Str) -> DrawnMap {
  drawing = between(svg, "<circle", "<circle")[0]
  DrawnMap {
    fills: between(between(drawing, "crispEdges", "</g>")[0], "fill=\"", "\""),
    tooltips: between(drawing, "<title>", "</title>"),
    labels: between(drawing, "paint-order=\"stroke\">", "</text>"),
  }
}

test "each policy's map, and its panel in the comparison, show that policy's results" {
  at = each(0..4)
  results = four_policies()
  chosen = results.outcomes[at].policy
  state = "{["90.9%", "81.8%", "72.7%", "54.5%"][at]} left after {100 + at} writes"

  own = svg_of(results, "{chosen.name}.svg")
  expect own.contains(">Remaining life under {chosen.name}: ")
  expect own.contains(
    ">{state} · first loss: {10 + at} · tenth loss: - · stopped at: end of stream<"
  )
  expect read_map(own).fills
    == List.filled_by<Text>(4, number => if number == at { "#ff3b30" } else { "#fde725" })
  expect read_map(own).labels.join(" ") == ["75% 100%", "100% 71%", "25% 100%", "100% 29%"][at]

  // The first panel has the limits.
  panel_start = "<text x=\"190\" font-size=\"14\""
  shown = between(svg_of(results, "comparison.svg"), panel_start, panel_start)[1 + at]
  expect shown.contains(">{chosen.name}: ") and shown.contains(">{state}<")
  expect read_map(shown) == read_map(own)
}

test "the comparison's first panel is the map of limits" {
  comparison = svg_of(four_policies(), "comparison.svg")
  expect read_map(comparison) == read_map(svg_named("limits.svg"))
  expect comparison.contains(">the weakest block is retired after 100 erases<")
}

test "the comparison's panels are side by side, below the table and inside the picture" {
  svg = svg_of(four_policies(), "comparison.svg")
  expect svg.contains("viewBox=\"0 0 1260 1240\"")
  for corner in ["40 340", "440 340", "840 340", "40 790", "440 790"] {
    expect svg.contains("<g transform=\"translate({corner})\">\n<text x=\"190\"")
  }
}

test "a die's numbers are drawn on that die" {
  dies = between(svg_named("static.svg"), "<g><title>", "</g>")
  expect dies.map(die => between(die, "<rect ", "/>")[0])
    == [`x="-240" y="-240" width="240" height="480"`, `x="0" y="-240" width="240" height="480"`]
  expect dies[0].starts_with("Die 1: 75.0%") and dies[0].contains(`<text x="-120" y="4" `)
  expect dies[1].starts_with("Die 2: 14.4%") and dies[1].contains(`<text x="120" y="4" `)
}

// Returns the label and the color at the left end of each legend, and then those at its right end.
fn legend_ends(svg: Str) -> List<Text> {
  lows = between(svg, `<text y="35" font-size="12">`, "<")
  highs = between(svg, `<text x="320" y="35" font-size="12" text-anchor="end">`, "<")
  lefts = between(svg, `<rect x="0" y="8" width="5" height="12" fill="`, "\"")
  rights = between(svg, `<rect x="315" y="8" width="5" height="12" fill="`, "\"")
  List.filled_by(lows.size, at => "{lows[at]} {lefts[at]} to {highs[at]} {rights[at]}")
}

test "a legend gives the colors that its map uses" {
  (limits, life) = ("100 #082860 to 500 #f4f9ff", "0% #440154 to 100% #fde725")
  expect legend_ends(svg_named("limits.svg")) == [limits]
  expect legend_ends(svg_named("static.svg")) == [life]
  expect legend_ends(svg_named("comparison.svg")) == [limits, life]
}

test "the comparison's table has each cell under its heading, and the columns in order" {
  table_svg = between(svg_of(four_policies(), "comparison.svg"), `<g font-size="14">`, "</g>")[0]
  places = between(table_svg, "<text ", " text-anchor")
  columns = [0, 250, 405, 560, 715, 870, 1025, 1180]
  expect places == List.filled_by(5 * 8, at => "x=\"{columns[at % 8]}\" y=\"{18 + 26 * (at / 8)}\"")
}

test "with a trace, the comparison describes it, and fits its passes into the table" {
  recorded = try Recording.of(List.filled(1500, Span { first: 9, end: 10 }))
  trial = Trial { ..two_dies().trial, workload: :recorded(recorded) }
  svg = svg_of(Study { ..two_dies(), trial }, "comparison.svg")
  expect svg.contains(" · 1 logical page, with a trace of 1,500 page writes going to 1 of them<")

  table_svg = between(svg, `<g font-size="14">`, "</g>")[0]
  expect between(table_svg, `"bold">`, "<")[3..6] == ["writes", "passes", "retired"]
  expect between(table_svg, `"normal">`, "<")
    == ["static", "1,234", "-", "2,000", "1.33", "1", "36.5%", "1.25", "worn out"]

  columns = [0, 230, 366, 501, 637, 773, 908, 1044, 1180]
  expect between(table_svg, "<text ", " text-anchor")
    == List.filled_by(2 * 9, at => "x=\"{columns[at % 9]}\" y=\"{18 + 26 * (at / 9)}\"")
}

fn subtitles_of(svg: Str) -> List<Text> { between(svg, `font-size="13" fill="#566070">`, "<") }

test "a used drive's description gets a line of its own, and the comparison makes room for it" {
  wafer_line = "2 dies, 4 blocks, erase limits from 100 to 500"
  workload_line = "1 logical page, with 0% of the writes going to 0 of them"
  expect subtitles_of(svg_named("comparison.svg")) == ["{wafer_line} · {workload_line}"]

  geometry = Geometry { ..two_dies().trial.geometry, initial_erases: 12 }
  used = Study { ..four_policies(), trial: Trial { ..two_dies().trial, geometry } }
  expect subtitles_of(svg_of(used, "limits.svg")) == ["{wafer_line}, starting at 12 erases"]

  svg = svg_of(used, "comparison.svg")
  expect subtitles_of(svg) == ["{wafer_line}, starting at 12 erases", workload_line]
  expect between(svg, `<text x="40" y="`, "\"") == ["44", "68", "86"]
  expect svg.contains("translate(40 108)") and svg.contains("translate(40 358)")
  expect svg.contains("viewBox=\"0 0 1260 1258\"")
}

fn expect_clear_descriptions(results: Study) {
  printed = report.text(results)
  (wafer_line, workload_line) = (printed.lines()[0], printed.lines()[1])
  for figure in all(results) {
    svg = figure.svg.xml()
    lines = subtitles_of(svg)
    match figure.file_name {
      "comparison.svg" => expect lines.join(" · ") == "{wafer_line} · {workload_line}"
      "limits.svg" => expect lines.join("") == wafer_line
      else => expect lines.has(wafer_line) and lines.has(workload_line)
    }

    picture = parse(svg).only("svg")
    extents = painter.extents_in(picture)
    for extent in extents {
      expect 0.0 <= extent.top and extent.bottom <= picture.number("height")
    }

    for line in lines {
      place = extents.first_where(extent => extent.text == line) else panic("it's drawn")
      expect 0.0 <= place.left and place.right <= picture.number("width")
      expect extents.filter(extent => extent.overlaps(place)) == [place]
    }
  }
}

test "every picture says which drive it shows, in whole lines that nothing covers" (
  numbers: Numbers,
) {
  expect_clear_descriptions(numbers.study())
}

test "the descriptions are whole with an endurance of a billion, and the longest counts" {
  longest = Numbers {
    limits: [999_999_999, 999_999_999, 999_999_999, 1_000_000_000],
    erases: each(0, 999_999_999),
    pages_per_block: 1_000_000_000,
    trace_lines: each(0, 255),
    writes: each(0, 1 << 55),
  }

  expect_clear_descriptions(longest.study())
}

data Drawing { map: Element, pixels_per_millimeter: F64 }

// Returns the policy's own map, and its panel in the comparison.
fn drawn_maps(results: Study) -> List<Drawing> {
  own = parse(life_figure(results, results.outcomes[0]).xml()).groups_with("circle")[0]
  shown = parse(comparison_figure(results).xml()).groups_with("circle")[1]
  [
    Drawing { map: own, pixels_per_millimeter: 3.6 },
    Drawing { map: shown, pixels_per_millimeter: 1.9 },
  ]
}

// Returns what's seen at a point of a block, given as a share of its width and of its height.
fn Drawing.seen_on(self, site: Site, across: F64, down: F64) -> Text {
  (x, y) = (site.area.left + across * site.area.width, site.area.top + down * site.area.height)
  painter.seen_at(@map, @pixels_per_millimeter * x, @pixels_per_millimeter * y)
}

// Returns what's seen at the center of a block, in both of its maps.
fn seen_on_block(results: Study, number: Size) -> List<Text> {
  drawn_maps(results).map(map => map.seen_on(results.sites[number], 0.5, 0.5))
}

test "a retired block can be seen under its die's label" {
  middle = 4 * (7 * 16 + 7)
  expect seen_on_block(square_dies(20, 256, [middle]), middle) == ["#ff3b30", "#ff3b30"]
}

test "a retired block can be seen at the edge of its die, though it's smaller than a pixel" {
  expect seen_on_block(square_dies(6, 256, [0]), 0) == ["#ff3b30", "#ff3b30"]
}

type Side = Int where 1 <= it <= 60
type BlockCount = Int where 1 <= it <= 300
type Picks = List<u16> where 1 <= it.size <= 10

test "every retired block can be seen, whatever its size and place" (
  side: Side,
  blocks_per_die: BlockCount,
  picks: Picks,
) {
  retired = picks.map(pick => Int(pick) % (4 * blocks_per_die))
  results = square_dies(side, blocks_per_die, retired)
  for map in drawn_maps(results) {
    for number in retired {
      expect [0.5, 0.1, 0.9].any(at => map.seen_on(results.sites[number], at, at) == "#ff3b30")
    }
  }
}

// Returns the width of each mark in a map.
fn Drawing.mark_sizes(self) -> List<F64> {
  @map.only(`g pointer-events="none"`).children.map(mark => mark.number("width"))
}

test "only a retired block gets a mark, and only if it's small enough to be hidden" {
  // The blocks are 18 pixels each way in their own map, and 9.5 in the comparison.
  expect drawn_maps(square_dies(20, 16, [5, 40])).map(map => map.mark_sizes()) == [[], [3.0, 3.0]]
}

test "many marks shrink, so that they don't turn the map red" {
  maps = drawn_maps(square_dies(20, 400, List.filled_by(1600, number => Int(number))))
  expect maps[0].mark_sizes() == List.filled(1600, 1.8)
  expect maps[1].mark_sizes() == List.filled(1600, 0.95)
}
