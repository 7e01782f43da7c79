// Makes the SVG files.
import markup
import ./flash { Block }
import ./palette { Scale }
import ./replay { Outcome }
import ./report
import ./study { Study }
import ./wafer_map { Shading }

// Every size is in pixels, and one that depends on others is worked out from them.
const margin = 40  // at the left and the right of a picture

// Each picture is headed by a title, and by one or more subtitles.
const title_baseline = 44
const first_subtitle_baseline = title_baseline + 24
const subtitle_height = 18

// On average, a subtitle's characters are narrower than this, even in a wide fallback font.
const subtitle_char_width = 7

// A legend is a bar of colored steps. Its caption is at its top, and its labels at its bottom.
const legend_steps = 64
const legend_step_width = 5
const legend_width = legend_steps * legend_step_width
const legend_height = 35

// A picture of one map has its legend below it.
const map_diameter = 720
const gap_above_map = 27
const gap_below_map = 30
const gap_below_legend = 20

// In the comparison, a panel is a smaller map with two lines above it.
const panel_width = 380
const panel_heading_height = 30
const panel_height = panel_heading_height + panel_width
const panel_spacing_across = panel_width + 20
const panel_spacing_down = panel_height + 40
const panels_per_row = 3

// The comparison's table is as wide as a row of panels.
const table_width = (panels_per_row - 1) * panel_spacing_across + panel_width
const policy_column_width = 95
const row_height = 26
const gap_above_table = 22
const gap_below_table = 40
const gap_above_panels = 45

pub data Figure { file_name: Text, svg: Html }

pub fn all(results: Study) -> List<Figure> {
  var figures: List<Figure> = [
    Figure { file_name: "comparison.svg", svg: comparison_figure(results) },
    Figure { file_name: "limits.svg", svg: limits_figure(results) },
  ]
  for outcome in results.outcomes {
    svg = life_figure(results, outcome)
    figures.push(Figure { file_name: "{outcome.policy.name}.svg", svg })
  }

  figures
}

// The table, then the legends, and then the rows of panels.
fn comparison_figure(results: Study) -> Html {
  lowest_limit = report.limit_range(results).0
  weakest = "the weakest block is retired after {lowest_limit.with_noun("erase", "erases")}"
  var panels: List<Html> = [panel(results, "Erase limits", weakest, limits_shading(results))]
  for outcome in results.outcomes {
    title = "{outcome.policy.name}: {outcome.policy.summary}"
    panels.push(panel(results, title, state(outcome), life_shading(results, outcome)))
  }

  subtitles = comparison_subtitles(results)
  rows = report.rows(results.outcomes, results.trial.workload)
  table_top = heading_bottom(subtitles) + gap_above_table
  legends_top = table_top + row_height * rows.size + gap_below_table
  panels_top = legends_top + legend_height + gap_above_panels
  height = panels_top + panel_spacing_down * panels.size.ceil_div(panels_per_row)

  // The legends are centered above the first two panels.
  legends: Html =
    "{moved(0, 0, limits_legend(results))}{moved(panel_spacing_across, 0, life_legend())}"
  var parts: List<Html> = [
    moved(margin, table_top, table_of(rows)),
    moved(margin + (panel_width - legend_width) / 2, legends_top, legends),
  ]
  for at, shown in panels {
    (row, column) = (at / panels_per_row, at % panels_per_row)
    left = margin + panel_spacing_across * column
    parts.push(moved(left, panels_top + panel_spacing_down * row, shown))
  }

  document(table_width, height, "Wear leveling under process variation", subtitles, "{parts}")
}

// A used drive's description is longer, so it's easier to read on a line of its own.
fn comparison_subtitles(results: Study) -> List<Text> {
  lines: List<Text> = [report.describe_wafer(results), report.describe_workload(results)]
  if results.starts_used() { lines } else { [lines.join(" · ")] }
}

fn panel(results: Study, title: Str, subtitle: Str, shading: Shading) -> Html {
  map = wafer_map.draw(results.layout, results.sites, shading, F64(panel_width))
  radius = panel_width / 2
  """
    <text x="{radius}" font-size="14" font-weight="bold" text-anchor="middle">{title}</text>
    <text x="{radius}" y="18" font-size="12" fill="#566070" text-anchor="middle">{subtitle}</text>
    {moved(radius, panel_heading_height + radius, map)}
    """
}

// The first row is the heading. The first column is aligned left, and the others right.
fn table_of(rows: [List<Text>]) -> Html {
  var parts = List<Html>()
  for at, row in rows {
    bottom = row_height * (at + 1)
    for column, cell in row {
      x = column_x(column, row.size)
      anchor: Literal = if column == 0 { "start" } else { "end" }
      weight: Literal = if at == 0 { "bold" } else { "normal" }
      parts.push("""
        <text x="{x}" y="{bottom - 8}" text-anchor="{anchor}" font-weight="{weight}">{cell}</text>
        """)
    }

    parts.push("<line x2=\"{table_width}\" y1=\"{bottom}\" y2=\"{bottom}\" stroke=\"#dde1e7\"/>\n")
  }

  "<g font-size=\"14\">{parts}</g>"
}

// Returns where a column's text is anchored. Those after the first share the rest of the width.
fn column_x(column: Int, column_count: Int) -> Int {
  if column == 0 { return 0 }
  policy_column_width + (table_width - policy_column_width) * column / (column_count - 1)
}

fn limits_figure(results: Study) -> Html {
  subtitle = report.describe_wafer(results)
  single_map(results, "Erase limits", [subtitle], limits_shading(results), limits_legend(results))
}

// The colors span the limits on this wafer, and a die's label is its mean.
fn limits_shading(results: Study) -> Shading {
  (lowest, highest) = report.limit_range(results)
  limits = results.trial.geometry.limits
  means = by_die(results, limits).map(die => die.sum(limit => limit) / die.size)
  Shading {
    fills: limits.map(limit => {
      position = if lowest == highest { 0.5 } else { F64(limit - lowest) / F64(highest - lowest) }
      palette.strength.at(position)
    }),
    die_labels: means.map(mean => mean.with_commas()),
    die_tooltips: List.filled_by(means.size, die => {
      "Die {die + 1}: a mean limit of {means[die].with_noun("erase", "erases")}"
    }),
  }
}

fn limits_legend(results: Study) -> Html {
  (lowest, highest) = report.limit_range(results)
  legend(palette.strength, "A block's erase limit", lowest.with_commas(), highest.with_commas())
}

fn life_figure(results: Study, outcome: Outcome) -> Html {
  title = "Remaining life under {outcome.policy.name}: {outcome.policy.summary}"
  losses = "first loss: {report.loss(outcome, 1)} · tenth loss: {report.loss(outcome, 10)}"
  subtitles: List<Text> = [
    "{state(outcome)} · {losses} · stopped at: {outcome.ending.text}",
    report.describe_wafer(results),
    report.describe_workload(results),
  ]
  single_map(results, title, subtitles, life_shading(results, outcome), life_legend())
}

fn state(outcome: Outcome) -> Text {
  life = report.percent(report.life_left(outcome.blocks), 1)
  "{life} left after {outcome.writes.with_noun("write", "writes")}"
}

fn life_shading(results: Study, outcome: Outcome) -> Shading {
  dies = by_die(results, outcome.blocks)
  Shading {
    fills: outcome.blocks.map(block => {
      if block.is_retired() { palette.retired } else { palette.life.at(report.life_left([block])) }
    }),
    die_labels: dies.map(blocks => report.percent(report.life_left(blocks), 0)),
    die_tooltips: List.filled_by(dies.size, die => {
      life = report.percent(report.life_left(dies[die]), 1)
      retired = dies[die].count(block => block.is_retired())
      "Die {die + 1}: {life} of its life left, {retired} of {dies[die].size} blocks retired"
    }),
    marked: outcome.blocks.filter(block => block.is_retired()).map(block => block.number),
  }
}

// Groups a value for each block, which are in the order of the blocks' numbers.
fn by_die<T: Copy + Owned>(results: Study, values: [T]) -> List<List<T>> {
  var dies = List.filled(results.layout.die_count(), List<T>())
  for number, site in results.sites { dies[site.die].push(values[number]) }
  dies
}

fn life_legend() -> Html {
  bar = legend(palette.life, "Share of a block's erases that remain", "0%", "100%")
  swatch_left = legend_width + 12
  """
    {bar}
    <rect x="{swatch_left}" y="8" width="12" height="12" fill="{palette.retired}"/>
    <text x="{swatch_left + 17}" y="18" font-size="12">retired</text>
    """
}

fn legend(scale: Scale, caption: Str, low: Str, high: Str) -> Html {
  steps: List<Html> = List.filled_by(legend_steps, step => {
    fill = scale.at(F64(step) / F64(legend_steps - 1))
    left = legend_step_width * step
    "<rect x=\"{left}\" y=\"8\" width=\"{legend_step_width}\" height=\"12\" fill=\"{fill}\"/>"
  })

  """
    <text font-size="12">{caption}</text>
    <g shape-rendering="crispEdges">{steps}</g>
    <rect y="8" width="{legend_width}" height="12" fill="none" stroke="#9aa3af" stroke-width="0.5"/>
    <text y="{legend_height}" font-size="12">{low}</text>
    <text x="{legend_width}" y="{legend_height}" font-size="12" text-anchor="end">{high}</text>
    """
}

fn single_map(results: Study, title: Str, subtitles: [Text], shading: Shading, key: Html) -> Html {
  map = wafer_map.draw(results.layout, results.sites, shading, F64(map_diameter))
  radius = map_diameter / 2
  map_top = heading_bottom(subtitles) + gap_above_map
  legend_top = map_top + map_diameter + gap_below_map
  content: Html = "{moved(margin + radius, map_top + radius, map)}{moved(margin, legend_top, key)}"
  document(map_diameter, legend_top + legend_height + gap_below_legend, title, subtitles, content)
}

fn moved(x: Int, y: Int, content: Html) -> Html {
  "<g transform=\"translate({x} {y})\">\n{content}\n</g>\n"
}

fn subtitle_baseline(at: Int) -> Int { first_subtitle_baseline + subtitle_height * at }

fn heading_bottom(subtitles: [Text]) -> Int { subtitle_baseline(subtitles.size - 1) }

// The picture is as wide as its content and the margins, or wider if a subtitle needs the room.
fn document(content_width: Int, height: Int, title: Str, subtitles: [Text], content: Html) -> Html {
  var width = content_width + 2 * margin
  for line in subtitles {
    width = max(width, margin + subtitle_char_width * line.char_count())
  }

  lines: List<Html> = List.filled_by(subtitles.size, at => {
    y = subtitle_baseline(at)
    "<text x=\"{margin}\" y=\"{y}\" font-size=\"13\" fill=\"#566070\">{subtitles[at]}</text>\n"
  })

  """
    <svg xmlns="http://www.w3.org/2000/svg" width="{width}" height="{height}"
      viewBox="0 0 {width} {height}" font-family="Helvetica, Arial, sans-serif" fill="#1f2733">
    <title>{title}</title>
    <rect width="{width}" height="{height}" fill="#ffffff"/>
    <text x="{margin}" y="{title_baseline}" font-size="20" font-weight="bold">{title}</text>
    {lines}{content}</svg>

    """
}
