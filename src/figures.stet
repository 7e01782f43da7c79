// Makes the SVG files.
import markup
import ./flash { Block }
import ./palette { Scale }
import ./replay { Outcome }
import ./report
import ./study { Study }
import ./wafer_map { Shading }

pub data Figure { file_name: Text, svg: Html }

pub fn all(results: Study) -> List<Figure> {
  var figures: List<Figure> = [
    Figure { file_name: "comparison.svg", svg: comparison_figure(results) },
    Figure { file_name: "limits.svg", svg: limits_figure(results) },
  ]
  for outcome in results.outcomes {
    svg = life_figure(results, outcome)
    figures.push(Figure { file_name: "{outcome.policy.name}.svg", svg })
  }

  figures
}

// The table, then the legends, and then the maps, three to a row.
fn comparison_figure(results: Study) -> Html {
  lowest_limit = report.limit_range(results).0
  weakest = "the weakest block is retired after {lowest_limit.with_noun("erase", "erases")}"
  var panels: List<Html> = [panel(results, "Erase limits", weakest, limits_shading(results))]
  for outcome in results.outcomes {
    title = "{outcome.policy.name}: {outcome.policy.summary}"
    panels.push(panel(results, title, state(outcome), life_shading(results, outcome)))
  }

  // A used drive's description is longer, and the two together could run off the picture.
  descriptions: List<Text> = [report.describe_wafer(results), report.describe_workload(results)]
  subtitles: List<Text> = if results.trial.geometry.initial_erases > 0 {
    descriptions
  } else {
    [descriptions.join(" · ")]
  }

  table_top = 72 + subtitle_height * subtitles.size

  rows = report.rows(results.outcomes, results.trial.workload)
  legends: Html = "{moved(0, 0, limits_legend(results))}{moved(400, 0, life_legend())}"
  legends_top = table_top + 40 + row_height * rows.size
  top = legends_top + 80
  placed = List.filled_by(panels.size, at => {
    moved(40 + 400 * (at % 3), top + 450 * (at / 3), panels[at])
  })

  height = top + 450 * panels.size.ceil_div(3)
  content: Html = "{moved(40, table_top, table_of(rows))}{moved(70, legends_top, legends)}{placed}"
  document(1260, height, "Wear leveling under process variation", subtitles, content)
}

fn panel(results: Study, title: Str, subtitle: Str, shading: Shading) -> Html {
  map = wafer_map.draw(results.layout, results.sites, shading, 380.0)
  """
    <text x="190" font-size="14" font-weight="bold" text-anchor="middle">{title}</text>
    <text x="190" y="18" font-size="12" fill="#566070" text-anchor="middle">{subtitle}</text>
    {moved(190, 220, map)}
    """
}

const row_height = 26

// The first row is the heading. The first column is aligned left, and the others right, evenly
// spaced up to the end of the rule.
fn table_of(rows: [List<Text>]) -> Html {
  var parts = List<Html>()
  for at, row in rows {
    bottom = row_height * (at + 1)
    for column, cell in row {
      x = if column == 0 { 0 } else { 95 + 1085 * column / (row.size - 1) }
      anchor: Literal = if column == 0 { "start" } else { "end" }
      weight: Literal = if at == 0 { "bold" } else { "normal" }
      parts.push("""
        <text x="{x}" y="{bottom - 8}" text-anchor="{anchor}" font-weight="{weight}">{cell}</text>
        """)
    }

    parts.push("<line x2=\"1180\" y1=\"{bottom}\" y2=\"{bottom}\" stroke=\"#dde1e7\"/>\n")
  }

  "<g font-size=\"14\">{parts}</g>"
}

fn limits_figure(results: Study) -> Html {
  subtitle = report.describe_wafer(results)
  single_map(results, "Erase limits", [subtitle], limits_shading(results), limits_legend(results))
}

// The colors span the limits on this wafer, and a die's label is its mean.
fn limits_shading(results: Study) -> Shading {
  (lowest, highest) = report.limit_range(results)
  limits = results.trial.geometry.limits
  means = by_die(results, limits).map(die => die.sum(limit => limit) / die.size)
  Shading {
    fills: limits.map(limit => {
      position = if lowest == highest { 0.5 } else { F64(limit - lowest) / F64(highest - lowest) }
      palette.strength.at(position)
    }),
    die_labels: means.map(mean => mean.with_commas()),
    die_tooltips: List.filled_by(means.size, die => {
      "Die {die + 1}: a mean limit of {means[die].with_noun("erase", "erases")}"
    }),
  }
}

fn limits_legend(results: Study) -> Html {
  (lowest, highest) = report.limit_range(results)
  legend(palette.strength, "A block's erase limit", lowest.with_commas(), highest.with_commas())
}

fn life_figure(results: Study, outcome: Outcome) -> Html {
  title = "Remaining life under {outcome.policy.name}: {outcome.policy.summary}"
  losses = "first loss: {report.loss(outcome, 1)} · tenth loss: {report.loss(outcome, 10)}"
  subtitles: List<Text> = [
    "{state(outcome)} · {losses} · stopped at: {outcome.ending.text}",
    report.describe_wafer(results),
    report.describe_workload(results),
  ]
  single_map(results, title, subtitles, life_shading(results, outcome), life_legend())
}

fn state(outcome: Outcome) -> Text {
  life = report.percent(report.life_left(outcome.blocks), 1)
  "{life} left after {outcome.writes.with_noun("write", "writes")}"
}

fn life_shading(results: Study, outcome: Outcome) -> Shading {
  dies = by_die(results, outcome.blocks)
  Shading {
    fills: outcome.blocks.map(block => {
      if block.is_retired() { palette.retired } else { palette.life.at(report.life_left([block])) }
    }),
    die_labels: dies.map(blocks => report.percent(report.life_left(blocks), 0)),
    die_tooltips: List.filled_by(dies.size, die => {
      life = report.percent(report.life_left(dies[die]), 1)
      retired = dies[die].count(block => block.is_retired())
      "Die {die + 1}: {life} of its life left, {retired} of {dies[die].size} blocks retired"
    }),
    marked: outcome.blocks.filter(block => block.is_retired()).map(block => block.number),
  }
}

// Groups a value for each block, which are in the order of the blocks' numbers.
fn by_die<T: Copy + Owned>(results: Study, values: [T]) -> List<List<T>> {
  var dies = List.filled(results.layout.die_count(), List<T>())
  for number, site in results.sites { dies[site.die].push(values[number]) }
  dies
}

fn life_legend() -> Html {
  bar = legend(palette.life, "Share of a block's erases that remain", "0%", "100%")
  """
    {bar}
    <rect x="332" y="8" width="12" height="12" fill="{palette.retired}"/>
    <text x="349" y="18" font-size="12">retired</text>
    """
}

// A bar that's 320 pixels wide.
fn legend(scale: Scale, caption: Str, low: Str, high: Str) -> Html {
  steps: List<Html> = List.filled_by(64, step => {
    fill = scale.at(F64(step) / 63.0)
    "<rect x=\"{5 * step}\" y=\"8\" width=\"5\" height=\"12\" fill=\"{fill}\"/>"
  })

  """
    <text font-size="12">{caption}</text>
    <g shape-rendering="crispEdges">{steps}</g>
    <rect y="8" width="320" height="12" fill="none" stroke="#9aa3af" stroke-width="0.5"/>
    <text y="35" font-size="12">{low}</text>
    <text x="320" y="35" font-size="12" text-anchor="end">{high}</text>
    """
}

fn single_map(results: Study, title: Str, subtitles: [Text], shading: Shading, key: Html) -> Html {
  map = wafer_map.draw(results.layout, results.sites, shading, 720.0)
  top = 77 + subtitle_height * subtitles.size
  content: Html = "{moved(400, top + 360, map)}{moved(40, top + 750, key)}"
  document(800, top + 805, title, subtitles, content)
}

fn moved(x: Int, y: Int, content: Html) -> Html {
  "<g transform=\"translate({x} {y})\">\n{content}\n</g>\n"
}

const subtitle_height = 18

// On average, a subtitle's characters are narrower than this, even in a wide fallback font.
const subtitle_char_width = 7

// The picture is wider than `min_width` if a subtitle needs the room.
fn document(min_width: Int, height: Int, title: Str, subtitles: [Text], content: Html) -> Html {
  var width = min_width
  for line in subtitles {
    width = max(width, 40 + subtitle_char_width * line.char_count())
  }

  lines: List<Html> = List.filled_by(subtitles.size, at => {
    y = 68 + subtitle_height * at
    "<text x=\"40\" y=\"{y}\" font-size=\"13\" fill=\"#566070\">{subtitles[at]}</text>\n"
  })

  """
    <svg xmlns="http://www.w3.org/2000/svg" width="{width}" height="{height}"
      viewBox="0 0 {width} {height}" font-family="Helvetica, Arial, sans-serif" fill="#1f2733">
    <title>{title}</title>
    <rect width="{width}" height="{height}" fill="#ffffff"/>
    <text x="40" y="44" font-size="20" font-weight="bold">{title}</text>
    {lines}{content}</svg>

    """
}
