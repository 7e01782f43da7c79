// Makes the SVG files.
import markup
import ./flash { Block }
import ./palette { Scale }
import ./replay { Outcome }
import ./report
import ./study { Study }
import ./wafer_map { Shading }

pub data Figure { file_name: Text, svg: Html }

pub fn all(results: Study) -> List<Figure> {
  results.outcomes.map(outcome => {
    Figure { file_name: "{outcome.policy.name}.svg", svg: life_figure(results, outcome) }
  })
}

fn life_figure(results: Study, outcome: Outcome) -> Html {
  title = "Remaining life under {outcome.policy.name}: {outcome.policy.summary}"
  losses = "first loss: {report.loss(outcome, 1)} · tenth loss: {report.loss(outcome, 10)}"
  subtitle = "{state(outcome)} · {losses} · stopped at: {outcome.ending.text}"
  single_map(results, title, subtitle, life_shading(results, outcome), life_legend())
}

fn state(outcome: Outcome) -> Text {
  life = report.percent(report.life_left(outcome.blocks), 1)
  "{life} left after {outcome.writes.with_noun("write", "writes")}"
}

fn life_shading(results: Study, outcome: Outcome) -> Shading {
  dies = by_die(results, outcome.blocks)
  Shading {
    fills: outcome.blocks.map(block => {
      if block.is_retired() { palette.retired } else { palette.life.at(report.life_left([block])) }
    }),
    die_labels: dies.map(blocks => report.percent(report.life_left(blocks), 0)),
    die_tooltips: List.filled_by(dies.size, die => {
      life = report.percent(report.life_left(dies[die]), 1)
      retired = dies[die].count(block => block.is_retired())
      "Die {die + 1}: {life} of its life left, {retired} of {dies[die].size} blocks retired"
    }),
  }
}

// Groups a value for each block, which are in the order of the blocks' numbers.
fn by_die<T: Copy + Owned>(results: Study, values: [T]) -> List<List<T>> {
  var dies = List.filled(results.layout.die_count(), List<T>())
  for number, site in results.sites { dies[site.die].push(values[number]) }
  dies
}

fn life_legend() -> Html {
  bar = legend(palette.life, "Share of a block's erases that remain", "0%", "100%")
  """
    {bar}
    <rect x="350" y="8" width="12" height="12" fill="{palette.retired}"/>
    <text x="368" y="18" font-size="12">retired</text>
    """
}

// A bar that's 320 pixels wide.
fn legend(scale: Scale, caption: Str, low: Str, high: Str) -> Html {
  steps: List<Html> = List.filled_by(64, step => {
    fill = scale.at(F64(step) / 63.0)
    "<rect x=\"{5 * step}\" y=\"8\" width=\"5\" height=\"12\" fill=\"{fill}\"/>"
  })

  """
    <text font-size="12">{caption}</text>
    <g shape-rendering="crispEdges">{steps}</g>
    <rect y="8" width="320" height="12" fill="none" stroke="#9aa3af" stroke-width="0.5"/>
    <text y="35" font-size="12">{low}</text>
    <text x="320" y="35" font-size="12" text-anchor="end">{high}</text>
    """
}

fn single_map(results: Study, title: Str, subtitle: Str, shading: Shading, key: Html) -> Html {
  map = wafer_map.draw(results.layout, results.sites, shading, 720.0)
  document(800, 900, title, subtitle, "{moved(400, 455, map)}{moved(40, 845, key)}")
}

fn moved(x: Int, y: Int, content: Html) -> Html {
  "<g transform=\"translate({x} {y})\">\n{content}\n</g>\n"
}

fn document(width: Int, height: Int, title: Str, subtitle: Str, content: Html) -> Html {
  """
    <svg xmlns="http://www.w3.org/2000/svg" width="{width}" height="{height}"
      viewBox="0 0 {width} {height}" font-family="Helvetica, Arial, sans-serif" fill="#1f2733">
    <title>{title}</title>
    <rect width="{width}" height="{height}" fill="#ffffff"/>
    <text x="40" y="44" font-size="20" font-weight="bold">{title}</text>
    <text x="40" y="68" font-size="13" fill="#566070">{subtitle}</text>
    {content}</svg>

    """
}
