// Puts a study's results in words and in a table.
import unicode
import ./flash { Block }
import ./replay { Outcome }
import ./study { Study }
import ./workload { Workload }

// Returns the share of these blocks' erases that they have yet to use, from 0 to 1.
pub fn life_left(blocks: [Block]) -> F64 {
  F64(blocks.sum(block => block.limit - block.erases)) / F64(blocks.sum(block => block.limit))
}

pub fn percent(share: F64, places: Int) -> Text { "{(100.0 * share).to_fixed(places)}%" }

// Returns the writes before the policy lost its nth block, or a dash if it lost fewer.
pub fn loss(outcome: Outcome, nth: Int) -> Text {
  outcome.losses.get(nth - 1).map(writes => writes.with_commas()) else "-"
}

// Pages written to flash, for each page that the host wrote.
fn amplification(outcome: Outcome) -> Text {
  if outcome.writes == 0 { return "-" }
  (F64(outcome.writes + outcome.moves) / F64(outcome.writes)).to_fixed(2)
}

// How many times a trace was played.
type Passes = Decimal(2)

// The last place is rounded down.
fn passes(writes: Size, pass_length: Int) -> Text {
  Passes.units(100 * writes / pass_length).text().with_commas()
}

data Column { heading: Text, cells: List<Text> }

fn Column.new(heading: Str, outcomes: [Outcome], cell_for: fn(Outcome) -> Text) -> Column {
  Column { heading, cells: outcomes.map(cell_for) }
}

// Returns the table's columns, from left to right. Only a trace has passes.
fn columns_for(outcomes: [Outcome], load: Workload) -> List<Column> {
  var columns: List<Column> = [
    Column("policy", outcomes, outcome => "{outcome.policy.name}"),
    Column("first loss", outcomes, outcome => loss(outcome, 1)),
    Column("tenth loss", outcomes, outcome => loss(outcome, 10)),
    Column("writes", outcomes, outcome => outcome.writes.with_commas()),
  ]
  if load is :recorded(recorded) {
    pass_length = recorded.pass_length()
    columns.push(Column("passes", outcomes, outcome => passes(outcome.writes, pass_length)))
  }

  columns + [
    Column("retired", outcomes, outcome => outcome.retired().with_commas()),
    Column("life left", outcomes, outcome => percent(life_left(outcome.blocks), 1)),
    Column("write amp", outcomes, amplification),
    Column("stopped at", outcomes, outcome => "{outcome.ending.text}"),
  ]
}

// Returns the table's heading, and then a row for each policy.
pub fn rows(outcomes: [Outcome], load: Workload) -> List<List<Text>> {
  columns = columns_for(outcomes, load)
  var all: List<List<Text>> = [columns.map(column => column.heading)]
  for at in 0..outcomes.size { all.push(columns.map(column => column.cells[at])) }
  all
}

// Returns the lowest and the highest erase limit on the wafer.
pub fn limit_range(results: Study) -> (Int, Int) {
  limits = results.trial.geometry.limits
  (limits.min() else panic("a wafer has blocks"), limits.max() else panic("a wafer has blocks"))
}

pub fn describe_wafer(results: Study) -> Text {
  (lowest, highest) = limit_range(results)
  dies = results.layout.die_count().with_noun("die", "dies")
  blocks = results.sites.size.with_commas()
  limits = "erase limits from {lowest.with_commas()} to {highest.with_commas()}"
  erases = results.trial.geometry.initial_erases
  start = if erases == 0 { "" } else { ", starting at {erases.with_noun("erase")}" }
  retired = results.trial.geometry.retired_at_start()
  missing = if retired == 0 { "" } else { " with {retired.with_noun("block")} retired" }
  "{dies}, {blocks} blocks, {limits}{start}{missing}"
}

pub fn describe_workload(results: Study) -> Text {
  pages = results.trial.geometry.logical_pages().with_noun("logical page")
  (traffic, targets) = match results.trial.workload {
    :mixed(mix) =>
      ("{mix.hot_writes.text().without_trailing_zeros()}% of the writes", mix.hot_pages)
    :recorded(recorded) =>
      ("a trace of {recorded.pass_length().with_noun("page write")}", recorded.page_count)
  }

  "{pages}, with {traffic} going to {targets.with_commas()} of them"
}

pub fn text(results: Study) -> Text {
  cells = rows(results.outcomes, results.trial.workload)

  // The first and the last column hold words, and the others numbers.
  alignments = List.filled_by<unicode.Align>(cells[0].size - 1, column => {
    if column == 0 { :left } else { :right }
  })

  lines = unicode.format_table(cells, alignments)
  "{describe_wafer(results)}\n{describe_workload(results)}\n\n{lines}"
}
