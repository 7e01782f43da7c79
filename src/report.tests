import ./recording { Recording }
import ./span { Span }
import ./workload { Mix }

test "each row of the table has its own policy's results, under the right headings" {
  busy = Outcome {
    policy: :aware,
    blocks: List.filled_by(16, number => {
      Block { number, limit: 10, erases: if number < 11 { 10 } else { 2 } }
    }),
    losses: List.filled_by(11, at => 1000 + at),
    writes: 4000,
    moves: 1000,
    ending: :worn_out,
  }

  idle = Outcome {
    policy: :greedy,
    blocks: [Block { number: 0, limit: 1, erases: 1 }, Block { number: 1, limit: 7 }],
    losses: [0],
    writes: 5,
    moves: 0,
    ending: :end_of_stream,
  }

  expect rows([busy, idle], :mixed(Mix(1, 0, 0, 1))).map(row => row.join("|")) == [
    "policy|first loss|tenth loss|writes|retired|life left|write amp|stopped at",
    "aware|1,000|1,009|4,000|11|25.0%|1.25|worn out",
    "greedy|0|-|5|1|87.5%|1.00|end of stream",
  ]
}

test "a trace adds a column of passes, after the writes" {
  recorded = try Recording.of([Span { first: 0, end: 5 }, Span { first: 1, end: 3 }])
  outcome = Outcome {
    policy: :static,
    blocks: [Block { number: 0, limit: 4, erases: 1 }],
    losses: [],
    writes: 20,
    moves: 10,
    ending: :end_of_stream,
  }

  expect rows([outcome], :recorded(recorded)).map(row => row.join("|")) == [
    "policy|first loss|tenth loss|writes|passes|retired|life left|write amp|stopped at",
    "static|-|-|20|2.85|0|75.0%|1.50|end of stream",
  ]
}

test "passes are rounded down to two places" {
  expect passes(0, 7) == "0.00" and passes(1, 101) == "0.00" and passes(1, 100) == "0.01"
  expect passes(999, 1000) == "0.99" and passes(1000, 1000) == "1.00"
  expect passes(29, 100) == "0.29"  // A float would give 0.28.
  expect passes(1_234_569, 1000) == "1,234.56"
  expect passes(1 << 56, 1) == "72,057,594,037,927,936.00"
}
