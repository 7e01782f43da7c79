test "each row of the table has its own policy's results, under the right headings" {
  busy = Outcome {
    policy: :aware,
    blocks: List.filled_by(16, number => {
      Block { number, limit: 10, erases: if number < 11 { 10 } else { 2 } }
    }),
    losses: List.filled_by(11, at => 1000 + at),
    writes: 4000,
    moves: 1000,
    ending: :worn_out,
  }

  idle = Outcome {
    policy: :greedy,
    blocks: [Block { number: 0, limit: 1, erases: 1 }, Block { number: 1, limit: 7 }],
    losses: [0],
    writes: 5,
    moves: 0,
    ending: :end_of_stream,
  }

  expect rows([busy, idle]).map(row => row.join("|")) == [
    "policy|first loss|tenth loss|writes|retired|life left|write amp|stopped at",
    "aware|1,000|1,009|4,000|11|25.0%|1.25|worn out",
    "greedy|0|-|5|1|87.5%|1.00|end of stream",
  ]
}
