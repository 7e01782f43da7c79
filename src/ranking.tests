type BlockCount = Int where 1 <= it <= 11
type SmallScore = Int where -2 <= it <= 2  // There are few, so that ties are common.
type Step = put(u8, SmallScore) | remove(u8)

test "a ranking agrees with a search of every block" (count: BlockCount, steps: List<Step>) {
  var ranking = Ranking(count), scores = Map<Int, Int>()
  expect ranking.first() is none
  for step in steps {
    match step {
      :put(pick, score) => {
        ranking.put(Int(pick) % count, score)
        scores[Int(pick) % count] = score
      }
      :remove(pick) => {
        ranking.remove(Int(pick) % count)
        _ = scores.swap_remove(Int(pick) % count)
      }
    }

    lowest = scores.map((block, score) => (score, block)).sorted().first().map(pair => pair.1)
    expect ranking.first().map(block => Int(block)) == lowest
    for block in 0..count { expect ranking.has(block) == scores.has(block) }
  }
}
