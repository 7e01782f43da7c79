// Keeps track of which block has the lowest score, as scores change.
//
// It's a tournament tree: each node holds the winner of its two children. Most changes lose their
// first match or two, so an update usually takes constant time, and at worst logarithmic.

// The lowest score wins, and the lowest block number breaks a tie.
data Entry { score: Int, block: Size }

fn winner_of(left: Entry, right: Entry) -> Entry {
  if (left.score, left.block) < (right.score, right.block) { left } else { right }
}

// Node 1 is the root, the children of node n are 2n and 2n + 1, and the leaves are the second half.
pub type Ranking { nodes: List<Entry> }
  claim @nodes.size % 2 == 0
  claim every node in 1..@nodes.size / 2 { holds_winner(@nodes, node) }
  claim every leaf in @nodes.size / 2..@nodes.size {
    @nodes[leaf].score == absent or @nodes[leaf].block == leaf - @nodes.size / 2
  }

spec fn holds_winner(nodes: [Entry], node: Int) -> Bool {
  node >= 0
    and 2 * node + 1 < nodes.size
    and nodes[node] == winner_of(nodes[2 * node], nodes[2 * node + 1])
}

// The score of a block that isn't ranked.
const absent = Int.max_value()

pub type Score = Int where it < absent

pub fn Ranking.block_count(self) -> Size { @nodes.size / 2 }

// A block's score, or none if it isn't ranked.
pub spec fn Ranking.score_of(self, block: Int) -> Int? {
  if block < 0 or block >= @block_count() { return none }
  score = @nodes[@block_count() + block].score
  if score == absent { none } else { score }
}

pub spec fn Ranking.ranks(self, block: Int) -> Bool { @score_of(block) is not none }

// How many blocks are ranked.
pub spec fn Ranking.size(self) -> Int {
  range_list(0, @block_count()).count(block => @ranks(block))
}

// Returns an empty ranking for the blocks numbered from 0 up to `block_count`.
pub fn Ranking.new(block_count: Size) -> Ranking {
  claim result.block_count() == block_count and result.size() == 0
  claim every block: Size { not result.ranks(block) }

  Ranking { nodes: List.filled(2 * block_count, Entry { score: absent, block: 0 }) }
}

// Returns the block with the lowest score, or none if no block is ranked.
pub fn Ranking.first(self) -> Size? {
  claim (result is none) == (@size() == 0)
  claim if result is some(best) {
    @score_of(best) is some(lowest) and every block: Size {
      if @score_of(block) is some(score) { lowest < score or (lowest == score and best <= block) }
    }
  }

  winner = try @nodes.get(1)
  proof comes_from_a_leaf(self, 1)
  prove every node in 1..@nodes.size { not beats(@nodes[node], winner) } by {
    never_beats_the_root(self, node)
  }

  // A ranked winner is among the blocks that `size` counts.
  prove winner.score == absent or range_list(0, @block_count())[winner.block] == winner.block
  if winner.score == absent { none } else { winner.block }
}

pub fn Ranking.has(self, block: Size) -> Bool {
  require block < @block_count()
  claim result == @ranks(block)

  @nodes[@leaf_of(block)].score != absent
}

// Ranks a block, or changes its score.
pub fn Ranking.put(edit self, block: Size, score: Score) {
  require block < @block_count()
  claim @score_of(block) == score and @differs_only_at(block, old self)
  claim @size() == (old self).size() + Int(not (old self).ranks(block))

  @update(Entry { score, block })
}

pub fn Ranking.remove(edit self, block: Size) {
  require block < @block_count()
  claim not @ranks(block) and @differs_only_at(block, old self)
  claim @size() == (old self).size() - Int((old self).ranks(block))

  @update(Entry { score: absent, block })
}

pub spec fn Ranking.differs_only_at(self, block: Int, before: Ranking) -> Bool {
  @block_count() == before.block_count()
    and every other: Size { other == block or @score_of(other) == before.score_of(other) }
}

fn Ranking.leaf_of(self, block: Size) -> Int { @block_count() + block }

fn Ranking.update(edit self, entry: Entry) {
  require entry.block < @block_count()
  claim never panics
  claim terminates
  claim @differs_only_at(entry.block, old self) and @nodes[@leaf_of(entry.block)] == entry
  claim @size() - Int(@ranks(entry.block))
      == (old self).size() - Int((old self).ranks(entry.block)) by {
    count_differs_at(
      range_list(0, @block_count()),
      entry.block,
      block => @ranks(block),
      block => (old self).ranks(block),
    )
  }

  var node = @leaf_of(entry.block)
  @nodes[node] = entry
  spec start = @nodes
  while node > 1 {
    // The leaves stay as they are.
    invariant every leaf in @nodes.size / 2..@nodes.size { @nodes[leaf] == start[leaf] }

    // Only the match above `node` is still to be played.
    invariant every other in 1..@nodes.size / 2 { other == node / 2 or holds_winner(@nodes, other) }

    node /= 2
    winner = winner_of(@nodes[2 * node], @nodes[2 * node + 1])
    if winner == @nodes[node] { break }
    @nodes[node] = winner
  }
}

spec fn beats(a: Entry, b: Entry) -> Bool {
  a.score < b.score or (a.score == b.score and a.block < b.block)
}

proof fn never_beats_the_root(ranking: Ranking, node: Int) {
  require 1 <= node < ranking.nodes.size
  claim not beats(ranking.nodes[node], ranking.nodes[1])

  if node > 1 { never_beats_the_root(ranking, node / 2) }
}

proof fn comes_from_a_leaf(ranking: Ranking, node: Int) {
  require 1 <= node < ranking.nodes.size
  decreases ranking.nodes.size - node
  claim ranking.nodes[node].score == absent
    or ranking.score_of(ranking.nodes[node].block) == ranking.nodes[node].score

  if node < ranking.block_count() {
    comes_from_a_leaf(ranking, 2 * node)
    comes_from_a_leaf(ranking, 2 * node + 1)
  }
}
