// Keeps track of which block has the lowest score, as scores change.
//
// It's a tournament tree: each node holds the winner of its two children. Most changes lose their
// first match or two, so an update usually takes constant time, and at worst logarithmic.

// The lowest score wins, and the lowest block number breaks a tie.
data Entry { score: Int, block: Size }

// Node 1 is the root, the children of node n are 2n and 2n + 1, and the leaves are the second half.
pub type Ranking { nodes: List<Entry> }

// The score of a block that isn't ranked.
const absent = Int.max_value()

pub type Score = Int where it < absent

// Returns an empty ranking for the blocks numbered from 0 up to `block_count`.
pub fn Ranking.new(block_count: Size) -> Ranking {
  Ranking { nodes: List.filled(2 * block_count, Entry { score: absent, block: 0 }) }
}

// Returns the block with the lowest score, or none if no block is ranked.
pub fn Ranking.first(self) -> Size? {
  winner = try @nodes.get(1)
  if winner.score == absent { none } else { winner.block }
}

pub fn Ranking.has(self, block: Size) -> Bool { @nodes[@leaf_of(block)].score != absent }

// Ranks a block, or changes its score.
pub fn Ranking.put(edit self, block: Size, score: Score) { @update(Entry { score, block }) }

pub fn Ranking.remove(edit self, block: Size) { @update(Entry { score: absent, block }) }

fn Ranking.leaf_of(self, block: Size) -> Int { @nodes.size / 2 + block }

fn Ranking.update(edit self, entry: Entry) {
  var node = @leaf_of(entry.block)
  @nodes[node] = entry
  while node > 1 {
    node /= 2
    (left, right) = (@nodes[2 * node], @nodes[2 * node + 1])
    winner = if (left.score, left.block) < (right.score, right.block) { left } else { right }
    if winner == @nodes[node] { break }
    @nodes[node] = winner
  }
}
