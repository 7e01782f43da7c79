// A slow, plain drive, written from the rules in NOTES.md. It shares no code with the real one: it
// keeps a list of each block's valid pages, and searches for everything else.

type State = free | for_host | for_moves | closed | retired

pub data ModelBlock {
  limit: Int,
  erases: Int = 0,
  written: Int = 0,
  valid: List<Int> = [],
  state: State = :free,
}

pub data Model {
  policy: Text,
  nominal: Int,
  gap: Int,
  pages_per_block: Int,
  data_blocks: Int,
  blocks: List<ModelBlock>,
  writes: Int = 0,
  moves: Int = 0,
  losses: List<Int> = [],
}

// Erases every block so many times, as a bench does before the host's first write. The blocks that
// this retires aren't the replay's losses.
pub fn Model.cycle(edit self, times: Int) {
  for _ in 0..times {
    for at in @in_state(:free) { @erase(at) }
  }

  @losses.clear()
}

pub fn Model.fill(edit self) {
  live = @in_state(:free)
  for page in 0..@data_blocks * @pages_per_block {
    at = live[page / @pages_per_block]
    @put(page, at)
    @blocks[at].state = :closed
  }
}

// Returns false if the drive is worn out.
pub fn Model.write(edit self, page: Int) -> Bool {
  if @in_state(:for_host).is_empty() {
    while @in_state(:free).size <= @reserve() and @collect() {}
    if @in_state(:free).size < 2 { return false }
  }

  @append(page, :for_host)
  @writes += 1
  true
}

fn Model.in_state(self, state: State) -> List<Int> {
  List.filled_by(@blocks.size, at => Int(at)).filter(at => @blocks[at].state == state)
}

fn Model.reserve(self) -> Int {
  max(2, (@blocks.size - @in_state(:retired).size - @data_blocks) / 4)
}

fn Model.wear(self, at: Int) -> Int {
  if @policy == "greedy" { return 0 }
  if @policy == "aware" { return @nominal * @blocks[at].erases / @blocks[at].limit }
  @blocks[at].erases
}

fn Model.least_worn(self, state: State) -> Int? {
  (try @in_state(state).map(at => (@wear(at), at)).sorted().first()).1
}

// No rule says in which order a block's pages are moved, but it decides which of them end up
// together. So this keeps the order that the real drive does: the last page fills a gap.
fn Model.put(edit self, page: Int, at: Int) {
  for edit block in @blocks {
    if block.valid.find(page) is some(stale) { _ = block.valid.swap_remove(stale) }
  }

  @blocks[at].valid.push(page)
  @blocks[at].written += 1
}

fn Model.append(edit self, page: Int, stream: State) {
  at = @least_worn(stream) else @least_worn(:free) else panic("there's no free block")
  @put(page, at)
  @blocks[at].state = if @blocks[at].written == @pages_per_block { :closed } else { stream }
}

fn Model.erase(edit self, at: Int) {
  edit block = @blocks[at]
  block.written = 0
  block.erases += 1
  block.state = if block.erases == block.limit { :retired } else { :free }
  if block.state == :retired { @losses.push(@writes) }
}

// Returns false if nothing can be collected.
fn Model.collect(edit self) -> Bool {
  candidates = @in_state(:closed).map(at => (@blocks[at].valid.size, @wear(at), at)).sorted()
  (valid, _, victim) = candidates.first() else return false
  targets = @in_state(:free) + @in_state(:for_moves)
  room = targets.sum(at => @pages_per_block - @blocks[at].written)
  if valid == @pages_per_block or valid > room { return false }

  for page in @blocks[victim].valid.reversed() { @append(page, :for_moves) }
  @moves += valid
  @erase(victim)
  if @blocks[victim].state == :free and (@policy == "static" or @policy == "aware") {
    @level(victim)
  }

  true
}

fn Model.level(edit self, worn: Int) {
  candidates = @in_state(:closed).map(at => (@wear(at), -@blocks[at].valid.size, at)).sorted()
  (_, _, young) = candidates.first() else return
  pages = @blocks[young].valid
  if pages.is_empty() or 100 * (@wear(worn) - @wear(young)) <= @gap * @nominal { return }
  for page in pages.reversed() { @put(page, worn) }
  @moves += pages.size
  @blocks[worn].state = :closed
  @erase(young)
}
