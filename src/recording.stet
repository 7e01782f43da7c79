// A trace that's ready to replay, and a player that gives its page writes one at a time.
import ./packing
import ./span { Span }

// One pass of a trace. It writes each of the logical pages below `page_count`, and no other.
pub type Recording { pub readonly writes: List<Span>, pub readonly page_count: Size }
  claim @writes.size > 0 and packing.has_no_gaps(@writes, @page_count)

// Takes the pages of the trace that each write touches. Returns none if there are no writes.
pub fn Recording.of(writes: [Span]) -> Recording? {
  claim (result is none) == writes.is_empty()
  claim if result is some(recorded) { packing.keeps_pages(writes, recorded.writes) }

  if writes.is_empty() { return none }
  packed = packing.pack(writes)
  Recording { writes: packed.writes, page_count: packed.page_count }
}

// The logical page of each host write, in order.
pub spec fn page_writes(writes: [Span]) -> [Int] {
  claim result.size == writes.sum(pages => pages.size()) and result.size >= writes.size

  last = writes.last() else return []
  page_writes(writes[..writes.size - 1]) + range_list(last.first, last.end)
}

// The page that's due after `count` host writes, when one pass follows another.
pub spec fn Recording.page_after(self, count: Int) -> Int {
  page_writes(@writes)[count.floor_mod(page_writes(@writes).size)]
}

// The page writes of the first lines are the start of a pass.
proof fn starts_the_pass(writes: [Span], count: Int) {
  require 0 <= count <= writes.size
  claim page_writes(writes[..count]).size <= page_writes(writes).size
  claim every at, page in page_writes(writes[..count]) { page_writes(writes)[at] == page }

  if count < writes.size { starts_the_pass(writes[..writes.size - 1], count) }
}

// Returns the host writes of one pass. Only ask once the recording is known to fit a drive, since
// the sum of longer writes could overflow.
pub fn Recording.pass_length(self) -> Int {
  claim result == page_writes(@writes).size

  @writes.sum(pages => pages.size())
}

pub type Player {
  pub readonly recording: Recording,
  at: Size = 0,    // the write that's being played
  done: Size = 0,  // how many of its pages have been played
}
  claim @at < @recording.writes.size and @done < @recording.writes[@at].size()
  claim every method { @recording == old @recording }

// It's where it should be after `count` host writes.
pub spec fn Player.has_played(self, count: Int) -> Bool {
  page_writes(@recording.writes[..@at]).size + @done
    == count.floor_mod(page_writes(@recording.writes).size)
}

pub fn Recording.player(self) -> Player {
  claim result.recording == self and result.has_played(0)

  Player { recording: self }
}

// Returns the next logical page to write. After the last, it begins again.
pub fn Player.next_page(edit self) -> Size {
  claim never panics
  claim result < @recording.page_count
  claim every count: Int {
    if (old self).has_played(count) {
      result == @recording.page_after(count) and @has_played(count + 1)
    }
  }

  proof starts_the_pass(@recording.writes, @at + 1)
  pages = @recording.writes[@at]
  page = pages.first + @done
  @done += 1
  if @done == pages.size() {
    @done = 0
    @at = if @at + 1 == @recording.writes.size { 0 } else { @at + 1 }
  }

  page
}
