// A trace that's ready to replay, and a player that gives its page writes one at a time.
import ./packing
import ./span { Span }

// One pass of a trace. It writes each of the logical pages below `page_count`, and no other.
pub type Recording { pub readonly writes: List<Span>, pub readonly page_count: Size }
  claim @writes.size > 0 and packing.has_no_gaps(@writes, @page_count)

// Takes the pages of the trace that each write touches. Returns none if there are no writes.
pub fn Recording.of(writes: [Span]) -> Recording? {
  claim (result is none) == writes.is_empty()
  claim if result is some(recorded) { packing.keeps_pages(writes, recorded.writes) }

  if writes.is_empty() { return none }
  packed = packing.pack(writes)
  Recording { writes: packed.writes, page_count: packed.page_count }
}

// Returns the host writes of one pass. Only ask once the recording is known to fit a drive, since
// the sum of longer writes could overflow.
pub fn Recording.pass_length(self) -> Int { @writes.sum(pages => pages.size()) }

pub type Player {
  pub readonly recording: Recording,
  at: Size = 0,    // the write that's being played
  done: Size = 0,  // how many of its pages have been played
}
  claim @at < @recording.writes.size and @done < @recording.writes[@at].size()
  claim every method { @recording == old @recording }

pub fn Recording.player(self) -> Player { Player { recording: self } }

// Returns the next logical page to write. After the last, it begins again.
pub fn Player.next_page(edit self) -> Size {
  claim never panics
  claim result < @recording.page_count

  pages = @recording.writes[@at]
  page = pages.first + @done
  @done += 1
  if @done == pages.size() {
    @done = 0
    @at = if @at + 1 == @recording.writes.size { 0 } else { @at + 1 }
  }

  page
}
