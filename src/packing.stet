// Gives a trace's pages their logical numbers, in order of address and with no gaps. It works on
// whole spans, so a long write costs no more than a short one.
import ./span { Span }

// The same writes, to logical pages. They cover the pages from 0 up to `page_count`.
pub data Packed { writes: List<Span>, page_count: Size }

pub fn pack(writes: [Span]) -> Packed {
  (logical, page_count) = number_first_pages(writes.sorted_by(pages => pages.first))
  moved = writes.map(pages => {
    first = logical.get(pages.first) else panic("each write's first page has been numbered")
    Span { first, end: first + pages.size() }
  })

  Packed { writes: moved, page_count }
}

// Returns the logical number of each page at which a write begins, and how many pages are written.
fn number_first_pages(by_address: [Span]) -> (Map<Size, Size>, Size) {
  var logical = Map<Size, Size>()
  var reached: Size = 0  // the end of the highest write so far
  var skipped: Size = 0  // how many pages below that are never written
  for pages in by_address {
    if pages.first > reached { skipped += pages.first - reached }
    logical[pages.first] = pages.first - skipped
    reached = max(reached, pages.end)
  }

  (logical, reached - skipped)
}
