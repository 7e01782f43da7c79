// Gives a trace's pages their logical numbers, in order of address and with no gaps. It works on
// whole spans, so a long write costs no more than a short one.
import ./span { Span }

// The same writes, to logical pages. They cover the pages from 0 up to `page_count`.
pub data Packed { writes: List<Span>, page_count: Size }

// Each write keeps its place and its size. Any two page writes go to the same logical page exactly
// when they went to the same page of the trace, and otherwise their pages stay in the same order.
pub spec fn keeps_pages(writes: [Span], moved: [Span]) -> Bool {
  moved.size == writes.size
    and (every at, pages in writes { moved[at].size() == pages.size() })
    and every i in 0..writes.size {
      every j in 0..writes.size {
        every a in 0..writes[i].size() {
          every b in 0..writes[j].size() {
            (moved[i].first + a == moved[j].first + b)
                == (writes[i].first + a == writes[j].first + b)
              and (moved[i].first + a < moved[j].first + b)
                == (writes[i].first + a < writes[j].first + b)
          }
        }
      }
    }
}

pub spec fn is_written(writes: [Span], page: Int) -> Bool {
  any pages in writes { pages.has(page) }
}

// The writes touch each page below `page_count`, and no other.
pub spec fn has_no_gaps(writes: [Span], page_count: Int) -> Bool {
  (every pages in writes { pages.end <= page_count })
    and every page in 0..page_count { is_written(writes, page) }
}

pub fn pack(writes: [Span]) -> Packed {
  claim never panics
  claim keeps_pages(writes, result.writes)
  claim has_no_gaps(result.writes, result.page_count)

  (logical, page_count) = number_first_pages(writes.sorted_by(pages => pages.first))
  moved = writes.map(pages => {
    first = logical.get(pages.first) else panic("each write's first page has been numbered")
    Span { first, end: first + pages.size() }
  })

  Packed { writes: moved, page_count }
}

// Where a write's pages go, given the logical number of its first one.
spec fn start_of(pages: Span, logical: Map<Size, Size>) -> Int { logical.get(pages.first) else 0 }

spec fn end_of(pages: Span, logical: Map<Size, Size>) -> Int {
  start_of(pages, logical) + pages.size()
}

// The two writes have moved down by the same amount, or else they're apart both before and after.
spec fn stay_in_line(low: Span, high: Span, logical: Map<Size, Size>) -> Bool {
  low.first - start_of(low, logical) == high.first - start_of(high, logical)
    or (low.end <= high.first and end_of(low, logical) <= start_of(high, logical))
}

spec fn is_numbering(writes: [Span], logical: Map<Size, Size>, page_count: Int) -> Bool {
  (every pages in writes {
    logical.has(pages.first) and end_of(pages, logical) <= page_count
  })
    and (every low in writes {
      every high in writes {
        if low.first <= high.first { stay_in_line(low, high, logical) }
      }
    })
}

spec fn is_reached(writes: [Span], logical: Map<Size, Size>, page: Int) -> Bool {
  any pages in writes { start_of(pages, logical) <= page < end_of(pages, logical) }
}

// Returns the logical number of each page at which a write begins, and how many pages are written.
fn number_first_pages(by_address: [Span]) -> (Map<Size, Size>, Size) {
  proved require every i in 0..by_address.size {
    every j in 0..i { by_address[j].first <= by_address[i].first }
  }

  claim never panics
  claim is_numbering(by_address, result.0, result.1)
  claim every page in 0..result.1 { is_reached(by_address, result.0, page) }

  var logical = Map<Size, Size>()
  var reached: Size = 0  // the end of the highest write so far
  var skipped: Size = 0  // how many pages below that are never written
  for at, pages in by_address {
    // The latest write has moved down by `skipped`.
    invariant if at == 0 {
      reached == 0
    } else {
      by_address[at - 1].first - start_of(by_address[at - 1], logical) == skipped
    }

    // So has each earlier one, unless a gap lies between them.
    invariant every earlier in by_address[..at] {
      earlier.end <= reached
        and (earlier.first - start_of(earlier, logical) == skipped
          or (earlier.end <= by_address[at - 1].first
            and end_of(earlier, logical) <= by_address[at - 1].first - skipped))
    }

    invariant is_numbering(by_address[..at], logical, reached - skipped)
    invariant every page in 0..reached - skipped { is_reached(by_address[..at], logical, page) }

    if pages.first > reached { skipped += pages.first - reached }
    logical[pages.first] = pages.first - skipped
    reached = max(reached, pages.end)
  }

  (logical, reached - skipped)
}
