// A run of consecutive pages, which is what one write of a trace touches.

// An offset or a length.
pub const max_bytes = 1_000_000_000_000_000
pub type ByteCount = Int where 0 <= it <= max_bytes

pub type PageSize = Int where 1 <= it <= 1_000_000_000

// The pages from `first` up to `end`, which isn't one of them.
pub data Span { first: Size, end: Size } where first < end

// Returns the pages that hold a write's bytes, or none if it has no bytes.
pub fn touched_by(offset: ByteCount, length: ByteCount, page_size: PageSize) -> Span? {
  claim never panics
  claim (result is none) == (length == 0)
  claim if result is some(pages) {
    every page: Int {
      pages.has(page) == (page * page_size < offset + length and offset < (page + 1) * page_size)
    }
  }

  if length == 0 { return none }
  Span { first: offset / page_size, end: (offset + length - 1) / page_size + 1 }
}

pub spec fn Span.has(self, page: Int) -> Bool { @first <= page < @end }

pub fn Span.size(self) -> Size { @end - @first }
