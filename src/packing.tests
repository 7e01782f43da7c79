fn spans(bounds: [(Int, Int)]) -> List<Span> { bounds.map(((first, end)) => Span { first, end }) }

test "the written pages become the lowest ones, in order of address" {
  // One write lies inside another, one overlaps it, one adjoins that, and two are far off.
  expect pack(spans([(900, 902), (12, 13), (10, 20), (18, 23), (23, 24), (50, 51), (12, 13)]))
    == Packed {
      writes: spans([(15, 17), (2, 3), (0, 10), (8, 13), (13, 14), (14, 15), (2, 3)]),
      page_count: 17,
    }
}

test "long writes are counted without visiting their pages" {
  huge = 1_000_000_000_000_000
  expect pack(spans([(huge, 2 * huge), (0, huge - 1), (1, 2)])).page_count == 2 * huge - 1
}

expect pack([]) == Packed { writes: [], page_count: 0 }

type Length = Int where 1 <= it <= 20

fn each_page(writes: [Span]) -> List<Int> {
  writes.flat_map(pages => List.filled_by(pages.end - pages.first, at => Int(pages.first + at)))
}

test "a page's logical number is its place among the written pages" (drawn: List<(u8, Length)>) {
  writes = drawn.map(((first, length)) => Span { first, end: Int(first) + length })
  distinct_pages = Set.of(each_page(writes)).keys()
  packed = pack(writes)
  expect packed.page_count == distinct_pages.size
  expect each_page(packed.writes)
    == each_page(writes).map(page => Int(distinct_pages.count(other => other < page)))
}
