test "a write touches every page that holds one of its bytes" {
  expect touched_by(8192, 4096, 4096) == Span { first: 2, end: 3 }
  expect touched_by(8192, 4097, 4096) == Span { first: 2, end: 4 }
  expect touched_by(4095, 1, 4096) == Span { first: 0, end: 1 }
  expect touched_by(4095, 2, 4096) == Span { first: 0, end: 2 }
  expect touched_by(max_bytes, max_bytes, 1) == Span { first: max_bytes, end: 2 * max_bytes }
}

test "a write of no bytes touches no page, even in the middle of one" {
  expect touched_by(each(0, 4096, 4100), 0, 4096) is none
}
