fn first_writes(mix: Mix, count: Size) -> List<Size> {
  var stream = Workload.mixed(mix).stream()
  List.filled_by(count, _ => stream.next_page())
}

test "the hot pages get their share of the writes, and every page gets some" {
  writes = first_writes(Mix(50, 20, 90, 1), 20_000)
  expect 17_800 < writes.count(page => page < 10) < 18_200
  expect Set.of(writes).keys().sorted() == List.filled_by(50, page => page)
}

test "a share of 0 or 100 percent is exact" {
  expect first_writes(Mix(50, 20, 100, 1), 50_000).all(page => page < 10)
  expect first_writes(Mix(50, 20, 0, 1), 50_000).all(page => 10 <= page < 50)
}

test "a seed repeats its stream, and another seed makes another" {
  expect first_writes(Mix(50, 20, 90, 1), 99) == first_writes(Mix(50, 20, 90, 1), 99)
  expect first_writes(Mix(50, 20, 90, 1), 99) != first_writes(Mix(50, 20, 90, 2), 99)
}

test "writes need pages to go to" {
  expect Mix(4, 24.99, 50, 1) fails :no_hot_pages
  expect Mix(4, 100, 99.99, 1) fails :no_cold_pages
  expect Mix(4, 0, 0, 1).cold_pages == 4
  expect Mix(4, 100, 100, 1).hot_pages == 4
}
