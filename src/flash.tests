test "new flash holds every page, in its first blocks" {
  flash = Flash([5, 6, 7], 4, 6)
  expect flash.blocks() == [
    Block { number: 0, limit: 5, written: 4 },
    Block { number: 1, limit: 6, written: 2 },
    Block { number: 2, limit: 7 },
  ]
  expect flash.pages.ids().map(page => flash.live.at(flash.home_of(page)).number)
    == [0, 0, 0, 0, 1, 1]
}

test "a rewritten page leaves a stale copy, which takes up room until it's erased" {
  var flash = Flash([5, 5], 2, 1)
  (first, second, page) = (flash.live.id_at(0), flash.live.id_at(1), flash.pages.id_at(0))
  flash.write(page, second)
  expect flash.home_of(page) == second and flash.valid_pages(first).is_empty()
  expect flash.room_in(first) == 1 and flash.room_in(second) == 1

  flash.erase(first)
  expect flash.room_in(first) == 2
}

test "a block is retired by the erase that reaches its limit, and no sooner" {
  limit = each(1..5)
  var flash = Flash([limit, 9], 2, 0)
  block = flash.live.id_at(0)
  for _ in 0..limit {
    expect flash.live.has(block) and flash.retired.is_empty()
    flash.erase(block)
  }

  expect not flash.live.has(block) and flash.retired.has(block)
  expect flash.blocks()
    == [Block { number: 0, limit, erases: limit }, Block { number: 1, limit: 9 }]
}
