test "new flash holds every page, in its first blocks" {
  flash = Flash([5, 6, 7], 4, 6, initial_erases: 0)
  expect flash.blocks() == [
    Block { number: 0, limit: 5, written: 4 },
    Block { number: 1, limit: 6, written: 2 },
    Block { number: 2, limit: 7 },
  ]
  expect flash.pages.ids().map(page => flash.live.at(flash.home_of(page)).number)
    == [0, 0, 0, 0, 1, 1]
}

test "used flash has the same erases in every block, and needs only the rest to retire one" {
  var flash = Flash([5, 6, 7], 4, 3, initial_erases: 4)
  expect flash.blocks() == [
    Block { number: 0, limit: 5, erases: 4, written: 3 },
    Block { number: 1, limit: 6, erases: 4 },
    Block { number: 2, limit: 7, erases: 4 },
  ]

  flash.erase(flash.ids[1])
  expect flash.retired.is_empty()
  flash.erase(flash.ids[1])
  expect flash.retired.keys() == [flash.ids[1]]
}

test "a block that can't survive the initial erases is retired at its limit, and holds no page" {
  flash = Flash([4, 5, 1, 9, 3], 2, 4, initial_erases: 4)
  expect flash.blocks() == [
    Block { number: 0, limit: 4, erases: 4 },
    Block { number: 1, limit: 5, erases: 4, written: 2 },
    Block { number: 2, limit: 1, erases: 1 },
    Block { number: 3, limit: 9, erases: 4, written: 2 },
    Block { number: 4, limit: 3, erases: 3 },
  ]
  expect flash.retired.size == 3 and flash.live.size() == 2
  expect flash.pages.ids().map(page => flash.live.at(flash.home_of(page)).number) == [1, 1, 3, 3]
}

test "a rewritten page leaves a stale copy, which takes up room until it's erased" {
  var flash = Flash([5, 5], 2, 1, initial_erases: 0)
  (first, second, page) = (flash.live.id_at(0), flash.live.id_at(1), flash.pages.id_at(0))
  flash.write(page, second)
  expect flash.home_of(page) == second and flash.valid_pages(first).is_empty()
  expect flash.room_in(first) == 1 and flash.room_in(second) == 1

  flash.erase(first)
  expect flash.room_in(first) == 2
}

test "a block is retired by the erase that reaches its limit, and no sooner" {
  limit = each(1..5)
  var flash = Flash([limit, 9], 2, 0, initial_erases: 0)
  block = flash.live.id_at(0)
  for _ in 0..limit {
    expect flash.live.has(block) and flash.retired.is_empty()
    flash.erase(block)
  }

  expect not flash.live.has(block) and flash.retired.has(block)
  expect flash.blocks()
    == [Block { number: 0, limit, erases: limit }, Block { number: 1, limit: 9 }]
}
