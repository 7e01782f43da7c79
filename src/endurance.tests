const typical = Endurance { nominal: 1000, minimum: 500, maximum: 2000, variation: 30 }

test "the variation is how far the best and the worst quality move the limit" {
  expect typical.limit_for(-best_quality) == 700
  expect typical.limit_for(0) == 1000
  expect typical.limit_for(best_quality / 2) == 1150
  expect typical.limit_for(best_quality) == 1300
}

test "a limit is held at the minimum and the maximum" {
  narrow = Endurance { ..typical, minimum: 900, maximum: 1050 }
  expect narrow.limit_for(-best_quality) == 900
  expect narrow.limit_for(best_quality) == 1050
}

test "the strongest variation leaves every block an erase, and doesn't overflow" {
  most = 1_000_000_000
  extreme = Endurance { nominal: most, minimum: 1, maximum: most, variation: 100 }
  expect extreme.limit_for(-best_quality) == 1
  expect extreme.limit_for(best_quality) == most
}
