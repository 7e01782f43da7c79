fn recording_of(bounds: [(Int, Int)]) -> Recording {
  Recording.of(bounds.map(((first, end)) => Span { first, end })) else panic("it has writes")
}

fn first_writes(recorded: Recording, count: Size) -> List<Size> {
  var player = recorded.player()
  List.filled_by(count, _ => player.next_page())
}

test "a player gives each write's pages, lowest first, and then begins again" {
  recorded = recording_of([(70, 73), (5, 6), (71, 72)])
  expect recorded.page_count == 4 and recorded.pass_length() == 5
  expect first_writes(recorded, 12) == [1, 2, 3, 0, 2, 1, 2, 3, 0, 2, 1, 2]
}

test "a trace of one write repeats it" {
  expect first_writes(recording_of([(9, 10)]), 3) == [0, 0, 0]
  expect first_writes(recording_of([(9, 11)]), 5) == [0, 1, 0, 1, 0]
}

test "there's no recording without a write" { expect Recording.of([]) is none }
