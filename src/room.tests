// Removes one session at a time, as the rule is told.
fn slowly(sessions: [Stored], max_bytes: Int) -> List<Stored> {
  var counted = sessions.first_items(max(sessions.size - 1, 0)).filter(each => not each.is_running)
  var removed = List<Stored>()
  while counted.sum(each => each.bytes) > max_bytes {
    removed.push(counted.remove(counted.find_where(each => each.bytes > max_bytes) else 0))
  }

  removed
}

test "the same sessions go as when they're removed one by one" (found: List<(u8, Bool)>, max: u16) {
  sessions = List.filled_by(found.size, at => {
    Stored { number: at + 1, bytes: found[at].0, is_running: found[at].1 }
  })

  expect to_remove(sessions, max % 400).sorted_by(gone => gone.number)
    == slowly(sessions, max % 400).sorted_by(gone => gone.number)
}

fn numbers_removed(sizes: [Int], max_bytes: Int) -> List<Size> {
  sessions =
    List.filled_by(sizes.size, at => Stored { number: at + 1, bytes: sizes[at], is_running: false })

  to_remove(sessions, max_bytes).map(gone => gone.number)
}

expect numbers_removed([], 0) == []
expect numbers_removed([5, 5, 99], 10) == []
expect numbers_removed([1, 11, 9, 99], 10) == [2]
expect numbers_removed([1, 6, 6, 1], 10) == [2, 1]
