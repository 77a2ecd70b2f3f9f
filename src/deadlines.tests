import ./samples { hour, sample_show }

fn extending(turn: Size, to: Deadline) -> Extensions { Map.of_pairs([(turn, to)]) }

test "an extension replaces just its own turn's deadline" {
  expect List.filled_by(6, turn => deadline(sample_show(), extending(1, hour(9)), turn))
    == [1, 9, 3, 4, 5, 6].map(hour)
}

test "a turn is overdue from the very moment of its deadline" {
  show = sample_show()
  expect Overdue {}.at(hour(1) - 1us, show, Map()) == Overdue { count: 0 }
  expect Overdue {}.at(hour(1), show, Map()) == Overdue { count: 1 }
  expect Overdue {}.at(hour(3) + 59m, show, Map()) == Overdue { count: 3 }
  expect Overdue {}.at(hour(1_000_000), show, Map()) == Overdue { count: 6 }
  expect Overdue {}.at(hour(1), Show { ..show, turn_time: 0s }, Map()) == Overdue { count: 6 }
}

test "later turns can be overdue before an extended one, and stay so if the clock goes back" {
  show = sample_show()
  extensions = extending(1, hour(5))
  overdue = Overdue {}.at(hour(5) - 1us, show, extensions)
  expect List.filled_by(6, turn => overdue.has(turn)) == [true, false, true, true, false, false]
  expect overdue.at(hour(0), show, extensions) == overdue
  expect overdue.at(hour(5), show, extensions) == Overdue { count: 5 }
}
