import ./samples { north, sample_show, sample_work, south }

// Returns how the work hangs, its wall and its left edge.
fn placed(take wishes: List<Stretch>, taken: [Stretch]) -> (How, Int, Int)? {
  work = sample_work("Dunes", wishes)
  spot = try work.best_spot(true, sample_show(), taken)
  (work.how(spot.rank), spot.place.wall, spot.place.left)
}

test "any wish that has room comes before the nearest place" {
  expect placed([north(0, 100), south(50, 300)], [north(0, 100)]) == (:wish(1), 1, 50)
}

test "the nearest place is on the wall of the best wish that has room anywhere" {
  wishes: List<Stretch> = [south(0, 100), north(200, 300), north(0, 20)]
  expect placed(wishes, [south(0, 100), north(250, 400)]) == (:near_wish(0), 1, 110)
  expect placed(wishes, [south(0, 250), north(250, 400)]) == (:near_wish(1), 0, 140)
}

test "if no wish's wall has room, the nearest place is the first free space" {
  expect placed([south(200, 300)], [south(0, 250)]) == (:first_free_space, 0, 0)
  expect placed([south(200, 300)], [south(0, 250), north(0, 400)]) is none
}

test "a work that may not go to its nearest place keeps to its wishes" {
  expect sample_work("Dunes", [north(0, 99)]).best_spot(false, sample_show(), []) is none
}

expect Title.of(each("Dunes", "Study: Blue", ":", "No. 5 - été")) is not none
expect Title.of(each("", " Dunes", "Dunes: ", "-Dunes", "a\nb")) is none
