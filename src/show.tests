import ./samples { hour, sample_show }

test "the order reverses each round" {
  show = Show { ..sample_show(), rounds: 3 }
  expect List.filled_by(show.turn_count(), turn => show.painter_of(turn))
    == [0, 1, 2, 2, 1, 0, 0, 1, 2]
  expect show.turn_of(0, 2) == 5
}

test "names are found in any case" {
  expect sample_show().find_painter("BOB") == 1
  expect sample_show().find_wall("South") == 1
  expect sample_show().find_painter("Bo") is none
}

expect is_name("Zoë de Wit")
expect not is_name(each("", " Ann", "-Ann", "a:b", "a\nb"))

test "mistakes in a setup are named" {
  show = sample_show()
  expect show.why_cannot_start(hour(0)) is none
  expect show.why_cannot_start(hour(1)) == "the first deadline has already passed"
  expect Show { ..show, painters: ["Ann", "ann"] }.why_cannot_start(hour(0))
    == "the painter ann is listed twice"
  expect Show { ..show, walls: show.walls + show.walls }.why_cannot_start(hour(0))
    == "the wall north is listed twice"
  expect Show { ..show, standard_canvas: Canvas { width: 1, height: 251 } }.why_cannot_start(
    hour(0)
  ) == "the standard canvas doesn't fit on any wall"
  expect Show { ..show, turn_time: 1h * 100_000_000 }.why_cannot_start(hour(0))
    == "the last deadline is after the year 9999"
}

expect Wall.read("by the door:600x300") == Wall { name: "by the door", length: 600, height: 300 }
expect Wall.read(each("north", "600x300", ":600x300", "north:600", "north:0x300")) is none
