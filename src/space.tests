const canvas = Canvas { width: 100, height: 80 }

fn stretch(left: Cm, right: Cm, wall: Size = 0) -> Stretch {
  Stretch { wall, left, right, height: 80 }
}

fn left_edge(choice: Stretch, taken: [Stretch]) -> Cm? {
  best_spot(canvas, [choice], taken, 10)?.place.left
}

test "a canvas goes as far left as it can" {
  expect left_edge(stretch(30, 500), []) == 30
  expect left_edge(stretch(30, 500), [stretch(0, 50)]) == 60
  expect left_edge(stretch(30, 500), [stretch(0, 500, wall: 1)]) == 30
}

test "a hole needs room for the gap on both sides" {
  expect left_edge(stretch(0, 500), [stretch(170, 200), stretch(0, 50)]) == 60
  expect left_edge(stretch(0, 500), [stretch(169, 200), stretch(0, 50)]) == 210
}

test "a canvas may fill its stretch, but not stick out" {
  expect left_edge(stretch(20, 120), []) == 20
  expect left_edge(stretch(20, 119), []) is none
  expect left_edge(Stretch { ..stretch(0, 500), height: 79 }, []) is none
}

test "a neighbor outside the stretch still needs its gap" {
  expect left_edge(stretch(0, 100), [stretch(109, 200)]) is none
}

test "the first choice with room wins" {
  choices = [stretch(0, 150), stretch(300, 500, wall: 1), stretch(0, 500, wall: 2)]
  expect best_spot(canvas, choices, [stretch(0, 50)], 10)
    == Spot { rank: 1, place: stretch(300, 400, wall: 1) }
  expect best_spot(canvas, [], [], 10) is none
}

fn nearest_edge(wish: Stretch, taken: [Stretch]) -> Cm? {
  nearest_fit(canvas, stretch(0, 500), wish, taken, 10)
}

test "the nearest place is centred on the wish, as far as the wall allows" {
  expect nearest_edge(stretch(200, 240), []) == 170
  expect nearest_edge(stretch(0, 20), []) == 0
  expect nearest_edge(stretch(480, 500), []) == 400
}

test "the nearest place may be on either side, and is the left one on a tie" {
  taken = [stretch(200, 300)]
  expect nearest_edge(stretch(200, 300), taken) == 90
  expect nearest_edge(stretch(200, 301), taken) == 310
  expect nearest_edge(stretch(200, 241), []) == 170
}

test "the nearest place skips holes that are too narrow" {
  expect nearest_edge(stretch(60, 160), [stretch(170, 200), stretch(0, 50)]) == 60
  expect nearest_edge(stretch(60, 160), [stretch(169, 200), stretch(0, 50)]) == 210
  expect nearest_edge(stretch(60, 160), [stretch(109, 391)]) is none
  expect nearest_edge(stretch(60, 160), [stretch(0, 500, wall: 1)]) == 60
}

expect Canvas.read("120x80") == Canvas { width: 120, height: 80 }

expect Canvas.read(each("", "120", "x80", "0x80", "-1x80", "1.5x2", "1x2x3", "1x1000000001"))
  is none
