const canvas = Canvas { width: 100, height: 80 }

fn stretch(left: Cm, right: Cm, wall: Size = 0) -> Stretch {
  Stretch { wall, left, right, height: 80 }
}

fn left_edge(choice: Stretch, taken: [Stretch]) -> Cm? {
  best_spot(canvas, [choice], taken, 10)?.place.left
}

test "a canvas goes as far left as it can" {
  expect left_edge(stretch(30, 500), []) == 30
  expect left_edge(stretch(30, 500), [stretch(0, 50)]) == 60
  expect left_edge(stretch(30, 500), [stretch(0, 500, wall: 1)]) == 30
}

test "a hole needs room for the gap on both sides" {
  expect left_edge(stretch(0, 500), [stretch(170, 200), stretch(0, 50)]) == 60
  expect left_edge(stretch(0, 500), [stretch(169, 200), stretch(0, 50)]) == 210
}

test "a canvas may fill its stretch, but not stick out" {
  expect left_edge(stretch(20, 120), []) == 20
  expect left_edge(stretch(20, 119), []) is none
  expect left_edge(Stretch { ..stretch(0, 500), height: 79 }, []) is none
}

test "a neighbor outside the stretch still needs its gap" {
  expect left_edge(stretch(0, 100), [stretch(109, 200)]) is none
}

test "the first choice with room wins" {
  choices = [stretch(0, 150), stretch(300, 500, wall: 1), stretch(0, 500, wall: 2)]
  expect best_spot(canvas, choices, [stretch(0, 50)], 10)
    == Spot { rank: 1, place: stretch(300, 400, wall: 1) }
  expect best_spot(canvas, [], [], 10) is none
}

expect Canvas.read("120x80") == Canvas { width: 120, height: 80 }

expect Canvas.read(each("", "120", "x80", "0x80", "-1x80", "1.5x2", "1x2x3", "1x1000000001"))
  is none
