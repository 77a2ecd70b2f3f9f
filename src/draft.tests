import ./samples { sample_show }
import ./space { Cm }

fn north(left: Cm, right: Cm) -> Stretch { Stretch { wall: 0, left, right, height: 250 } }
fn south(left: Cm, right: Cm) -> Stretch { Stretch { wall: 1, left, right, height: 200 } }

// An answer with a canvas that's 100 wide.
fn wishing(take wishes: List<Stretch>) -> Answer {
  Answer { wishes, canvas: Canvas { width: 100, height: 80 } }
}

fn Draft.at(self, turn: Size) -> Text {
  match @outcomes[turn] {
    :waiting => "waiting"
    :used(none) => "nothing"
    :used(some(spot)) => "{@show.walls[spot.place.wall].name} {spot.place.left}-{spot.place.right}"
  }
}

test "saved wishes are acted on when their turn comes" {
  var draft = Draft.new(sample_show())
  draft.accept(1, wishing([north(0, 200), south(0, 300)]))
  expect draft.at(1) == "waiting"

  draft.accept(0, wishing([north(0, 400)]))
  expect draft.at(0) == "north 0-100" and draft.at(1) == "south 0-100" and draft.at(2) == "waiting"
}

test "a turn waits for a canvas size, and for a wish that has room" {
  var draft = Draft.new(sample_show())
  draft.accept(0, Answer { wishes: [north(0, 400)] })
  expect draft.at(0) == "waiting"
  draft.accept(0, wishing([north(0, 99)]))
  expect draft.at(0) == "waiting"
  draft.accept(0, wishing([north(0, 100)]))
  expect draft.at(0) == "north 0-100"
}

test "a used turn takes no other answer" {
  var draft = Draft.new(sample_show())
  draft.accept(0, wishing([north(0, 400)]))
  expect draft.accept(0, wishing([south(0, 300)])) fails :turn_is_used
}

test "final wishes can be passed up, but not changed" {
  var draft = Draft.new(sample_show())
  promise = Answer { wishes: [north(0, 400)], is_final: true }
  draft.accept(0, promise)
  expect draft.accept(0, Answer { ..promise, is_final: false }) fails :wishes_are_final
  expect draft.accept(0, Answer { ..promise, wishes: [south(0, 300)] }) fails :wishes_are_final
  draft.accept(0, Answer { is_final: true })
  expect draft.at(0) == "nothing"
}

test "an answer has to suit the walls" {
  var draft = Draft.new(sample_show())
  expect draft.accept(0, wishing([each(north(0, 401), north(5, 5))])) fails :off_the_wall
  expect draft.accept(0, Answer {
    canvas: Canvas { width: 401, height: 1 },
  }) fails :canvas_too_large
}
