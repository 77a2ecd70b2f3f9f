import ./work { Title }
import ./samples { ann, bob, hour, north, sample_show, sample_work, south }

// An answer with a canvas that's 100 wide.
fn wishing(take wishes: List<Stretch>) -> Answer {
  Answer { wishes, canvas: Canvas { width: 100, height: 80 } }
}

fn Draft.answer(edit self, turn: Size, take answer: Answer) { @accept(turn, answer, hour(0)) }

fn Draft.at(self, turn: Size) -> Text {
  match @outcomes[turn] {
    :waiting => "waiting"
    :used(none) => "nothing"
    :used(some(spot)) => "{@show.walls[spot.place.wall].name} {spot.place.left}-{spot.place.right}"
  }
}

test "saved wishes are acted on when their turn comes" {
  var draft = Draft.new(sample_show())
  draft.answer(1, wishing([north(0, 200), south(0, 300)]))
  expect draft.at(1) == "waiting"

  draft.answer(0, wishing([north(0, 400)]))
  expect draft.at(0) == "north 0-100" and draft.at(1) == "south 0-100" and draft.at(2) == "waiting"
}

test "a turn waits for a canvas size, and for a wish that has room" {
  var draft = Draft.new(sample_show())
  draft.answer(0, Answer { wishes: [north(0, 400)] })
  expect draft.at(0) == "waiting"
  draft.answer(0, wishing([north(0, 99)]))
  expect draft.at(0) == "waiting"
  draft.answer(0, wishing([north(0, 100)]))
  expect draft.at(0) == "north 0-100"
}

test "a used turn takes no other answer" {
  var draft = Draft.new(sample_show())
  draft.answer(0, wishing([north(0, 400)]))
  expect draft.answer(0, wishing([south(0, 300)])) fails :turn_is_used
}

test "final wishes can be passed up, but not changed" {
  var draft = Draft.new(sample_show())
  promise = Answer { wishes: [north(0, 400)], is_final: true }
  draft.answer(0, promise)
  expect draft.answer(0, Answer { ..promise, is_final: false }) fails :wishes_are_final
  expect draft.answer(0, Answer { ..promise, wishes: [south(0, 300)] }) fails :wishes_are_final
  draft.answer(0, Answer { is_final: true })
  expect draft.at(0) == "nothing"
}

test "an answer has to suit the walls" {
  var draft = Draft.new(sample_show())
  expect draft.answer(0, wishing([each(north(0, 401), north(5, 5))])) fails :off_the_wall
  expect draft.answer(0, Answer {
    canvas: Canvas { width: 401, height: 1 },
  }) fails :canvas_too_large
}

test "a silent painter gets the standard canvas in the first free space" {
  var draft = Draft.new(sample_show())
  draft.answer(1, wishing([north(0, 400)]))
  draft.catch_up(hour(1) - 1us)
  expect draft.at(0) == "waiting"
  draft.catch_up(hour(1))
  expect draft.at(0) == "north 0-50" and draft.at(1) == "north 60-160" and draft.at(2) == "waiting"
}

test "the fallback uses as much of an answer as there is" {
  var draft = Draft.new(sample_show())
  draft.answer(0, Answer { wishes: [south(100, 300)] })
  draft.answer(1, wishing([south(100, 200)]))
  draft.answer(2, Answer { ..wishing([south(100, 200)]), is_final: true })
  draft.catch_up(hour(3))
  expect draft.at(0) == "south 100-150"
  expect draft.at(1) == "north 0-100"
  expect draft.at(2) == "nothing"
}

test "an answer counts until the deadline, and not at it" {
  var in_time = Draft.new(sample_show()), late = Draft.new(sample_show())
  in_time.accept(0, wishing([south(0, 300)]), hour(1) - 1us)
  in_time.catch_up(hour(1))
  expect in_time.at(0) == "south 0-100"

  expect late.accept(0, wishing([south(0, 300)]), hour(1)) fails :turn_is_used
  expect late.at(0) == "north 0-50"
}

test "an earlier deadline can use a turn on its saved answer, before a new one comes" {
  var draft = Draft.new(sample_show())
  draft.answer(1, wishing([north(0, 400)]))
  expect draft.accept(1, wishing([south(0, 300)]), hour(1)) fails :turn_is_used
  expect draft.at(1) == "north 60-160"
}

test "a clock that goes back reopens nothing" {
  var draft = Draft.new(sample_show())
  draft.catch_up(hour(1))
  expect draft.accept(0, wishing([south(0, 300)]), hour(0)) fails :turn_is_used
}

// Ann's wishes are final, but she hasn't measured her canvas.
fn draft_with_promise(take wishes: List<Stretch>) -> Draft {
  var draft = Draft.new(sample_show())
  draft.answer(0, Answer { wishes, is_final: true })
  draft
}

test "a turn finishes early if the final wishes before it lie elsewhere" {
  var draft = draft_with_promise([north(0, 200)])
  draft.answer(1, wishing([north(210, 400)]))
  draft.answer(2, wishing([north(210, 400), south(0, 300)]))
  expect draft.at(0) == "waiting"
    and draft.at(1) == "north 210-310"
    and draft.at(2) == "south 0-100"

  draft.answer(0, Answer { ..draft.answers[0], canvas: Canvas { width: 200, height: 80 } })
  expect draft.at(0) == "north 0-200" and draft.at(1) == "north 210-310"
}

test "a turn waits if its best spot is within the gap of an earlier wish, even a last one" {
  var draft = draft_with_promise([south(0, 100), north(0, 200)])
  draft.answer(1, wishing([north(209, 400), south(200, 300)]))
  expect draft.at(1) == "waiting"

  draft.catch_up(hour(1))
  expect draft.at(0) == "south 0-50" and draft.at(1) == "north 209-309"
}

test "wishes that aren't final hold up every later canvas, but not a pass" {
  var draft = Draft.new(sample_show())
  draft.answer(0, Answer { wishes: [north(0, 200)] })
  draft.answer(1, wishing([south(0, 300)]))
  draft.answer(2, Answer { is_final: true })
  expect draft.at(1) == "waiting" and draft.at(2) == "nothing"
}

test "a turn that waits for an earlier one holds up later ones in its own right" {
  var draft = draft_with_promise([north(0, 200)])
  draft.answer(1, Answer { ..wishing([north(0, 200), south(0, 100)]), is_final: true })
  draft.answer(2, wishing([south(0, 300)]))
  expect draft.at(2) == "waiting"

  draft.answer(0, Answer { ..draft.answers[0], canvas: Canvas { width: 150, height: 80 } })
  expect draft.at(1) == "south 0-100" and draft.at(2) == "south 110-210"
}

fn Draft.put(edit self, painter: Size, take work: Work) {
  @change_list(painter, :put(work), hour(0))
}

fn Draft.title(self, turn: Size) -> Text { @work_of(turn)?.title else "" }

test "a turn takes the first work that can hang, and skipped works stay for later turns" {
  var draft = Draft.new(sample_show())
  draft.put(bob, sample_work("Harbour", [north(0, 200)]))
  draft.put(bob, sample_work("Dunes", [south(0, 300)]))
  expect draft.wait_reason(1) is :earlier_turn

  draft.answer(0, wishing([north(0, 400)]))
  expect draft.at(1) == "south 0-100"
    and draft.title(1) == "Dunes"
    and draft.wait_reason(4) is :work

  draft.catch_up(hour(5) - 1us)
  expect draft.at(4) == "waiting"
  draft.catch_up(hour(5))
  expect draft.at(4) == "north 230-330" and draft.title(4) == "Harbour"
}

test "a turn's own answer comes before the list, even if it's only a size" {
  var draft = Draft.new(sample_show())
  draft.answer(0, Answer { canvas: Canvas { width: 30, height: 30 } })
  draft.put(ann, sample_work("Dunes", [south(0, 300)]))
  expect draft.wait_reason(0) is :wishes

  draft.catch_up(hour(6))
  expect draft.at(0) == "north 0-30" and draft.title(0) == "" and draft.title(5) == "Dunes"
}

test "a turn never gets the standard canvas while the list has a work, even one that hangs" {
  var draft = Draft.new(sample_show())
  draft.put(ann, sample_work("Dunes", [south(0, 300)]))
  draft.catch_up(hour(6))
  expect draft.at(0) == "south 0-100" and draft.at(5) == "nothing"
}

test "a turn that uses the list may settle early, and holds up later ones until then" {
  var draft = draft_with_promise([north(0, 200)])
  draft.put(bob, sample_work("Harbour", [north(209, 400)]))
  draft.put(bob, sample_work("Dunes", [north(210, 400)]))
  draft.answer(2, wishing([south(0, 300)]))
  expect draft.wait_reason(1) is :earlier_turn and draft.at(2) == "waiting"

  draft.change_list(bob, :withdraw("Harbour"), hour(0))
  expect draft.at(0) == "waiting"
    and draft.at(1) == "north 210-310"
    and draft.at(2) == "south 0-100"
}

test "a change to the list comes after passed deadlines, and alters no used turn" {
  var draft = Draft.new(Show { ..sample_show(), rounds: 3 })
  draft.answer(0, Answer { wishes: [north(0, 400)], canvas: Canvas { width: 400, height: 80 } })
  draft.put(bob, Work {
    ..sample_work("Tall", [north(0, 400)]),
    canvas: Canvas { width: 9, height: 250 },
  })

  draft.change_list(bob, :withdraw("Tall"), hour(2))
  draft.change_list(bob, :put(sample_work("Dunes", [south(200, 300)])), hour(5))
  expect draft.at(1) == "nothing" and draft.at(4) == "south 120-170"
  expect Draft.restore(draft.saved())?.saved() == draft.saved()
}

test "a work has to suit the walls, but may be too large for its wishes" {
  var draft = Draft.new(sample_show())
  expect draft.put(ann, sample_work("Dunes", [north(0, 400), south(0, 301)])) fails :off_the_wall

  work = sample_work("Dunes", [south(0, 1)])
  tall = Work { ..work, canvas: Canvas { width: 1, height: 251 } }
  expect draft.put(ann, tall) fails :canvas_too_large
  expect draft.entries.is_empty()
  draft.put(ann, work)
}

test "a work that hangs can't be changed, even if a passed deadline has only just hung it" {
  var draft = Draft.new(sample_show())
  draft.put(bob, sample_work("Dunes", [south(0, 300)]))
  change = each(Edit.withdraw("dunes"), Edit.put(sample_work("DUNES", [north(0, 400)])))
  expect draft.change_list(bob, change, hour(1)) fails :work_hangs
  expect draft.at(1) == "south 0-100" and draft.title(1) == "Dunes"
}

test "only a listed title can be withdrawn, and then it never hangs" {
  var draft = Draft.new(sample_show())
  draft.put(bob, sample_work("Dunes", [south(0, 300)]))
  expect draft.change_list(ann, :withdraw("Dunes"), hour(0)) fails :not_listed
  draft.change_list(bob, :withdraw("Dunes"), hour(0))
  expect draft.change_list(bob, :withdraw("Dunes"), hour(0)) fails :not_listed

  draft.catch_up(hour(2))
  expect draft.at(1) == "north 60-110"
}

test "with no turn left for the list, a work can only be withdrawn" {
  var draft = Draft.new(sample_show())
  for title in [Title("Dunes"), Title("Harbour")] {
    draft.put(bob, sample_work(title, [south(0, 300)]))
  }

  draft.answer(4, Answer { wishes: [north(0, 400)] })
  change = Edit.put(sample_work(each(Title("Harbour"), Title("Sky")), [north(0, 400)]))
  expect draft.change_list(bob, change, hour(1)) fails :no_turn_left
  draft.change_list(bob, :withdraw("Harbour"), hour(1))
}

test "an extended turn takes answers and works until its new deadline, and then the fallback" {
  var draft = Draft.new(sample_show())
  draft.extend(0, hour(1) + 10m, hour(0))
  draft.extend(0, hour(1) + 30m, hour(1))
  last_moment = hour(1) + 30m - 1us

  var answered = copy draft, listed = copy draft
  answered.accept(0, wishing([south(0, 300)]), last_moment)
  listed.change_list(ann, :put(sample_work("Dunes", [south(0, 300)])), last_moment)
  expect answered.at(0) == "south 0-100" and listed.title(0) == "Dunes"

  expect draft.accept(0, wishing([south(0, 300)]), hour(1) + 30m) fails :turn_is_used
  expect draft.at(0) == "north 0-50" and draft.next_deadline() == hour(2)
}

test "the deadline that a turn already has changes nothing, and an earlier one is refused" {
  var draft = Draft.new(sample_show())
  draft.extend(0, hour(1), hour(0))
  expect draft.saved() == Draft.new(sample_show()).saved()

  draft.extend(0, hour(2), hour(0))
  expect draft.extend(0, each(hour(2) - 1us, hour(1), hour(-1)), hour(0)) fails :too_early
  expect draft.deadline(0) == hour(2)
}

test "a turn that's used or overdue can't be extended, even if the clock goes back" {
  var draft = Draft.new(sample_show())
  draft.answer(5, Answer { is_final: true })
  expect draft.extend(5, each(hour(6), hour(7)), hour(0)) fails :turn_is_used
  for now in [hour(1), hour(0)] { expect draft.extend(0, hour(2), now) fails :turn_is_used }
  expect draft.at(0) == "north 0-50" and draft.extensions.is_empty()
}

test "an extension can reach a waiting turn's deadline, but not hold that turn up" {
  var draft = Draft.new(sample_show())
  draft.answer(1, Answer { is_final: true })
  expect draft.extend(0, hour(3) + 1us, hour(0)) fails :holds_up(2)

  draft.extend(2, hour(4), hour(0))
  draft.extend(0, hour(4), hour(0))
  draft.catch_up(hour(4) - 1us)
  expect draft.at(0) == "waiting" and draft.next_deadline() == hour(4)
  draft.catch_up(hour(4))
  expect draft.at(0) == "north 0-50" and draft.at(2) == "north 60-110" and draft.at(4) == "waiting"
}

test "an extension can pass a turn whose final wishes are clear of its own" {
  var draft = draft_with_promise([north(0, 200)])
  draft.answer(1, Answer { wishes: [south(0, 300), north(210, 400)], is_final: true })
  draft.extend(0, hour(3), hour(0))
  expect draft.next_deadline() == hour(2)

  draft.catch_up(hour(2))
  expect draft.at(0) == "waiting" and draft.at(1) == "south 0-50"
  expect Draft.restore(draft.saved())?.saved() == draft.saved()
}

test "an extension can't pass a turn unless both have final wishes, the gap apart" {
  (is_first_final, is_second_final, left) =
    each((false, true, 210), (true, false, 210), (true, true, 209))
  var draft = Draft.new(sample_show())
  draft.answer(0, Answer { wishes: [north(0, 200)], is_final: is_first_final })
  draft.answer(1, Answer { wishes: [south(0, 300), north(left, 400)], is_final: is_second_final })
  expect draft.extend(0, hour(3), hour(0)) fails :holds_up(1)
}
