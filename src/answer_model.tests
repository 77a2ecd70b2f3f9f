// Plays random answers and waits, and compares the plan with one that's worked out in strict turn
// order, a centimetre at a time. The printed plan is checked in the same way.
import ./draft { Answer, Draft }
import ./report
import ./samples {
  Gap, Height, Length, SmallWish, Turn, hour, small_heights, small_length, small_show, turn_count,
}
import ./space { Canvas, Stretch }

type Step =
  | wish(turn: Turn, first: SmallWish, second: SmallWish?, is_final: Bool)
  | measure(turn: Turn, width: Length, height: Height)
  | pass(turn: Turn)
  | wait

// Returns each turn's wall, left edge and right edge.
fn strict_plan(answers: [Answer], gap: Int) -> List<(Int, Int, Int)?> {
  var is_covered = [[false; small_length]; 2], plan = List<(Int, Int, Int)?>()
  for answer in answers {
    width: Int = answer.canvas?.width else 2
    height: Int = answer.canvas?.height else 2
    var choices: List<(Int, Int, Int)> =
      answer.wishes.map(w => (Int(w.wall), Int(w.left), Int(w.right)))
    if not answer.is_final { choices.extend([(0, 0, small_length), (1, 0, small_length)]) }

    var free = List<(Int, Int, Int)>()
    for (wall, from, to) in choices {
      for left in from..=to - width {
        around = is_covered[wall][max(left - gap, 0)..min(left + width + gap, small_length)]
        if height <= small_heights[wall] and not around.has(true) {
          free.push((wall, left, left + width))
        }
      }
    }

    plan.push(free.first())
    (wall, left, right) = free.first() else continue
    for cm in left..right { is_covered[wall][cm] = true }
  }

  plan
}

// Returns the wish that keeps an answer from making its wishes final.
fn first_slip(was: Answer, next: Answer) -> Stretch? {
  if was.is_final or not next.is_final { return none }

  canvas = try next.canvas
  for wish in next.wishes {
    if wish.left + canvas.width > wish.right or canvas.height > small_heights[wish.wall] {
      return wish
    }
  }

  none
}

fn finished_plan(take draft: Draft) -> List<(Int, Int, Int)?> {
  draft.catch_up(hour(turn_count))
  expect not draft.outcomes.has(:waiting)
  expect_printed_plan(draft)
  places = draft.outcomes.map(outcome => outcome.place())
  places.map(place => place.map(p => (Int(p.wall), Int(p.left), Int(p.right))))
}

const turn_names = [
  "Ann, round 1", "Bob, round 1", "Cy, round 1", "Cy, round 2", "Bob, round 2", "Ann, round 2",
]

// Returns the lines that the plan should have for a wall, with single spaces between words.
fn wall_lines(draft: Draft, wall: Int) -> List<Text> {
  gap = draft.show.gap
  var is_free = [true; small_length], starting_at = List<Text>.filled(small_length, "")
  for turn, outcome in draft.outcomes {
    :used(some(spot)) = outcome else continue
    if spot.place.wall != wall { continue }
    canvas = draft.answers[turn].canvas else Canvas { width: 2, height: 2 }
    (left, right) = (spot.place.left, spot.place.left + canvas.width)
    starting_at[left] = "{left}-{right} {canvas.width}x{canvas.height} {turn_names[turn]}"
    for cm in max(left - gap, 0)..min(right + gap, small_length) { is_free[cm] = false }
  }

  var at = 0
  for run in is_free.chunks_by(it => it) {
    if run[0] { starting_at[at] = "{at}-{at + run.size} free" }
    at += run.size
  }

  starting_at.filter(line => not line.is_empty())
}

fn expect_printed_plan(draft: Draft) {
  waiting = draft.outcomes.count(outcome => outcome is :waiting)
  var lines: List<Text> = [
    match waiting {
      0 => "Final hanging plan, in centimetres from each wall's left end."
      1 => "Hanging plan so far, with 1 turn still waiting."
      else => "Hanging plan so far, with {waiting} turns still waiting."
    },
  ]
  for wall, heading in ["a, 12x3", "b, 12x2"] {
    lines.push(heading)
    lines.append(wall_lines(draft, wall))
  }

  if draft.outcomes.has(:used(none)) { lines.push("Not hung") }
  for turn, answer in draft.answers {
    why = if answer.wishes.is_empty() and answer.is_final {
      "passed"
    } else {
      "no room by the deadline"
    }

    if draft.outcomes[turn] is :used(none) { lines.push("{turn_names[turn]}: {why}") }
  }

  printed = report.plan(draft)
  expect printed.lines()
      .filter(line => not line.is_blank())
      .map(line => line.words().list().join(" "))
    == lines
}

// Every turn starts with final wishes or none, so that many finish early.
test "the plan is that of strict turn order" (
  gap: Gap,
  promises: [SmallWish?; 6],
  steps: List<Step>,
) {
  var draft = Draft.new(small_show(gap)), hours = 0
  var accepted = List.filled(turn_count, Answer {})
  for turn, promise in promises {
    wish = promise else continue
    accepted[turn] = Answer { wishes: [wish.stretch()], is_final: true }
    draft.accept(turn, accepted[turn], hour(0))
  }

  for step in steps {
    expect Draft.restore(draft.saved())?.saved() == draft.saved()
    expect_printed_plan(draft)
    (turn, answer) = match step {
      :wish(turn, first, second, is_final) => {
        wishes = [some(first), second].filter_map(wish => wish?.stretch())
        (turn, Answer { ..accepted[turn], wishes, is_final })
      }
      :measure(turn, width, height) =>
        (turn, Answer { ..accepted[turn], canvas: Canvas { width, height } })
      :pass(turn) => (turn, Answer { is_final: true })
      :wait => {
        hours += 1
        continue
      }
    }

    slip = first_slip(accepted[turn], answer)
    draft.accept(turn, answer, hour(hours)) catch refusal {
      expect match refusal {
        :wishes_are_final => accepted[turn].is_final
        :turn_is_used => draft.outcomes[turn] is :used(_)
        :wish_too_small(wish, canvas) =>
          slip == wish and answer.canvas == canvas and draft.outcomes[turn] is :waiting
        :off_the_wall | :canvas_too_large | :uses_list => false
      }

      continue
    }

    expect hours <= turn and slip is none
    accepted[turn] = answer
  }

  expect finished_plan(draft) == strict_plan(accepted, gap)
}

// Random steps seldom put an early canvas right beside a waiting turn's wish, so try all such
// pairs.
test "an early turn beside a waiting one gets its strict place" {
  gap: Gap = each(0..=2)
  for first_left in 0..small_length {
    for second_left in 0..small_length {
      promise = SmallWish { wall: 0, left: first_left, length: 3 }.stretch()
      beside = SmallWish { wall: 0, left: second_left, length: 4 }.stretch()
      var answers = List.filled(turn_count, Answer {})
      answers[0] = Answer { wishes: [promise], is_final: true }
      answers[1] = Answer { wishes: [beside], canvas: Canvas { width: 2, height: 1 } }

      var draft = Draft.new(small_show(gap))
      for turn in 0..2 { draft.accept(turn, answers[turn], hour(0)) }
      answers[0].canvas = Canvas { width: 3, height: 1 }
      draft.accept(0, answers[0], hour(0))
      expect finished_plan(draft) == strict_plan(answers, gap)
    }
  }
}
