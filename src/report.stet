// What the painters read about turns, lists, the plan and refused requests. Help, and complaints
// about a command line, a show's setup or the folder, are worded where they arise.
import unicode
import zone { Zone }
import ./draft { AnswerRefusal, Draft, ExtensionRefusal, ListRefusal, WaitReason }
import ./layout { Row }
import ./request { Refusal }
import ./show { Show }
import ./space { Stretch }
import ./work { How }

fn time_text(moment: Moment, local: Zone) -> Text {
  time = local.format("%Y-%m-%d %H:%M:%S.%f", moment).without_trailing_zeros()
  "{time} {local.format("%Z", moment)}"
}

// This is the form that a wish is typed in.
fn stretch_text(show: Show, stretch: Stretch) -> Text {
  "{show.walls[stretch.wall].name}:{stretch.left}-{stretch.right}"
}

fn wishes_text(show: Show, wishes: [Stretch]) -> Text {
  wishes.map(wish => stretch_text(show, wish)).join(" ")
}

fn turn_name(show: Show, turn: Size) -> Text {
  "{show.painters[show.painter_of(turn)]}, round {show.round_of(turn)}"
}

// Says what became of a turn, or what it's waiting for.
pub fn turn_state(draft: Draft, turn: Size) -> Text {
  answer = draft.answers[turn]
  match draft.outcomes[turn] {
    :waiting => waiting_state(draft, turn)
    :used(none) if answer.is_pass() => "passed"
    :used(none) if draft.uses_list(turn) => "no work to hang by the deadline"
    :used(none) => "no room by the deadline"
    :used(some(spot)) if draft.work_of(turn) is some(work) => {
      how = how_text(work.how(spot.rank))
      "hangs at {stretch_text(draft.show, spot.place)} ({how}): {work.title}"
    }
    :used(some(spot)) => {
      how = if spot.rank < answer.wishes.size { "wish {spot.rank + 1}" } else { "first free space" }
      size = if answer.canvas is none { ", standard canvas" } else { "" }
      "hangs at {stretch_text(draft.show, spot.place)} ({how}{size})"
    }
  }
}

fn how_text(how: How) -> Text {
  match how {
    :wish(rank) => "wish {rank + 1}"
    :near_wish(rank) => "near wish {rank + 1}"
    :first_free_space => "first free space"
  }
}

pub fn turn_line(draft: Draft, turn: Size) -> Text {
  "{turn_name(draft.show, turn)}: {turn_state(draft, turn)}\n"
}

pub fn deadline_line(draft: Draft, turn: Size, local: Zone) -> Text {
  "{turn_name(draft.show, turn)}: deadline {time_text(draft.deadline(turn), local)}\n"
}

table wait_text(reason: WaitReason) -> Str {
  :wishes       => "wishes"
  :canvas       => "a canvas size"
  :room         => "a wish or a size that has room"
  :work         => "a work that has room"
  :another_work => "another work or a pass; all listed works hang"
  :earlier_turn => "an earlier turn"
}

fn waiting_state(draft: Draft, turn: Size) -> Text {
  answer = draft.answers[turn]
  var state = "waiting for {wait_text(draft.wait_reason(turn))}"
  if answer.canvas is some(canvas) { state.add("; canvas {canvas}") }
  if not answer.wishes.is_empty() {
    state.add(if answer.is_final { "; final wishes " } else { "; wishes " })
    state.add(wishes_text(draft.show, answer.wishes))
  }

  state
}

// Lists a painter's works in order, each with its place or its wishes.
pub fn works(draft: Draft, painter: Size) -> Text {
  var text = ""
  for at, entry in draft.entries {
    if entry.painter != painter { continue }
    work = entry.work() else continue
    state = if draft.turn_that_hung(at) is some(turn)
        and draft.outcomes[turn].place() is some(place) {
      "hangs at {stretch_text(draft.show, place)} in round {draft.show.round_of(turn)}"
    } else {
      option = if work.or_nearest { "; or nearest" } else { "" }
      "not hung; wishes {wishes_text(draft.show, work.wishes)}{option}"
    }

    text.add("{work.title}, {work.canvas}: {state}\n")
  }

  text
}

const list_fallback = """
  A turn with no answer of its own uses its painter's list of works instead, if that isn't empty.
  At its deadline, if no work can hang, it takes the first unhung work that has a nearest place.
  If none has, it hangs nothing. It never gets the standard canvas.
  """

pub fn status(draft: Draft, local: Zone) -> Text {
  show = draft.show
  var rows: List<List<Text>> = [["Round", "Painter", "Deadline", "State"]]
  for turn in 0..draft.outcomes.size {
    rows.push([
      "{show.round_of(turn)}",
      show.painters[show.painter_of(turn)],
      time_text(draft.deadline(turn), local),
      turn_state(draft, turn),
    ])
  }

  var heading = """
    Walls: {show.walls.map(wall => "{wall}").join(", ")}. Gap: {show.gap}. All in centimetres.
    At its deadline, a turn gets its first wish that has room, or else the first free space.
    Final wishes get no other space. A turn with no size gets the standard canvas, {show.standard_canvas}.
    """
  if draft.entries.any(entry => entry.work() is not none) { heading.add("\n{list_fallback}") }

  "{heading}\n\n{unicode.format_table(rows, [])}"
}

// Lists each wall's canvases from left to right, and then the turns that hung nothing.
pub fn plan(draft: Draft) -> Text {
  waiting = draft.outcomes.count(outcome => outcome is :waiting)
  var text = if waiting == 0 {
    "Final hanging plan, in centimetres from each wall's left end.\n"
  } else {
    "Hanging plan so far, with {waiting.with_noun("turn", "turns")} still waiting.\n"
  }

  for position, wall in draft.show.walls {
    text.add("\n{wall.name}, {wall.length}x{wall.height}\n")
    rows = layout.rows(draft, position).map(row => cells(draft, row))
    text.add(unicode.format_table(rows, [:left, :right]))
  }

  var left_out = ""
  for turn, outcome in draft.outcomes {
    if outcome is :used(none) { left_out.add("  {turn_line(draft, turn)}") }
  }

  if left_out.is_empty() { text } else { "{text}\nNot hung\n{left_out}" }
}

fn cells(draft: Draft, row: Row) -> List<Text> {
  match row {
    :hung(turn, place) => [
      "",
      "{place.left}-{place.right}",
      "{place.right - place.left}x{place.height}",
      turn_name(draft.show, turn)
        + if draft.work_of(turn) is some(work) { ": {work.title}" } else { "" },
    ]
    :free(left, right) => ["", "{left}-{right}", "free"]
  }
}

pub fn refusal_text(refusal: Refusal) -> Text {
  match refusal {
    :no_painter(name) => "there's no painter called {name}"
    :no_round(round, last) => "there's no round {round}; the last is {last}"
    :no_wall(name) => "there's no wall called {name}"
    :in_answer(_, words) | :in_list(_, words) | :in_extension(_, words) => words
  }
}

const off_the_wall = "a wish runs past the end of its wall"
const canvas_too_large = "the canvas doesn't fit on any wall"

fn already_used(draft: Draft, turn: Size) -> Text {
  "the turn is already used: {turn_state(draft, turn)}"
}

pub fn answer_refusal(draft: Draft, turn: Size, refusal: AnswerRefusal) -> Text {
  reason: Text = match refusal {
    :turn_is_used => already_used(draft, turn)
    :wishes_are_final => "the wishes are final; you can still give a canvas size, or pass"
    :off_the_wall => off_the_wall
    :canvas_too_large => canvas_too_large
    :wish_too_small(wish, canvas) => "{stretch_text(draft.show, wish)} can't hold"
      + " a {canvas} canvas, so these wishes can't be made final"
    :uses_list => "this turn uses the list; change a size with work, or leave the list with wish"
  }

  "{turn_name(draft.show, turn)}: {reason}"
}

pub fn list_refusal(show: Show, painter: Size, title: Str, refusal: ListRefusal) -> Text {
  reason = match refusal {
    :off_the_wall => off_the_wall
    :canvas_too_large => canvas_too_large
    :work_hangs => "the work already hangs"
    :not_listed => "there's no such work on the list"
    :no_turn_left => "each turn is already used, or has its own answer"
  }

  "{show.painters[painter]}, {title}: {reason}"
}

pub fn extension_refusal(draft: Draft, turn: Size, refusal: ExtensionRefusal) -> Text {
  reason: Text = match refusal {
    :turn_is_used => already_used(draft, turn)
    :too_early => "that's earlier than the deadline that the turn has now"
    :holds_up(later) => "{turn_name(draft.show, later)} might have to wait past its own deadline;"
      + " give an earlier one, or extend the later turns first"
  }

  "{turn_name(draft.show, turn)}: {reason}"
}
