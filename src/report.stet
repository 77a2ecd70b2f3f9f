// Everything that the painters read.
import unicode
import zone { Zone }
import ./draft { Draft }
import ./layout { Row }
import ./show { Show }
import ./space { Stretch }

fn time_text(moment: Moment, local: Zone) -> Text { local.format("%Y-%m-%d %H:%M:%S %Z", moment) }

// This is the form that a wish is typed in.
pub fn stretch_text(show: Show, stretch: Stretch) -> Text {
  "{show.walls[stretch.wall].name}:{stretch.left}-{stretch.right}"
}

pub fn turn_name(show: Show, turn: Size) -> Text {
  "{show.painters[show.painter_of(turn)]}, round {show.round_of(turn)}"
}

// Says what became of a turn, or what it's waiting for.
pub fn turn_state(draft: Draft, turn: Size) -> Text {
  answer = draft.answers[turn]
  match draft.outcomes[turn] {
    :waiting => waiting_state(draft, turn)
    :used(none) => if answer.is_pass() { "passed" } else { "no room by the deadline" }
    :used(some(spot)) => {
      how = if spot.rank < answer.wishes.size { "wish {spot.rank + 1}" } else { "first free space" }
      size = if answer.canvas is none { ", standard canvas" } else { "" }
      "hangs at {stretch_text(draft.show, spot.place)} ({how}{size})"
    }
  }
}

pub fn turn_line(draft: Draft, turn: Size) -> Text {
  "{turn_name(draft.show, turn)}: {turn_state(draft, turn)}\n"
}

fn waiting_state(draft: Draft, turn: Size) -> Text {
  answer = draft.answers[turn]
  var state = "waiting for {draft.hold_up(turn).words}"
  if answer.canvas is some(canvas) { state.add("; canvas {canvas}") }
  if not answer.wishes.is_empty() {
    state.add(if answer.is_final { "; final wishes " } else { "; wishes " })
    state.add(answer.wishes.map(wish => stretch_text(draft.show, wish)).join(" "))
  }

  state
}

pub fn status(draft: Draft, local: Zone) -> Text {
  show = draft.show
  var rows: List<List<Text>> = [["Round", "Painter", "Deadline", "State"]]
  for turn in 0..draft.outcomes.size {
    rows.push([
      "{show.round_of(turn)}",
      show.painters[show.painter_of(turn)],
      time_text(show.deadline(turn), local),
      turn_state(draft, turn),
    ])
  }

  heading = """
    Walls: {show.walls.map(wall => "{wall}").join(", ")}. Gap: {show.gap}. All in centimetres.
    At its deadline, a turn gets its first wish that has room, or else the first free space.
    Final wishes get no other space. A turn with no size gets the standard canvas, {show.standard_canvas}.
    """
  "{heading}\n\n{unicode.format_table(rows, [])}"
}

// Lists each wall's canvases from left to right, and then the turns that hung nothing.
pub fn plan(draft: Draft) -> Text {
  waiting = draft.outcomes.count(outcome => outcome is :waiting)
  var text = if waiting == 0 {
    "Final hanging plan, in centimetres from each wall's left end.\n"
  } else {
    "Hanging plan so far, with {waiting.with_noun("turn", "turns")} still waiting.\n"
  }

  for position, wall in draft.show.walls {
    text.add("\n{wall.name}, {wall.length}x{wall.height}\n")
    rows = layout.rows(draft, position).map(row => cells(draft.show, row))
    text.add(unicode.format_table(rows, [:left, :right]))
  }

  var left_out = ""
  for turn, outcome in draft.outcomes {
    if outcome is :used(none) { left_out.add("  {turn_line(draft, turn)}") }
  }

  if left_out.is_empty() { text } else { "{text}\nNot hung\n{left_out}" }
}

fn cells(show: Show, row: Row) -> List<Text> {
  match row {
    :hung(turn, place) => [
      "",
      "{place.left}-{place.right}",
      "{place.right - place.left}x{place.height}",
      turn_name(show, turn),
    ]
    :free(left, right) => ["", "{left}-{right}", "free"]
  }
}
