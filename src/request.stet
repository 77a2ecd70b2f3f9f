// A painter's command, in the names that they typed.
import ./draft { Answer, Draft, Refusal }
import ./report
import ./show { Show }
import ./space { Canvas, Cm, Stretch }

// Without `ends`, it's for anywhere on the wall.
pub data Wish { wall: Text, ends: (Cm, Cm)? }

pub Wish is Shown {
  fn text(self) -> Text {
    if @ends is some((left, right)) { "{@wall}:{left}-{right}" } else { @wall }
  }
}

pub Wish is FromText {
  misfit = "has to be WALL or WALL:LEFT-RIGHT in whole centimetres, such as north:100-300"

  fn read(text: Str) -> Wish? {
    (wall, range) = text.cut(':')
    some(digits) = range else return Wish { wall, ends: none }
    (left, right) = try space.parse_pair(digits, '-')
    if left < right { Wish { wall, ends: (left, right) } } else { none }
  }
}

// What isn't mentioned stays as it was.
pub type Change =
  | wishes(wishes: List<Wish>, is_final: Bool, canvas: Canvas?)
  | canvas(Canvas)
  | pass

// The round is always named. If it were "my next turn", an answer that just missed its deadline, or
// one that was sent twice, would use up the following turn.
pub data Request { painter: Text, round: Int, change: Change }

pub data Refused { reason: Text }

pub fn Request.turn(self, show: Show) -> Size {
  painter = show.find_painter(@painter)
    else fail Refused { reason: "there's no painter called {@painter}" }
  if not 1 <= @round <= show.rounds {
    fail Refused { reason: "there's no round {@round}; the last is {show.rounds}" }
  }

  show.turn_of(painter, @round)
}

fn Wish.stretch(self, show: Show) -> Stretch {
  wall = show.find_wall(@wall) else fail Refused { reason: "there's no wall called {@wall}" }
  whole = show.whole_wall(wall)
  if @ends is some((left, right)) { Stretch { ..whole, left, right } } else { whole }
}

fn Change.applied_to(self, was: Answer, show: Show) -> Answer {
  match self {
    :wishes(wishes, is_final, canvas) => Answer {
      wishes: wishes.map(wish => wish.stretch(show)),
      is_final,
      canvas: canvas else was.canvas,
    }
    :canvas(canvas) => Answer { ..was, canvas }
    :pass => Answer { is_final: true }
  }
}

pub fn Request.submit(self, edit draft: Draft, now: Moment) {
  turn = @turn(draft.show)
  answer = @change.applied_to(draft.answers[turn], draft.show)
  draft.accept(turn, answer, now) catch refusal {
    fail Refused { reason: "{report.turn_name(draft.show, turn)}: {explain(refusal, draft, turn)}" }
  }
}

fn explain(refusal: Refusal, draft: Draft, turn: Size) -> Text {
  match refusal {
    :turn_is_used => "the turn is already used: {report.turn_state(draft, turn)}"
    :wishes_are_final => "the wishes are final; you can still give a canvas size, or pass"
    :off_the_wall => "a wish runs past the end of its wall"
    :canvas_too_large => "the canvas doesn't fit on any wall"
  }
}
