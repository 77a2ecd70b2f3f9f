// A painter's command, in the names that they typed.
part request/rules

import ./deadlines { Deadline }
import ./draft {
  Answer, AnswerRefusal, Draft, ExtensionRefusal, ListRefusal, counts_overdue_turns, is_extended,
  keeps_used_lists, keeps_used_turns, new_final_wishes_have_room,
}
import ./lists { Edit }
import ./report
import ./show { Show, is_same_name }
import ./space { Canvas, Cm, Stretch }
import ./work { Title, Work }

pub data Request { painter: Text, action: Action }

// A turn's round is always named. If it were "my next turn", an answer that just missed its
// deadline, or one that was sent twice, would use up the following turn.
pub type Action =
  | answer(round: Int, change: AnswerChange)
  | list(change: ListChange?)  // With no change, it only asks to see the list.
  | extend(round: Int, deadline: Deadline)

// What isn't mentioned stays as it was.
pub type AnswerChange =
  | wishes(wishes: List<Wish>, is_final: Bool, canvas: Canvas?)
  | canvas(Canvas)
  | pass

pub type ListChange =
  | put(title: Title, canvas: Canvas, wishes: List<Wish>, or_nearest: Bool)
  | withdraw(title: Text)

// A refusal by the draft comes with its words, since those depend on the turns as they then stood.
pub type Refusal =
  | no_painter(name: Text)
  | no_round(round: Int, last: Int)
  | no_wall(name: Text)
  | in_answer(refusal: AnswerRefusal, words: Text)
  | in_list(refusal: ListRefusal, words: Text)
  | in_extension(refusal: ExtensionRefusal, words: Text)

// Without `ends`, it's for anywhere on the wall.
pub data Wish { wall: Text, ends: (Cm, Cm)? }
  where not (ends is some((left, right)) and left >= right)

pub Wish is Shown {
  fn text(self) -> Text {
    if @ends is some((left, right)) { "{@wall}:{left}-{right}" } else { @wall }
  }
}

pub Wish is FromText {
  misfit = "has to be WALL or WALL:LEFT-RIGHT in whole centimetres, such as north:100-300"

  fn read(text: Str) -> Wish? {
    claim if not text.has(':') {
      result is some(wish) and wish.wall == text and wish.ends is none
    }

    claim every wish: Wish {
      if not wish.wall.has(':')
          and wish.ends is some((left, right))
          and text == "{wish.wall}:{left}-{right}" {
        result == wish
      }
    }

    (wall, range) = text.cut(':')
    some(digits) = range else return Wish { wall, ends: none }
    (left, right) = try space.parse_pair(digits, '-')
    if left < right { Wish { wall, ends: (left, right) } } else { none }
  }
}

pub fn Request.submit(self, edit draft: Draft, now: Moment) {
  claim if succeeds { @is_recorded(old draft, draft, now) }
  claim if fails refusal { refusal.is_true(self, draft) } by {
    // This step keeps the proof quick.
    cases @action
  }

  claim if @is_valid_answer(old draft, now) { succeeds }

  // A request only changes what it's about, and nothing if it's refused.
  claim if fails or @action is not :answer(_, _) { draft.answers == old draft.answers }
  claim if fails or @action is not :list(_) { draft.entries == old draft.entries }
  claim if fails or @action is not :extend(_, _) {
    identical(draft.extensions, old draft.extensions)
  }

  claim keeps_used_turns(old draft, draft)
  claim keeps_used_lists(old draft, draft)
  claim new_final_wishes_have_room(old draft, draft)
  claim if (old draft).is_caught_up(now) { counts_overdue_turns(old draft, draft, now) }

  match @action {
    :answer(round, typed) => {
      turn = find_turn(draft.show, @painter, round)
      answer = typed.applied_to(draft.answers[turn], draft.show)
      draft.accept(turn, answer, now) catch refusal {
        fail Refusal.in_answer(refusal, report.answer_refusal(draft, turn, refusal))
      }
    }
    :list(asked) => {
      painter = find_painter(draft.show, @painter)
      typed = asked else return
      change = typed.as_edit(draft.show)
      draft.change_list(painter, change, now) catch refusal {
        words = report.list_refusal(draft.show, painter, change.title(), refusal)
        fail Refusal.in_list(refusal, words)
      }

      prove is_made(change, painter, old draft, draft)
    }
    :extend(round, deadline) => {
      turn = find_turn(draft.show, @painter, round)
      draft.extend(turn, deadline, now) catch refusal {
        fail Refusal.in_extension(refusal, report.extension_refusal(draft, turn, refusal))
      }
    }
  }
}

pub fn find_painter(show: Show, name: Str) -> Size {
  claim if succeeds { is_painter(show, result, name) }
  claim if fails refusal {
    refusal == :no_painter(name)
      and every painter in show.painters { not is_same_name(painter, name) }
  }

  show.find_painter(name) else fail Refusal.no_painter(name)
}

pub fn find_turn(show: Show, name: Str, round: Int) -> Size {
  claim if succeeds { is_turn(show, result, name, round) }
  claim if fails {
    every turn: Size { not is_turn(show, turn, name, round) }
  }

  painter = find_painter(show, name)
  if not 1 <= round <= show.rounds { fail Refusal.no_round(round, show.rounds) }
  show.turn_of(painter, round)
}

fn Wish.stretch(self, show: Show) -> Stretch {
  claim if succeeds { @means(result, show) }
  claim every stretch: Stretch {
    if succeeds and show.has_distinct_names() and @means(stretch, show) { stretch == result }
  }

  claim if fails refusal {
    refusal == :no_wall(@wall) and every wall in show.walls { not is_same_name(wall.name, @wall) }
  }

  // A wish is never empty, so one that's off its wall has to run past the end.
  claim if succeeds { result.left < result.right }

  wall = show.find_wall(@wall) else fail Refusal.no_wall(@wall)
  whole = show.whole_wall(wall)
  if @ends is some((left, right)) { Stretch { ..whole, left, right } } else { whole }
}

fn AnswerChange.applied_to(self, was: Answer, show: Show) -> Answer {
  claim if succeeds { @means(was, result, show) }
  claim if fails refusal {
    refusal is :no_wall(name) and names_missing_wall(@typed_wishes(), name, show)
  }

  claim if fails {
    every answer: Answer { not @means(was, answer, show) }
  }

  claim every answer: Answer {
    if succeeds and show.has_distinct_names() and @means(was, answer, show) { answer == result }
  }

  match self {
    :wishes(wishes, is_final, canvas) => Answer {
      wishes: wishes.map(wish => wish.stretch(show)),
      is_final,
      canvas: canvas else was.canvas,
    }
    :canvas(canvas) => Answer { ..was, canvas }
    :pass => Answer { is_final: true }
  }
}

fn ListChange.as_edit(self, show: Show) -> Edit {
  claim if succeeds { @means(result, show) }
  claim if fails refusal {
    refusal is :no_wall(name) and names_missing_wall(@typed_wishes(), name, show)
  }

  match self {
    :put(title, canvas, wishes, or_nearest) =>
      :put(Work { title, canvas, wishes: wishes.map(wish => wish.stretch(show)), or_nearest })
    :withdraw(title) => :withdraw(title)
  }
}
