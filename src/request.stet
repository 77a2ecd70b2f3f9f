// A painter's command, in the names that they typed.
import ./deadlines { Deadline }
import ./draft {
  Answer, Draft, ExtensionRefusal, ListRefusal, AnswerRefusal, counts_overdue_turns, is_extended,
  keeps_used_lists, keeps_used_turns, new_final_wishes_have_room,
}
import ./lists { Edit }
import ./report
import ./show { Show, is_same_name }
import ./space { Canvas, Cm, Stretch }
import ./work { Title, Work }

// Without `ends`, it's for anywhere on the wall.
pub data Wish { wall: Text, ends: (Cm, Cm)? }
  where not (ends is some((left, right)) and left >= right)

pub Wish is Shown {
  fn text(self) -> Text {
    if @ends is some((left, right)) { "{@wall}:{left}-{right}" } else { @wall }
  }
}

pub Wish is FromText {
  misfit = "has to be WALL or WALL:LEFT-RIGHT in whole centimetres, such as north:100-300"

  fn read(text: Str) -> Wish? {
    claim if not text.has(':') {
      result is some(wish) and wish.wall == text and wish.ends is none
    }

    claim every wish: Wish {
      if not wish.wall.has(':')
          and wish.ends is some((left, right))
          and text == "{wish.wall}:{left}-{right}" {
        result == wish
      }
    }

    (wall, range) = text.cut(':')
    some(digits) = range else return Wish { wall, ends: none }
    (left, right) = try space.parse_pair(digits, '-')
    if left < right { Wish { wall, ends: (left, right) } } else { none }
  }
}

// What isn't mentioned stays as it was.
pub type AnswerChange =
  | wishes(wishes: List<Wish>, is_final: Bool, canvas: Canvas?)
  | canvas(Canvas)
  | pass

// The round is always named. If it were "my next turn", an answer that just missed its deadline, or
// one that was sent twice, would use up the following turn.
pub data AnswerRequest { painter: Text, round: Int, change: AnswerChange }

pub type ListChange =
  | put(title: Title, canvas: Canvas, wishes: List<Wish>, or_nearest: Bool)
  | withdraw(title: Text)

// With no change, it only asks to see the list.
pub data ListRequest { painter: Text, change: ListChange? }

pub data ExtensionRequest { painter: Text, round: Int, deadline: Deadline }

pub type Request = answer(AnswerRequest) | list(ListRequest) | extension(ExtensionRequest)

// A refusal by the draft comes with its words, since those depend on the turns as they then stood.
pub type Refusal =
  | no_painter(name: Text)
  | no_round(round: Int, last: Int)
  | no_wall(name: Text)
  | in_answer(refusal: AnswerRefusal, words: Text)
  | in_list(refusal: ListRefusal, words: Text)
  | in_extension(refusal: ExtensionRefusal, words: Text)

// The turn belongs to the painter and the round that were typed.
spec fn is_named(show: Show, turn: Size, painter: Str, round: Int) -> Bool {
  turn < show.painters.size * show.rounds
    and is_same_name(show.painters[show.painter_of(turn)], painter)
    and show.round_of(turn) == round
}

pub spec fn AnswerRequest.names(self, show: Show, turn: Size) -> Bool {
  is_named(show, turn, @painter, @round)
}

spec fn Wish.means(self, stretch: Stretch, show: Show) -> Bool {
  show.walls.get(stretch.wall) is some(wall)
    and is_same_name(wall.name, @wall)
    and stretch.height == wall.height
    and match @ends {
      some((left, right)) => stretch.left == left and stretch.right == right
      none => stretch.left == 0 and stretch.right == wall.length
    }
}

// `next` is the answer that the painter means, when their last one was `was`.
pub spec fn AnswerChange.means(self, was: Answer, next: Answer, show: Show) -> Bool {
  match self {
    :wishes(wishes, is_final, canvas) => next.wishes.size == wishes.size
      and (every rank, wish in wishes { wish.means(next.wishes[rank], show) })
      and next.is_final == is_final
      and next.canvas == if canvas is none { was.canvas } else { canvas }
    :canvas(canvas) =>
      next.wishes == was.wishes and next.is_final == was.is_final and next.canvas == canvas
    :pass => next.wishes.size == 0 and next.is_final and next.canvas is none
  }
}

// The named turn was still waiting and now has the answer that was typed. No other answer changed.
pub spec fn AnswerRequest.is_recorded(self, was: Draft, next: Draft, now: Moment) -> Bool {
  next.answers.size == was.answers.size and any turn in 0..was.answers.size {
    @names(was.show, turn)
      and was.outcomes[turn] is :waiting
      and now < was.deadline(turn)
      and @change.means(was.answers[turn], next.answers[turn], was.show)
      and next.answers == was.answers.with_item_at(turn, next.answers[turn])
  }
}

spec fn AnswerChange.names_missing_wall(self, name: Str, show: Show) -> Bool {
  self is :wishes(wishes, _, _)
    and (any wish in wishes { wish.wall == name })
    and every wall in show.walls { not is_same_name(wall.name, name) }
}

// What each refusal tells the painter.
pub spec fn Refusal.is_true(self, request: AnswerRequest, draft: Draft) -> Bool {
  show = draft.show
  match self {
    :no_painter(name) => name == request.painter
      and every painter in show.painters { not is_same_name(painter, name) }
    :no_round(round, last) =>
      round == request.round and last == show.rounds and (round < 1 or round > last)
    :no_wall(name) => request.change.names_missing_wall(name, show)
    :in_answer(refusal, _) => any turn in 0..draft.answers.size {
      request.names(show, turn) and any answer: Answer {
        request.change.means(draft.answers[turn], answer, show)
          and refusal.is_true(draft, turn, answer)
      }
    }
    :in_list(_, _) | :in_extension(_, _) => false
  }
}

// The request names an open turn, and gives it an answer that there's no reason to refuse.
pub spec fn AnswerRequest.is_valid(self, draft: Draft, now: Moment) -> Bool {
  any turn in 0..draft.answers.size {
    @names(draft.show, turn) and draft.is_open(turn, now) and any answer: Answer {
      @change.means(draft.answers[turn], answer, draft.show)
        and every refusal: AnswerRefusal { not refusal.is_true(draft, turn, answer) }
    }
  }
}

// As long as no two painters share a name, a request can't mean two turns.
pub proof fn names_one_turn(request: AnswerRequest, show: Show, a: Size, b: Size) {
  require show.has_distinct_names() and request.names(show, a) and request.names(show, b)
  claim a == b
}

fn find_turn(show: Show, name: Str, round: Int) -> Size {
  claim if succeeds { is_named(show, result, name, round) }
  claim if fails {
    every turn: Size { not is_named(show, turn, name, round) }
  }

  painter = show.find_painter(name) else fail Refusal.no_painter(name)
  if not 1 <= round <= show.rounds { fail Refusal.no_round(round, show.rounds) }
  show.turn_of(painter, round)
}

pub fn AnswerRequest.turn(self, show: Show) -> Size { find_turn(show, @painter, @round) }

fn Wish.stretch(self, show: Show) -> Stretch {
  claim if succeeds { @means(result, show) }
  claim every stretch: Stretch {
    if succeeds and show.has_distinct_names() and @means(stretch, show) { stretch == result }
  }

  claim if fails refusal {
    refusal == :no_wall(@wall) and every wall in show.walls { not is_same_name(wall.name, @wall) }
  }

  // A wish is never empty, so one that's off its wall has to run past the end.
  claim if succeeds { result.left < result.right }

  wall = show.find_wall(@wall) else fail Refusal.no_wall(@wall)
  whole = show.whole_wall(wall)
  if @ends is some((left, right)) { Stretch { ..whole, left, right } } else { whole }
}

fn AnswerChange.applied_to(self, was: Answer, show: Show) -> Answer {
  claim if succeeds { @means(was, result, show) }
  claim if fails refusal {
    refusal is :no_wall(name) and @names_missing_wall(name, show)
  }

  claim if fails {
    every answer: Answer { not @means(was, answer, show) }
  }

  claim every answer: Answer {
    if succeeds and show.has_distinct_names() and @means(was, answer, show) { answer == result }
  }

  match self {
    :wishes(wishes, is_final, canvas) => Answer {
      wishes: wishes.map(wish => wish.stretch(show)),
      is_final,
      canvas: canvas else was.canvas,
    }
    :canvas(canvas) => Answer { ..was, canvas }
    :pass => Answer { is_final: true }
  }
}

pub fn AnswerRequest.submit(self, edit draft: Draft, now: Moment) {
  claim if succeeds { @is_recorded(old draft, draft, now) }
  claim if fails { draft.answers == old draft.answers }
  claim draft.entries == old draft.entries and identical(draft.extensions, old draft.extensions)
  claim if fails refusal { refusal.is_true(self, draft) }
  claim if @is_valid(old draft, now) { succeeds }
  claim new_final_wishes_have_room(old draft, draft)

  turn = @turn(draft.show)
  answer = @change.applied_to(draft.answers[turn], draft.show)
  draft.accept(turn, answer, now) catch refusal {
    fail Refusal.in_answer(refusal, report.answer_refusal(draft, turn, refusal))
  }
}

pub spec fn ListRequest.names(self, show: Show, painter: Size) -> Bool {
  painter < show.painters.size and is_same_name(show.painters[painter], @painter)
}

spec fn ListChange.means(self, change: Edit, show: Show) -> Bool {
  match self {
    :put(title, canvas, wishes, or_nearest) => change is :put(work)
      and change.title() == title
      and change.work() == work
      and work.title == title
      and work.canvas == canvas
      and work.or_nearest == or_nearest
      and work.wishes.size == wishes.size
      and every rank, wish in wishes { wish.means(work.wishes[rank], show) }
    :withdraw(title) => change is :withdraw(_) and change.title() == title and change.work() is none
  }
}

spec fn ListChange.names_missing_wall(self, name: Str, show: Show) -> Bool {
  self is :put(_, _, wishes, _)
    and (any wish in wishes { wish.wall == name })
    and every wall in show.walls { not is_same_name(wall.name, name) }
}

// The named painter's list has the change that was typed, which there was no reason to refuse. No
// other list changed.
pub spec fn ListRequest.is_recorded(self, was: Draft, next: Draft) -> Bool {
  any painter in 0..was.show.painters.size {
    @names(was.show, painter) and match @change {
      none => next.entries == was.entries
      some(typed) => any change: Edit {
        typed.means(change, was.show) and is_made(change, painter, was, next)
      }
    }
  }
}

spec fn is_made(change: Edit, painter: Size, was: Draft, next: Draft) -> Bool {
  opaque

  lists.is_revised(was.entries, next.entries, painter, change.title(), change.work())
    and every refusal: ListRefusal { not refusal.is_true(was, painter, change) }
}

// Passed deadlines can only add reasons to refuse a change.
pub proof fn recorded_across_deadlines(
  request: ListRequest,
  was: Draft,
  later: Draft,
  next: Draft,
) {
  require later.answers == was.answers
    and later.entries == was.entries
    and keeps_used_turns(was, later)
  claim if request.is_recorded(later, next) { request.is_recorded(was, next) }

  prove every change: Edit {
    every painter: Size {
      if is_made(change, painter, later, next) { is_made(change, painter, was, next) }
    }
  }
}

// What each refusal tells the painter.
pub spec fn Refusal.is_true_of_list(self, request: ListRequest, draft: Draft) -> Bool {
  opaque

  show = draft.show
  match self {
    :no_painter(name) => name == request.painter
      and every painter in show.painters { not is_same_name(painter, name) }
    :no_wall(name) => request.change is some(typed) and typed.names_missing_wall(name, show)
    :in_list(refusal, _) => request.change is some(typed) and any painter in 0..show.painters.size {
      request.names(show, painter) and any change: Edit {
        typed.means(change, show) and refusal.is_true(draft, painter, change)
      }
    }
    :no_round(_, _) | :in_answer(_, _) | :in_extension(_, _) => false
  }
}

pub fn ListRequest.owner(self, show: Show) -> Size {
  claim if succeeds { @names(show, result) }

  show.find_painter(@painter) else fail Refusal.no_painter(@painter)
}

fn ListChange.as_edit(self, show: Show) -> Edit {
  claim if succeeds { @means(result, show) }
  claim if fails refusal {
    refusal is :no_wall(name) and @names_missing_wall(name, show)
  }

  match self {
    :put(title, canvas, wishes, or_nearest) =>
      :put(Work { title, canvas, wishes: wishes.map(wish => wish.stretch(show)), or_nearest })
    :withdraw(title) => :withdraw(title)
  }
}

pub fn ListRequest.submit(self, edit draft: Draft, now: Moment) {
  claim draft.answers == old draft.answers and identical(draft.extensions, old draft.extensions)
  claim if succeeds { @is_recorded(old draft, draft) }
  claim if fails { draft.entries == old draft.entries }
  claim if fails refusal { refusal.is_true_of_list(self, draft) }
  claim keeps_used_lists(old draft, draft)

  painter = @owner(draft.show)
  typed = @change else return
  change = typed.as_edit(draft.show)
  draft.change_list(painter, change, now) catch refusal {
    fail Refusal.in_list(refusal, report.list_refusal(draft.show, painter, change.title(), refusal))
  }

  prove is_made(change, painter, old draft, draft)
}

pub spec fn ExtensionRequest.names(self, show: Show, turn: Size) -> Bool {
  is_named(show, turn, @painter, @round)
}

// The named turn now has the deadline that was typed. No other deadline changed.
pub spec fn ExtensionRequest.is_recorded(self, was: Draft, next: Draft, now: Moment) -> Bool {
  any turn in 0..was.answers.size {
    @names(was.show, turn) and is_extended(was, next, turn, @deadline, now)
  }
}

// What each refusal tells the painter.
pub spec fn Refusal.is_true_of_extension(self, request: ExtensionRequest, draft: Draft) -> Bool {
  opaque

  show = draft.show
  match self {
    :no_painter(name) => name == request.painter
      and every painter in show.painters { not is_same_name(painter, name) }
    :no_round(round, last) =>
      round == request.round and last == show.rounds and (round < 1 or round > last)
    :in_extension(refusal, _) => any turn in 0..draft.answers.size {
      request.names(show, turn) and refusal.is_true(draft, turn, request.deadline)
    }
    :no_wall(_) | :in_answer(_, _) | :in_list(_, _) => false
  }
}

pub fn ExtensionRequest.turn(self, show: Show) -> Size { find_turn(show, @painter, @round) }

pub fn ExtensionRequest.submit(self, edit draft: Draft, now: Moment) {
  claim draft.answers == old draft.answers and draft.entries == old draft.entries
  claim if succeeds { @is_recorded(old draft, draft, now) }
  claim if fails { identical(draft.extensions, old draft.extensions) }
  claim if fails refusal { refusal.is_true_of_extension(self, draft) }

  turn = @turn(draft.show)
  draft.extend(turn, @deadline, now) catch refusal {
    fail Refusal.in_extension(refusal, report.extension_refusal(draft, turn, refusal))
  }
}

pub fn Request.submit(self, edit draft: Draft, now: Moment) {
  claim keeps_used_turns(old draft, draft)
  claim if (old draft).is_caught_up(now) { counts_overdue_turns(old draft, draft, now) }

  match self {
    :answer(request) => request.submit(edit draft, now)
    :list(request) => request.submit(edit draft, now)
    :extension(request) => request.submit(edit draft, now)
  }
}
