// The specification of a request: what it means, what it has to leave behind, and when a refusal is
// true. It's kept apart from the code that it judges, even where the two look alike.
//
// Three specs here are `opaque`, which doesn't change what they mean. They're large, and most
// proofs only need to pass them along, so the prover looks inside them last. Without that, the
// proofs of Request.submit and folder.visit take several times as long, or aren't found.
part of request

// The painter is the one who was typed.
pub spec fn is_painter(show: Show, painter: Size, name: Str) -> Bool {
  painter < show.painters.size and is_same_name(show.painters[painter], name)
}

// The turn belongs to the painter and the round that were typed.
spec fn is_turn(show: Show, turn: Size, name: Str, round: Int) -> Bool {
  turn < show.painters.size * show.rounds
    and is_same_name(show.painters[show.painter_of(turn)], name)
    and show.round_of(turn) == round
}

pub spec fn Request.names_turn(self, show: Show, turn: Size) -> Bool {
  @action.round() is some(round) and is_turn(show, turn, @painter, round)
}

// As long as no two painters share a name, a request can't mean two turns.
pub proof fn names_one_turn(request: Request, show: Show, a: Size, b: Size) {
  require show.has_distinct_names() and request.names_turn(show, a) and request.names_turn(show, b)
  claim a == b
}

spec fn Action.round(self) -> Int? {
  match self {
    :answer(round, _) | :extend(round, _) => round
    :list(_) => none
  }
}

spec fn Action.typed_wishes(self) -> [Wish] {
  match self {
    :answer(_, change) => change.typed_wishes()
    :list(some(change)) => change.typed_wishes()
    :list(none) | :extend(_, _) => []
  }
}

spec fn AnswerChange.typed_wishes(self) -> [Wish] {
  if self is :wishes(wishes, _, _) { wishes } else { [] }
}

spec fn ListChange.typed_wishes(self) -> [Wish] {
  if self is :put(_, _, wishes, _) { wishes } else { [] }
}

spec fn names_missing_wall(wishes: [Wish], name: Str, show: Show) -> Bool {
  (any wish in wishes { wish.wall == name })
    and every wall in show.walls { not is_same_name(wall.name, name) }
}

spec fn Wish.means(self, stretch: Stretch, show: Show) -> Bool {
  show.walls.get(stretch.wall) is some(wall)
    and is_same_name(wall.name, @wall)
    and stretch.height == wall.height
    and match @ends {
      some((left, right)) => stretch.left == left and stretch.right == right
      none => stretch.left == 0 and stretch.right == wall.length
    }
}

// `next` is the answer that the painter means, when their last one was `was`.
spec fn AnswerChange.means(self, was: Answer, next: Answer, show: Show) -> Bool {
  match self {
    :wishes(wishes, is_final, canvas) => next.wishes.size == wishes.size
      and (every rank, wish in wishes { wish.means(next.wishes[rank], show) })
      and next.is_final == is_final
      and next.canvas == if canvas is none { was.canvas } else { canvas }
    :canvas(canvas) =>
      next.wishes == was.wishes and next.is_final == was.is_final and next.canvas == canvas
    :pass => next.wishes.size == 0 and next.is_final and next.canvas is none
  }
}

spec fn ListChange.means(self, change: Edit, show: Show) -> Bool {
  match self {
    :put(title, canvas, wishes, or_nearest) => change is :put(work)
      and change.title() == title
      and change.work() == work
      and work.title == title
      and work.canvas == canvas
      and work.or_nearest == or_nearest
      and work.wishes.size == wishes.size
      and every rank, wish in wishes { wish.means(work.wishes[rank], show) }
    :withdraw(title) => change is :withdraw(_) and change.title() == title and change.work() is none
  }
}

// Nobody's answer, list or deadline has changed.
pub spec fn records_nothing(was: Draft, next: Draft) -> Bool {
  next.answers == was.answers and next.entries == was.entries and next.extensions == was.extensions
}

// The draft now has what was typed, for the turn or the list that was named. No other answer, list
// or deadline has changed.
pub spec fn Request.is_recorded(self, was: Draft, next: Draft, now: Moment) -> Bool {
  opaque  // Keeps folder.visit's proof quick.

  show = was.show
  match @action {
    :answer(round, typed) => next.entries == was.entries
      and next.extensions == was.extensions
      and next.answers.size == was.answers.size
      and any turn in 0..was.answers.size {
        is_turn(show, turn, @painter, round)
          and was.outcomes[turn] is :waiting
          and now < was.deadline(turn)
          and typed.means(was.answers[turn], next.answers[turn], show)
          and next.answers == was.answers.with_item_at(turn, next.answers[turn])
      }
    :list(asked) => next.answers == was.answers
      and next.extensions == was.extensions
      and any painter in 0..show.painters.size {
        is_painter(show, painter, @painter) and match asked {
          none => next.entries == was.entries
          some(typed) => any change: Edit {
            typed.means(change, show) and is_made(change, painter, was, next)
          }
        }
      }
    :extend(round, deadline) => next.answers == was.answers
      and next.entries == was.entries
      and any turn in 0..was.answers.size {
        is_turn(show, turn, @painter, round) and is_extended(was, next, turn, deadline, now)
      }
  }
}

// The painter's list has the change, which there was no reason to refuse. No other list changed.
spec fn is_made(change: Edit, painter: Size, was: Draft, next: Draft) -> Bool {
  opaque  // Request.submit isn't proved without this.

  lists.is_revised(was.entries, next.entries, painter, change.title(), change.work())
    and every refusal: ListRefusal { not refusal.is_true(was, painter, change) }
}

// Passed deadlines can only add reasons to refuse a request.
pub proof fn recorded_across_deadlines(
  request: Request,
  was: Draft,
  later: Draft,
  next: Draft,
  now: Moment,
) {
  require later.answers == was.answers and later.entries == was.entries
  require identical(later.extensions, was.extensions) and keeps_used_turns(was, later)
  claim if request.is_recorded(later, next, now) { request.is_recorded(was, next, now) }

  prove every change: Edit {
    every painter: Size {
      if is_made(change, painter, later, next) { is_made(change, painter, was, next) }
    }
  }
}

// What each refusal tells the painter.
pub spec fn Refusal.is_true(self, request: Request, draft: Draft) -> Bool {
  opaque  // Keeps folder.visit's proof quick.

  show = draft.show
  match self {
    :no_painter(name) => name == request.painter
      and every painter in show.painters { not is_same_name(painter, name) }
    :no_round(round, last) =>
      request.action.round() == round and last == show.rounds and (round < 1 or round > last)
    :no_wall(name) => names_missing_wall(request.action.typed_wishes(), name, show)
    :in_answer(refusal, _) => request.action is :answer(round, typed)
      and any turn in 0..draft.answers.size {
        is_turn(show, turn, request.painter, round) and any answer: Answer {
          typed.means(draft.answers[turn], answer, show) and refusal.is_true(draft, turn, answer)
        }
      }
    :in_list(refusal, _) => request.action is :list(some(typed))
      and any painter in 0..show.painters.size {
        is_painter(show, painter, request.painter) and any change: Edit {
          typed.means(change, show) and refusal.is_true(draft, painter, change)
        }
      }
    :in_extension(refusal, _) => request.action is :extend(round, deadline)
      and any turn in 0..draft.answers.size {
        is_turn(show, turn, request.painter, round) and refusal.is_true(draft, turn, deadline)
      }
  }
}

// The request names an open turn, and gives it an answer that there's no reason to refuse.
pub spec fn Request.is_valid_answer(self, draft: Draft, now: Moment) -> Bool {
  @action is :answer(round, typed) and any turn in 0..draft.answers.size {
    is_turn(draft.show, turn, @painter, round) and draft.is_open(turn, now) and any answer: Answer {
      typed.means(draft.answers[turn], answer, draft.show)
        and every refusal: AnswerRefusal { not refusal.is_true(draft, turn, answer) }
    }
  }
}
