// The specification of a change: how a draft may differ from the one before it.
part of draft

pub spec fn keeps_used_turns(was: Draft, now: Draft) -> Bool {
  now.show == was.show and every turn, outcome in was.outcomes {
    outcome is :waiting
      or (now.outcomes[turn] == outcome and now.answers[turn] == was.answers[turn])
  }
}

// A turn with no answer of its own still sees the list that it did. The exception is one that was
// waiting and isn't overdue, which may instead see the list as it now stands.
pub spec fn keeps_used_lists(was: Draft, now: Draft) -> Bool {
  was.outcomes.size == now.outcomes.size and every turn, answer in now.answers {
    if answer.is_blank() and not lists.look_the_same(was.entries, now.entries, turn) {
      was.outcomes[turn] is :waiting
        and not now.overdue.has(turn)
        and every entry in now.entries { entry.is_current_in(turn) }
    }
  }
}

pub spec fn keeps_final_wishes(was: Draft, now: Draft) -> Bool {
  every turn, answer in was.answers {
    if answer.is_final {
      now.answers[turn].is_final
        and (now.answers[turn].wishes == answer.wishes or now.answers[turn].wishes.size == 0)
    }
  }
}

// If a turn has a size, or had one, each wish that has just become final has a place for that
// canvas on an empty wall.
pub spec fn new_final_wishes_have_room(was: Draft, now: Draft) -> Bool {
  every turn, answer in now.answers {
    if answer.is_final
        and not was.answers[turn].is_final
        and (answer.canvas else was.answers[turn].canvas) is some(canvas) {
      every wish in answer.wishes {
        is_on_wall(wish, now.show) and any left: Cm { space.fits(canvas, wish, left, [], 0) }
      }
    }
  }
}

// A turn that had no answer only comes to have a size alone if its painter has nothing left to
// hang.
pub spec fn sizes_strand_no_work(was: Draft, now: Draft) -> Bool {
  every turn, answer in now.answers {
    if was.answers[turn].is_blank() and not answer.is_blank() {
      answer.wishes.size > 0 or answer.is_final or now.all_works_hang(now.show.painter_of(turn))
    }
  }
}

pub spec fn shortens_no_deadline(was: Draft, now: Draft) -> Bool {
  every turn in 0..was.answers.size { was.deadline(turn) <= now.deadline(turn) }
}

// A turn becomes overdue when its deadline comes, and in no other way.
pub spec fn counts_overdue_turns(was: Draft, next: Draft, now: Moment) -> Bool {
  every turn in 0..next.answers.size {
    next.overdue.has(turn) == (was.overdue.has(turn) or next.deadline(turn) <= now)
  }
}

spec fn have_same_overdue_turns(a: Draft, b: Draft) -> Bool {
  every turn in 0..a.answers.size { a.overdue.has(turn) == b.overdue.has(turn) }
}

// The turn had time left, and is still waiting. It now has this deadline, which is no earlier than
// its last. No other turn's has moved.
pub spec fn is_extended(
  was: Draft,
  next: Draft,
  turn: Size,
  deadline: Moment,
  now: Moment,
) -> Bool {
  turn < next.outcomes.size
    and next.outcomes[turn] is :waiting
    and now < was.deadline(turn) <= deadline
    and every other in 0..next.outcomes.size {
      next.deadline(other) == if other == turn { deadline } else { was.deadline(other) }
    }
}
