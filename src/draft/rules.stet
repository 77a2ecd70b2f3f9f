// The specification of a draft: what has to be true of its turns at any one time. None of this
// runs, and it's kept apart from the code that it judges, even where the two look alike.
part of draft

spec fn is_on_wall(stretch: Stretch, show: Show) -> Bool {
  stretch.wall < show.walls.size
    and stretch.left < stretch.right <= show.walls[stretch.wall].length
    and stretch.height <= show.walls[stretch.wall].height
}

// A wish goes from floor to ceiling.
spec fn is_part_of_wall(wish: Stretch, show: Show) -> Bool {
  is_on_wall(wish, show) and wish.height == show.walls[wish.wall].height
}

// Throughout the program, `taken` means places on the walls, and `hung` means entries of the lists.
spec fn taken_places(outcomes: [Outcome]) -> [Stretch] {
  outcomes.filter_map(outcome => if outcome is :used(some(spot)) { some(spot.place) } else { none })
}

spec fn hung_entries(outcomes: [Outcome]) -> [Size] {
  outcomes.filter_map(outcome => if outcome is :used(some(spot)) { spot.entry } else { none })
}

// The turn has no answer of its own, and its painter's list isn't empty.
spec fn is_list_turn(show: Show, answer: Answer, entries: [Entry], turn: Size) -> Bool {
  answer.wishes.size == 0
    and not answer.is_final
    and answer.canvas is none
    and any entry in entries {
      entry.painter == show.painter_of(turn) and entry.work_in(turn) is not none
    }
}

// Some turn has hung each work that's now on the painter's list.
spec fn Draft.all_works_hang(self, painter: Size) -> Bool {
  every at, entry in @entries {
    if entry.painter == painter and entry.work() is not none {
      any outcome in @outcomes { outcome.entry() == at }
    }
  }
}

// What a turn gets in strict order, after the outcomes of the turns before it. It doesn't depend on
// the time: a deadline only decides when to stop waiting for a different answer.
spec fn is_strict_result(
  found: Spot?,
  show: Show,
  answer: Answer,
  entries: [Entry],
  turn: Size,
  earlier: [Outcome],
) -> Bool {
  if is_list_turn(show, answer, entries, turn) {
    lists.is_strict_result(found, show, entries, turn, hung_entries(earlier), taken_places(earlier))
  } else {
    follows_answer(found, show, answer, taken_places(earlier))
  }
}

spec fn follows_answer(found: Spot?, show: Show, answer: Answer, taken: [Stretch]) -> Bool {
  canvas = answer.canvas else show.standard_canvas
  choices = if answer.is_final { answer.wishes } else { answer.wishes + show.whole_walls() }
  space.is_best(found, canvas, choices, taken, show.gap) and found?.entry is none
}

spec fn follows_turn_order(
  show: Show,
  answers: [Answer],
  entries: [Entry],
  outcomes: [Outcome],
) -> Bool {
  answers.size == outcomes.size and every turn, outcome in outcomes {
    if outcome is :used(found) {
      is_strict_result(found, show, answers[turn], entries, turn, outcomes[..turn])
    }
  }
}

// Each canvas that was hung early is clear of everywhere that a waiting turn before it could go.
spec fn early_turns_are_safe(answers: [Answer], outcomes: [Outcome], gap: Cm) -> Bool {
  answers.size == outcomes.size and every turn, outcome in outcomes {
    every earlier in 0..turn {
      if outcome is :used(some(spot)) and outcomes[earlier] is :waiting {
        stays_clear(answers[earlier], spot.place, gap)
      }
    }
  }
}

spec fn stays_clear(answer: Answer, place: Stretch, gap: Cm) -> Bool {
  answer.is_final and every wish in answer.wishes { space.are_apart(wish, place, gap) }
}

// The later turn's wishes are final, and clear of everywhere that the earlier one could go.
spec fn never_waits_for(later: Answer, earlier: Answer, gap: Cm) -> Bool {
  later.is_final and every wish in later.wishes { stays_clear(earlier, wish, gap) }
}

// A list is never revised for a turn that might yet use it, without that turn seeing the revision.
// Nor is a work revised once it hangs.
spec fn sees_latest_lists(answers: [Answer], entries: [Entry], outcomes: [Outcome]) -> Bool {
  answers.size == outcomes.size and every turn, outcome in outcomes {
    (if outcome is :waiting and not answers[turn].is_final {
      every entry in entries { entry.is_current_in(turn) }
    })
      and if outcome is :used(some(spot)) and spot.entry is some(at) {
        at < entries.size and entries[at].is_current_in(turn)
      }
  }
}

spec fn is_own_choice(found: Spot?, answer: Answer, entries: [Entry], turn: Size) -> Bool {
  match found {
    some(spot) => if spot.entry is some(at) {
      at < entries.size
        and entries[at].work_in(turn) is some(work)
        and (work.or_nearest or spot.rank < work.wishes.size)
    } else {
      answer.canvas is not none and spot.rank < answer.wishes.size
    }
    none => answer.is_final and answer.wishes.size == 0
  }
}

spec fn gives_no_early_fallback(
  answers: [Answer],
  entries: [Entry],
  outcomes: [Outcome],
  overdue: Overdue,
) -> Bool {
  answers.size == outcomes.size and every turn, outcome in outcomes {
    if outcome is :used(found) and not overdue.has(turn) {
      is_own_choice(found, answers[turn], entries, turn)
    }
  }
}

// Each overdue turn is used. If it had no answer of its own, it comes before every turn that a
// change to a list could reach.
spec fn overdue_turns_are_over(answers: [Answer], outcomes: [Outcome], overdue: Overdue) -> Bool {
  answers.size == outcomes.size and every turn, outcome in outcomes {
    if overdue.has(turn) {
      outcome is not :waiting and every earlier in 0..turn {
        if answers[turn].is_blank() and outcomes[earlier] is :waiting { answers[earlier].is_final }
      }
    }
  }
}

// An extension is later than the deadline that it replaces. And no turn is due before an earlier
// one that it might have to wait for, so each can get its fallback on time and in strict order.
spec fn can_keep_deadlines(
  show: Show,
  answers: [Answer],
  outcomes: [Outcome],
  extensions: Extensions,
) -> Bool {
  answers.size == outcomes.size and every turn: Size {
    if extensions.get(turn) is some(deadline) {
      turn < outcomes.size
        and show.original_deadline(turn) < deadline
        and every later in 0..outcomes.size {
          not would_hold_up(show, answers, outcomes, extensions, turn, deadline, later)
        }
    }
  }
}

// If `turn` had until `deadline`, then `later` might have to wait for it past its own.
spec fn would_hold_up(
  show: Show,
  answers: [Answer],
  outcomes: [Outcome],
  extensions: Extensions,
  turn: Size,
  deadline: Moment,
  later: Size,
) -> Bool {
  turn < later < outcomes.size == answers.size
    and outcomes[turn] is :waiting
    and outcomes[later] is :waiting
    and deadlines.deadline(show, extensions, later) < deadline
    and not never_waits_for(answers[later], answers[turn], show.gap)
}

// The turn is waiting, although it's overdue or could have its own choice, and no earlier turn
// could interfere.
spec fn is_ready(
  show: Show,
  answers: [Answer],
  entries: [Entry],
  outcomes: [Outcome],
  overdue: Overdue,
  turn: Int,
) -> Bool {
  0 <= turn < answers.size == outcomes.size and outcomes[turn] is :waiting and any found: Spot? {
    is_strict_result(found, show, answers[turn], entries, turn, outcomes[..turn])
      and (overdue.has(turn) or is_own_choice(found, answers[turn], entries, turn))
      and every earlier in 0..turn {
        if found is some(spot) and outcomes[earlier] is :waiting {
          stays_clear(answers[earlier], spot.place, show.gap)
        }
      }
  }
}

// The turn is overdue and still waiting, although there's no earlier turn that it could wait for.
spec fn is_left_overdue(
  show: Show,
  answers: [Answer],
  outcomes: [Outcome],
  overdue: Overdue,
  turn: Size,
) -> Bool {
  turn < answers.size == outcomes.size
    and overdue.has(turn)
    and outcomes[turn] is :waiting
    and every earlier in 0..turn {
      if outcomes[earlier] is :waiting {
        never_waits_for(answers[turn], answers[earlier], show.gap)
      }
    }
}

spec fn has_gone_as_far_as_it_can(
  show: Show,
  answers: [Answer],
  entries: [Entry],
  outcomes: [Outcome],
  overdue: Overdue,
) -> Bool {
  every turn in 0..outcomes.size {
    not is_ready(show, answers, entries, outcomes, overdue, turn)
  }
}

// Each turn whose deadline has come is known to be overdue.
pub spec fn Draft.is_caught_up(self, now: Moment) -> Bool {
  every turn in 0..@answers.size { @overdue.has(turn) or now < @deadline(turn) }
}

// The turn is still waiting, and its deadline hasn't come. Nor has an earlier deadline come that
// could let it be used on the complete answer, or the list, that its painter left before.
pub spec fn Draft.is_open(self, turn: Size, now: Moment) -> Bool {
  turn < @outcomes.size
    and @outcomes[turn] is :waiting
    and now < @deadline(turn)
    and (not (is_complete(@answers[turn]) or is_list_turn(@show, @answers[turn], @entries, turn))
      or @is_caught_up(now))
}

spec fn is_complete(answer: Answer) -> Bool {
  if answer.wishes.size == 0 { answer.is_final } else { answer.canvas is not none }
}
