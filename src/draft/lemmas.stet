// The lemmas that the draft's claims rest on.
part of draft

// Using a turn late changes nothing for the turns after it that were used early.
proof fn using_keeps_turn_order(
  show: Show,
  answers: [Answer],
  entries: [Entry],
  outcomes: [Outcome],
  turn: Size,
  found: Spot?,
) {
  require turn < outcomes.size and outcomes[turn] is :waiting
  require follows_turn_order(show, answers, entries, outcomes)
  require early_turns_are_safe(answers, outcomes, show.gap)
  require is_strict_result(found, show, answers[turn], entries, turn, outcomes[..turn])
  claim follows_turn_order(show, answers, entries, outcomes.with_item_at(turn, :used(found)))

  spec next = outcomes.with_item_at(turn, :used(found))
  prove every later in 0..outcomes.size {
    if next[later] is :used(got) {
      is_strict_result(got, show, answers[later], entries, later, next[..later])
    }
  } by {
    if later > turn and next[later] is :used(got) {
      // A later canvas could only hang early if this turn's wishes are final, so it took no work.
      prove if got is not none { answers[turn].is_final and found?.entry is none }
      result_survives(got, show, answers[later], entries, later, outcomes[..later], turn, found)
    }
  }
}

// A turn's result stands when a waiting turn before it is used, unless that takes its place or
// might have taken its work.
proof fn result_survives(
  got: Spot?,
  show: Show,
  answer: Answer,
  entries: [Entry],
  turn: Size,
  earlier: [Outcome],
  used: Size,
  found: Spot?,
) {
  spec next = earlier.with_item_at(used, :used(found))

  require used < earlier.size and earlier[used] is :waiting
  require is_strict_result(got, show, answer, entries, turn, earlier)
  require if got is some(spot) and found is some(other) {
    other.entry is none and space.are_apart(other.place, spot.place, show.gap)
  }

  claim is_strict_result(got, show, answer, entries, turn, next)

  prove every place in taken_places(earlier) { taken_places(next).has(place) }
  if is_list_turn(show, answer, entries, turn) {
    lists.result_stands(
      got,
      show,
      entries,
      turn,
      hung_entries(earlier),
      taken_places(earlier),
      hung_entries(next),
      taken_places(next),
    )
  }
}

// The used turns are as they should be after a change to the lists, if none of them sees it.
proof fn revising_keeps_turn_order(draft: Draft, entries: [Entry]) {
  require every turn, outcome in draft.outcomes {
    if outcome is :used(_) and draft.answers[turn].is_blank() {
      lists.look_the_same(draft.entries, entries, turn)
    }
  }

  claim follows_turn_order(draft.show, draft.answers, entries, draft.outcomes)
  claim gives_no_early_fallback(draft.answers, entries, draft.outcomes, draft.overdue)

  prove every turn, outcome in draft.outcomes {
    if outcome is :used(found) {
      is_strict_result(
        found,
        draft.show,
        draft.answers[turn],
        entries,
        turn,
        draft.outcomes[..turn],
      )
    }
  } by {
    spec earlier = draft.outcomes[..turn]
    if outcome is :used(found) and is_list_turn(draft.show, draft.answers[turn], entries, turn) {
      lists.same_list_same_result(
        found,
        draft.show,
        draft.entries,
        entries,
        turn,
        hung_entries(earlier),
        taken_places(earlier),
      )
    }
  }
}

// Each earlier turn that an overdue one could wait for is overdue too, and so is used before it.
proof fn overdue_turns_get_used(
  was: Draft,
  outcomes: [Outcome],
  overdue: Overdue,
  now: Moment,
  count: Size,
) {
  require count <= outcomes.size == was.outcomes.size
  require every turn, outcome in was.outcomes {
    (outcome is :waiting or outcomes[turn] == outcome)
      and overdue.has(turn) == (was.overdue.has(turn) or was.deadline(turn) <= now)
      and not is_left_overdue(was.show, was.answers, outcomes, overdue, turn)
  }

  claim every turn in 0..count {
    if overdue.has(turn) { outcomes[turn] is not :waiting }
  }

  if count > 0 {
    turn = count - 1
    overdue_turns_get_used(was, outcomes, overdue, now, turn)
  }
}

// The outcomes are just those that `advance` leaves.
spec fn is_settled(
  show: Show,
  answers: [Answer],
  entries: [Entry],
  outcomes: [Outcome],
  overdue: Overdue,
) -> Bool {
  follows_turn_order(show, answers, entries, outcomes)
    and early_turns_are_safe(answers, outcomes, show.gap)
    and gives_no_early_fallback(answers, entries, outcomes, overdue)
    and has_gone_as_far_as_it_can(show, answers, entries, outcomes, overdue)
}

proof fn same_start(
  show: Show,
  answers: [Answer],
  entries: [Entry],
  a: [Outcome],
  b: [Outcome],
  overdue_a: Overdue,
  overdue_b: Overdue,
  count: Size,
) {
  require is_settled(show, answers, entries, a, overdue_a)
    and is_settled(show, answers, entries, b, overdue_b)
  require count <= a.size
  require (every turn in 0..a.size { overdue_a.has(turn) == overdue_b.has(turn) })
    or (not a.has(:waiting) and not b.has(:waiting))
  claim a[..count] == b[..count]

  if count > 0 {
    turn = count - 1
    same_start(show, answers, entries, a, b, overdue_a, overdue_b, turn)
    if a[turn] is :used(x) and b[turn] is :used(y) {
      only_one_result(x, y, show, answers[turn], entries, turn, a[..turn])
    }
  }
}

proof fn only_one_result(
  a: Spot?,
  b: Spot?,
  show: Show,
  answer: Answer,
  entries: [Entry],
  turn: Size,
  earlier: [Outcome],
) {
  require is_strict_result(a, show, answer, entries, turn, earlier)
  require is_strict_result(b, show, answer, entries, turn, earlier)
  claim a == b
}
