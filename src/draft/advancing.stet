// Using each turn as soon as it's due, and what it gets is certain.
part of draft

// Gives the fallback to each turn whose deadline has come. A clock that goes back reopens nothing.
pub fn Draft.catch_up(edit self, now: Moment) {
  claim @answers == old @answers
    and @entries == old @entries
    and identical(@extensions, old @extensions)
  claim counts_overdue_turns(old self, self, now)
  claim if have_same_overdue_turns(old self, self) { @outcomes == old @outcomes } by {
    timing_never_matters(old self, self)
  }

  claim every turn in 0..@answers.size {
    if (old self).is_open(turn, now) { @is_open(turn, now) }
  }

  spec was = self
  @overdue = @overdue.at(now, @show, @extensions)
  advance(@show, @answers, @entries, edit @outcomes, @overdue)
  proof overdue_turns_get_used(was, @outcomes, @overdue, now, @outcomes.size)
  prove overdue_turns_are_over(@answers, @outcomes, @overdue)
  prove can_keep_deadlines(@show, @answers, @outcomes, @extensions)
}

// Uses every turn that can be used, given which are overdue. One pass is enough, since no turn
// waits for a later one.
fn advance(
  show: Show,
  answers: [Answer],
  entries: [Entry],
  edit outcomes: List<Outcome>,
  overdue: Overdue,
) {
  require answers.size == outcomes.size
  proved require lists.are_sound(show, entries)
  proved require follows_turn_order(show, answers, entries, outcomes)
  proved require early_turns_are_safe(answers, outcomes, show.gap)
  proved require gives_no_early_fallback(answers, entries, outcomes, overdue)
  claim follows_turn_order(show, answers, entries, outcomes)
  claim early_turns_are_safe(answers, outcomes, show.gap)
  claim gives_no_early_fallback(answers, entries, outcomes, overdue)
  claim has_gone_as_far_as_it_can(show, answers, entries, outcomes, overdue)
  claim every turn in 0..outcomes.size {
    not is_left_overdue(show, answers, outcomes, overdue, turn)
  }

  claim every turn, outcome in old outcomes { outcome is :waiting or outcomes[turn] == outcome }
  claim if sees_latest_lists(answers, entries, old outcomes) {
    sees_latest_lists(answers, entries, outcomes)
  }

  var taken = List<Stretch>(), hung = List<Size>()
  for turn, answer in answers {
    invariant taken == taken_places(outcomes[..turn]) and hung == hung_entries(outcomes[..turn])

    // Each turn that's used, early or not, keeps its strict result as this pass uses others.
    invariant follows_turn_order(show, answers, entries, outcomes)
    invariant early_turns_are_safe(answers, outcomes, show.gap)
    invariant every earlier in 0..turn {
      not is_ready(show, answers, entries, outcomes, overdue, earlier)
    }

    invariant every earlier in 0..turn {
      not is_left_overdue(show, answers, outcomes, overdue, earlier)
    }

    if outcomes[turn] is :waiting {
      chooser = Chooser(show, answer, entries, turn)
      found = chooser.choose(hung, taken)
      is_due = overdue.has(turn) or chooser.is_as_wished(found)
      if is_due and is_certain(found, turn, answers, outcomes, show.gap) {
        proof using_keeps_turn_order(show, answers, entries, outcomes, turn, found)
        outcomes[turn] = :used(found)
      }
    }

    if outcomes[turn].place() is some(place) { taken.push(place) }
    if outcomes[turn].entry() is some(at) { hung.push(at) }
  }
}

// Whether the turn is sure to get `found`, whatever the waiting turns before it do. They can only
// take space away, so the best spot stays the best unless they can touch that very spot.
fn is_certain(found: Spot?, turn: Size, answers: [Answer], outcomes: [Outcome], gap: Cm) -> Bool {
  require turn <= answers.size == outcomes.size
  claim result == every earlier in 0..turn {
    if found is some(spot) and outcomes[earlier] is :waiting {
      stays_clear(answers[earlier], spot.place, gap)
    }
  }

  spot = found else return true
  not any earlier in 0..turn {
    outcomes[earlier] is :waiting and answers[earlier].may_need(spot.place, gap)
  }
}

// Whether a turn that has this answer, and is still waiting, might yet need the place or the gap
// around it. Until its wishes are final, it might go anywhere.
fn Answer.may_need(self, place: Stretch, gap: Cm) -> Bool {
  not @is_final or @wishes.any(wish => not space.are_apart(wish, place, gap))
}
