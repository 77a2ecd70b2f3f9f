// A draft's saved form, and the checks that it has to pass when it's read back.
part of draft

// A draft as it's kept in the folder. The file has the fields in this order, which is the one that
// they were added in. That's why an Overdue is in two: the first version saved just its count, and
// its others were only needed once turns could be extended.
pub data Saved {
  show: Show,
  answers: List<Answer>,
  outcomes: List<Outcome>,
  overdue_count: Size,  // Overdue.count
  entries: List<Entry> = [],
  extensions: Extensions = Map(),
  other_overdue: Set<Size> = Set(),  // Overdue.others
}

// An earlier version refuses a field that it doesn't know, so the last three are left out while
// they're empty.
pub Saved is Json {
  is_saved = true
  omits_defaults = true
}

pub fn Draft.saved(self) -> Saved {
  Saved {
    show: @show,
    answers: @answers,
    outcomes: @outcomes,
    overdue_count: @overdue.count,
    entries: @entries,
    extensions: @extensions,
    other_overdue: @overdue.others,
  }
}

// Works the outcomes out again from the answers and the lists, and returns none unless they're the
// saved ones.
pub fn Draft.restore(saved: Saved) -> Draft? {
  proved require saved.show.is_sound()
  claim if result is some(draft) { draft.saved() == saved }

  // Whatever can be saved is restored.
  claim every draft: Draft {
    if draft.saved() == saved { result == draft }
  }

  Saved { show, answers, outcomes, overdue_count, entries, extensions, other_overdue } = saved
  if answers.size != show.turn_count() or overdue_count > answers.size { return none }
  if not answers.all(answer => answer.wishes.all(wish => show.has_stretch(wish))) { return none }
  if not lists.check_are_sound(show, entries) { return none }

  overdue = Overdue { count: overdue_count, others: other_overdue }
  var derived = List.filled(answers.size, Outcome.waiting)
  advance(show, answers, entries, edit derived, overdue)
  prove every draft: Draft {
    if draft.saved() == saved { draft.outcomes == derived }
  } by {
    same_start(
      show, answers, entries, draft.outcomes, derived, draft.overdue, overdue, derived.size,
    )
  }

  prove every draft: Draft {
    if draft.saved() == saved { overdue_turns_are_over(answers, outcomes, overdue) }
  }

  prove every draft: Draft {
    if draft.saved() == saved { can_keep_deadlines(show, answers, outcomes, extensions) }
  }

  if derived != outcomes or not check_sees_latest_lists(answers, entries, outcomes) { return none }
  if not check_overdue_turns_are_over(answers, outcomes, overdue) { return none }
  if not check_can_keep_deadlines(show, answers, outcomes, extensions) { return none }
  Draft { show, answers, outcomes, entries, extensions, overdue }
}

// Each check is the code for the rule that it's named after.
fn check_sees_latest_lists(answers: [Answer], entries: [Entry], outcomes: [Outcome]) -> Bool {
  require answers.size == outcomes.size
  claim result == sees_latest_lists(answers, entries, outcomes)

  open = first_open_turn(answers, outcomes)
  if open < outcomes.size and not entries.all(entry => entry.is_current_in(open)) { return false }
  for turn, outcome in outcomes {
    at = outcome.entry() else continue
    if at >= entries.size or not entries[at].is_current_in(turn) { return false }
  }

  true
}

fn check_overdue_turns_are_over(answers: [Answer], outcomes: [Outcome], overdue: Overdue) -> Bool {
  require answers.size == outcomes.size
  claim result == overdue_turns_are_over(answers, outcomes, overdue)

  open = first_open_turn(answers, outcomes)
  not any turn, outcome in outcomes {
    overdue.has(turn) and (outcome is :waiting or (turn > open and answers[turn].is_blank()))
  }
}

fn check_can_keep_deadlines(
  show: Show,
  answers: [Answer],
  outcomes: [Outcome],
  extensions: Extensions,
) -> Bool {
  require answers.size == outcomes.size
  claim result == can_keep_deadlines(show, answers, outcomes, extensions)

  for turn, deadline in extensions {
    if turn >= outcomes.size or deadline <= show.original_deadline(turn) { return false }
    if first_held_up(show, answers, outcomes, extensions, turn, deadline) is not none {
      return false
    }
  }

  true
}
