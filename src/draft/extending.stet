// Accepting or refusing a later deadline for one turn.
part of draft

pub type ExtensionRefusal = turn_is_used | too_early | holds_up(later: Size)

// What each refusal tells the painter.
pub spec fn ExtensionRefusal.is_true(self, draft: Draft, turn: Size, deadline: Moment) -> Bool {
  turn < draft.outcomes.size and match self {
    :turn_is_used => draft.outcomes[turn] is :used(_)
    :too_early => deadline < draft.deadline(turn)
    :holds_up(later) => would_hold_up(
      draft.show, draft.answers, draft.outcomes, draft.extensions, turn, deadline, later,
    )
  }
}

// Gives a turn a later deadline. The deadlines are applied first, and stay applied even if it's
// refused.
pub fn Draft.extend(edit self, turn: Size, deadline: Deadline, now: Moment) {
  require turn < @answers.size
  claim @answers == old @answers and @entries == old @entries
  claim if succeeds { is_extended(old self, self, turn, deadline, now) }
  claim if fails or deadline == (old self).deadline(turn) {
    identical(@extensions, old @extensions)
  }

  claim if fails reason { reason.is_true(self, turn, deadline) }

  // The deadline that a turn already has is never refused while the turn waits.
  claim if deadline == (old self).deadline(turn) and @outcomes[turn] is :waiting { succeeds }
  claim counts_overdue_turns(old self, self, now)

  @catch_up(now)
  if @outcomes[turn] is not :waiting { fail ExtensionRefusal.turn_is_used }
  if deadline < @deadline(turn) { fail ExtensionRefusal.too_early }
  if first_held_up(@show, @answers, @outcomes, @extensions, turn, deadline) is some(later) {
    fail ExtensionRefusal.holds_up(later)
  }

  if deadline > @deadline(turn) { @extensions[turn] = deadline }
}

// Returns the first turn that might have to wait past its own deadline, if `turn` had this one.
fn first_held_up(
  show: Show,
  answers: [Answer],
  outcomes: [Outcome],
  extensions: Extensions,
  turn: Size,
  deadline: Moment,
) -> Size? {
  require turn < answers.size == outcomes.size
  claim if result is some(later) {
    would_hold_up(show, answers, outcomes, extensions, turn, deadline, later)
  }

  claim every later in 0..(result else outcomes.size) {
    not would_hold_up(show, answers, outcomes, extensions, turn, deadline, later)
  }

  if outcomes[turn] is not :waiting { return none }
  for later in turn + 1..outcomes.size {
    if outcomes[later] is not :waiting { continue }
    if deadlines.deadline(show, extensions, later) >= deadline { continue }
    if answers[later].may_wait_for(answers[turn], show.gap) { return later }
  }

  none
}

fn Answer.may_wait_for(self, earlier: Answer, gap: Cm) -> Bool {
  not @is_final or @wishes.any(wish => earlier.may_need(wish, gap))
}
