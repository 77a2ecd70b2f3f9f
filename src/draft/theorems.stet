// What follows for the painters from the rules. No code relies on these, apart from the last.
part of draft

// A waiting turn gets no fallback before its deadline, whether that was extended or not.
pub proof fn fallback_waits_for_deadline(was: Draft, next: Draft, now: Moment, turn: Size) {
  require next.show == was.show and counts_overdue_turns(was, next, now)
  require turn < was.outcomes.size and was.outcomes[turn] is :waiting and now < next.deadline(turn)
  claim if next.outcomes[turn] is :used(found) {
    is_own_choice(found, next.answers[turn], next.entries, turn)
  }
}

// No extension leaves a turn waiting past its own deadline.
pub proof fn nobody_waits_past_deadline(was: Draft, next: Draft, now: Moment, turn: Size) {
  require counts_overdue_turns(was, next, now)
  require turn < next.outcomes.size and next.deadline(turn) <= now
  claim next.outcomes[turn] is :used(_)
}

// No two canvases overlap, or come closer than the gap.
pub proof fn canvases_keep_their_distance(draft: Draft, first: Size, second: Size) {
  require first < second < draft.outcomes.size
  claim if draft.outcomes[first] is :used(some(a)) and draft.outcomes[second] is :used(some(b)) {
    a.place.wall != b.place.wall
      or max(a.place.left, b.place.left) - min(a.place.right, b.place.right) >= draft.show.gap
  }
}

// A canvas is wholly on its wall, and has the size that its painter gave. If their wishes were
// final, it's inside one of them.
pub proof fn canvases_hang_where_they_may(draft: Draft, turn: Size, spot: Spot) {
  require turn < draft.outcomes.size and draft.outcomes[turn] == :used(some(spot))
  claim is_on_wall(spot.place, draft.show)
  claim if draft.answers[turn].canvas is some(canvas) {
    spot.place.right - spot.place.left == canvas.width and spot.place.height == canvas.height
  }

  claim if draft.answers[turn].is_final {
    any wish in draft.answers[turn].wishes {
      wish.wall == spot.place.wall
        and wish.left <= spot.place.left
        and spot.place.right <= wish.right
    }
  }
}

// A work that hangs is on its own painter's list, and hasn't been withdrawn. It has the size that
// the list gives it.
pub proof fn works_hang_as_listed(draft: Draft, turn: Size, spot: Spot, at: Size) {
  require turn < draft.outcomes.size and draft.outcomes[turn] == :used(some(spot))
  require spot.entry == at
  claim at < draft.entries.size and draft.entries[at].painter == draft.show.painter_of(turn)
  claim draft.entries[at].work() is some(work)
    and spot.place.right - spot.place.left == work.canvas.width
    and spot.place.height == work.canvas.height
}

// No two of a painter's turns hang the same title.
pub proof fn works_hang_once(draft: Draft, first: Size, second: Size) {
  require first < second < draft.outcomes.size
  require draft.show.painter_of(first) == draft.show.painter_of(second)
  claim if draft.work_of(first) is some(a) and draft.work_of(second) is some(b) {
    not is_same_name(a.title, b.title)
  }
}

// A turn that uses the list hangs one of its works or nothing, and so never the standard canvas.
// Any other turn leaves the list alone.
pub proof fn only_list_turns_hang_works(draft: Draft, turn: Size, spot: Spot) {
  require turn < draft.outcomes.size and draft.outcomes[turn] == :used(some(spot))
  claim (spot.entry is not none)
    == is_list_turn(draft.show, draft.answers[turn], draft.entries, turn)
}

// The turns depend only on the accepted answers, the lists that they saw and which deadlines have
// come, and not on when the answers came or on which turns finished early. A finished plan depends
// on the answers and the lists alone.
pub proof fn timing_never_matters(a: Draft, b: Draft) {
  require a.show == b.show and a.answers == b.answers and a.entries == b.entries
  require have_same_overdue_turns(a, b)
    or (not a.outcomes.has(:waiting) and not b.outcomes.has(:waiting))
  claim a.outcomes == b.outcomes

  same_start(
    a.show, a.answers, a.entries, a.outcomes, b.outcomes, a.overdue, b.overdue, a.outcomes.size,
  )
}
