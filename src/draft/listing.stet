// Accepting or refusing a change to a painter's list.
part of draft

pub type ListRefusal = off_the_wall | canvas_too_large | work_hangs | not_listed | no_turn_left

// What each refusal tells the painter.
pub spec fn ListRefusal.is_true(self, draft: Draft, painter: Size, change: Edit) -> Bool {
  show = draft.show
  match self {
    :off_the_wall => change is :put(work)
      and any wish in work.wishes { not is_part_of_wall(wish, show) }
    :canvas_too_large => change is :put(work) and every wall in show.walls {
      work.canvas.width > wall.length or work.canvas.height > wall.height
    }
    :work_hangs => any outcome in draft.outcomes {
      outcome is :used(some(spot))
        and spot.entry is some(at)
        and at < draft.entries.size
        and draft.entries[at].is_called(painter, change.title())
    }
    :not_listed => change is :withdraw(title)
      and every entry in draft.entries { not entry.is_called(painter, title) }
    :no_turn_left => change is :put(_) and every turn, answer in draft.answers {
      if show.painter_of(turn) == painter {
        draft.outcomes[turn] is :used(_) or not answer.is_blank()
      }
    }
  }
}

// Changes a painter's list, and acts on it. The deadlines are applied first, and stay applied even
// if the change is refused.
pub fn Draft.change_list(edit self, painter: Size, change: Edit, now: Moment) {
  require painter < @show.painters.size
  claim @answers == old @answers and identical(@extensions, old @extensions)
  claim if succeeds {
    lists.is_revised(old @entries, @entries, painter, change.title(), change.work())
  }

  claim if fails { @entries == old @entries }

  // Each reason for a refusal is true, and a change is only accepted if none of them was.
  claim if fails reason { reason.is_true(self, painter, change) }
  claim if succeeds {
    every reason: ListRefusal { not reason.is_true(old self, painter, change) }
  }

  claim counts_overdue_turns(old self, self, now)

  @catch_up(now)
  if @list_refusal(painter, change) is some(reason) { fail reason }

  spec was = self
  from_turn = first_open_turn(@answers, @outcomes)

  // No turn that's overdue, or that has used a list, will see the change.
  prove every turn, outcome in @outcomes {
    if outcome is :used(_) and @answers[turn].is_blank() { turn < from_turn }
  }

  lists.revise(edit @entries, painter, change, from_turn)
  prove lists.are_sound(@show, @entries)
  prove sees_latest_lists(@answers, @entries, @outcomes)
  proof revising_keeps_turn_order(was, @entries)
  advance(@show, @answers, @entries, edit @outcomes, @overdue)
}

fn Draft.list_refusal(self, painter: Size, change: Edit) -> ListRefusal? {
  claim if result is some(reason) { reason.is_true(self, painter, change) }
  claim if result is none {
    every reason: ListRefusal { not reason.is_true(self, painter, change) }
  }

  listed = lists.find(@entries, painter, change.title())
  if listed is some(at) and @turn_that_hung(at) is not none { return :work_hangs }
  :put(work) = change else return if listed is none { :not_listed } else { none }

  if not work.wishes.all(wish => @show.has_stretch(wish)) { return :off_the_wall }
  if not @show.can_hold(work.canvas) { return :canvas_too_large }

  has_turn_left = any turn, answer in @answers {
    @show.painter_of(turn) == painter and @outcomes[turn] is :waiting and answer.is_blank()
  }

  if has_turn_left { none } else { :no_turn_left }
}
