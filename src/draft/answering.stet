// Accepting or refusing an answer for one turn.
part of draft

pub type AnswerRefusal =
  | turn_is_used
  | wishes_are_final
  | off_the_wall
  | canvas_too_large
  | wish_too_small(wish: Stretch, canvas: Canvas)
  | uses_list

// What each refusal tells the painter.
pub spec fn AnswerRefusal.is_true(self, draft: Draft, turn: Size, answer: Answer) -> Bool {
  show = draft.show
  turn < draft.answers.size and match self {
    :turn_is_used => draft.outcomes[turn] is :used(_)
    :wishes_are_final => draft.answers[turn].is_final
      and not (answer.is_final and answer.wishes.size == 0)
      and not (answer.is_final and answer.wishes == draft.answers[turn].wishes)
    :off_the_wall => any wish in answer.wishes { not is_part_of_wall(wish, show) }
    :canvas_too_large => answer.canvas is some(canvas)
      and every wall in show.walls { canvas.width > wall.length or canvas.height > wall.height }
    :wish_too_small(wish, canvas) => answer.is_final
      and not draft.answers[turn].is_final
      and answer.canvas == canvas
      and any rank in 0..answer.wishes.size {
        answer.wishes[rank] == wish
          and is_too_small(wish, canvas, show)
          and every better in 0..rank { not is_too_small(answer.wishes[better], canvas, show) }
      }
    :uses_list => answer.wishes.size == 0
      and not answer.is_final
      and answer.canvas is not none
      and is_list_turn(show, draft.answers[turn], draft.entries, turn)
      and not draft.all_works_hang(show.painter_of(turn))
  }
}

// The wish is narrower than the canvas, or its wall is lower.
spec fn is_too_small(wish: Stretch, canvas: Canvas, show: Show) -> Bool {
  wish.right - wish.left < canvas.width
    or (show.walls.get(wish.wall) is some(wall) and wall.height < canvas.height)
}

// Replaces a turn's answer, and acts on it. The deadlines are applied first, and stay applied even
// if the answer is refused.
pub fn Draft.accept(edit self, turn: Size, take answer: Answer, now: Moment) {
  require turn < @answers.size
  claim if @deadline(turn) <= now or old @outcomes[turn] is not :waiting { fails :turn_is_used }

  claim if succeeds { @answers == (old @answers).with_item_at(turn, old answer) }
  claim if fails { @answers == old @answers }
  claim @entries == old @entries and identical(@extensions, old @extensions)

  // Each reason for a refusal is true, and an answer is accepted just if none of them is.
  claim if fails reason { reason.is_true(self, turn, old answer) }
  claim if (old self).is_open(turn, now) {
    succeeds == every reason: AnswerRefusal { not reason.is_true(old self, turn, old answer) }
  }

  // A wish is only called too small if there's no other reason.
  claim if fails :wish_too_small(_, _) {
    every other: AnswerRefusal {
      other is :wish_too_small(_, _) or not other.is_true(self, turn, old answer)
    }
  }

  // The same goes for a size that would take the turn off the list.
  claim if fails :uses_list {
    every other: AnswerRefusal {
      other is :uses_list or not other.is_true(self, turn, old answer)
    }
  }

  claim sizes_strand_no_work(old self, self)
  claim if old answer.canvas is not none or old @answers[turn].canvas is none {
    new_final_wishes_have_room(old self, self)
  }

  claim counts_overdue_turns(old self, self, now)

  @catch_up(now)
  if @answer_refusal(turn, answer) is some(reason) { fail reason }
  @answers[turn] = answer
  advance(@show, @answers, @entries, edit @outcomes, @overdue)
}

fn Draft.answer_refusal(self, turn: Size, answer: Answer) -> AnswerRefusal? {
  require turn < @answers.size

  if @outcomes[turn] is not :waiting { return :turn_is_used }
  if not keeps_promise(@answers[turn], answer) { return :wishes_are_final }
  if not answer.wishes.all(wish => @show.has_stretch(wish)) { return :off_the_wall }
  if answer.canvas is some(canvas) and not @show.can_hold(canvas) { return :canvas_too_large }

  // Only wishes that are about to become final are checked, since a size can still be corrected.
  if answer.is_final and not @answers[turn].is_final and answer.canvas is some(canvas) {
    too_small = answer.wishes.first_where(wish => not wish.can_hold(canvas))
    if too_small is some(wish) { return :wish_too_small(wish, canvas) }
  }

  if answer.is_only_size() and @uses_list(turn) and @has_work_to_hang(turn, @hung_before(turn)) {
    return :uses_list
  }

  none
}

// Final wishes can be given up altogether, but not changed.
fn keeps_promise(was: Answer, next: Answer) -> Bool {
  not was.is_final or (next.is_final and (next.wishes == was.wishes or next.wishes.is_empty()))
}
