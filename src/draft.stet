// The choosing itself: each turn's answer, and what became of it.
part draft/saved
part draft/waiting
part draft/advancing
part draft/theorems
part draft/change_rules
part draft/rules
part draft/lemmas

import json { Json }
import ./deadlines { Deadline, Extensions, Overdue }
import ./lists { Edit, Entry }
import ./show { Show, is_same_name }
import ./space { Canvas, Cm, Spot, Stretch }
import ./work { Work }

// What a painter has asked for in one turn. Wishes are best first.
pub data Answer { wishes: List<Stretch> = [], is_final: Bool = false, canvas: Canvas? = none }

// To pass is to wish, finally, for nothing.
pub fn Answer.is_pass(self) -> Bool { @is_final and @wishes.is_empty() }

// The turn has no answer of its own.
pub fn Answer.is_blank(self) -> Bool { @wishes.is_empty() and not @is_final and @canvas is none }

fn Answer.is_only_size(self) -> Bool {
  @wishes.is_empty() and not @is_final and @canvas is not none
}

// A turn that's used has no spot if the painter passed, or if there was no room.
pub type Outcome = waiting | used(Spot?)

pub fn Outcome.place(self) -> Stretch? {
  if self is :used(some(spot)) { spot.place } else { none }
}

pub fn Outcome.entry(self) -> Size? {
  if self is :used(some(spot)) { spot.entry } else { none }
}

// There's one answer and one outcome for each turn, in turn order.
pub type Draft {
  pub readonly show: Show,
  pub readonly answers: List<Answer>,
  pub readonly outcomes: List<Outcome>,
  pub readonly entries: List<Entry> = [],
  pub readonly extensions: Extensions = Map(),
  pub readonly overdue: Overdue = Overdue {},
}
  claim @show.is_sound()
  claim @overdue.count <= @answers.size
  claim @answers.size == @outcomes.size == @show.painters.size * @show.rounds
  claim lists.are_sound(@show, @entries)
  claim follows_turn_order(@show, @answers, @entries, @outcomes)
  claim sees_latest_lists(@answers, @entries, @outcomes)
  claim early_turns_are_safe(@answers, @outcomes, @show.gap)
  // No turn outlasts its deadline, and none gets the fallback before it.
  claim overdue_turns_are_over(@answers, @outcomes, @overdue)
  claim can_keep_deadlines(@show, @answers, @outcomes, @extensions)
  claim gives_no_early_fallback(@answers, @entries, @outcomes, @overdue)
  claim has_gone_as_far_as_it_can(@show, @answers, @entries, @outcomes, @overdue)
  claim every answer in @answers {
    every wish in answer.wishes { is_part_of_wall(wish, @show) }
  }
  claim every method {
    keeps_used_turns(old self, self) and keeps_final_wishes(old self, self)
  }
  claim every method { keeps_used_lists(old self, self) }
  claim every method { shortens_no_deadline(old self, self) }

pub fn Draft.deadline(self, turn: Size) -> Moment { deadlines.deadline(@show, @extensions, turn) }

pub fn Draft.new(take show: Show) -> Draft {
  proved require show.is_sound()

  count = show.turn_count()
  Draft {
    show,
    answers: List.filled(count, Answer {}),
    outcomes: List.filled(count, Outcome.waiting),
  }
}

// Returns the first turn that's waiting and could still go anywhere, or else the number of turns.
// It holds up every later canvas, so each turn that has used a list comes before it.
fn first_open_turn(answers: [Answer], outcomes: [Outcome]) -> Size {
  require answers.size == outcomes.size

  for turn, outcome in outcomes {
    if outcome is :waiting and not answers[turn].is_final { return turn }
  }

  outcomes.size
}

// Returns the first turn that might have to wait past its own deadline, if `turn` had this one.
fn first_held_up(
  show: Show,
  answers: [Answer],
  outcomes: [Outcome],
  extensions: Extensions,
  turn: Size,
  deadline: Moment,
) -> Size? {
  require turn < answers.size == outcomes.size
  claim if result is some(later) {
    would_hold_up(show, answers, outcomes, extensions, turn, deadline, later)
  }

  claim every later in 0..(result else outcomes.size) {
    not would_hold_up(show, answers, outcomes, extensions, turn, deadline, later)
  }

  if outcomes[turn] is not :waiting { return none }
  for later in turn + 1..outcomes.size {
    if outcomes[later] is not :waiting { continue }
    if deadlines.deadline(show, extensions, later) >= deadline { continue }
    if answers[later].may_wait_for(answers[turn], show.gap) { return later }
  }

  none
}

fn uses_list(show: Show, answer: Answer, entries: [Entry], turn: Size) -> Bool {
  claim result == is_list_turn(show, answer, entries, turn)

  answer.is_blank() and lists.has_works(show, entries, turn)
}

pub fn Draft.uses_list(self, turn: Size) -> Bool {
  uses_list(@show, @answers[turn], @entries, turn)
}

// Returns the work that the turn has hung, if it took one from the list.
pub fn Draft.work_of(self, turn: Size) -> read Work? {
  @entries[try @outcomes[turn].entry()].work()
}

pub fn Draft.turn_that_hung(self, entry: Size) -> Size? {
  @outcomes.find_where(outcome => outcome.entry() == entry)
}

fn Answer.may_wait_for(self, earlier: Answer, gap: Cm) -> Bool {
  not @is_final or @wishes.any(wish => earlier.may_need(wish, gap))
}

// Returns the soonest deadline of a waiting turn, or none once the plan is final.
pub fn Draft.next_deadline(self) -> Moment? {
  var waiting = List<Moment>()
  for turn, outcome in @outcomes {
    if outcome is :waiting { waiting.push(@deadline(turn)) }
  }

  waiting.min()
}

pub type Refusal =
  | turn_is_used
  | wishes_are_final
  | off_the_wall
  | canvas_too_large
  | wish_too_small(wish: Stretch, canvas: Canvas)
  | uses_list

// What each refusal tells the painter.
pub spec fn Refusal.is_true(self, draft: Draft, turn: Size, answer: Answer) -> Bool {
  show = draft.show
  turn < draft.answers.size and match self {
    :turn_is_used => draft.outcomes[turn] is :used(_)
    :wishes_are_final => draft.answers[turn].is_final
      and not (answer.is_final and answer.wishes.size == 0)
      and not (answer.is_final and answer.wishes == draft.answers[turn].wishes)
    :off_the_wall => any wish in answer.wishes { not is_part_of_wall(wish, show) }
    :canvas_too_large => answer.canvas is some(canvas)
      and every wall in show.walls { canvas.width > wall.length or canvas.height > wall.height }
    :wish_too_small(wish, canvas) => answer.is_final
      and not draft.answers[turn].is_final
      and answer.canvas == canvas
      and any rank in 0..answer.wishes.size {
        answer.wishes[rank] == wish
          and is_too_small(wish, canvas, show)
          and every better in 0..rank { not is_too_small(answer.wishes[better], canvas, show) }
      }
    :uses_list => answer.wishes.size == 0
      and not answer.is_final
      and answer.canvas is not none
      and is_list_turn(show, draft.answers[turn], draft.entries, turn)
      and not draft.all_works_hang(show.painter_of(turn))
  }
}

// The wish is narrower than the canvas, or its wall is lower.
spec fn is_too_small(wish: Stretch, canvas: Canvas, show: Show) -> Bool {
  wish.right - wish.left < canvas.width
    or (show.walls.get(wish.wall) is some(wall) and wall.height < canvas.height)
}

// Final wishes can be given up altogether, but not changed.
fn keeps_promise(was: Answer, next: Answer) -> Bool {
  not was.is_final or (next.is_final and (next.wishes == was.wishes or next.wishes.is_empty()))
}

fn Draft.refusal(self, turn: Size, answer: Answer) -> Refusal? {
  require turn < @answers.size

  if @outcomes[turn] is not :waiting { return :turn_is_used }
  if not keeps_promise(@answers[turn], answer) { return :wishes_are_final }
  if not answer.wishes.all(wish => @show.has_stretch(wish)) { return :off_the_wall }
  if answer.canvas is some(canvas) and not @show.can_hold(canvas) { return :canvas_too_large }

  // Only wishes that are about to become final are checked, since a size can still be corrected.
  if answer.is_final and not @answers[turn].is_final and answer.canvas is some(canvas) {
    too_small = answer.wishes.first_where(wish => not wish.can_hold(canvas))
    if too_small is some(wish) { return :wish_too_small(wish, canvas) }
  }

  if answer.is_only_size() and @uses_list(turn) and @has_work_to_hang(turn) { return :uses_list }
  none
}

// Replaces a turn's answer, and acts on it. The deadlines are applied first, and stay applied even
// if the answer is refused.
pub fn Draft.accept(edit self, turn: Size, take answer: Answer, now: Moment) {
  require turn < @answers.size
  claim if @deadline(turn) <= now or old @outcomes[turn] is not :waiting { fails :turn_is_used }

  claim if succeeds { @answers == (old @answers).with_item_at(turn, old answer) }
  claim if fails { @answers == old @answers }
  claim @entries == old @entries and identical(@extensions, old @extensions)

  // Each reason for a refusal is true, and an answer is accepted just if none of them is.
  claim if fails reason { reason.is_true(self, turn, old answer) }
  claim if (old self).is_open(turn, now) {
    succeeds == every reason: Refusal { not reason.is_true(old self, turn, old answer) }
  }

  // A wish is only called too small if there's no other reason.
  claim if fails :wish_too_small(_, _) {
    every other: Refusal {
      other is :wish_too_small(_, _) or not other.is_true(self, turn, old answer)
    }
  }

  // The same goes for a size that would take the turn off the list.
  claim if fails :uses_list {
    every other: Refusal {
      other is :uses_list or not other.is_true(self, turn, old answer)
    }
  }

  claim sizes_strand_no_work(old self, self)
  claim if old answer.canvas is not none or old @answers[turn].canvas is none {
    new_final_wishes_have_room(old self, self)
  }

  claim counts_overdue_turns(old self, self, now)

  @catch_up(now)
  if @refusal(turn, answer) is some(reason) { fail reason }
  @answers[turn] = answer
  advance(@show, @answers, @entries, edit @outcomes, @overdue)
}

pub table ListRefusal | words: Str {
  off_the_wall        | "a wish runs past the end of its wall"
  canvas_too_large    | "the canvas doesn't fit on any wall"
  work_hangs          | "the work already hangs"
  not_listed          | "there's no such work on the list"
  no_turn_left        | "each turn is already used, or has its own answer"
}

// What each refusal tells the painter.
pub spec fn ListRefusal.is_true(self, draft: Draft, painter: Size, change: Edit) -> Bool {
  show = draft.show
  match self {
    :off_the_wall => change is :put(work)
      and any wish in work.wishes { not is_part_of_wall(wish, show) }
    :canvas_too_large => change is :put(work) and every wall in show.walls {
      work.canvas.width > wall.length or work.canvas.height > wall.height
    }
    :work_hangs => any outcome in draft.outcomes {
      outcome is :used(some(spot))
        and spot.entry is some(at)
        and at < draft.entries.size
        and draft.entries[at].is_called(painter, change.title())
    }
    :not_listed => change is :withdraw(title)
      and every entry in draft.entries { not entry.is_called(painter, title) }
    :no_turn_left => change is :put(_) and every turn, answer in draft.answers {
      if show.painter_of(turn) == painter {
        draft.outcomes[turn] is :used(_) or not answer.is_blank()
      }
    }
  }
}

fn Draft.list_refusal(self, painter: Size, change: Edit) -> ListRefusal? {
  claim if result is some(reason) { reason.is_true(self, painter, change) }
  claim if result is none {
    every reason: ListRefusal { not reason.is_true(self, painter, change) }
  }

  listed = lists.find(@entries, painter, change.title())
  if listed is some(at) and @turn_that_hung(at) is not none { return :work_hangs }
  :put(work) = change else return if listed is none { :not_listed } else { none }

  if not work.wishes.all(wish => @show.has_stretch(wish)) { return :off_the_wall }
  if not @show.can_hold(work.canvas) { return :canvas_too_large }

  has_turn_left = any turn, answer in @answers {
    @show.painter_of(turn) == painter and @outcomes[turn] is :waiting and answer.is_blank()
  }

  if has_turn_left { none } else { :no_turn_left }
}

// Changes a painter's list, and acts on it. The deadlines are applied first, and stay applied even
// if the change is refused.
pub fn Draft.change_list(edit self, painter: Size, change: Edit, now: Moment) {
  require painter < @show.painters.size
  claim @answers == old @answers and identical(@extensions, old @extensions)
  claim if succeeds {
    lists.is_revised(old @entries, @entries, painter, change.title(), change.work())
  }

  claim if fails { @entries == old @entries }

  // Each reason for a refusal is true, and a change is only accepted if none of them was.
  claim if fails reason { reason.is_true(self, painter, change) }
  claim if succeeds {
    every reason: ListRefusal { not reason.is_true(old self, painter, change) }
  }

  claim counts_overdue_turns(old self, self, now)

  @catch_up(now)
  if @list_refusal(painter, change) is some(reason) { fail reason }

  spec was = self
  from_turn = first_open_turn(@answers, @outcomes)

  // No turn that's overdue, or that has used a list, will see the change.
  prove every turn, outcome in @outcomes {
    if outcome is :used(_) and @answers[turn].is_blank() { turn < from_turn }
  }

  lists.revise(edit @entries, painter, change, from_turn)
  prove lists.are_sound(@show, @entries)
  prove sees_latest_lists(@answers, @entries, @outcomes)
  proof revising_keeps_turn_order(was, @entries)
  advance(@show, @answers, @entries, edit @outcomes, @overdue)
}

pub type ExtensionRefusal = turn_is_used | too_early | holds_up(later: Size)

// What each refusal tells the painter.
pub spec fn ExtensionRefusal.is_true(self, draft: Draft, turn: Size, deadline: Moment) -> Bool {
  turn < draft.outcomes.size and match self {
    :turn_is_used => draft.outcomes[turn] is :used(_)
    :too_early => deadline < draft.deadline(turn)
    :holds_up(later) => would_hold_up(
      draft.show, draft.answers, draft.outcomes, draft.extensions, turn, deadline, later,
    )
  }
}

// Gives a turn a later deadline. The deadlines are applied first, and stay applied even if it's
// refused.
pub fn Draft.extend(edit self, turn: Size, deadline: Deadline, now: Moment) {
  require turn < @answers.size
  claim @answers == old @answers and @entries == old @entries
  claim if succeeds { is_extended(old self, self, turn, deadline, now) }
  claim if fails or deadline == (old self).deadline(turn) {
    identical(@extensions, old @extensions)
  }

  claim if fails reason { reason.is_true(self, turn, deadline) }

  // The deadline that a turn already has is never refused while the turn waits.
  claim if deadline == (old self).deadline(turn) and @outcomes[turn] is :waiting { succeeds }
  claim counts_overdue_turns(old self, self, now)

  @catch_up(now)
  if @outcomes[turn] is not :waiting { fail ExtensionRefusal.turn_is_used }
  if deadline < @deadline(turn) { fail ExtensionRefusal.too_early }
  if first_held_up(@show, @answers, @outcomes, @extensions, turn, deadline) is some(later) {
    fail ExtensionRefusal.holds_up(later)
  }

  if deadline > @deadline(turn) { @extensions[turn] = deadline }
}
