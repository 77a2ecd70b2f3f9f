// The choosing itself: each turn's answer, and what became of it.
part draft/theorems, draft/change_rules, draft/rules, draft/lemmas

import json { Json }
import ./deadlines { Deadline, Extensions, Overdue }
import ./lists { Edit, Entry }
import ./show { Show, is_same_name }
import ./space { Canvas, Cm, Spot, Stretch }
import ./work { Work }

// What a painter has asked for in one turn. Wishes are best first.
pub data Answer { wishes: List<Stretch> = [], is_final: Bool = false, canvas: Canvas? = none }

// To pass is to wish, finally, for nothing.
pub fn Answer.is_pass(self) -> Bool { @is_final and @wishes.is_empty() }

// The turn has no answer of its own.
pub fn Answer.is_blank(self) -> Bool { @wishes.is_empty() and not @is_final and @canvas is none }

fn Answer.is_only_size(self) -> Bool {
  @wishes.is_empty() and not @is_final and @canvas is not none
}

// A turn that's used has no spot if the painter passed, or if there was no room.
pub type Outcome = waiting | used(Spot?)

pub fn Outcome.place(self) -> Stretch? {
  if self is :used(some(spot)) { spot.place } else { none }
}

pub fn Outcome.entry(self) -> Size? {
  if self is :used(some(spot)) { spot.entry } else { none }
}

// There's one answer and one outcome for each turn, in turn order.
pub type Draft {
  pub readonly show: Show,
  pub readonly answers: List<Answer>,
  pub readonly outcomes: List<Outcome>,
  pub readonly entries: List<Entry> = [],
  pub readonly extensions: Extensions = Map(),
  pub readonly overdue: Overdue = Overdue {},
}
  claim @show.is_sound()
  claim @overdue.count <= @answers.size
  claim @answers.size == @outcomes.size == @show.painters.size * @show.rounds
  claim lists.are_sound(@show, @entries)
  claim follows_turn_order(@show, @answers, @entries, @outcomes)
  claim sees_latest_lists(@answers, @entries, @outcomes)
  claim early_turns_are_safe(@answers, @outcomes, @show.gap)
  // No turn outlasts its deadline, and none gets the fallback before it.
  claim overdue_turns_are_over(@answers, @outcomes, @overdue)
  claim can_keep_deadlines(@show, @answers, @outcomes, @extensions)
  claim gives_no_early_fallback(@answers, @entries, @outcomes, @overdue)
  claim has_gone_as_far_as_it_can(@show, @answers, @entries, @outcomes, @overdue)
  claim every answer in @answers {
    every wish in answer.wishes { is_part_of_wall(wish, @show) }
  }
  claim every method {
    keeps_used_turns(old self, self) and keeps_final_wishes(old self, self)
  }
  claim every method { keeps_used_lists(old self, self) }
  claim every method { shortens_no_deadline(old self, self) }

pub fn Draft.deadline(self, turn: Size) -> Moment { deadlines.deadline(@show, @extensions, turn) }

pub fn Draft.new(take show: Show) -> Draft {
  proved require show.is_sound()

  count = show.turn_count()
  Draft {
    show,
    answers: List.filled(count, Answer {}),
    outcomes: List.filled(count, Outcome.waiting),
  }
}

// A draft as it's kept in the folder.
pub data Saved {
  show: Show,
  answers: List<Answer>,
  outcomes: List<Outcome>,
  overdue_count: Size,
  entries: List<Entry> = [],
  extensions: Extensions = Map(),
  other_overdue: Set<Size> = Set(),
}

// An earlier version refuses a field that it doesn't know, so the last three are left out while
// they're empty.
pub Saved is Json {
  is_saved = true
  omits_defaults = true
}

pub fn Draft.saved(self) -> Saved {
  Saved {
    show: @show,
    answers: @answers,
    outcomes: @outcomes,
    overdue_count: @overdue.count,
    entries: @entries,
    extensions: @extensions,
    other_overdue: @overdue.others,
  }
}

// Works the outcomes out again from the answers and the lists, and returns none unless they're the
// saved ones.
pub fn Draft.restore(saved: Saved) -> Draft? {
  proved require saved.show.is_sound()
  claim if result is some(draft) { draft.saved() == saved }

  // Whatever can be saved is restored.
  claim every draft: Draft {
    if draft.saved() == saved { result == draft }
  }

  Saved { show, answers, outcomes, overdue_count, entries, extensions, other_overdue } = saved
  if answers.size != show.turn_count() or overdue_count > answers.size { return none }
  if not answers.all(answer => answer.wishes.all(wish => show.has_stretch(wish))) { return none }
  if not lists.check(show, entries) { return none }

  overdue = Overdue { count: overdue_count, others: other_overdue }
  var derived = List.filled(answers.size, Outcome.waiting)
  advance(show, answers, entries, edit derived, overdue)
  prove every draft: Draft {
    if draft.saved() == saved { draft.outcomes == derived }
  } by {
    same_start(
      show, answers, entries, draft.outcomes, derived, draft.overdue, overdue, derived.size,
    )
  }

  prove every draft: Draft {
    if draft.saved() == saved { overdue_turns_are_over(answers, outcomes, overdue) }
  }

  prove every draft: Draft {
    if draft.saved() == saved { can_keep_deadlines(show, answers, outcomes, extensions) }
  }

  if derived != outcomes or not has_no_stale_list(answers, entries, outcomes) { return none }
  if not has_no_open_overdue_turn(answers, outcomes, overdue) { return none }
  if not has_no_bad_extension(show, answers, outcomes, extensions) { return none }
  Draft { show, answers, outcomes, entries, extensions, overdue }
}

// Returns the first turn that's waiting and could still go anywhere, or else the number of turns.
// It holds up every later canvas, so each turn that has used a list comes before it.
fn first_open_turn(answers: [Answer], outcomes: [Outcome]) -> Size {
  require answers.size == outcomes.size

  for turn, outcome in outcomes {
    if outcome is :waiting and not answers[turn].is_final { return turn }
  }

  outcomes.size
}

fn has_no_stale_list(answers: [Answer], entries: [Entry], outcomes: [Outcome]) -> Bool {
  require answers.size == outcomes.size
  claim result == sees_latest_lists(answers, entries, outcomes)

  open = first_open_turn(answers, outcomes)
  if open < outcomes.size and not entries.all(entry => entry.is_current_in(open)) { return false }
  for turn, outcome in outcomes {
    at = outcome.entry() else continue
    if at >= entries.size or not entries[at].is_current_in(turn) { return false }
  }

  true
}

fn has_no_open_overdue_turn(answers: [Answer], outcomes: [Outcome], overdue: Overdue) -> Bool {
  require answers.size == outcomes.size
  claim result == overdue_turns_are_over(answers, outcomes, overdue)

  open = first_open_turn(answers, outcomes)
  not any turn, outcome in outcomes {
    overdue.has(turn) and (outcome is :waiting or (turn > open and answers[turn].is_blank()))
  }
}

fn has_no_bad_extension(
  show: Show,
  answers: [Answer],
  outcomes: [Outcome],
  extensions: Extensions,
) -> Bool {
  require answers.size == outcomes.size
  claim result == can_keep_deadlines(show, answers, outcomes, extensions)

  for turn, deadline in extensions {
    if turn >= outcomes.size or deadline <= show.deadline(turn) { return false }
    if first_held_up(show, answers, outcomes, extensions, turn, deadline) is not none {
      return false
    }
  }

  true
}

// Returns the first turn that might have to wait past its own deadline, if `turn` had this one.
fn first_held_up(
  show: Show,
  answers: [Answer],
  outcomes: [Outcome],
  extensions: Extensions,
  turn: Size,
  deadline: Moment,
) -> Size? {
  require turn < answers.size == outcomes.size
  claim if result is some(later) {
    would_hold_up(show, answers, outcomes, extensions, turn, deadline, later)
  }

  claim every later in 0..(result else outcomes.size) {
    not would_hold_up(show, answers, outcomes, extensions, turn, deadline, later)
  }

  if outcomes[turn] is not :waiting { return none }
  for later in turn + 1..outcomes.size {
    if outcomes[later] is not :waiting { continue }
    if deadlines.deadline(show, extensions, later) >= deadline { continue }
    if answers[later].may_wait_for(answers[turn], show.gap) { return later }
  }

  none
}

fn uses_list(show: Show, answer: Answer, entries: [Entry], turn: Size) -> Bool {
  claim result == is_list_turn(show, answer, entries, turn)

  answer.is_blank() and lists.has_works(show, entries, turn)
}

pub fn Draft.uses_list(self, turn: Size) -> Bool {
  uses_list(@show, @answers[turn], @entries, turn)
}

// Returns the work that the turn has hung, if it took one from the list.
pub fn Draft.work_of(self, turn: Size) -> read Work? {
  @entries[try @outcomes[turn].entry()].work()
}

pub fn Draft.turn_that_hung(self, entry: Size) -> Size? {
  @outcomes.find_where(outcome => outcome.entry() == entry)
}

// Whether the list that a waiting turn would use has a work that doesn't hang.
fn Draft.has_work_to_hang(self, turn: Size) -> Bool {
  require turn < @answers.size
  claim if @outcomes[turn] is :waiting and @answers[turn].is_blank() {
    result == not @all_works_hang(@show.painter_of(turn))
  }

  lists.has_unhung(@show, @entries, turn, @outcomes[..turn].filter_map(outcome => outcome.entry()))
}

fn choose(show: Show, answer: Answer, taken: [Stretch]) -> Spot? {
  claim follows_answer(result, show, answer, taken)

  choices = if answer.is_final { answer.wishes } else { answer.wishes + show.whole_walls() }
  space.best_spot(answer.canvas else show.standard_canvas, choices, taken, show.gap)
}

// Whether the painter asked for exactly this, so that it needs no fallback.
fn is_as_wished(found: Spot?, answer: Answer, entries: [Entry], turn: Size) -> Bool {
  spot = found else return answer.is_pass()
  at = spot.entry else return answer.canvas is not none and spot.rank < answer.wishes.size
  entries[at].work_in(turn) is some(work) and (work.or_nearest or spot.rank < work.wishes.size)
}

// Whether a turn that has this answer, and is still waiting, might yet need the place or the gap
// around it. Until its wishes are final, it might go anywhere.
fn Answer.may_need(self, place: Stretch, gap: Cm) -> Bool {
  not @is_final or @wishes.any(wish => not space.are_apart(wish, place, gap))
}

fn Answer.may_wait_for(self, earlier: Answer, gap: Cm) -> Bool {
  not @is_final or @wishes.any(wish => earlier.may_need(wish, gap))
}

// Whether the turn is sure to get `found`, whatever the waiting turns before it do. They can only
// take space away, so the best spot stays the best unless they can touch that very spot.
fn is_certain(found: Spot?, turn: Size, answers: [Answer], outcomes: [Outcome], gap: Cm) -> Bool {
  require turn <= answers.size == outcomes.size

  spot = found else return true
  not any earlier in 0..turn {
    outcomes[earlier] is :waiting and answers[earlier].may_need(spot.place, gap)
  }
}

// Uses every turn that can be used, given which are overdue. One pass is enough, since no turn
// waits for a later one.
fn advance(
  show: Show,
  answers: [Answer],
  entries: [Entry],
  edit outcomes: List<Outcome>,
  overdue: Overdue,
) {
  require answers.size == outcomes.size
  proved require lists.are_sound(show, entries)
  proved require follows_turn_order(show, answers, entries, outcomes)
  proved require early_turns_are_safe(answers, outcomes, show.gap)
  proved require gives_no_early_fallback(answers, entries, outcomes, overdue)
  claim follows_turn_order(show, answers, entries, outcomes)
  claim early_turns_are_safe(answers, outcomes, show.gap)
  claim gives_no_early_fallback(answers, entries, outcomes, overdue)
  claim has_gone_as_far_as_it_can(show, answers, entries, outcomes, overdue)
  claim every turn in 0..outcomes.size {
    not is_left_overdue(show, answers, outcomes, overdue, turn)
  }

  claim every turn, outcome in old outcomes { outcome is :waiting or outcomes[turn] == outcome }
  claim if sees_latest_lists(answers, entries, old outcomes) {
    sees_latest_lists(answers, entries, outcomes)
  }

  var taken = List<Stretch>(), hung = List<Size>()
  for turn, answer in answers {
    invariant taken == hung_in(outcomes[..turn]) and hung == entries_in(outcomes[..turn])

    // Each turn that's used, early or not, keeps its strict result as this pass uses others.
    invariant follows_turn_order(show, answers, entries, outcomes)
    invariant early_turns_are_safe(answers, outcomes, show.gap)
    invariant every earlier in 0..turn {
      not is_ready(show, answers, entries, outcomes, overdue, earlier)
    }

    invariant every earlier in 0..turn {
      not is_left_overdue(show, answers, outcomes, overdue, earlier)
    }

    if outcomes[turn] is :waiting {
      found = if uses_list(show, answer, entries, turn) {
        lists.choose(show, entries, turn, hung, taken)
      } else {
        choose(show, answer, taken)
      }

      is_due = overdue.has(turn) or is_as_wished(found, answer, entries, turn)
      if is_due and is_certain(found, turn, answers, outcomes, show.gap) {
        proof using_keeps_turn_order(show, answers, entries, outcomes, turn, found)
        outcomes[turn] = :used(found)
      }
    }

    if outcomes[turn].place() is some(place) { taken.push(place) }
    if outcomes[turn].entry() is some(at) { hung.push(at) }
  }
}

// Gives the fallback to each turn whose deadline has come. A clock that goes back reopens nothing.
pub fn Draft.catch_up(edit self, now: Moment) {
  claim @answers == old @answers
    and @entries == old @entries
    and identical(@extensions, old @extensions)
  claim counts_overdue_turns(old self, self, now)
  claim if have_same_overdue_turns(old self, self) { @outcomes == old @outcomes } by {
    timing_never_matters(old self, self)
  }

  claim every turn in 0..@answers.size {
    if (old self).is_open(turn, now) { @is_open(turn, now) }
  }

  spec was = self
  @overdue = @overdue.at(now, @show, @extensions)
  advance(@show, @answers, @entries, edit @outcomes, @overdue)
  proof overdue_turns_get_used(was, @outcomes, @overdue, now, @outcomes.size)
  prove overdue_turns_are_over(@answers, @outcomes, @overdue)
  prove can_keep_deadlines(@show, @answers, @outcomes, @extensions)
}

// Returns the soonest deadline of a waiting turn, or none once the plan is final.
pub fn Draft.next_deadline(self) -> Moment? {
  var waiting = List<Moment>()
  for turn, outcome in @outcomes {
    if outcome is :waiting { waiting.push(@deadline(turn)) }
  }

  waiting.min()
}

pub table HoldUp | words: Str {
  wishes         | "wishes"
  canvas         | "a canvas size"
  room           | "a wish or a size that has room"
  work           | "a work that has room"
  another_work   | "another work or a pass; all listed works hang"
  earlier_turn   | "an earlier turn"
}

// Says why a waiting turn can't be used yet.
pub fn Draft.hold_up(self, turn: Size) -> HoldUp {
  require turn < @answers.size and @outcomes[turn] is :waiting
  spec earlier = @outcomes[..turn]
  claim if is_list_turn(@show, @answers[turn], @entries, turn) {
    if lists.some_work_can_hang(@show, @entries, turn, entries_in(earlier), hung_in(earlier)) {
      result is :earlier_turn and earlier.has(:waiting)
    } else if @all_works_hang(@show.painter_of(turn)) {
      result is :another_work
    } else {
      result is :work
    }
  } else {
    match result {
      :wishes => @answers[turn].wishes.size == 0
      :canvas => @answers[turn].canvas is none
      :room => @answers[turn].canvas is some(canvas)
        and space.is_best(none, canvas, @answers[turn].wishes, hung_in(earlier), @show.gap)
      :work | :another_work => false
      :earlier_turn => earlier.has(:waiting)
        and @answers[turn].canvas is some(canvas)
        and not space.is_best(none, canvas, @answers[turn].wishes, hung_in(earlier), @show.gap)
    }
  }

  // Nobody is told to wait for room, or for an earlier turn, with nothing left to hang.
  claim if result is :room | :work | :earlier_turn {
    @answers[turn].canvas is not none or not @all_works_hang(@show.painter_of(turn))
  }

  answer = @answers[turn]
  is_from_list = @uses_list(turn)
  if not is_from_list and answer.wishes.is_empty() { return :wishes }
  if not is_from_list and answer.canvas is none { return :canvas }

  taken = @outcomes[..turn].filter_map(outcome => outcome.place())
  found = if is_from_list {
    hung = @outcomes[..turn].filter_map(outcome => outcome.entry())
    if not lists.has_unhung(@show, @entries, turn, hung) { return :another_work }
    lists.choose(@show, @entries, turn, hung, taken)
  } else {
    choose(@show, answer, taken)
  }

  if is_as_wished(found, answer, @entries, turn) { return :earlier_turn }
  if is_from_list { :work } else { :room }
}

pub type Refusal =
  | turn_is_used
  | wishes_are_final
  | off_the_wall
  | canvas_too_large
  | wish_too_small(wish: Stretch, canvas: Canvas)
  | uses_list

// What each refusal tells the painter.
pub spec fn Refusal.is_true(self, draft: Draft, turn: Size, answer: Answer) -> Bool {
  show = draft.show
  turn < draft.answers.size and match self {
    :turn_is_used => draft.outcomes[turn] is :used(_)
    :wishes_are_final => draft.answers[turn].is_final
      and not (answer.is_final and answer.wishes.size == 0)
      and not (answer.is_final and answer.wishes == draft.answers[turn].wishes)
    :off_the_wall => any wish in answer.wishes { not is_part_of_wall(wish, show) }
    :canvas_too_large => answer.canvas is some(canvas)
      and every wall in show.walls { canvas.width > wall.length or canvas.height > wall.height }
    :wish_too_small(wish, canvas) => answer.is_final
      and not draft.answers[turn].is_final
      and answer.canvas == canvas
      and any rank in 0..answer.wishes.size {
        answer.wishes[rank] == wish
          and is_too_small(wish, canvas, show)
          and every better in 0..rank { not is_too_small(answer.wishes[better], canvas, show) }
      }
    :uses_list => answer.wishes.size == 0
      and not answer.is_final
      and answer.canvas is not none
      and is_list_turn(show, draft.answers[turn], draft.entries, turn)
      and not draft.all_works_hang(show.painter_of(turn))
  }
}

// The wish is narrower than the canvas, or its wall is lower.
spec fn is_too_small(wish: Stretch, canvas: Canvas, show: Show) -> Bool {
  wish.right - wish.left < canvas.width
    or (show.walls.get(wish.wall) is some(wall) and wall.height < canvas.height)
}

// Final wishes can be given up altogether, but not changed.
fn keeps_promise(was: Answer, next: Answer) -> Bool {
  not was.is_final or (next.is_final and (next.wishes == was.wishes or next.wishes.is_empty()))
}

fn Draft.refusal(self, turn: Size, answer: Answer) -> Refusal? {
  require turn < @answers.size

  if @outcomes[turn] is not :waiting { return :turn_is_used }
  if not keeps_promise(@answers[turn], answer) { return :wishes_are_final }
  if not answer.wishes.all(wish => @show.has_stretch(wish)) { return :off_the_wall }
  if answer.canvas is some(canvas) and not @show.can_hold(canvas) { return :canvas_too_large }

  // Only wishes that are about to become final are checked, since a size can still be corrected.
  if answer.is_final and not @answers[turn].is_final and answer.canvas is some(canvas) {
    too_small = answer.wishes.first_where(wish => not wish.can_hold(canvas))
    if too_small is some(wish) { return :wish_too_small(wish, canvas) }
  }

  if answer.is_only_size() and @uses_list(turn) and @has_work_to_hang(turn) { return :uses_list }
  none
}

// Replaces a turn's answer, and acts on it. The deadlines are applied first, and stay applied even
// if the answer is refused.
pub fn Draft.accept(edit self, turn: Size, take answer: Answer, now: Moment) {
  require turn < @answers.size
  claim if @deadline(turn) <= now or old @outcomes[turn] is not :waiting { fails :turn_is_used }

  claim if succeeds { @answers == (old @answers).with_item_at(turn, old answer) }
  claim if fails { @answers == old @answers }
  claim @entries == old @entries and identical(@extensions, old @extensions)

  // Each reason for a refusal is true, and an answer is accepted just if none of them is.
  claim if fails reason { reason.is_true(self, turn, old answer) }
  claim if (old self).is_open(turn, now) {
    succeeds == every reason: Refusal { not reason.is_true(old self, turn, old answer) }
  }

  // A wish is only called too small if there's no other reason.
  claim if fails :wish_too_small(_, _) {
    every other: Refusal {
      other is :wish_too_small(_, _) or not other.is_true(self, turn, old answer)
    }
  }

  // The same goes for a size that would take the turn off the list.
  claim if fails :uses_list {
    every other: Refusal {
      other is :uses_list or not other.is_true(self, turn, old answer)
    }
  }

  claim sizes_strand_no_work(old self, self)
  claim if old answer.canvas is not none or old @answers[turn].canvas is none {
    new_final_wishes_have_room(old self, self)
  }

  claim counts_overdue_turns(old self, self, now)

  @catch_up(now)
  if @refusal(turn, answer) is some(reason) { fail reason }
  @answers[turn] = answer
  advance(@show, @answers, @entries, edit @outcomes, @overdue)
}

pub table ListRefusal | words: Str {
  off_the_wall        | "a wish runs past the end of its wall"
  canvas_too_large    | "the canvas doesn't fit on any wall"
  work_hangs          | "the work already hangs"
  not_listed          | "there's no such work on the list"
  no_turn_left        | "each turn is already used, or has its own answer"
}

// What each refusal tells the painter.
pub spec fn ListRefusal.is_true(self, draft: Draft, painter: Size, change: Edit) -> Bool {
  show = draft.show
  match self {
    :off_the_wall => change is :put(work)
      and any wish in work.wishes { not is_part_of_wall(wish, show) }
    :canvas_too_large => change is :put(work) and every wall in show.walls {
      work.canvas.width > wall.length or work.canvas.height > wall.height
    }
    :work_hangs => any outcome in draft.outcomes {
      outcome is :used(some(spot))
        and spot.entry is some(at)
        and at < draft.entries.size
        and draft.entries[at].is_called(painter, change.title())
    }
    :not_listed => change is :withdraw(title)
      and every entry in draft.entries { not entry.is_called(painter, title) }
    :no_turn_left => change is :put(_) and every turn, answer in draft.answers {
      if show.painter_of(turn) == painter {
        draft.outcomes[turn] is :used(_) or not answer.is_blank()
      }
    }
  }
}

fn Draft.list_refusal(self, painter: Size, change: Edit) -> ListRefusal? {
  claim if result is some(reason) { reason.is_true(self, painter, change) }
  claim if result is none {
    every reason: ListRefusal { not reason.is_true(self, painter, change) }
  }

  listed = lists.find(@entries, painter, change.title())
  if listed is some(at) and @turn_that_hung(at) is not none { return :work_hangs }
  :put(work) = change else return if listed is none { :not_listed } else { none }

  if not work.wishes.all(wish => @show.has_stretch(wish)) { return :off_the_wall }
  if not @show.can_hold(work.canvas) { return :canvas_too_large }

  has_turn_left = any turn, answer in @answers {
    @show.painter_of(turn) == painter and @outcomes[turn] is :waiting and answer.is_blank()
  }

  if has_turn_left { none } else { :no_turn_left }
}

// Changes a painter's list, and acts on it. The deadlines are applied first, and stay applied even
// if the change is refused.
pub fn Draft.change_list(edit self, painter: Size, change: Edit, now: Moment) {
  require painter < @show.painters.size
  claim @answers == old @answers and identical(@extensions, old @extensions)
  claim if succeeds {
    lists.is_revised(old @entries, @entries, painter, change.title(), change.work())
  }

  claim if fails { @entries == old @entries }

  // Each reason for a refusal is true, and a change is only accepted if none of them was.
  claim if fails reason { reason.is_true(self, painter, change) }
  claim if succeeds {
    every reason: ListRefusal { not reason.is_true(old self, painter, change) }
  }

  claim counts_overdue_turns(old self, self, now)

  @catch_up(now)
  if @list_refusal(painter, change) is some(reason) { fail reason }

  spec was = self
  from_turn = first_open_turn(@answers, @outcomes)

  // No turn that's overdue, or that has used a list, will see the change.
  prove every turn, outcome in @outcomes {
    if outcome is :used(_) and @answers[turn].is_blank() { turn < from_turn }
  }

  lists.revise(edit @entries, painter, change, from_turn)
  prove lists.are_sound(@show, @entries)
  prove sees_latest_lists(@answers, @entries, @outcomes)
  proof revising_keeps_turn_order(was, @entries)
  advance(@show, @answers, @entries, edit @outcomes, @overdue)
}

pub type ExtensionRefusal = turn_is_used | too_early | holds_up(later: Size)

// What each refusal tells the painter.
pub spec fn ExtensionRefusal.is_true(self, draft: Draft, turn: Size, deadline: Moment) -> Bool {
  turn < draft.outcomes.size and match self {
    :turn_is_used => draft.outcomes[turn] is :used(_)
    :too_early => deadline < draft.deadline(turn)
    :holds_up(later) => would_hold_up(
      draft.show, draft.answers, draft.outcomes, draft.extensions, turn, deadline, later,
    )
  }
}

// Gives a turn a later deadline. The deadlines are applied first, and stay applied even if it's
// refused.
pub fn Draft.extend(edit self, turn: Size, deadline: Deadline, now: Moment) {
  require turn < @answers.size
  claim @answers == old @answers and @entries == old @entries
  claim if succeeds { is_extended(old self, self, turn, deadline, now) }
  claim if fails or deadline == (old self).deadline(turn) {
    identical(@extensions, old @extensions)
  }

  claim if fails reason { reason.is_true(self, turn, deadline) }

  // The deadline that a turn already has is never refused while the turn waits.
  claim if deadline == (old self).deadline(turn) and @outcomes[turn] is :waiting { succeeds }
  claim counts_overdue_turns(old self, self, now)

  @catch_up(now)
  if @outcomes[turn] is not :waiting { fail ExtensionRefusal.turn_is_used }
  if deadline < @deadline(turn) { fail ExtensionRefusal.too_early }
  if first_held_up(@show, @answers, @outcomes, @extensions, turn, deadline) is some(later) {
    fail ExtensionRefusal.holds_up(later)
  }

  if deadline > @deadline(turn) { @extensions[turn] = deadline }
}
