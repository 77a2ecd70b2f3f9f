// The choosing itself: each turn's answer, and what became of it.
part draft/rules, draft/change_rules                  // what has to be true
part draft/choosing, draft/advancing, draft/waiting   // what each turn gets, or waits for
part draft/answering, draft/listing, draft/extending  // the three kinds of request
part draft/saved                                      // the form that's kept in the folder
part draft/theorems, draft/lemmas                     // what follows from the rules

import json { Json }
import ./deadlines { Deadline, Extensions, Overdue }
import ./lists { Edit, Entry }
import ./show { Show, is_same_name }
import ./space { Canvas, Cm, Spot, Stretch }
import ./work { Work }

// What a painter has asked for in one turn. Wishes are best first.
pub data Answer { wishes: List<Stretch> = [], is_final: Bool = false, canvas: Canvas? = none }

// To pass is to wish, finally, for nothing.
pub fn Answer.is_pass(self) -> Bool { @is_final and @wishes.is_empty() }

// The turn has no answer of its own.
pub fn Answer.is_blank(self) -> Bool { @wishes.is_empty() and not @is_final and @canvas is none }

fn Answer.is_only_size(self) -> Bool {
  @wishes.is_empty() and not @is_final and @canvas is not none
}

// A turn that's used has no spot if the painter passed, or if there was no room.
pub type Outcome = waiting | used(Spot?)

pub fn Outcome.place(self) -> Stretch? {
  if self is :used(some(spot)) { spot.place } else { none }
}

pub fn Outcome.entry(self) -> Size? {
  if self is :used(some(spot)) { spot.entry } else { none }
}

// There's one answer and one outcome for each turn, in turn order.
pub type Draft {
  pub readonly show: Show,
  pub readonly answers: List<Answer>,
  pub readonly outcomes: List<Outcome>,
  pub readonly entries: List<Entry> = [],
  pub readonly extensions: Extensions = Map(),
  pub readonly overdue: Overdue = Overdue {},
}
  claim @show.is_sound()
  claim @overdue.count <= @answers.size
  claim @answers.size == @outcomes.size == @show.painters.size * @show.rounds
  claim lists.are_sound(@show, @entries)
  claim follows_turn_order(@show, @answers, @entries, @outcomes)
  claim sees_latest_lists(@answers, @entries, @outcomes)
  claim early_turns_are_safe(@answers, @outcomes, @show.gap)
  // No turn outlasts its deadline, and none gets the fallback before it.
  claim overdue_turns_are_over(@answers, @outcomes, @overdue)
  claim can_keep_deadlines(@show, @answers, @outcomes, @extensions)
  claim gives_no_early_fallback(@answers, @entries, @outcomes, @overdue)
  claim has_gone_as_far_as_it_can(@show, @answers, @entries, @outcomes, @overdue)
  claim every answer in @answers {
    every wish in answer.wishes { is_part_of_wall(wish, @show) }
  }
  claim every method {
    keeps_used_turns(old self, self) and keeps_final_wishes(old self, self)
  }
  claim every method { keeps_used_lists(old self, self) }
  claim every method { shortens_no_deadline(old self, self) }

pub fn Draft.deadline(self, turn: Size) -> Moment { deadlines.deadline(@show, @extensions, turn) }

pub fn Draft.new(take show: Show) -> Draft {
  proved require show.is_sound()

  count = show.turn_count()
  Draft {
    show,
    answers: List.filled(count, Answer {}),
    outcomes: List.filled(count, Outcome.waiting),
  }
}

// Returns the first turn that's waiting and could still go anywhere, or else the number of turns.
// It holds up every later canvas, so each turn that has used a list comes before it.
fn first_open_turn(answers: [Answer], outcomes: [Outcome]) -> Size {
  require answers.size == outcomes.size

  for turn, outcome in outcomes {
    if outcome is :waiting and not answers[turn].is_final { return turn }
  }

  outcomes.size
}

fn uses_list(show: Show, answer: Answer, entries: [Entry], turn: Size) -> Bool {
  claim result == is_list_turn(show, answer, entries, turn)

  answer.is_blank() and lists.has_works(show, entries, turn)
}

pub fn Draft.uses_list(self, turn: Size) -> Bool {
  uses_list(@show, @answers[turn], @entries, turn)
}

// Returns the work that the turn has hung, if it took one from the list.
pub fn Draft.work_of(self, turn: Size) -> read Work? {
  @entries[try @outcomes[turn].entry()].work()
}

pub fn Draft.turn_that_hung(self, entry: Size) -> Size? {
  @outcomes.find_where(outcome => outcome.entry() == entry)
}

// Returns the soonest deadline of a waiting turn, or none once the plan is final.
pub fn Draft.next_deadline(self) -> Moment? {
  var waiting = List<Moment>()
  for turn, outcome in @outcomes {
    if outcome is :waiting { waiting.push(@deadline(turn)) }
  }

  waiting.min()
}
