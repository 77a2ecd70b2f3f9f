// The choosing itself: each turn's answer, and what became of it.
import ./show { Show }
import ./space { Canvas, Spot, Stretch }

// What a painter has asked for in one turn. Wishes are best first.
pub data Answer { wishes: List<Stretch> = [], is_final: Bool = false, canvas: Canvas? = none }

// To pass is to wish, finally, for nothing.
pub fn Answer.is_pass(self) -> Bool { @is_final and @wishes.is_empty() }

// A turn that's used has no spot if the painter passed, or if there was no room.
pub type Outcome = waiting | used(Spot?)

pub fn Outcome.place(self) -> Stretch? {
  if self is :used(some(spot)) { spot.place } else { none }
}

// The lists have one item for each turn, in turn order.
pub type Draft {
  pub readonly show: Show,
  pub readonly answers: List<Answer>,
  pub readonly outcomes: List<Outcome>,
}
  claim @answers.size == @outcomes.size
  claim follows_turn_order(@show, @answers, @outcomes)
  claim is_used_in_order(@outcomes)

spec fn hung_in(outcomes: [Outcome]) -> [Stretch] {
  outcomes.filter_map(outcome => if outcome is :used(some(spot)) { some(spot.place) } else { none })
}

// What a turn gets in strict order, when `taken` is what the turns before it have hung. It doesn't
// depend on the time: a deadline only decides when to stop waiting for a different answer.
spec fn is_strict_result(found: Spot?, show: Show, answer: Answer, taken: [Stretch]) -> Bool {
  canvas = answer.canvas else show.standard_canvas
  choices = if answer.is_final { answer.wishes } else { answer.wishes + show.whole_walls() }
  space.is_best(found, canvas, choices, taken, show.gap)
}

spec fn follows_turn_order(show: Show, answers: [Answer], outcomes: [Outcome]) -> Bool {
  answers.size == outcomes.size and every turn, outcome in outcomes {
    if outcome is :used(found) {
      is_strict_result(found, show, answers[turn], hung_in(outcomes[..turn]))
    }
  }
}

spec fn is_used_in_order(outcomes: [Outcome]) -> Bool {
  every turn, outcome in outcomes {
    every earlier in 0..turn {
      if outcomes[earlier] is :waiting { outcome is :waiting }
    }
  }
}

pub fn Draft.new(take show: Show) -> Draft {
  count = show.turn_count()
  Draft {
    show,
    answers: List.filled(count, Answer {}),
    outcomes: List.filled(count, Outcome.waiting),
  }
}

fn choose(show: Show, answer: Answer, taken: [Stretch]) -> Spot? {
  claim is_strict_result(result, show, answer, taken)

  choices = if answer.is_final { answer.wishes } else { answer.wishes + show.whole_walls() }
  space.best_spot(answer.canvas else show.standard_canvas, choices, taken, show.gap)
}

// Whether the painter asked for exactly this, so that it needs no fallback.
fn is_as_wished(found: Spot?, answer: Answer) -> Bool {
  if found is some(spot) {
    answer.canvas is not none and spot.rank < answer.wishes.size
  } else {
    answer.is_pass()
  }
}

// Uses every turn that can be used.
fn Draft.advance(edit self) {
  claim @answers == old @answers and @show == old @show
  claim every turn, outcome in old @outcomes { outcome is :waiting or @outcomes[turn] == outcome }

  var taken = List<Stretch>()
  for turn, answer in @answers {
    invariant @outcomes.size == @answers.size
    invariant taken == hung_in(@outcomes[..turn])
    invariant follows_turn_order(@show, @answers, @outcomes) and is_used_in_order(@outcomes)
    invariant every earlier in 0..turn { @outcomes[earlier] is not :waiting }

    if @outcomes[turn] is :waiting {
      found = choose(@show, answer, taken)
      if not is_as_wished(found, answer) { return }
      @outcomes[turn] = :used(found)
    }

    if @outcomes[turn].place() is some(place) { taken.push(place) }
  }
}

pub type Refusal = turn_is_used | wishes_are_final | off_the_wall | canvas_too_large

// Final wishes can be given up altogether, but not changed.
fn keeps_promise(was: Answer, next: Answer) -> Bool {
  not was.is_final or (next.is_final and (next.wishes == was.wishes or next.wishes.is_empty()))
}

fn Draft.refusal(self, turn: Size, answer: Answer) -> Refusal? {
  require turn < @answers.size

  if @outcomes[turn] is not :waiting { return :turn_is_used }
  if not keeps_promise(@answers[turn], answer) { return :wishes_are_final }
  if not answer.wishes.all(wish => @show.has_stretch(wish)) { return :off_the_wall }
  if answer.canvas is some(canvas) and not @show.can_hold(canvas) { return :canvas_too_large }
  none
}

// Replaces a turn's answer, and acts on it.
pub fn Draft.accept(edit self, turn: Size, take answer: Answer) {
  require turn < @answers.size
  claim if succeeds { @answers == (old @answers).with_item_at(turn, old answer) }
  claim if fails { @answers == old @answers }

  if @refusal(turn, answer) is some(reason) { fail reason }
  @answers[turn] = answer
  @advance()
}
