// Plays random changes to the lists among answers, extensions and waits, beside a model that tries
// each centimetre and keeps plain lists. Each used turn is then played again in strict turn order,
// from a copy of the list that it had.
import ./deadlines { Deadline }
import ./draft { Answer, Draft }
import ./lists { Edit }
import ./report
import ./samples {
  Gap, Height, Length, SmallWish, Turn, hour, small_heights, small_length, small_show, turn_count,
}
import ./space { Canvas, Stretch }
import ./work { Title, Work }

const painters = [0, 1, 2, 2, 1, 0]
const wall_names = ["a", "b"]
const titles: List<Title> = ["x", "X", "y", "z"]

type Painter = Int where 0 <= it <= 2
type TitleNumber = Int where 0 <= it <= 3

type Delay = Int where -1 <= it <= 2

data Listing {
  painter: Painter,
  title: TitleNumber,
  width: Length,
  height: Height,
  wishes: (SmallWish, SmallWish?),
  or_nearest: Bool,
}

type Step =
  | work(Listing)
  | withdraw(painter: Painter, title: TitleNumber)
  | measure(turn: Turn, width: Length)
  | pass(turn: Turn)
  | extend(turn: Turn, hours: Delay)
  | wait

fn Listing.work(self) -> Work {
  Work {
    title: titles[@title],
    canvas: Canvas { width: @width, height: @height },
    wishes: [some(@wishes.0), @wishes.1].filter_map(wish => wish?.stretch()),
    or_nearest: @or_nearest,
  }
}

fn place_text(place: Stretch) -> Text { "{wall_names[place.wall]}:{place.left}-{place.right}" }

fn whole(wall: Size) -> Stretch {
  Stretch { wall, left: 0, right: small_length, height: small_heights[wall] }
}

// What a turn hung, and the list that it had.
data Used { place: Stretch? = none, how: Text = "", title: Text = "", list: List<Work> = [] }

type Model {
  gap: Gap,
  answers: List<Answer> = List.filled(turn_count, Answer {}),
  lists: List<List<Work>> = [[], [], []],
  used: List<Used?> = List.filled(turn_count, none),
  deadlines: List<Int> = [1, 2, 3, 4, 5, 6],  // in hours
}

fn Model.are_close(self, a: Stretch, b: Stretch) -> Bool {
  a.wall == b.wall and a.left < b.right + @gap and b.left < a.right + @gap
}

// Returns the free places from left to right, counting only earlier turns' canvases.
fn Model.free(self, turn: Size, canvas: Canvas, within: Stretch) -> List<Stretch> {
  var places = List<Stretch>()
  for left in within.left..=within.right - canvas.width {
    place = Stretch { wall: within.wall, left, right: left + canvas.width, height: canvas.height }
    is_taken = @used[..turn].any(used => used?.place is some(other) and @are_close(place, other))
    if not is_taken and canvas.height <= small_heights[within.wall] { places.push(place) }
  }

  places
}

fn Model.in_wish(self, turn: Size, canvas: Canvas, wishes: [Stretch]) -> Used? {
  for rank, wish in wishes {
    place = @free(turn, canvas, wish).first() else continue
    return Used { place, how: "wish {rank + 1}" }
  }

  none
}

fn Model.first_free(self, turn: Size, canvas: Canvas) -> Used? {
  Used { ..try @in_wish(turn, canvas, [whole(0), whole(1)]), how: "first free space" }
}

fn Model.nearest(self, turn: Size, work: Work) -> Used? {
  for rank, wish in work.wishes {
    places = @free(turn, work.canvas, whole(wish.wall))
    place =
      places.min_by(p => ((p.left + p.right - wish.left - wish.right).abs(), p.left)) else continue
    return Used { place, how: "near wish {rank + 1}" }
  }

  @first_free(turn, work.canvas)
}

fn Model.hanging_turn(self, painter: Size, title: Str) -> Size? {
  for turn, used in @used {
    if painters[turn] == painter and used?.title.lower_ascii() == title.lower_ascii() {
      return turn
    }
  }

  none
}

fn Model.unhung(self, turn: Size, list: [Work]) -> List<Work> {
  list.filter(work => @hanging_turn(painters[turn], work.title) is none)
}

fn Model.uses_list(self, turn: Size, list: [Work]) -> Bool {
  @answers[turn] == Answer {} and not list.is_empty()
}

// Returns none if the turn has nothing to take yet.
fn Model.choice(self, turn: Size, list: [Work], is_overdue: Bool) -> Used? {
  if not @uses_list(turn, list) {
    answer = @answers[turn]
    if answer.is_final and answer.wishes.is_empty() { return Used {} }

    canvas = answer.canvas else Canvas { width: 2, height: 2 }
    wished = @in_wish(turn, canvas, answer.wishes)
    if not is_overdue {
      return if answer.canvas is none { none } else { wished }
    }

    return wished else (if answer.is_final { none } else { @first_free(turn, canvas) }) else Used {}
  }

  unhung = @unhung(turn, list)
  for work in unhung {
    near = if work.or_nearest { @nearest(turn, work) } else { none }
    used = @in_wish(turn, work.canvas, work.wishes) else near else continue
    return Used { ..used, title: work.title, list }
  }

  if not is_overdue { return none }
  for work in unhung {
    if @nearest(turn, work) is some(used) { return Used { ..used, title: work.title, list } }
  }

  Used { list }
}

fn Model.advance(edit self, hours: Int) {
  for turn in 0..turn_count {
    if @used[turn] is not none { continue }
    used = @choice(turn, @lists[painters[turn]], @deadlines[turn] <= hours) else continue
    must_wait = used.place is some(place) and any earlier, answer in @answers[..turn] {
      @used[earlier] is none
        and (not answer.is_final or answer.wishes.any(wish => @are_close(place, wish)))
    }

    if not must_wait { @used[turn] = used }
  }

  for turn, deadline in @deadlines { expect @used[turn] is not none or hours < deadline }
}

// Returns false if the extension is refused.
fn Model.extend(edit self, turn: Size, deadline: Int, hours: Int) -> Bool {
  if @used[turn] is not none or @deadlines[turn] <= hours { return false }
  if deadline < @deadlines[turn] { return false }

  for later in turn + 1..turn_count {
    (mine, theirs) = (@answers[turn], @answers[later])
    may_meet = not mine.is_final
      or not theirs.is_final
      or mine.wishes.any(a => theirs.wishes.any(b => @are_close(a, b)))
    if @used[later] is none and @deadlines[later] < deadline and may_meet { return false }
  }

  @deadlines[turn] = deadline
  true
}

// Returns false if the change is refused.
fn Model.change_list(edit self, painter: Size, change: Edit) -> Bool {
  if @hanging_turn(painter, change.title()) is not none { return false }

  has_turn = any turn in 0..turn_count {
    painters[turn] == painter and @used[turn] is none and @answers[turn] == Answer {}
  }

  edit list = @lists[painter]
  match (
    change,
    list.find_where(work => work.title.lower_ascii() == change.title().lower_ascii()),
  ) {
    (:withdraw(_), none) => return false
    (:withdraw(_), some(at)) => _ = list.remove(at)
    (:put(_), _) if not has_turn => return false
    (:put(work), some(at)) => list[at] = work
    (:put(work), none) => list.push(work)
  }

  true
}

// Returns what's printed for the turn, if it uses or has used the list.
fn Model.state(self, turn: Size) -> Text? {
  list = @used[turn]?.list else @lists[painters[turn]]
  if not @uses_list(turn, list) { return none }

  match @used[turn] {
    some(Used { place: some(place), how, title, .. }) =>
      "hangs at {place_text(place)} ({how}): {title}"
    some(_) => "no work to hang by the deadline"
    none if @unhung(turn, list).is_empty() =>
      "waiting for another work or a pass; all listed works hang"
    none if @choice(turn, list, false) is none => "waiting for a work that has room"
    none => "waiting for an earlier turn"
  }
}

fn Model.line(self, painter: Size, work: Work) -> Text {
  if @hanging_turn(painter, work.title) is some(turn) and @used[turn]?.place is some(place) {
    return "{work.title}, {work.canvas}: hangs at {place_text(place)} in round {turn / 3 + 1}\n"
  }

  wishes = work.wishes.map(place_text).join(" ") + if work.or_nearest { "; or nearest" } else { "" }
  "{work.title}, {work.canvas}: not hung; wishes {wishes}\n"
}

fn expect_alike(draft: Draft, model: Model) {
  expect Draft.restore(draft.saved())?.saved() == draft.saved()
  for turn, outcome in draft.outcomes {
    expect (outcome is :waiting) == (model.used[turn] is none)
    expect draft.deadline(turn) == hour(model.deadlines[turn])
    expect outcome.place() == model.used[turn]?.place
    if model.state(turn) is some(state) { expect report.turn_state(draft, turn) == state }
  }

  for painter, list in model.lists {
    expect report.works(draft, painter) == list.map(work => model.line(painter, work)).join("")
  }
}

fn change_both(edit draft: Draft, edit model: Model, painter: Size, change: Edit, hours: Int) {
  is_accepted = model.change_list(painter, change)
  draft.change_list(painter, change, hour(hours)) catch _ {
    expect not is_accepted
    return
  }

  expect is_accepted
}

fn extend_both(edit draft: Draft, edit model: Model, turn: Size, delay: Delay, hours: Int) {
  deadline = model.deadlines[turn] + delay
  is_accepted = model.extend(turn, deadline, hours)
  draft.extend(turn, Deadline(hour(deadline)), hour(hours)) catch _ {
    expect not is_accepted
    return
  }

  expect is_accepted
}

// The reasons to refuse an answer that aren't about the list are left to answer_model.tests.
fn answer_both(edit draft: Draft, edit model: Model, turn: Size, answer: Answer, hours: Int) {
  list = model.lists[painters[turn]]
  must_stay_on_list = model.used[turn] is none
    and answer.wishes.is_empty()
    and not answer.is_final
    and model.uses_list(turn, list)
    and not model.unhung(turn, list).is_empty()
  draft.accept(turn, answer, hour(hours)) catch refusal {
    expect (refusal is :uses_list) == must_stay_on_list
    return
  }

  expect not must_stay_on_list
  model.answers[turn] = answer
}

// The first turns may start with final wishes, so that many finish early.
test "turns take the works that the model does" (
  gap: Gap,
  promises: [SmallWish?; 2],
  delays: [(Turn, Delay); 3],
  listings: [Listing; 6],
  steps: List<Step>,
) {
  var draft = Draft.new(small_show(gap)), model = Model { gap }, hours = 0
  for turn, promise in promises {
    wish = promise else continue
    answer_both(
      edit draft,
      edit model,
      turn,
      Answer { wishes: [wish.stretch()], is_final: true },
      0,
    )
  }

  // Each turn may also start with more time, and the last waits outlast every extension.
  all_steps = delays.map(((turn, delay)) => Step.extend(turn, delay))
    + listings.map(listing => Step.work(listing))
    + steps
  extension_count = all_steps.count(step => step is :extend(_, _))
  for step in all_steps + List.filled(turn_count + 2 * extension_count, Step.wait) {
    match step {
      :work(listing) =>
        change_both(edit draft, edit model, listing.painter, :put(listing.work()), hours)
      :withdraw(painter, title) =>
        change_both(edit draft, edit model, painter, :withdraw(titles[title]), hours)
      :measure(turn, width) => {
        answer = Answer { ..model.answers[turn], canvas: Canvas { width, height: 1 } }
        answer_both(edit draft, edit model, turn, answer, hours)
      }
      :pass(turn) => answer_both(edit draft, edit model, turn, Answer { is_final: true }, hours)
      :extend(turn, delay) => extend_both(edit draft, edit model, turn, delay, hours)
      :wait => {
        hours += 1
        draft.catch_up(hour(hours))
      }
    }

    model.advance(hours)
    expect_alike(draft, model)
  }

  var strict = Model { gap, answers: model.answers }
  for turn, used in model.used {
    strict.used[turn] = strict.choice(turn, (used else panic("it's overdue")).list, true)
    expect strict.used[turn] == used
  }
}
