// Why a turn is still waiting.
part of draft

// What a turn is waiting for. `room` is for its own answer, and `work` is room for a listed work.
pub type WaitReason = wishes | canvas | room | work | another_work | earlier_turn

// Says why a waiting turn can't be used yet.
pub fn Draft.wait_reason(self, turn: Size) -> WaitReason {
  require turn < @answers.size and @outcomes[turn] is :waiting
  spec earlier = @outcomes[..turn]
  claim if is_list_turn(@show, @answers[turn], @entries, turn) {
    if lists.some_work_can_hang(
      @show,
      @entries,
      turn,
      hung_entries(earlier),
      taken_places(earlier),
    ) {
      result is :earlier_turn and earlier.has(:waiting)
    } else if @all_works_hang(@show.painter_of(turn)) {
      result is :another_work
    } else {
      result is :work
    }
  } else {
    match result {
      :wishes => @answers[turn].wishes.size == 0
      :canvas => @answers[turn].canvas is none
      :room => @answers[turn].canvas is some(canvas)
        and space.is_best(none, canvas, @answers[turn].wishes, taken_places(earlier), @show.gap)
      :work | :another_work => false
      :earlier_turn => earlier.has(:waiting)
        and @answers[turn].canvas is some(canvas)
        and not space.is_best(none, canvas, @answers[turn].wishes, taken_places(earlier), @show.gap)
    }
  }

  // Nobody is told to wait for room, or for an earlier turn, with nothing left to hang.
  claim if result is :room | :work | :earlier_turn {
    @answers[turn].canvas is not none or not @all_works_hang(@show.painter_of(turn))
  }

  chooser = Chooser(@show, @answers[turn], @entries, turn)
  if chooser.uses_list {
    hung = @hung_before(turn)
    if not @has_work_to_hang(turn, hung) { return :another_work }
    found = chooser.choose(hung, @taken_before(turn))
    return if chooser.is_as_wished(found) { :earlier_turn } else { :work }
  }

  if chooser.answer.wishes.is_empty() { return :wishes }
  if chooser.answer.canvas is none { return :canvas }
  found = chooser.choose([], @taken_before(turn))
  if chooser.is_as_wished(found) { :earlier_turn } else { :room }
}

fn Draft.taken_before(self, turn: Size) -> List<Stretch> {
  @outcomes[..turn].filter_map(outcome => outcome.place())
}

fn Draft.hung_before(self, turn: Size) -> List<Size> {
  @outcomes[..turn].filter_map(outcome => outcome.entry())
}

// Whether the list that a waiting turn would use has a work that doesn't hang.
fn Draft.has_work_to_hang(self, turn: Size, hung: [Size]) -> Bool {
  require turn < @answers.size
  proved require hung == hung_entries(@outcomes[..turn])
  claim if @outcomes[turn] is :waiting and @answers[turn].is_blank() {
    result == not @all_works_hang(@show.painter_of(turn))
  }

  lists.has_unhung(@show, @entries, turn, hung)
}
