// What a turn would get if it were used now. Advancing and the reasons for waiting both ask this.
part of draft

// A turn that's about to choose. Finding out whether it uses the list is slow, so that's kept.
type Chooser { show: read Show, answer: read Answer, entries: [Entry], turn: Size, uses_list: Bool }
  claim @uses_list == is_list_turn(@show, @answer, @entries, @turn)

fn Chooser.new(show: Show, answer: Answer, entries: [Entry], turn: Size) -> Chooser {
  Chooser { show, answer, entries, turn, uses_list: uses_list(show, answer, entries, turn) }
}

// Returns what the turn gets after those before it, which may be a fallback that has to wait for
// the deadline. Only a turn that uses the list looks at `hung`.
fn Chooser.choose(self, hung: [Size], taken: [Stretch]) -> Spot? {
  proved require lists.are_sound(@show, @entries)
  claim if is_list_turn(@show, @answer, @entries, @turn) {
    lists.is_strict_result(result, @show, @entries, @turn, hung, taken)
  } else {
    follows_answer(result, @show, @answer, taken)
  }

  if @uses_list { return lists.choose(@show, @entries, @turn, hung, taken) }

  choices = if @answer.is_final { @answer.wishes } else { @answer.wishes + @show.whole_walls() }
  space.best_spot(@answer.canvas else @show.standard_canvas, choices, taken, @show.gap)
}

// Whether the painter asked for exactly this, so that it needs no fallback.
fn Chooser.is_as_wished(self, found: Spot?) -> Bool {
  spot = found else return @answer.is_pass()
  at = spot.entry else return @answer.canvas is not none and spot.rank < @answer.wishes.size
  @entries[at].work_in(@turn) is some(work) and (work.or_nearest or spot.rank < work.wishes.size)
}
