// What the hanging plan shows of one wall.
import ./draft { Draft }
import ./space { Canvas, Cm, Stretch }

// A free stretch leaves out the gaps at its ends.
pub type Row = hung(turn: Size, place: Stretch) | free(left: Cm, right: Cm)

spec fn Row.left(self) -> Int {
  match self {
    :hung(_, place) => place.left
    :free(left, _) => left
  }
}

spec fn Row.right(self) -> Int {
  match self {
    :hung(_, place) => place.right
    :free(_, right) => right
  }
}

spec fn hangs_on(draft: Draft, wall: Size, turn: Int, place: Stretch) -> Bool {
  draft.outcomes.get(turn) is some(:used(some(spot))) and spot.place == place and place.wall == wall
}

// A canvas could hang from `left` to `right`, on the wall and at least the gap from every other.
spec fn has_room(draft: Draft, wall: Size, left: Int, right: Int) -> Bool {
  wall < draft.show.walls.size
    and 0 <= left < right <= draft.show.walls[wall].length
    and every outcome in draft.outcomes {
      if outcome is :used(some(spot)) and spot.place.wall == wall {
        spot.place.right + draft.show.gap <= left or right + draft.show.gap <= spot.place.left
      }
    }
}

pub fn rows(draft: Draft, wall: Size) -> List<Row> {
  require wall < draft.show.walls.size

  // The canvases are just those that hang on this wall, each at its own place.
  claim every turn: Size {
    every place: Stretch {
      result.has(:hung(turn, place)) == hangs_on(draft, wall, turn, place)
    }
  }

  // The rows go from left to right and don't overlap, so none is there twice.
  claim every second, row in result {
    every first in 0..second { result[first].left() < result[first].right() <= row.left() }
  }

  // A free stretch takes a canvas of its whole width, and there's no room anywhere else.
  claim every row in result {
    if row is :free(left, right) { has_room(draft, wall, left, right) }
  }

  claim every left: Cm {
    every right: Cm {
      if has_room(draft, wall, left, right) {
        any row in result { row is :free(from, to) and from <= left and right <= to }
      }
    }
  }

  gap = draft.show.gap
  canvases = canvases_on(draft, wall)
  var rows = List<Row>(), free_from = 0
  for at, (turn, place) in canvases {
    invariant free_from == if at == 0 { 0 } else { canvases[at - 1].1.right + gap }
    invariant every row in rows { row.left() < row.right() <= free_from - gap }
    invariant every row in rows {
      if row is :hung(t, p) { hangs_on(draft, wall, t, p) }
    }

    invariant every (t, p) in canvases[..at] { rows.has(:hung(t, p)) }

    invariant every left: Cm {
      every right: Cm {
        if has_room(draft, wall, left, right) and left < free_from {
          any row in rows { row is :free(from, to) and from <= left and right <= to }
        }
      }
    }

    if free_from < place.left - gap { rows.push(:free(free_from, place.left - gap)) }
    rows.push(:hung(turn, place))
    free_from = place.right + gap
  }

  length = draft.show.walls[wall].length
  if free_from < length { rows.push(:free(free_from, length)) }
  rows
}

// Returns the wall's canvases from left to right, each with its turn.
fn canvases_on(draft: Draft, wall: Size) -> List<(Size, Stretch)> {
  require wall < draft.show.walls.size
  claim every (turn, place) in result {
    hangs_on(draft, wall, turn, place) and place.left < place.right <= draft.show.walls[wall].length
  }

  claim every turn, outcome in draft.outcomes {
    if outcome is :used(some(spot)) and spot.place.wall == wall { result.has((turn, spot.place)) }
  }

  claim every second, (_, place) in result {
    every first in 0..second { result[first].1.right + draft.show.gap <= place.left }
  }

  var canvases = List<(Size, Stretch)>()
  for turn, outcome in draft.outcomes {
    invariant every (t, place) in canvases {
      t < turn
        and hangs_on(draft, wall, t, place)
        and place.left < place.right <= draft.show.walls[wall].length
    }

    invariant every second, (_, place) in canvases {
      every first in 0..second { space.are_apart(canvases[first].1, place, draft.show.gap) }
    }

    invariant every t in 0..turn {
      if draft.outcomes[t] is :used(some(spot)) and spot.place.wall == wall {
        canvases.has((t, spot.place))
      }
    }

    if outcome.place() is some(place) and place.wall == wall { canvases.push((turn, place)) }
  }

  canvases.sort_by(((_, place)) => place.left)
  canvases
}
