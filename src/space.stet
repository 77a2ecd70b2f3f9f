// Finding room for a canvas. Canvases hang side by side in one row, and a place on a wall is
// measured from its left end.

// The limit keeps sums of lengths far from overflow.
pub type Cm = Int where 0 <= it <= 1_000_000_000

pub data Canvas { width: Cm, height: Cm } where width > 0 and height > 0

pub Canvas is Shown {
  fn text(self) -> Text { "{@width}x{@height}" }
}

pub Canvas is FromText {
  misfit = "has to be WIDTHxHEIGHT in whole centimetres, such as 120x80"

  fn read(text: Str) -> Canvas? {
    claim every canvas: Canvas {
      if text == "{canvas.width}x{canvas.height}" { result == canvas }
    }

    (width, height) = try parse_pair(text, 'x')
    if width > 0 and height > 0 { Canvas { width, height } } else { none }
  }
}

// Reads two lengths with an ASCII separator between them.
pub fn parse_pair(text: Str, separator: u8) -> (Cm, Cm)? {
  require separator < 128
  claim every first: Cm {
    every second: Cm {
      if not separator.is_digit() and text.bytes == decimal(first) + [separator] + decimal(second) {
        result == (first, second)
      }
    }
  }

  (first, second) = text.cut(separator)
  (try Cm.of(try first.parse_digits(10)), try Cm.of(try (try second).parse_digits(10)))
}

// Part of a wall, from `left` to `right`. A wish or a whole wall has the wall's height, and a
// canvas's outline has the canvas's. `wall` is the wall's position in the show's list.
pub data Stretch { wall: Size, left: Cm, right: Cm, height: Cm }

// Whether the canvas would fit if nothing else were on the wall.
pub fn Stretch.can_hold(self, canvas: Canvas) -> Bool {
  canvas.width <= @right - @left and canvas.height <= @height
}

pub fn Canvas.outline(self, wall: Size, left: Cm) -> Stretch {
  Stretch { wall, left, right: left + @width, height: @height }
}

// Whether there's at least `gap` of bare wall between the two, or they're on different walls.
pub fn are_apart(a: Stretch, b: Stretch, gap: Cm) -> Bool {
  a.wall != b.wall or a.right + gap <= b.left or b.right + gap <= a.left
}

// The canvas can hang in the stretch with its left edge at `left`, clear of all that's taken.
pub spec fn fits(canvas: Canvas, stretch: Stretch, left: Int, taken: [Stretch], gap: Int) -> Bool {
  stretch.left <= left
    and left + canvas.width <= stretch.right
    and canvas.height <= stretch.height
    and every other in taken {
      other.wall != stretch.wall
        or other.right + gap <= left
        or left + canvas.width + gap <= other.left
    }
}

fn leftmost_fit(canvas: Canvas, stretch: Stretch, taken: [Stretch], gap: Cm) -> Cm? {
  claim if result is some(left) { fits(canvas, stretch, left, taken, gap) }
  claim every x: Cm {
    if fits(canvas, stretch, x, taken, gap) { result is some(left) and left <= x }
  }

  if canvas.height > stretch.height { return none }

  neighbors = taken.filter(other => other.wall == stretch.wall).sorted_by(other => other.left)
  var left: Int = stretch.left
  for at, other in neighbors {
    invariant every passed in neighbors[..at] { passed.right + gap <= left }

    // The sweep never steps over a place where the canvas would fit.
    invariant every x: Cm {
      if fits(canvas, stretch, x, taken, gap) { left <= x }
    }

    if left + canvas.width + gap <= other.left { break }
    left = max(left, other.right + gap)
  }

  if left + canvas.width <= stretch.right { left } else { none }
}

// How far the canvas's centre is from the wish's, in half centimetres.
pub spec fn off_centre(canvas: Canvas, left: Int, wish: Stretch) -> Int {
  ((left + (left + canvas.width)) - (wish.left + wish.right)).abs()
}

// Of two left edges, `left` puts the canvas nearer to the wish, or as near and no further right.
pub spec fn is_as_near(canvas: Canvas, left: Int, other: Int, wish: Stretch) -> Bool {
  off_centre(canvas, left, wish) < off_centre(canvas, other, wish)
    or (off_centre(canvas, left, wish) == off_centre(canvas, other, wish) and left <= other)
}

// Returns the left edge of the free place on `wall` whose centre is closest to the wish's.
pub fn nearest_fit(canvas: Canvas, wall: Stretch, wish: Stretch, taken: [Stretch], gap: Cm) -> Cm? {
  claim if result is some(left) { fits(canvas, wall, left, taken, gap) }
  claim every x: Cm {
    if fits(canvas, wall, x, taken, gap) {
      result is some(left) and is_as_near(canvas, left, x, wish)
    }
  }

  if canvas.height > wall.height { return none }

  // This is twice the left edge that would centre the canvas, which may be half a centimetre.
  aim: Int = wish.left + wish.right - canvas.width
  neighbors = taken.filter(other => other.wall == wall.wall).sorted_by(other => other.left)
  var best: Cm? = none, from: Int = wall.left

  // There's a hole before each neighbor, and one after the last.
  for at in 0..neighbors.size + 1 {
    invariant wall.left <= from
    invariant every passed in 0..min(at, neighbors.size) { neighbors[passed].right + gap <= from }

    // Each place that fits is still ahead, or is no nearer than the best so far.
    invariant every x: Cm {
      if fits(canvas, wall, x, taken, gap) {
        (at <= neighbors.size and from <= x)
          or (best is some(held) and is_as_near(canvas, held, x, wish))
      }
    }

    end = if at < neighbors.size { min(neighbors[at].left - gap, wall.right) } else { wall.right }
    if from + canvas.width <= end {
      left = aim.floor_div(2).clamp(from, end - canvas.width)
      held = best else left
      is_better = ((2 * left - aim).abs(), left) < ((2 * held - aim).abs(), held)
      best = if is_better { left } else { held }
    }

    if at < neighbors.size { from = max(from, neighbors[at].right + gap) }
  }

  best
}

// Where a canvas hangs. `rank` is the position, from 0, of the choice that it's in. If the canvas
// is a listed work, `entry` is its position among the entries of the show's lists.
pub data Spot { rank: Size, place: Stretch, entry: Size? = none }

// The spot is the canvas's exact outline, in the choice that it names, and is free.
pub spec fn is_free(
  spot: Spot,
  canvas: Canvas,
  choices: [Stretch],
  taken: [Stretch],
  gap: Int,
) -> Bool {
  spot.rank < choices.size
    and spot.place.wall == choices[spot.rank].wall
    and spot.place.right == spot.place.left + canvas.width
    and spot.place.height == canvas.height
    and fits(canvas, choices[spot.rank], spot.place.left, taken, gap)
}

// `found` is free, and nothing is free in a better choice or further left in the same one. It's
// none only if nothing is free at all.
pub spec fn is_best(
  found: Spot?,
  canvas: Canvas,
  choices: [Stretch],
  taken: [Stretch],
  gap: Int,
) -> Bool {
  (if found is some(spot) { is_free(spot, canvas, choices, taken, gap) })
    and every rank in 0..choices.size {
      every left: Cm {
        if fits(canvas, choices[rank], left, taken, gap) {
          found is some(spot)
            and (spot.rank < rank or (spot.rank == rank and spot.place.left <= left))
        }
      }
    }
}

pub fn best_spot(canvas: Canvas, choices: [Stretch], taken: [Stretch], gap: Cm) -> Spot? {
  claim is_best(result, canvas, choices, taken, gap) and result?.entry is none

  for rank, choice in choices {
    left = leftmost_fit(canvas, choice, taken, gap) else continue
    return Spot { rank, place: canvas.outline(choice.wall, left) }
  }

  none
}
