// One painting on a painter's list, and where it would hang.
import ./show { Name, Show }
import ./space { Canvas, Cm, Spot, Stretch }

// A title follows the rules for a name, except that it may hold a colon. So it's checked as a name,
// with a harmless dot standing in for each colon. The title itself keeps its colons.
pub type Title = Text
  where Name.of(it.replace(":", ".")) is not none,
    "has to be a title with no control character, no dash first and no space at either end"

// Wishes are best first, and are never final.
pub data Work { title: Title, canvas: Canvas, wishes: List<Stretch>, or_nearest: Bool }

// A work's choices are its wishes, then the whole wall of each wish, and then every wall. Its
// spot's rank counts through all three.
pub spec fn Work.choices(self, show: Show) -> [Stretch] {
  @wishes + @wishes.map(wish => wall_of(wish, show)) + show.whole_walls()
}

spec fn wall_of(wish: Stretch, show: Show) -> Stretch {
  wall = show.walls.get(wish.wall) else return wish
  Stretch { wall: wish.wall, left: 0, right: wall.length, height: wall.height }
}

// Which part of a work's choices a rank is in. Wishes are counted from 0.
pub type How = wish(Size) | near_wish(Size) | first_free_space

pub fn Work.how(self, rank: Size) -> How {
  count = @wishes.size
  if rank < count { return :wish(rank) }
  if rank - count < count { :near_wish(rank - count) } else { :first_free_space }
}

// On a wish's wall, the work goes as near to the wish as it can. Elsewhere, it goes to the left.
spec fn Work.prefers(self, rank: Int, left: Int, other: Int) -> Bool {
  if @wishes.size <= rank < 2 * @wishes.size {
    space.is_as_near(@canvas, left, other, @wishes[rank - @wishes.size])
  } else {
    left <= other
  }
}

// The spot is free, and nothing is free in a better choice or at a better place in the same one.
pub spec fn Work.is_best(self, spot: Spot, show: Show, taken: [Stretch]) -> Bool {
  choices = @choices(show)
  space.is_free(spot, @canvas, choices, taken, show.gap) and every rank in 0..choices.size {
    every left: Cm {
      if space.fits(@canvas, choices[rank], left, taken, show.gap) {
        spot.rank < rank or (spot.rank == rank and @prefers(rank, spot.place.left, left))
      }
    }
  }
}

// There's room in a wish, or anywhere if the work may go to its nearest place.
pub spec fn Work.has_room(self, may_go_near: Bool, show: Show, taken: [Stretch]) -> Bool {
  choices = @choices(show)
  any rank in 0..choices.size {
    (may_go_near or rank < @wishes.size)
      and any left: Cm { space.fits(@canvas, choices[rank], left, taken, show.gap) }
  }
}

pub fn Work.best_spot(self, may_go_near: Bool, show: Show, taken: [Stretch]) -> Spot? {
  proved require every wish in @wishes { wish.wall < show.walls.size }
  claim (result is not none) == @has_room(may_go_near, show, taken)
  claim if result is some(spot) { @is_best(spot, show, taken) }

  if space.best_spot(@canvas, @wishes, taken, show.gap) is some(spot) { return spot }
  if not may_go_near { return none }

  for rank, wish in @wishes {
    wall = show.whole_wall(wish.wall)
    left = space.nearest_fit(@canvas, wall, wish, taken, show.gap) else continue
    return Spot { rank: @wishes.size + rank, place: @canvas.outline(wish.wall, left) }
  }

  spot = try space.best_spot(@canvas, show.whole_walls(), taken, show.gap)
  Spot { ..spot, rank: 2 * @wishes.size + spot.rank }
}
