// The shows, painters and works that several files of tests use.
import ./show { Show, Wall }
import ./space { Canvas, Cm, Stretch }
import ./work { Title, Work }

pub fn hour(count: Int) -> Moment { Moment.epoch() + 1h * count }

pub const ann = 0
pub const bob = 1
pub const cy = 2
pub const turn_count = 6

// The turns are Ann, Bob, Cy, Cy, Bob and Ann, and their deadlines are hours 1 to 6.
pub fn sample_show() -> Show {
  Show {
    walls: [
      Wall { name: "north", length: 400, height: 250 },
      Wall { name: "south", length: 300, height: 200 },
    ],
    painters: ["Ann", "Bob", "Cy"],
    rounds: 2,
    gap: 10,
    standard_canvas: Canvas { width: 50, height: 40 },
    first_deadline: hour(1),
    turn_time: 1h,
  }
}

pub fn north(left: Cm, right: Cm) -> Stretch { Stretch { wall: 0, left, right, height: 250 } }
pub fn south(left: Cm, right: Cm) -> Stretch { Stretch { wall: 1, left, right, height: 200 } }

// A work that's 100 wide.
pub fn sample_work(
  take title: Title,
  take wishes: List<Stretch>,
  or_nearest: Bool = false,
) -> Work {
  Work { title, canvas: Canvas { width: 100, height: 80 }, wishes, or_nearest }
}

// The models try every centimetre, so they use the sample show with two small walls.
pub const small_length = 12
pub const small_heights = [3, 2]

pub type Turn = Int where 0 <= it < turn_count
type WallNumber = Int where 0 <= it <= 1
pub type Gap = Int where 0 <= it <= 2
type Left = Int where 0 <= it < small_length
pub type Length = Int where 1 <= it <= 6
pub type Height = Int where 1 <= it <= 3

pub data SmallWish { wall: WallNumber, left: Left, length: Length }

pub fn small_show(gap: Gap) -> Show {
  Show {
    ..sample_show(),
    walls: [
      Wall { name: "a", length: small_length, height: small_heights[0] },
      Wall { name: "b", length: small_length, height: small_heights[1] },
    ],
    gap,
    standard_canvas: Canvas { width: 2, height: 2 },
  }
}

pub fn SmallWish.stretch(self) -> Stretch {
  right = min(@left + @length, small_length)
  Stretch { wall: @wall, left: @left, right, height: small_heights[@wall] }
}
