import ./show { Show, Wall }
import ./space { Canvas, Cm, Stretch }
import ./work { Title, Work }

pub fn hour(count: Int) -> Moment { Moment.epoch() + 1h * count }

// The turns are Ann, Bob, Cy, Cy, Bob and Ann, and their deadlines are hours 1 to 6.
pub fn sample_show() -> Show {
  Show {
    walls: [
      Wall { name: "north", length: 400, height: 250 },
      Wall { name: "south", length: 300, height: 200 },
    ],
    painters: ["Ann", "Bob", "Cy"],
    rounds: 2,
    gap: 10,
    standard_canvas: Canvas { width: 50, height: 40 },
    first_deadline: hour(1),
    turn_time: 1h,
  }
}

pub fn north(left: Cm, right: Cm) -> Stretch { Stretch { wall: 0, left, right, height: 250 } }
pub fn south(left: Cm, right: Cm) -> Stretch { Stretch { wall: 1, left, right, height: 200 } }

// A work that's 100 wide.
pub fn sample_work(
  take title: Title,
  take wishes: List<Stretch>,
  or_nearest: Bool = false,
) -> Work {
  Work { title, canvas: Canvas { width: 100, height: 80 }, wishes, or_nearest }
}
