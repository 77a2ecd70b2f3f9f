import system { FakeDisk }
import time
import ./samples { hour, sample_show }
import ./show { Wall }
import ./space { Canvas }

with Fs, Disk, FileInfo, FileControl = FakeDisk.new()

// Starts a show whose first deadline is an hour away.
fn start_show() {
  _ = create("show", Show { ..sample_show(), first_deadline: Clock.now() + 1h })
}

test "a visit saves the turns that it uses" {
  start_show()
  expect visit("show").outcomes[0] is :waiting
  _ = Timer.sleep(1h)
  used = visit("show").outcomes[0]
  expect used is :used(some(_))
  expect decode(io.read("show/turns.json")).outcomes[0] == used
}

test "a show with odd names, times and lengths is read back as it was" {
  show = Show {
    walls: [Wall { name: `"1x2" \ é`, length: 1_000_000_000, height: 1_000_000_000 }],
    painters: ["Zoë 🎨"],
    rounds: 1,
    gap: 1_000_000_000,
    standard_canvas: Canvas { width: 1_000_000_000, height: 1 },
    first_deadline: each(Clock.now() + 1h + 1us, Moment.from_ms(time.max_millis) + 999us),
    turn_time: each(0s, 1us, 1us * ((1 << 60) - 1)),
  }

  expect show.why_cannot_start(Clock.now()) is none
  started = create("show", show)
  expect visit("show").saved() == started.saved()
}

test "a show is never started over another" {
  start_show()
  expect start_show() fails Problem.show_exists
}

test "a folder without a show says so" {
  io.make_folders("show")
  expect visit("show") fails Problem.no_show
}

test "a file that breaks the rules is refused, and left as it is" {
  start_show()
  _ = Timer.sleep(2h)
  _ = visit("show")
  (from, to) = each(
    (`"left":60`, `"left":50`),
    (`"rounds":2`, `"rounds":3`),
    (`"overdue_count":2`, `"overdue_count":7`),
    (`"wishes":[]`, `"wishes":[{"wall":2,"left":0,"right":1,"height":1}]`),
    (`"gap"`, `"spacing"`),
  )
  edited = io.read_text("show/turns.json").replace(from, to)
  io.save("show/turns.json", edited)
  expect visit("show") fails Problem.damaged(_)
  expect io.read_text("show/turns.json") == edited
}
