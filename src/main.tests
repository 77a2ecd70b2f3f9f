// These tests run the real main on a simulated machine.
import time
import server/scenarios {
  CommandResult, check_all_or_nothing, check_concurrent, checkpoint, move_clock, run_command, wait,
}

const noon = time.parse("2030-05-01T12:00:00Z") else panic("it's a valid time")

// The turns are Ann, Bob, Bob and Ann, and their deadlines are 13:00 to 16:00.
const init = "show init --wall north:400x250 --wall south:300x200 --painter Ann --painter Bob"
  + " --rounds 2 --gap 10 --standard-canvas 50x40 --first-deadline 2030-05-01T13:00:00Z"
  + " --turn-time 1h"

fn set_clock(to: Moment) { move_clock(to - Moment.from_ms(checkpoint().at)) }

fn at_noon(scene: fn()) {
  scenarios.run(main, autostart: false, () => {
    set_clock(noon)
    scene()
  })
}

fn with_show(scene: fn()) {
  at_noon(() => {
    expect run_command(init).exit_code == 0
    scene()
  })
}

fn complaint(exit_code: Int, message: Str) -> CommandResult {
  CommandResult { exit_code, stderr: "walls: {message}\n" }
}

test "status states the fallback, and applies it to overdue turns" with scenarios {
  with_show(() => {
    wait(150m)
    expect run_command("show status").stdout == """
      Walls: north:400x250, south:300x200. Gap: 10. All in centimetres.
      At its deadline, a turn gets its first wish that has room, or else the first free space.
      Final wishes get no other space. A turn with no size gets the standard canvas, 50x40.

      Round  Painter  Deadline                 State
      1      Ann      2030-05-01 13:00:00 UTC  hangs at north:0-50 (first free space, standard canvas)
      1      Bob      2030-05-01 14:00:00 UTC  hangs at north:60-110 (first free space, standard canvas)
      2      Bob      2030-05-01 15:00:00 UTC  waiting for wishes
      2      Ann      2030-05-01 16:00:00 UTC  waiting for wishes

      """
  })
}

test "a bad setup starts nothing" with scenarios {
  at_noon(() => {
    expect run_command(init + " --painter ANN") == complaint(2, "the painter ANN is listed twice")
    for option in ["--wall east", "--rounds 0", "--gap -1", "--turn-time=-1h", "--painter a:b"] {
      expect run_command("{init} {option}").exit_code == 2
    }

    expect run_command("show status") == complaint(3, `"show": no such file or folder`)
  })
}

test "a second init is refused" with scenarios {
  with_show(() => {
    expect run_command(init) == complaint(1, "show already has a show")
  })
}

test "of two inits at once, one wins" with scenarios {
  at_noon(() => check_concurrent(init, init + " --painter Cy"))
}

test "whatever fails, the fallback is applied once" with scenarios {
  with_show(() => {
    wait(90m)
    check_all_or_nothing("show status")
  })
}
