// What the tests in commands/ share. They run the real main on a simulated machine, and each file
// there has one subject.
import time
import server/scenarios { CommandResult, checkpoint, move_clock, run_command }

pub const noon = time.parse("2030-05-01T12:00:00Z") else panic("it's a valid time")

// The turns are Ann, Bob, Bob and Ann, and their deadlines are 13:00 to 16:00.
pub const init = "show init --wall north:400x250 --wall south:300x200 --painter Ann --painter Bob"
  + " --rounds 2 --gap 10 --standard-canvas 50x40 --first-deadline 2030-05-01T13:00:00Z"
  + " --turn-time 1h"

pub fn set_clock(to: Moment) { move_clock(to - Moment.from_ms(checkpoint().at)) }

pub fn at_noon(scene: fn()) {
  scenarios.run(main, autostart: false, () => {
    set_clock(noon)
    scene()
  })
}

pub fn with_show(scene: fn()) {
  at_noon(() => {
    expect run_command(init).exit_code == 0
    scene()
  })
}

pub fn complaint(exit_code: Int, message: Str) -> CommandResult {
  CommandResult { exit_code, stderr: "walls: {message}\n" }
}

pub fn expect_reply(command: Str, reply: Str) {
  expect run_command("show {command}") == CommandResult { stdout: "{reply}\n" }
}

pub fn expect_refusal(command: Str, reason: Str) {
  expect run_command("show {command}") == complaint(1, "refused: {reason}")
}
