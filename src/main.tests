// These tests run the real main on a simulated machine.
import sim
import tasks
import time
import server/scenarios {
  CommandResult, check_all_or_nothing, check_concurrent, checkpoint, main_host, move_clock,
  power_loss, read_file, run_command, wait, write_file,
}
import ./commands/saved_show { SavedShow, harbour_entry, no_answer, no_answers }

pub const noon = time.parse("2030-05-01T12:00:00Z") else panic("it's a valid time")

// The turns are Ann, Bob, Bob and Ann, and their deadlines are 13:00 to 16:00.
pub const init = "show init --wall north:400x250 --wall south:300x200 --painter Ann --painter Bob"
  + " --rounds 2 --gap 10 --standard-canvas 50x40 --first-deadline 2030-05-01T13:00:00Z"
  + " --turn-time 1h"

pub fn set_clock(to: Moment) { move_clock(to - Moment.from_ms(checkpoint().at)) }

pub fn at_noon(scene: fn()) {
  scenarios.run(main, autostart: false, () => {
    set_clock(noon)
    scene()
  })
}

pub fn with_show(scene: fn()) {
  at_noon(() => {
    expect run_command(init).exit_code == 0
    scene()
  })
}

pub fn complaint(exit_code: Int, message: Str) -> CommandResult {
  CommandResult { exit_code, stderr: "walls: {message}\n" }
}

test "of two inits at once, one wins" with scenarios {
  at_noon(() => check_concurrent(init, init + " --painter Cy"))
}

test "whatever fails, a show is started whole or not at all" with scenarios {
  at_noon(() => check_all_or_nothing(init))
}

test "whatever fails, the fallback is applied once" with scenarios {
  with_show(() => {
    wait(90m)
    check_all_or_nothing("show status")
  })
}

pub fn expect_reply(command: Str, reply: Str) {
  expect run_command("show {command}") == CommandResult { stdout: "{reply}\n" }
}

pub fn expect_refusal(command: Str, reason: Str) {
  expect run_command("show {command}") == complaint(1, "refused: {reason}")
}

test "an earlier show whose final wishes are too small runs as before" with scenarios {
  at_noon(() => {
    SavedShow {
      answers: [
        `{"wishes":[{"wall":0,"left":0,"right":100,"height":300}],"is_final":false,"canvas":"100x80"}`,
        `{"wishes":[{"wall":0,"left":300,"right":330,"height":300}],"is_final":true,"canvas":"100x80"}`,
        no_answer,
      ],
      outcomes: [
        `{"used":{"rank":0,"place":{"wall":0,"left":0,"right":100,"height":80}}}`,
        `"waiting"`,
        `"waiting"`,
      ],
    }.write()

    // This wish is merely taken.
    expect_reply(
      "wish Cy 1 north:0-150 --final --canvas 100x80",
      "Cy, round 1: waiting for a wish or a size that has room; canvas 100x80; final wishes north:0-150",
    )

    set_clock(time.parse("2099-03-02T18:00:00Z") else panic("it's a valid time"))
    expect run_command("show plan").stdout.ends_with("Bob, round 1: no room by the deadline\n")
  })
}

test "a show that init would refuse can't be made by editing the file" with scenarios {
  (from, to, reason) = each(
    (`"Bob"`, `"ann"`, "the painter ann is listed twice"),
    (`"south:`, `"North:`, "the wall North is listed twice"),
    (`"50x40"`, `"500x40"`, "the standard canvas doesn't fit on any wall"),
    (`"turn_time":3600`, `"turn_time":360000000000`, "the last deadline is after the year 9999"),
  )
  with_show(() => {
    saved = read_file("show/turns.json") else panic("init saved it")
    edited = saved.replace(from, to)
    write_file("show/turns.json", edited)
    expect run_command("show pass ann 1") == complaint(3, "the show in show is damaged: {reason}")
    expect read_file("show/turns.json") == edited
  })
}

test "a show without works is saved as it was before there were lists" with scenarios {
  at_noon(() => {
    sized = `{"wishes":[],"is_final":false,"canvas":"90x60"}`
    SavedShow { painters: [`"Ann"`], answers: [sized, no_answer] }.write()
    expected = read_file("show/turns.json")

    SavedShow { painters: [`"Ann"`], answers: no_answers(2) }.write()
    expect run_command("show canvas Ann 1 90x60").exit_code == 0
    expect read_file("show/turns.json") == expected
  })
}

test "a list that breaks the rules can't be made by editing the file" with scenarios {
  (from, to) = each(
    (`"Sky"`, `"DUNES"`),
    (`"painter":0`, `"painter":2`),
    (`"right":9,`, `"right":401,`),
    (`"90x60"`, `"91x60"`),
    (`"from_turn":1`, `"from_turn":2`),
    (`"or_nearest":false}}]},`, `"or_nearest":false}},{"from_turn":1}]},`),
  )
  with_show(() => {
    for work in ["Dunes 90x60 south", "Sky 70x60 north:0-9"] {
      expect run_command("show work Ann {work}").exit_code == 0
    }

    saved = read_file("show/turns.json") else panic("init saved it")
    write_file("show/turns.json", saved.replace(from, to))
    expect run_command("show works Ann")
      == complaint(3, "the show in show is damaged: its turns don't follow from its answers")
  })
}

test "a saved turn that a size took off the list runs as before" with scenarios {
  at_noon(() => {
    sized = `{"wishes":[],"is_final":false,"canvas":"120x90"}`
    SavedShow { answers: [no_answer, sized, no_answer], entries: [harbour_entry] }.write()
    expect_reply("canvas Bob 1 100x90", "Bob, round 1: waiting for wishes; canvas 100x90")

    set_clock(time.parse("2099-03-02T18:00:00Z") else panic("it's a valid time"))
    expect run_command("show status").stdout.contains("hangs at north:90-190 (first free space)\n")
    expect_reply("works Bob", "Harbour, 120x90: not hung; wishes south:0-400")
  })
}

test "an extension that breaks the rules can't be made by editing the file" with scenarios {
  (from, to) = each(
    ("T13:30", "T12:30"),
    ("T13:30", "T14:30"),
    ("[[0,", "[[4,"),
    ("]]}", `]],"other_overdue":[1]}`),
  )
  with_show(() => {
    expect run_command("show extend Ann 1 2030-05-01T13:30:00Z").exit_code == 0
    saved = read_file("show/turns.json") else panic("init saved it")
    write_file("show/turns.json", saved.replace(from, to))
    expect run_command("show status")
      == complaint(3, "the show in show is damaged: its turns don't follow from its answers")
  })
}

test "two commands at once act as if one ran after the other" with scenarios {
  commands = [
    "show wish Ann 1 north --canvas 100x80",
    "show wish Ann 1 south --final",
    "show wish Ann 1 south:0-60 --final",
    "show canvas Ann 1 70x50",
    "show pass Ann 1",
    "show wish Bob 1 north --canvas 90x60",
    "show status",
  ]
  (first, second) = (each(commands), each(commands))
  with_show(() => check_concurrent(first, second, reads: ["show status"]))
}

test "whatever fails, an answer and the turns that it frees are saved together" with scenarios {
  with_show(() => {
    expect run_command("show wish Bob 1 north --canvas 90x60").exit_code == 0
    check_all_or_nothing("show wish Ann 1 north --canvas 100x80")
  })
}

test "two changes to the lists at once act as if one ran after the other" with scenarios {
  commands = [
    "show work Bob Sky 70x50 north",
    "show work Bob Dunes 80x60 north",
    "show withdraw Bob Dunes",
    "show work Ann Dunes 100x80 south",
    "show pass Bob 1",
  ]
  (first, second) = (each(commands), each(commands))
  with_show(() => {
    expect run_command("show work Bob Dunes 90x60 south").exit_code == 0
    check_concurrent(first, second, reads: ["show status", "show works Bob"])
  })
}

test "whatever fails, a change to a list and the turns that it frees are saved together"
    with scenarios {
  change = each(
    "show work Bob Dunes 80x60 north",
    "show withdraw Bob Dunes",
    "show work Ann Dunes 100x80 south",
  )
  with_show(() => {
    expect run_command("show work Bob Dunes 90x60 south").exit_code == 0
    check_all_or_nothing(change)
  })
}

// Starts the commands at about the time of Ann's first deadline. The simulation pauses each at its
// file operations, some until after the deadline.
fn race_first_deadline(commands: [Str]) -> List<CommandResult> {
  set_clock(noon + 1h - 2s)
  simulate(only: [], () => {
    sim.set_max_delay(2s)
    tasks.map_index(commands.size, index => {
      _ = tasks.sleep(1s * Sim.below(4))
      run_command(commands[index])
    })
  })
}

test "a work that's withdrawn as its deadline comes hangs just if that's refused" with scenarios {
  with_show(() => {
    expect run_command("show work Ann Dunes 90x60 south:0-9").exit_code == 0
    results = race_first_deadline(["show withdraw Ann Dunes", "show works Ann"])
    wait(1m)
    status = run_command("show status").stdout
    if results[0] == CommandResult {} {
      expect status.contains("hangs at north:0-50 (first free space, standard canvas)")
      expect not status.contains("Dunes") and not results[1].stdout.contains("hangs")
    } else {
      expect results[0] == complaint(1, "refused: Ann, Dunes: the work already hangs")
      expect status.contains("hangs at south:0-90 (near wish 1): Dunes")
    }
  })
}

test "of two answers and the fallback, exactly one gets the turn, and all are told so"
    with scenarios {
  with_show(() => {
    results = race_first_deadline([
      "show wish Ann 1 south --canvas 90x60",
      "show wish Ann 1 north:200-400 --canvas 90x60",
      "show status",
    ])
    outcome = match (results[0].exit_code, results[1].exit_code) {
      (0, 1) => "hangs at south:0-90 (wish 1)"
      (1, 0) => "hangs at north:200-290 (wish 1)"
      (1, 1) => "hangs at north:0-50 (first free space, standard canvas)"
      else => panic("the answers ended with {results}")
    }

    for reply in results[..2] { expect (reply.stdout + reply.stderr).contains(outcome) }
    expect results[2].exit_code == 0
    expect results[2].stdout.contains(outcome) or not results[2].stdout.contains("hangs")

    wait(1m)
    status = run_command("show status").stdout
    expect status.contains(outcome) and status.count("hangs") == 1
  })
}

test "two extensions at once act as if one ran after the other" with scenarios {
  commands = [
    "show extend Ann 1 2030-05-01T13:30:00Z",
    "show extend Ann 1 2030-05-01T14:30:00Z",
    "show extend Bob 1 2030-05-01T15:00:00Z",
    "show pass Ann 1",
  ]
  (first, second) = (each(commands), each(commands))
  with_show(() => check_concurrent(first, second, reads: ["show status"]))
}

test "whatever fails, an extension and the turns that are due are saved together" with scenarios {
  delay = each(0s, 1h)
  with_show(() => {
    wait(delay)
    check_all_or_nothing("show extend Bob 1 2030-05-01T15:00:00Z")
  })
}

test "an extension that races with the deadline holds off the fallback, unless it's refused"
    with scenarios {
  with_show(() => {
    results = race_first_deadline(["show extend Ann 1 2030-05-01T13:30:00Z", "show status"])
    power_loss()
    wait(29m)
    status = run_command("show status").stdout
    if results[0].exit_code == 0 {
      expect status.contains("13:30:00 UTC  waiting") and not results[1].stdout.contains("hangs")
    } else {
      fallback = "hangs at north:0-50 (first free space, standard canvas)"
      expect results[0]
        == complaint(1, "refused: Ann, round 1: the turn is already used: {fallback}")
      expect status.contains("13:00:00 UTC  {fallback}")
    }
  })
}

test "what status has shown survives a power cut, even if its writer was killed" with scenarios {
  with_show(() => {
    _ = simulate(only: [:crash], () => run_command("show wish Ann 1 north --canvas 100x80"))
    shown = run_command("show status")
    power_loss()
    expect shown.exit_code == 0 and run_command("show status") == shown
  })
}

test "on a full disk, a show can be read until there's a fallback to save" with scenarios {
  command = "show {each("plan", "status", "pass Ann 1")}"
  with_show(() => {
    expect run_command("show wish Ann 1 north --canvas 100x80").exit_code == 0
    with_room = run_command(command)
    main_host().edit_disk(disk => { disk.free_bytes = 0 })

    wait(90m)  // Ann's deadline passes, but her turn was used already.
    expect run_command(command) == with_room

    wait(1h)  // Bob's passes too.
    expect run_command(command) == complaint(3, `"show/turns.json": the disk is full`)
  })
}
