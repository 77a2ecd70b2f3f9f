// These tests run the real main on a simulated machine.
import file_details
import io
import sim
import tasks
import time
import unix { FileControl }
import server/scenarios {
  CommandResult, check_all_or_nothing, check_concurrent, checkpoint, main_host, move_clock,
  power_loss, read_file, run_command, start_command, wait, write_file,
}
import ./commands/saved_show { SavedShow, harbour_entry, no_answer, no_answers }

pub const noon = time.parse("2030-05-01T12:00:00Z") else panic("it's a valid time")

// The turns are Ann, Bob, Bob and Ann, and their deadlines are 13:00 to 16:00.
pub const init = "show init --wall north:400x250 --wall south:300x200 --painter Ann --painter Bob"
  + " --rounds 2 --gap 10 --standard-canvas 50x40 --first-deadline 2030-05-01T13:00:00Z"
  + " --turn-time 1h"

pub fn set_clock(to: Moment) { move_clock(to - Moment.from_ms(checkpoint().at)) }

pub fn at_noon(scene: fn()) {
  scenarios.run(main, autostart: false, () => {
    set_clock(noon)
    scene()
  })
}

pub fn with_show(scene: fn()) {
  at_noon(() => {
    expect run_command(init).exit_code == 0
    scene()
  })
}

pub fn complaint(exit_code: Int, message: Str) -> CommandResult {
  CommandResult { exit_code, stderr: "walls: {message}\n" }
}

test "status states the fallback, and applies it to overdue turns" with scenarios {
  with_show(() => {
    wait(150m)
    expect run_command("show status").stdout == """
      Walls: north:400x250, south:300x200. Gap: 10. All in centimetres.
      At its deadline, a turn gets its first wish that has room, or else the first free space.
      Final wishes get no other space. A turn with no size gets the standard canvas, 50x40.

      Round  Painter  Deadline                 State
      1      Ann      2030-05-01 13:00:00 UTC  hangs at north:0-50 (first free space, standard canvas)
      1      Bob      2030-05-01 14:00:00 UTC  hangs at north:60-110 (first free space, standard canvas)
      2      Bob      2030-05-01 15:00:00 UTC  waiting for wishes
      2      Ann      2030-05-01 16:00:00 UTC  waiting for wishes

      """
  })
}

test "of two inits at once, one wins" with scenarios {
  at_noon(() => check_concurrent(init, init + " --painter Cy"))
}

test "whatever fails, a show is started whole or not at all" with scenarios {
  at_noon(() => check_all_or_nothing(init))
}

test "whatever fails, the fallback is applied once" with scenarios {
  with_show(() => {
    wait(90m)
    check_all_or_nothing("show status")
  })
}

pub fn expect_reply(command: Str, reply: Str) {
  expect run_command("show {command}") == CommandResult { stdout: "{reply}\n" }
}

pub fn expect_refusal(command: Str, reason: Str) {
  expect run_command("show {command}") == complaint(1, "refused: {reason}")
}

test "an earlier show whose final wishes are too small runs as before" with scenarios {
  at_noon(() => {
    SavedShow {
      answers: [
        `{"wishes":[{"wall":0,"left":0,"right":100,"height":300}],"is_final":false,"canvas":"100x80"}`,
        `{"wishes":[{"wall":0,"left":300,"right":330,"height":300}],"is_final":true,"canvas":"100x80"}`,
        no_answer,
      ],
      outcomes: [
        `{"used":{"rank":0,"place":{"wall":0,"left":0,"right":100,"height":80}}}`,
        `"waiting"`,
        `"waiting"`,
      ],
    }.write()

    // This wish is merely taken.
    expect_reply(
      "wish Cy 1 north:0-150 --final --canvas 100x80",
      "Cy, round 1: waiting for a wish or a size that has room; canvas 100x80; final wishes north:0-150",
    )

    set_clock(time.parse("2099-03-02T18:00:00Z") else panic("it's a valid time"))
    expect run_command("show plan").stdout.ends_with("Bob, round 1: no room by the deadline\n")
  })
}

test "a show that init would refuse can't be made by editing the file" with scenarios {
  (from, to, reason) = each(
    (`"Bob"`, `"ann"`, "the painter ann is listed twice"),
    (`"south:`, `"North:`, "the wall North is listed twice"),
    (`"50x40"`, `"500x40"`, "the standard canvas doesn't fit on any wall"),
    (`"turn_time":3600`, `"turn_time":360000000000`, "the last deadline is after the year 9999"),
  )
  with_show(() => {
    saved = read_file("show/turns.json") else panic("init saved it")
    edited = saved.replace(from, to)
    write_file("show/turns.json", edited)
    expect run_command("show pass ann 1") == complaint(3, "the show in show is damaged: {reason}")
    expect read_file("show/turns.json") == edited
  })
}

test "a show without works is saved as it was before there were lists" with scenarios {
  at_noon(() => {
    sized = `{"wishes":[],"is_final":false,"canvas":"90x60"}`
    SavedShow { painters: [`"Ann"`], answers: [sized, no_answer] }.write()
    expected = read_file("show/turns.json")

    SavedShow { painters: [`"Ann"`], answers: no_answers(2) }.write()
    expect run_command("show canvas Ann 1 90x60").exit_code == 0
    expect read_file("show/turns.json") == expected
  })
}

test "status states the list's fallback, but only while a work is listed" with scenarios {
  with_show(() => {
    without_works = run_command("show status")
    expect run_command("show work Bob Sky 90x60 south").exit_code == 0
    expect run_command("show status").stdout == """
      Walls: north:400x250, south:300x200. Gap: 10. All in centimetres.
      At its deadline, a turn gets its first wish that has room, or else the first free space.
      Final wishes get no other space. A turn with no size gets the standard canvas, 50x40.
      A turn with no answer of its own uses its painter's list of works instead, if that isn't empty.
      At its deadline, if no work can hang, it takes the first unhung work that has a nearest place.
      If none has, it hangs nothing. It never gets the standard canvas.

      Round  Painter  Deadline                 State
      1      Ann      2030-05-01 13:00:00 UTC  waiting for wishes
      1      Bob      2030-05-01 14:00:00 UTC  waiting for an earlier turn
      2      Bob      2030-05-01 15:00:00 UTC  waiting for an earlier turn
      2      Ann      2030-05-01 16:00:00 UTC  waiting for wishes

      """

    expect run_command("show withdraw Bob Sky") == CommandResult {}
    expect run_command("show status") == without_works
  })
}

test "a list that breaks the rules can't be made by editing the file" with scenarios {
  (from, to) = each(
    (`"Sky"`, `"DUNES"`),
    (`"painter":0`, `"painter":2`),
    (`"right":9,`, `"right":401,`),
    (`"90x60"`, `"91x60"`),
    (`"from_turn":1`, `"from_turn":2`),
    (`"or_nearest":false}}]},`, `"or_nearest":false}},{"from_turn":1}]},`),
  )
  with_show(() => {
    for work in ["Dunes 90x60 south", "Sky 70x60 north:0-9"] {
      expect run_command("show work Ann {work}").exit_code == 0
    }

    saved = read_file("show/turns.json") else panic("init saved it")
    write_file("show/turns.json", saved.replace(from, to))
    expect run_command("show works Ann")
      == complaint(3, "the show in show is damaged: its turns don't follow from its answers")
  })
}

test "a saved turn that a size took off the list runs as before" with scenarios {
  at_noon(() => {
    sized = `{"wishes":[],"is_final":false,"canvas":"120x90"}`
    SavedShow { answers: [no_answer, sized, no_answer], entries: [harbour_entry] }.write()
    expect_reply("canvas Bob 1 100x90", "Bob, round 1: waiting for wishes; canvas 100x90")

    set_clock(time.parse("2099-03-02T18:00:00Z") else panic("it's a valid time"))
    expect run_command("show status").stdout.contains("hangs at north:90-190 (first free space)\n")
    expect_reply("works Bob", "Harbour, 120x90: not hung; wishes south:0-400")
  })
}

test "status tells a painter whose list has run out, and the turn still waits" with scenarios {
  at_noon(() => {
    SavedShow { answers: no_answers(6), entries: [harbour_entry] }.write()
    expect_reply("pass Ann 1", "Ann, round 1: passed")
    expect run_command("show status").stdout == """
      Walls: north:600x300, south:400x250. Gap: 10. All in centimetres.
      At its deadline, a turn gets its first wish that has room, or else the first free space.
      Final wishes get no other space. A turn with no size gets the standard canvas, 80x60.
      A turn with no answer of its own uses its painter's list of works instead, if that isn't empty.
      At its deadline, if no work can hang, it takes the first unhung work that has a nearest place.
      If none has, it hangs nothing. It never gets the standard canvas.

      Round  Painter  Deadline                 State
      1      Ann      2099-03-01 18:00:00 UTC  passed
      1      Bob      2099-03-02 18:00:00 UTC  hangs at south:0-120 (wish 1): Harbour
      1      Cy       2099-03-03 18:00:00 UTC  waiting for wishes
      2      Cy       2099-03-04 18:00:00 UTC  waiting for wishes
      2      Bob      2099-03-05 18:00:00 UTC  waiting for another work or a pass; all listed works hang
      2      Ann      2099-03-06 18:00:00 UTC  waiting for wishes

      """

    for (command, state) in [
      ("work Bob Sky 90x60 north:0-9", "waiting for a work that has room"),
      ("withdraw Bob Sky", "waiting for another work or a pass; all listed works hang"),
      ("work Bob Sky 90x60 north", "waiting for an earlier turn"),
    ] {
      expect run_command("show {command}").exit_code == 0
      expect run_command("show status").stdout.contains("2099-03-05 18:00:00 UTC  {state}\n")
    }
  })
}

test "a deadline's fraction of a second is shown in full" with scenarios {
  at_noon(() => {
    saved = SavedShow {
      first_deadline: "2099-03-01T18:00:00.500Z",
      turn_time: "1.5",
      answers: no_answers(3),
    }

    write_file("show/turns.json", saved.text())  // A file needn't end with a newline.
    expect run_command("show status").stdout == """
      Walls: north:600x300, south:400x250. Gap: 10. All in centimetres.
      At its deadline, a turn gets its first wish that has room, or else the first free space.
      Final wishes get no other space. A turn with no size gets the standard canvas, 80x60.

      Round  Painter  Deadline                   State
      1      Ann      2099-03-01 18:00:00.5 UTC  waiting for wishes
      1      Bob      2099-03-01 18:00:02 UTC    waiting for wishes
      1      Cy       2099-03-01 18:00:03.5 UTC  waiting for wishes

      """
    expect_reply(
      "extend Ann 1 2099-03-01T18:00:00.5Z",
      "Ann, round 1: deadline 2099-03-01 18:00:00.5 UTC",
    )
    expect_reply(
      "extend Cy 1 2099-03-01T20:00:00.000250+01:00",
      "Cy, round 1: deadline 2099-03-01 19:00:00.00025 UTC",
    )
  })
}

test "an extension that breaks the rules can't be made by editing the file" with scenarios {
  (from, to) = each(
    ("T13:30", "T12:30"),
    ("T13:30", "T14:30"),
    ("[[0,", "[[4,"),
    ("]]}", `]],"other_overdue":[1]}`),
  )
  with_show(() => {
    expect run_command("show extend Ann 1 2030-05-01T13:30:00Z").exit_code == 0
    saved = read_file("show/turns.json") else panic("init saved it")
    write_file("show/turns.json", saved.replace(from, to))
    expect run_command("show status")
      == complaint(3, "the show in show is damaged: its turns don't follow from its answers")
  })
}

test "two commands at once act as if one ran after the other" with scenarios {
  commands = [
    "show wish Ann 1 north --canvas 100x80",
    "show wish Ann 1 south --final",
    "show wish Ann 1 south:0-60 --final",
    "show canvas Ann 1 70x50",
    "show pass Ann 1",
    "show wish Bob 1 north --canvas 90x60",
    "show status",
  ]
  (first, second) = (each(commands), each(commands))
  with_show(() => check_concurrent(first, second, reads: ["show status"]))
}

test "whatever fails, an answer and the turns that it frees are saved together" with scenarios {
  with_show(() => {
    expect run_command("show wish Bob 1 north --canvas 90x60").exit_code == 0
    check_all_or_nothing("show wish Ann 1 north --canvas 100x80")
  })
}

test "two changes to the lists at once act as if one ran after the other" with scenarios {
  commands = [
    "show work Bob Sky 70x50 north",
    "show work Bob Dunes 80x60 north",
    "show withdraw Bob Dunes",
    "show work Ann Dunes 100x80 south",
    "show pass Bob 1",
  ]
  (first, second) = (each(commands), each(commands))
  with_show(() => {
    expect run_command("show work Bob Dunes 90x60 south").exit_code == 0
    check_concurrent(first, second, reads: ["show status", "show works Bob"])
  })
}

test "whatever fails, a change to a list and the turns that it frees are saved together"
    with scenarios {
  change = each(
    "show work Bob Dunes 80x60 north",
    "show withdraw Bob Dunes",
    "show work Ann Dunes 100x80 south",
  )
  with_show(() => {
    expect run_command("show work Bob Dunes 90x60 south").exit_code == 0
    check_all_or_nothing(change)
  })
}

// Starts the commands at about the time of Ann's first deadline. The simulation pauses each at its
// file operations, some until after the deadline.
fn race_first_deadline(commands: [Str]) -> List<CommandResult> {
  set_clock(noon + 1h - 2s)
  simulate(only: [], () => {
    sim.set_max_delay(2s)
    tasks.map_index(commands.size, index => {
      _ = tasks.sleep(1s * Sim.below(4))
      run_command(commands[index])
    })
  })
}

test "a work that's withdrawn as its deadline comes hangs just if that's refused" with scenarios {
  with_show(() => {
    expect run_command("show work Ann Dunes 90x60 south:0-9").exit_code == 0
    results = race_first_deadline(["show withdraw Ann Dunes", "show works Ann"])
    wait(1m)
    status = run_command("show status").stdout
    if results[0] == CommandResult {} {
      expect status.contains("hangs at north:0-50 (first free space, standard canvas)")
      expect not status.contains("Dunes") and not results[1].stdout.contains("hangs")
    } else {
      expect results[0] == complaint(1, "refused: Ann, Dunes: the work already hangs")
      expect status.contains("hangs at south:0-90 (near wish 1): Dunes")
    }
  })
}

test "of two answers and the fallback, exactly one gets the turn, and all are told so"
    with scenarios {
  with_show(() => {
    results = race_first_deadline([
      "show wish Ann 1 south --canvas 90x60",
      "show wish Ann 1 north:200-400 --canvas 90x60",
      "show status",
    ])
    outcome = match (results[0].exit_code, results[1].exit_code) {
      (0, 1) => "hangs at south:0-90 (wish 1)"
      (1, 0) => "hangs at north:200-290 (wish 1)"
      (1, 1) => "hangs at north:0-50 (first free space, standard canvas)"
      else => panic("the answers ended with {results}")
    }

    for reply in results[..2] { expect (reply.stdout + reply.stderr).contains(outcome) }
    expect results[2].exit_code == 0
    expect results[2].stdout.contains(outcome) or not results[2].stdout.contains("hangs")

    wait(1m)
    status = run_command("show status").stdout
    expect status.contains(outcome) and status.count("hangs") == 1
  })
}

test "two extensions at once act as if one ran after the other" with scenarios {
  commands = [
    "show extend Ann 1 2030-05-01T13:30:00Z",
    "show extend Ann 1 2030-05-01T14:30:00Z",
    "show extend Bob 1 2030-05-01T15:00:00Z",
    "show pass Ann 1",
  ]
  (first, second) = (each(commands), each(commands))
  with_show(() => check_concurrent(first, second, reads: ["show status"]))
}

test "whatever fails, an extension and the turns that are due are saved together" with scenarios {
  delay = each(0s, 1h)
  with_show(() => {
    wait(delay)
    check_all_or_nothing("show extend Bob 1 2030-05-01T15:00:00Z")
  })
}

test "an extension that races with the deadline holds off the fallback, unless it's refused"
    with scenarios {
  with_show(() => {
    results = race_first_deadline(["show extend Ann 1 2030-05-01T13:30:00Z", "show status"])
    power_loss()
    wait(29m)
    status = run_command("show status").stdout
    if results[0].exit_code == 0 {
      expect status.contains("13:30:00 UTC  waiting") and not results[1].stdout.contains("hangs")
    } else {
      fallback = "hangs at north:0-50 (first free space, standard canvas)"
      expect results[0]
        == complaint(1, "refused: Ann, round 1: the turn is already used: {fallback}")
      expect status.contains("13:00:00 UTC  {fallback}")
    }
  })
}

test "what status has shown survives a power cut, even if its writer was killed" with scenarios {
  with_show(() => {
    _ = simulate(only: [:crash], () => run_command("show wish Ann 1 north --canvas 100x80"))
    shown = run_command("show status")
    power_loss()
    expect shown.exit_code == 0 and run_command("show status") == shown
  })
}

test "on a full disk, a show can be read until there's a fallback to save" with scenarios {
  command = "show {each("plan", "status", "pass Ann 1")}"
  with_show(() => {
    expect run_command("show wish Ann 1 north --canvas 100x80").exit_code == 0
    with_room = run_command(command)
    main_host().edit_disk(disk => { disk.free_bytes = 0 })

    wait(90m)  // Ann's deadline passes, but her turn was used already.
    expect run_command(command) == with_room

    wait(1h)  // Bob's passes too.
    expect run_command(command) == complaint(3, `"show/turns.json": the disk is full`)
  })
}

test "the plan lists each wall from left to right" with scenarios {
  with_show(() => {
    expect run_command("show wish Ann 1 north:200-400 --canvas 200x90").exit_code == 0
    expect_reply(
      "plan",
      """
        Hanging plan so far, with 3 turns still waiting.

        north, 400x250
            0-190  free
          200-400  200x90  Ann, round 1

        south, 300x200
          0-300  free
        """,
    )

    expect run_command("show pass Bob 1").exit_code == 0
    expect run_command("show wish Bob 2 north:300-400 --final").exit_code == 0
    wait(4h)
    expect_reply(
      "plan",
      """
        Final hanging plan, in centimetres from each wall's left end.

        north, 400x250
             0-50  50x40   Ann, round 2
           60-190  free
          200-400  200x90  Ann, round 1

        south, 300x200
          0-300  free

        Not hung
          Bob, round 1: passed
          Bob, round 2: no room by the deadline
        """,
    )
  })
}

test "a free stretch in the plan takes a canvas of its whole width, and no wider" with scenarios {
  with_show(() => {
    expect run_command("show wish Ann 1 north:100-400 --canvas 100x90").exit_code == 0
    free = ["0-90", "210-400"]
    plan = run_command("show plan").stdout
    expect free.all(stretch => plan.contains(" {stretch}  free\n"))

    expect run_command("show wish Bob 1 north --canvas 191x250").stdout.contains("that has room")
    expect_reply("canvas Bob 1 190x250", "Bob, round 1: hangs at north:{free[1]} (wish 1)")
    expect run_command("show wish Bob 2 north --canvas 91x250").stdout.contains("that has room")
    expect_reply("canvas Bob 2 90x250", "Bob, round 2: hangs at north:{free[0]} (wish 1)")
    expect run_command("show plan").stdout.count("free") == 1
  })
}

test "watch reports answers as they come, and applies each deadline itself" with scenarios {
  with_show(() => {
    watcher = start_command("show watch")
    wait(1m)
    expect run_command("show wish Ann 1 south --canvas 90x60").exit_code == 0
    wait(1s)
    first = "Ann, round 1: hangs at south:0-90 (wish 1)\n"
    expect watcher.stdout() == first

    expect run_command("show pass Ann 2").exit_code == 0
    expect watcher.wait_for_exit(3h) == 0
    expect watcher.stdout() == first + """
      Ann, round 2: passed
      Bob, round 1: hangs at north:0-50 (first free space, standard canvas)
      Bob, round 2: hangs at north:60-110 (first free space, standard canvas)

      """
  })
}

test "a running watch goes by a new deadline, and by one that now comes before it" with scenarios {
  with_show(() => {
    watcher = start_command("show watch")
    wait(1m)
    for command in [
      "wish Ann 1 north --final",
      "wish Bob 1 south --final",
      "extend Ann 1 2030-05-01T14:30:00Z",
    ] {
      expect run_command("show {command}").exit_code == 0
    }

    wait(118m)
    expect watcher.stdout() == ""

    wait(2m)
    bob = "Bob, round 1: hangs at south:0-50 (wish 1, standard canvas)\n"
    expect watcher.stdout() == bob
    wait(28m)
    expect watcher.stdout() == bob

    wait(2m)
    expect watcher.stdout() == bob + "Ann, round 1: hangs at north:0-50 (wish 1, standard canvas)\n"
    expect watcher.wait_for_exit(2h) == 0
  })
}

// The ways in which the path "current" can stop leading to the folder top/show.
type Move =
  | link_to_copy
  | link_to_file
  | link_to_itself
  | no_link
  | top_replaced
  | top_gone
  | replaced
  | gone
  | removed

fn point_link(at: Path) {
  file_details.make_symlink(at, "next")
  io.rename("next", "current")
}

// The new folder has the same show, with Bob's turn used.
fn Move.make(self) {
  match self {
    :link_to_copy => point_link("copy/show")
    :link_to_file => point_link("copy/show/turns.json")
    :link_to_itself => point_link("current")
    :no_link => io.remove("current")
    :top_replaced | :top_gone => io.rename("top", "old")
    :replaced | :gone => io.rename("top/show", "old")
    :removed => io.remove_tree("top/show")
  }

  if self is :top_replaced { io.rename("copy", "top") }
  if self is :replaced { io.rename("copy/show", "top/show") }
}

fn with_linked_show(scene: fn()) {
  at_noon(() => {
    for command in ["top/{init}", "copy/{init}", "top/show pass Ann 1", "copy/show pass Bob 1"] {
      expect run_command(command).exit_code == 0
    }

    main_host().run_function(() => point_link("top/show"))
    scene()
  })
}

type WatchState = idle | near_deadline | waiting_for_lock

test "however its path stops leading to its folder, watch ends and says so" with scenarios {
  move = each(Move.all)
  state = each(WatchState.all)
  with_linked_show(() => {
    if state is :near_deadline { set_clock(noon + 2h - 1m - 500ms) }
    watcher = start_command("current watch")
    wait(1m)
    main_host().run_function(() => {
      _lock = if state is :waiting_for_lock { some(io.lock("top/show/")) } else { none }
      if state is :waiting_for_lock {
        io.save("top/show/note", "wakes the watch")
        wait(10s)
      }

      move.make()
      expect watcher.wait_for_exit(5s) == 3
    })

    expect watcher.stdout() == "Ann, round 1: passed\n"
    expect watcher.stderr().contains("start it again")
  })
}

test "watch goes on while its path leads to the same folder" with scenarios {
  with_linked_show(() => {
    watcher = start_command("current watch")
    wait(1m)
    main_host().run_function(() => point_link("copy/../top/show"))
    wait(1m)
    expect run_command("current pass Bob 1").exit_code == 0
    wait(1s)
    expect watcher.stdout() == "Ann, round 1: passed\nBob, round 1: passed\n"
    expect watcher.exit_code() is none
  })
}

test "an idle watch leaves the folder's lock alone" with scenarios {
  with_show(() => {
    _ = start_command("show watch")
    wait(1m)
    before = FileControl.flock.calls.size
    wait(10m)
    expect before > 0 and FileControl.flock.calls.size == before
  })
}
