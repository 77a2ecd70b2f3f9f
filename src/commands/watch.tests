// Following a show with watch, and what ends that.
import file_details
import io
import unix { FileControl }
import server/scenarios { main_host, run_command, start_command, wait }
import ../main { at_noon, expect_reply, init, noon, set_clock, with_show }
import ./saved_show { SavedShow, harbour_entry, no_answer }

test "watch reports answers as they come, and applies each deadline itself" with scenarios {
  with_show(() => {
    watcher = start_command("show watch")
    wait(1m)
    expect run_command("show wish Ann 1 south --canvas 90x60").exit_code == 0
    wait(1s)
    first = "Ann, round 1: hangs at south:0-90 (wish 1)\n"
    expect watcher.stdout() == first

    expect run_command("show pass Ann 2").exit_code == 0
    expect watcher.wait_for_exit(3h) == 0
    expect watcher.stdout() == first + """
      Ann, round 2: passed
      Bob, round 1: hangs at north:0-50 (first free space, standard canvas)
      Bob, round 2: hangs at north:60-110 (first free space, standard canvas)

      """
  })
}

test "watch finishes a show whose deadlines have all passed, in turn order" with scenarios {
  saved = SavedShow {
    first_deadline: "2020-03-01T17:00:00.000Z",
    answers: [
      `{"wishes":[{"wall":0,"left":100,"right":300,"height":300}],"is_final":false,"canvas":"200x100"}`,
      no_answer,
      `{"wishes":[{"wall":0,"left":150,"right":250,"height":300}],"is_final":true,"canvas":"100x80"}`,
      no_answer,
      no_answer,
      `{"wishes":[],"is_final":true}`,
    ],
    outcomes: [
      `{"used":{"rank":0,"place":{"wall":0,"left":100,"right":300,"height":100}}}`,
      `{"used":{"rank":0,"place":{"wall":1,"left":0,"right":120,"height":90},"entry":0}}`,
      `"waiting"`,
      `"waiting"`,
      `"waiting"`,
      `{"used":null}`,
    ],
    entries: [harbour_entry.replace(`"from_turn":0`, `"from_turn":1`)],
  }

  at_noon(() => {
    saved.write()
    expect_reply(
      "watch",
      """
        Ann, round 1: hangs at north:100-300 (wish 1)
        Bob, round 1: hangs at south:0-120 (wish 1): Harbour
        Cy, round 1: no room by the deadline
        Cy, round 2: hangs at north:0-80 (first free space, standard canvas)
        Bob, round 2: no work to hang by the deadline
        Ann, round 2: passed
        """,
    )
    expect_reply(
      "plan",
      """
        Final hanging plan, in centimetres from each wall's left end.

        north, 600x300
             0-80  80x60    Cy, round 2
          100-300  200x100  Ann, round 1
          310-600  free

        south, 400x250
            0-120  120x90  Bob, round 1: Harbour
          130-400  free

        Not hung
          Cy, round 1: no room by the deadline
          Bob, round 2: no work to hang by the deadline
          Ann, round 2: passed
        """,
    )
  })
}

test "a running watch goes by a new deadline, and by one that now comes before it" with scenarios {
  with_show(() => {
    watcher = start_command("show watch")
    wait(1m)
    for command in [
      "wish Ann 1 north --final",
      "wish Bob 1 south --final",
      "extend Ann 1 2030-05-01T14:30:00Z",
    ] {
      expect run_command("show {command}").exit_code == 0
    }

    wait(118m)
    expect watcher.stdout() == ""

    wait(2m)
    bob = "Bob, round 1: hangs at south:0-50 (wish 1, standard canvas)\n"
    expect watcher.stdout() == bob
    wait(28m)
    expect watcher.stdout() == bob

    wait(2m)
    expect watcher.stdout() == bob + "Ann, round 1: hangs at north:0-50 (wish 1, standard canvas)\n"
    expect watcher.wait_for_exit(2h) == 0
  })
}

test "an idle watch leaves the folder's lock alone" with scenarios {
  with_show(() => {
    _ = start_command("show watch")
    wait(1m)
    before = FileControl.flock.calls.size
    wait(10m)
    expect before > 0 and FileControl.flock.calls.size == before
  })
}

// The ways in which the path "current" can stop leading to the folder top/show.
type Move =
  | link_to_copy
  | link_to_file
  | link_to_itself
  | no_link
  | top_replaced
  | top_gone
  | replaced
  | gone
  | removed

fn point_link(at: Path) {
  file_details.make_symlink(at, "next")
  io.rename("next", "current")
}

// The new folder has the same show, with Bob's turn used.
fn Move.make(self) {
  match self {
    :link_to_copy => point_link("copy/show")
    :link_to_file => point_link("copy/show/turns.json")
    :link_to_itself => point_link("current")
    :no_link => io.remove("current")
    :top_replaced | :top_gone => io.rename("top", "old")
    :replaced | :gone => io.rename("top/show", "old")
    :removed => io.remove_tree("top/show")
  }

  if self is :top_replaced { io.rename("copy", "top") }
  if self is :replaced { io.rename("copy/show", "top/show") }
}

fn with_linked_show(scene: fn()) {
  at_noon(() => {
    for command in ["top/{init}", "copy/{init}", "top/show pass Ann 1", "copy/show pass Bob 1"] {
      expect run_command(command).exit_code == 0
    }

    main_host().run_function(() => point_link("top/show"))
    scene()
  })
}

type WatchState = idle | near_deadline | waiting_for_lock

test "however its path stops leading to its folder, watch ends and says so" with scenarios {
  move = each(Move.all)
  state = each(WatchState.all)
  with_linked_show(() => {
    if state is :near_deadline { set_clock(noon + 2h - 1m - 500ms) }
    watcher = start_command("current watch")
    wait(1m)
    main_host().run_function(() => {
      _lock = if state is :waiting_for_lock { some(io.lock("top/show/")) } else { none }
      if state is :waiting_for_lock {
        io.save("top/show/note", "wakes the watch")
        wait(10s)
      }

      move.make()
      expect watcher.wait_for_exit(5s) == 3
    })

    expect watcher.stdout() == "Ann, round 1: passed\n"
    expect watcher.stderr().contains("start it again")
  })
}

test "watch goes on while its path leads to the same folder" with scenarios {
  with_linked_show(() => {
    watcher = start_command("current watch")
    wait(1m)
    main_host().run_function(() => point_link("copy/../top/show"))
    wait(1m)
    expect run_command("current pass Bob 1").exit_code == 0
    wait(1s)
    expect watcher.stdout() == "Ann, round 1: passed\nBob, round 1: passed\n"
    expect watcher.exit_code() is none
  })
}
