// What status and plan print.
import server/scenarios { CommandResult, run_command, wait, write_file }
import ../main { at_noon, expect_reply, with_show }
import ./saved_show { SavedShow, harbour_entry, no_answers }

test "status states the fallback, and applies it to overdue turns" with scenarios {
  with_show(() => {
    wait(150m)
    expect run_command("show status").stdout == """
      Walls: north:400x250, south:300x200. Gap: 10. All in centimetres.
      At its deadline, a turn gets its first wish that has room, or else the first free space.
      Final wishes get no other space. A turn with no size gets the standard canvas, 50x40.

      Round  Painter  Deadline                 State
      1      Ann      2030-05-01 13:00:00 UTC  hangs at north:0-50 (first free space, standard canvas)
      1      Bob      2030-05-01 14:00:00 UTC  hangs at north:60-110 (first free space, standard canvas)
      2      Bob      2030-05-01 15:00:00 UTC  waiting for wishes
      2      Ann      2030-05-01 16:00:00 UTC  waiting for wishes

      """
  })
}

test "status states the list's fallback, but only while a work is listed" with scenarios {
  with_show(() => {
    without_works = run_command("show status")
    expect run_command("show work Bob Sky 90x60 south").exit_code == 0
    expect run_command("show status").stdout == """
      Walls: north:400x250, south:300x200. Gap: 10. All in centimetres.
      At its deadline, a turn gets its first wish that has room, or else the first free space.
      Final wishes get no other space. A turn with no size gets the standard canvas, 50x40.
      A turn with no answer of its own uses its painter's list of works instead, if that isn't empty.
      At its deadline, if no work can hang, it takes the first unhung work that has a nearest place.
      If none has, it hangs nothing. It never gets the standard canvas.

      Round  Painter  Deadline                 State
      1      Ann      2030-05-01 13:00:00 UTC  waiting for wishes
      1      Bob      2030-05-01 14:00:00 UTC  waiting for an earlier turn
      2      Bob      2030-05-01 15:00:00 UTC  waiting for an earlier turn
      2      Ann      2030-05-01 16:00:00 UTC  waiting for wishes

      """

    expect run_command("show withdraw Bob Sky") == CommandResult {}
    expect run_command("show status") == without_works
  })
}

test "status tells a painter whose list has run out, and the turn still waits" with scenarios {
  at_noon(() => {
    SavedShow { answers: no_answers(6), entries: [harbour_entry] }.write()
    expect_reply("pass Ann 1", "Ann, round 1: passed")
    expect run_command("show status").stdout == """
      Walls: north:600x300, south:400x250. Gap: 10. All in centimetres.
      At its deadline, a turn gets its first wish that has room, or else the first free space.
      Final wishes get no other space. A turn with no size gets the standard canvas, 80x60.
      A turn with no answer of its own uses its painter's list of works instead, if that isn't empty.
      At its deadline, if no work can hang, it takes the first unhung work that has a nearest place.
      If none has, it hangs nothing. It never gets the standard canvas.

      Round  Painter  Deadline                 State
      1      Ann      2099-03-01 18:00:00 UTC  passed
      1      Bob      2099-03-02 18:00:00 UTC  hangs at south:0-120 (wish 1): Harbour
      1      Cy       2099-03-03 18:00:00 UTC  waiting for wishes
      2      Cy       2099-03-04 18:00:00 UTC  waiting for wishes
      2      Bob      2099-03-05 18:00:00 UTC  waiting for another work or a pass; all listed works hang
      2      Ann      2099-03-06 18:00:00 UTC  waiting for wishes

      """

    for (command, state) in [
      ("work Bob Sky 90x60 north:0-9", "waiting for a work that has room"),
      ("withdraw Bob Sky", "waiting for another work or a pass; all listed works hang"),
      ("work Bob Sky 90x60 north", "waiting for an earlier turn"),
    ] {
      expect run_command("show {command}").exit_code == 0
      expect run_command("show status").stdout.contains("2099-03-05 18:00:00 UTC  {state}\n")
    }
  })
}

test "a deadline's fraction of a second is shown in full" with scenarios {
  at_noon(() => {
    saved = SavedShow {
      first_deadline: "2099-03-01T18:00:00.500Z",
      turn_time: "1.5",
      answers: no_answers(3),
    }

    write_file("show/turns.json", saved.text())  // A file needn't end with a newline.
    expect run_command("show status").stdout == """
      Walls: north:600x300, south:400x250. Gap: 10. All in centimetres.
      At its deadline, a turn gets its first wish that has room, or else the first free space.
      Final wishes get no other space. A turn with no size gets the standard canvas, 80x60.

      Round  Painter  Deadline                   State
      1      Ann      2099-03-01 18:00:00.5 UTC  waiting for wishes
      1      Bob      2099-03-01 18:00:02 UTC    waiting for wishes
      1      Cy       2099-03-01 18:00:03.5 UTC  waiting for wishes

      """
    expect_reply(
      "extend Ann 1 2099-03-01T18:00:00.5Z",
      "Ann, round 1: deadline 2099-03-01 18:00:00.5 UTC",
    )
    expect_reply(
      "extend Cy 1 2099-03-01T20:00:00.000250+01:00",
      "Cy, round 1: deadline 2099-03-01 19:00:00.00025 UTC",
    )
  })
}

test "the plan lists each wall from left to right" with scenarios {
  with_show(() => {
    expect run_command("show wish Ann 1 north:200-400 --canvas 200x90").exit_code == 0
    expect_reply(
      "plan",
      """
        Hanging plan so far, with 3 turns still waiting.

        north, 400x250
            0-190  free
          200-400  200x90  Ann, round 1

        south, 300x200
          0-300  free
        """,
    )

    expect run_command("show pass Bob 1").exit_code == 0
    expect run_command("show wish Bob 2 north:300-400 --final").exit_code == 0
    wait(4h)
    expect_reply(
      "plan",
      """
        Final hanging plan, in centimetres from each wall's left end.

        north, 400x250
             0-50  50x40   Ann, round 2
           60-190  free
          200-400  200x90  Ann, round 1

        south, 300x200
          0-300  free

        Not hung
          Bob, round 1: passed
          Bob, round 2: no room by the deadline
        """,
    )
  })
}

test "a free stretch in the plan takes a canvas of its whole width, and no wider" with scenarios {
  with_show(() => {
    expect run_command("show wish Ann 1 north:100-400 --canvas 100x90").exit_code == 0
    free = ["0-90", "210-400"]
    plan = run_command("show plan").stdout
    expect free.all(stretch => plan.contains(" {stretch}  free\n"))

    expect run_command("show wish Bob 1 north --canvas 191x250").stdout.contains("that has room")
    expect_reply("canvas Bob 1 190x250", "Bob, round 1: hangs at north:{free[1]} (wish 1)")
    expect run_command("show wish Bob 2 north --canvas 91x250").stdout.contains("that has room")
    expect_reply("canvas Bob 2 90x250", "Bob, round 2: hangs at north:{free[0]} (wish 1)")
    expect run_command("show plan").stdout.count("free") == 1
  })
}
