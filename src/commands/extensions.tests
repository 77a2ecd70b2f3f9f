// Giving a turn more time, with extend.
import server/scenarios { read_file, run_command, wait, write_file }
import ../main { at_noon, expect_refusal, expect_reply, noon, set_clock, with_show }
import ./saved_show { SavedShow, no_answers }

test "extend moves one turn's deadline, and status shows it" with scenarios {
  at_noon(() => {
    SavedShow { answers: no_answers(6) }.write()
    for arguments in ["Bob 1 2099-03-03T09:00:00Z", "bob 1 2099-03-03T10:00:00+01:00"] {
      expect_reply("extend {arguments}", "Bob, round 1: deadline 2099-03-03 09:00:00 UTC")
    }

    expect_refusal(
      "extend Bob 1 2099-03-03T08:00:00Z",
      "Bob, round 1: that's earlier than the deadline that the turn has now",
    )
    expect_reply(
      "extend Ann 2 2099-03-20T18:00:00Z",
      "Ann, round 2: deadline 2099-03-20 18:00:00 UTC",
    )
    misspelt = run_command("show extend Cy 1 tomorrow")
    expect misspelt.exit_code == 2 and misspelt.stdout == ""
    expect run_command("show status").stdout == """
      Walls: north:600x300, south:400x250. Gap: 10. All in centimetres.
      At its deadline, a turn gets its first wish that has room, or else the first free space.
      Final wishes get no other space. A turn with no size gets the standard canvas, 80x60.

      Round  Painter  Deadline                 State
      1      Ann      2099-03-01 18:00:00 UTC  waiting for wishes
      1      Bob      2099-03-03 09:00:00 UTC  waiting for wishes
      1      Cy       2099-03-03 18:00:00 UTC  waiting for wishes
      2      Cy       2099-03-04 18:00:00 UTC  waiting for wishes
      2      Bob      2099-03-05 18:00:00 UTC  waiting for wishes
      2      Ann      2099-03-20 18:00:00 UTC  waiting for wishes

      """
  })
}

test "a turn whose deadline has passed gets the fallback, and not an extension" with scenarios {
  at_noon(() => {
    saved = SavedShow {
      painters: [`"Ann"`, `"Bob"`],
      first_deadline: "2020-03-01T18:00:00.000Z",
      turn_time: "2524608000",
      answers: no_answers(2),
    }

    write_file("show/turns.json", saved.text())
    expect_refusal(
      "extend Ann 1 2099-03-01T18:00:00Z",
      "Ann, round 1: the turn is already used: hangs at north:0-80 (first free space, standard canvas)",
    )
    expect_reply(
      "plan",
      """
        Hanging plan so far, with 1 turn still waiting.

        north, 600x300
            0-80  80x60  Ann, round 1
          90-600  free

        south, 400x250
          0-400  free
        """,
    )
  })
}

test "an extension that's refused, or gives the same deadline, changes nothing" with scenarios {
  with_show(() => {
    expect run_command("show pass Ann 2").exit_code == 0
    before = read_file("show/turns.json")
    expect_reply(
      "extend Ann 1 2030-05-01T13:00:00Z",
      "Ann, round 1: deadline 2030-05-01 13:00:00 UTC",
    )

    four = "2030-05-01T16:00:00Z"
    expect_refusal("extend Cy 1 {four}", "there's no painter called Cy")
    expect_refusal("extend Ann 0 {four}", "there's no round 0; the last is 2")
    expect_refusal("extend Ann 3 {four}", "there's no round 3; the last is 2")
    expect_refusal("extend Ann 2 {four}", "Ann, round 2: the turn is already used: passed")
    expect_refusal(
      "extend Ann 1 {four}",
      "Ann, round 1: Bob, round 1 might have to wait past its own deadline;"
        + " give an earlier one, or extend the later turns first",
    )
    for deadline in ["", "2030-05-02", "2030-05-02T09:00:00", "2h", "9999-12-31T23:59:59-01:00"] {
      expect run_command("show extend Bob 2 {deadline}").exit_code == 2
    }

    expect read_file("show/turns.json") == before
  })
}

test "a refused extension still advances the turns" with scenarios {
  with_show(() => {
    wait(1h)
    expect run_command("show extend Bob 1 2030-05-01T13:30:00Z").exit_code == 1
    set_clock(noon)  // From here, only a fallback that was saved can show.
    expect run_command("show status").stdout.contains("hangs at north:0-50")
  })
}

test "an extension is refused even one second past the next turn's deadline" with scenarios {
  at_noon(() => {
    SavedShow { first_deadline: "2099-03-01T17:00:00.000Z", answers: no_answers(3) }.write()
    expect_refusal(
      "extend Ann 1 2099-03-02T17:00:01Z",
      "Ann, round 1: Bob, round 1 might have to wait past its own deadline;"
        + " give an earlier one, or extend the later turns first",
    )
  })
}
