// A painter's list, with work, withdraw and works, and how it meets a turn's own answer.
import server/scenarios { CommandResult, read_file, run_command, start_command, wait }
import ../main { at_noon, expect_refusal, expect_reply, noon, set_clock, with_show }
import ./saved_show { SavedShow, harbour_entry, no_answer, no_answers }

test "a listed work hangs when its turn comes, and then can't be replaced" with scenarios {
  at_noon(() => {
    SavedShow { answers: no_answers(6) }.write()
    harbour = "Harbour, 120x90: not hung; wishes north:100-300"
    expect_reply("work Bob Harbour 120x90 north:100-300", harbour)
    expect_reply(
      "work bob 'Study: Blue' 80x60 north:150-250 --or-nearest",
      "{harbour}\nStudy: Blue, 80x60: not hung; wishes north:150-250; or nearest",
    )
    expect_reply(
      "wish Ann 1 north:100-300 --canvas 200x100",
      "Ann, round 1: hangs at north:100-300 (wish 1)",
    )
    expect_reply(
      "plan",
      """
        Hanging plan so far, with 4 turns still waiting.

        north, 600x300
            10-90  80x60    Bob, round 1: Study: Blue
          100-300  200x100  Ann, round 1
          310-600  free

        south, 400x250
          0-400  free
        """,
    )
    expect_refusal("work Bob 'STUDY: BLUE' 60x60 south", "Bob, STUDY: BLUE: the work already hangs")
    for command in ["withdraw Bob harbour", "works BOB"] {
      expect_reply(command, "Study: Blue, 80x60: hangs at north:10-90 in round 1")
    }
  })
}

test "a work hangs early beside final wishes" with scenarios {
  at_noon(() => {
    promise = `{"wishes":[{"wall":0,"left":0,"right":300,"height":300}],"is_final":true}`
    SavedShow {
      painters: [`"Ann"`, `"Bob"`],
      answers: [promise, no_answer, no_answer, no_answer],
    }.write()

    expect_reply(
      "work Bob Harbour 120x90 north:310-600 south",
      "Harbour, 120x90: hangs at north:310-430 in round 1",
    )
  })
}

test "a work is replaced wholly, in its position" with scenarios {
  with_show(() => {
    expect run_command("show work Bob Dunes 80x60 north:0-300 south --or-nearest").exit_code == 0
    expect run_command("show work Bob Sky 70x60 north").exit_code == 0
    expect_reply(
      "work Bob DUNES 90x50 south",
      "DUNES, 90x50: not hung; wishes south:0-300\nSky, 70x60: not hung; wishes north:0-400",
    )
    expect run_command("show works Ann") == CommandResult {}
  })
}

test "titles are matched by Unicode's default rules for case" with scenarios {
  entries: List<Text> = [
    `{"painter":1,"revisions":[{"from_turn":0,"work":{"title":"Maße","canvas":"120x90",`
      + `"wishes":[{"wall":1,"left":0,"right":400,"height":250}],"or_nearest":true}}]}`,
    `{"painter":1,"revisions":[{"from_turn":0,"work":{"title":"Işık","canvas":"50x40",`
      + `"wishes":[{"wall":0,"left":0,"right":100,"height":300}],"or_nearest":false}}]}`,
  ]
  at_noon(() => {
    SavedShow { answers: no_answers(3), entries }.write()
    expect_reply(
      "work Bob Masse 90x60 north",
      "Masse, 90x60: not hung; wishes north:0-600\nIşık, 50x40: not hung; wishes north:0-100",
    )
    expect_refusal("withdraw Bob IŞIK", "Bob, IŞIK: there's no such work on the list")
  })
}

test "a passed deadline is applied before a work is listed" with scenarios {
  at_noon(() => {
    SavedShow {
      painters: [`"Ann"`],
      first_deadline: "2020-03-01T18:00:00.000Z",
      turn_time: "3153600000",
      answers: no_answers(2),
    }.write()

    expect_reply(
      "work Ann Dunes 100x280 south north:0-150 --or-nearest",
      "Dunes, 100x280: hangs at north:90-190 in round 2",
    )
    status = run_command("show status").stdout
    expect status.contains("hangs at north:0-80 (first free space, standard canvas)\n")
    expect status.contains("hangs at north:90-190 (near wish 2): Dunes\n")
  })
}

test "a refused change to a list changes nothing" with scenarios {
  with_show(() => {
    for command in ["work Ann Dunes 90x60 south", "pass Ann 2", "work Bob Sky 90x60 south:0-9"] {
      expect run_command("show {command}").exit_code == 0
    }

    before = read_file("show/turns.json")
    for command in ["work Cy Sky 90x60 north", "withdraw Cy Sky", "works Cy"] {
      expect_refusal(command, "there's no painter called Cy")
    }

    expect_refusal("work Bob Sky 90x60 north east", "there's no wall called east")
    expect_refusal(
      "work Bob Sky 90x60 south:0-301",
      "Bob, Sky: a wish runs past the end of its wall",
    )
    expect_refusal("work Bob Sky 401x60 north", "Bob, Sky: the canvas doesn't fit on any wall")
    expect_refusal("withdraw Ann dunes", "Ann, dunes: the work already hangs")
    expect_refusal("withdraw Bob Dunes", "Bob, Dunes: there's no such work on the list")
    expect_refusal(
      "work Ann Sky 90x60 north",
      "Ann, Sky: each turn is already used, or has its own answer",
    )
    for arguments in ["Sky 90x60", "Sky north", "'' 90x60 north", "'Sky ' 90x60 north"] {
      expect run_command("show work Bob {arguments}").exit_code == 2
    }

    expect read_file("show/turns.json") == before
  })
}

test "each command on a list advances the turns, even if it's refused" with scenarios {
  command = each("works Ann", "works Cy", "withdraw Ann Sky", "work Ann Sky 999x1 north")
  with_show(() => {
    wait(1h)
    _ = run_command("show {command}")
    set_clock(noon)  // From here, only a fallback that was saved can show.
    expect run_command("show status").stdout.contains("hangs at north:0-50")
  })
}

test "watch and a late answer both name the work that a turn hung" with scenarios {
  with_show(() => {
    watcher = start_command("show watch")
    expect run_command("show work Bob Sky 90x60 south:100-110").exit_code == 0
    expect watcher.wait_for_exit(5h) == 0
    expect watcher.stdout() == """
      Ann, round 1: hangs at north:0-50 (first free space, standard canvas)
      Bob, round 1: hangs at south:60-150 (near wish 1): Sky
      Bob, round 2: no work to hang by the deadline
      Ann, round 2: hangs at north:60-110 (first free space, standard canvas)

      """
    expect_refusal(
      "pass Bob 1",
      "Bob, round 1: the turn is already used: hangs at south:60-150 (near wish 1): Sky",
    )
  })
}

const keeps_list = "this turn uses the list; change a size with work, or leave the list with wish"

test "a size alone is refused for a turn that uses the list, until every work hangs"
    with scenarios {
  at_noon(() => {
    SavedShow { answers: no_answers(6), entries: [harbour_entry] }.write()
    before = read_file("show/turns.json")
    expect_refusal("canvas Bob 1 120x90", "Bob, round 1: {keeps_list}")
    expect_refusal("canvas bob 2 120x90", "Bob, round 2: {keeps_list}")
    expect_refusal("canvas Bob 1 601x90", "Bob, round 1: the canvas doesn't fit on any wall")
    expect read_file("show/turns.json") == before

    expect_reply("pass Ann 1", "Ann, round 1: passed")
    expect_reply("canvas Bob 2 100x80", "Bob, round 2: waiting for wishes; canvas 100x80")
  })
}

test "passed deadlines are applied before a size is held against the list" with scenarios {
  with_show(() => {
    expect run_command("show work Bob Harbour 120x90 south").exit_code == 0
    wait(1h)
    expect_reply("canvas Bob 2 100x80", "Bob, round 2: waiting for wishes; canvas 100x80")

    expect run_command("show work Ann Sky 90x60 south:0-9").exit_code == 0
    wait(2h)
    expect_refusal("canvas Ann 2 90x60", "Ann, round 2: {keeps_list}")
    set_clock(noon)  // From here, only a fallback that was saved can show.
    expect run_command("show status").stdout.contains("hangs at north:60-160")

    set_clock(noon + 4h)
    expect_refusal(
      "canvas Ann 2 90x60",
      "Ann, round 2: the turn is already used: hangs at south:130-220 (near wish 1): Sky",
    )
  })
}

test "wishes or a pass still take a turn off the list" with scenarios {
  at_noon(() => {
    SavedShow { answers: no_answers(3), entries: [harbour_entry] }.write()
    expect_reply(
      "wish Bob 1 north --canvas 100x90",
      "Bob, round 1: waiting for an earlier turn; canvas 100x90; wishes north:0-600",
    )

    SavedShow { answers: no_answers(3), entries: [harbour_entry] }.write()
    expect_reply("pass Bob 1", "Bob, round 1: passed")
  })
}
