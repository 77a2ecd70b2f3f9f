// Answering for one turn, with wish, canvas and pass.
import server/scenarios { read_file, run_command, wait }
import ../main { at_noon, expect_refusal, expect_reply, noon, set_clock, with_show }
import ./saved_show { SavedShow, no_answers }

test "wishes and sizes can come separately, and in any order" with scenarios {
  with_show(() => {
    expect_reply("canvas bob 1 120x80", "Bob, round 1: waiting for wishes; canvas 120x80")
    expect_reply(
      "wish Bob 1 north:0-150 south",
      "Bob, round 1: waiting for an earlier turn; canvas 120x80; wishes north:0-150 south:0-300",
    )
    expect_reply("wish Ann 1 NORTH", "Ann, round 1: waiting for a canvas size; wishes north:0-400")
    expect_reply("canvas Ann 1 100x90", "Ann, round 1: hangs at north:0-100 (wish 1)")
    expect run_command("show status").stdout.contains("hangs at south:0-120 (wish 2)")
    expect_reply(
      "wish Bob 2 south --canvas 171x10",
      "Bob, round 2: waiting for a wish or a size that has room; canvas 171x10; wishes south:0-300",
    )
    expect_reply("canvas Bob 2 170x10", "Bob, round 2: hangs at south:130-300 (wish 1)")
    expect_reply("pass Ann 2", "Ann, round 2: passed")
  })
}

test "final wishes let a later turn finish early, and then can't change" with scenarios {
  with_show(() => {
    for _ in 0..2 {
      expect_reply(
        "wish Ann 1 north --final",
        "Ann, round 1: waiting for a canvas size; final wishes north:0-400",
      )
    }

    expect_reply("wish Bob 1 south --canvas 90x60", "Bob, round 1: hangs at south:0-90 (wish 1)")
    expect_refusal(
      "wish Ann 1 south --final",
      "Ann, round 1: the wishes are final; you can still give a canvas size, or pass",
    )
  })
}

test "a refused answer changes nothing" with scenarios {
  with_show(() => {
    before = read_file("show/turns.json")
    expect_refusal("pass Cy 1", "there's no painter called Cy")
    expect_refusal("pass Ann 0", "there's no round 0; the last is 2")
    expect_refusal("pass Ann 3", "there's no round 3; the last is 2")
    expect_refusal("wish Ann 1 north east", "there's no wall called east")
    expect_refusal("wish Ann 1 south:0-301", "Ann, round 1: a wish runs past the end of its wall")
    expect_refusal("canvas Ann 1 401x1", "Ann, round 1: the canvas doesn't fit on any wall")
    for command in [
      "wish Ann 1 --final",
      "wish Ann 1 north:9-9",
      "wish Ann north",
      "canvas Ann 1 0x1",
    ] {
      expect run_command("show {command}").exit_code == 2
    }

    expect read_file("show/turns.json") == before
  })
}

test "a late answer is refused, even after the clock is set back" with scenarios {
  with_show(() => {
    for clock in [noon + 1h, noon] {
      set_clock(clock)
      expect_refusal(
        "wish Ann 1 south --canvas 90x60",
        "Ann, round 1: the turn is already used: hangs at north:0-50 (first free space, standard canvas)",
      )
    }
  })
}

fn expect_too_small(command: Str, turn_name: Str, wish: Str, canvas: Str) {
  before = read_file("show/turns.json")
  expect_refusal(
    command,
    "{turn_name}: {wish} can't hold a {canvas} canvas, so these wishes can't be made final",
  )
  expect read_file("show/turns.json") == before
}

test "wishes can't be made final unless each holds the canvas" with scenarios {
  at_noon(() => {
    SavedShow { answers: no_answers(3) }.write()
    expect_too_small(
      "wish Ann 1 north:0-30 --final --canvas 100x80",
      "Ann, round 1",
      "north:0-30",
      "100x80",
    )
    expect_reply(
      "wish Ann 1 north:0-100 --final --canvas 100x300",
      "Ann, round 1: hangs at north:0-100 (wish 1)",
    )
    expect_too_small(
      "wish Bob 1 north:300-600 south --final --canvas 100x251",
      "Bob, round 1",
      "south:0-400",
      "100x251",
    )
    expect_reply(
      "wish Cy 1 north:0-30 --canvas 100x80",
      "Cy, round 1: waiting for a wish or a size that has room; canvas 100x80; wishes north:0-30",
    )
    expect_too_small(
      "wish Cy 1 south north:200-299 north:400-450 --final",
      "Cy, round 1",
      "north:200-299",
      "100x80",
    )

    // The standard canvas, which is 80 wide, doesn't count.
    expect_reply(
      "wish Bob 1 north:300-330 --final",
      "Bob, round 1: waiting for a canvas size; final wishes north:300-330",
    )
    expect_reply(
      "wish Bob 1 north:300-330 --final --canvas 100x80",
      "Bob, round 1: waiting for a wish or a size that has room; canvas 100x80; final wishes north:300-330",
    )
  })
}

test "the size that's given with final wishes counts, and not the earlier one" with scenarios {
  with_show(() => {
    expect run_command("show canvas Ann 1 30x80").exit_code == 0
    expect_too_small(
      "wish ann 1 NORTH:0-30 --final --canvas 31x80",
      "Ann, round 1",
      "north:0-30",
      "31x80",
    )

    expect run_command("show canvas Ann 1 100x80").exit_code == 0
    expect_reply(
      "wish Ann 1 north:0-30 --final --canvas 30x80",
      "Ann, round 1: hangs at north:0-30 (wish 1)",
    )
  })
}

test "final wishes take any new size, and a painter with a size can pass" with scenarios {
  with_show(() => {
    expect run_command("show wish Ann 1 north:0-30 --final").exit_code == 0
    expect_reply(
      "canvas Ann 1 100x80",
      "Ann, round 1: waiting for a wish or a size that has room; canvas 100x80; final wishes north:0-30",
    )
    expect_reply("canvas Ann 1 30x80", "Ann, round 1: hangs at north:0-30 (wish 1)")

    expect run_command("show wish Bob 1 south:0-30 --canvas 100x80").exit_code == 0
    expect_reply("pass Bob 1", "Bob, round 1: passed")
  })
}

test "any other reason to refuse comes before a wish that's too small" with scenarios {
  with_show(() => {
    slip = "north:0-30 --final --canvas"
    expect_refusal("wish Ann 1 east {slip} 100x80", "there's no wall called east")
    expect_refusal(
      "wish Ann 1 north:0-20 south:0-301 {slip} 100x80",
      "Ann, round 1: a wish runs past the end of its wall",
    )
    expect_refusal("wish Ann 1 {slip} 401x80", "Ann, round 1: the canvas doesn't fit on any wall")

    expect run_command("show wish Bob 1 south --final").exit_code == 0
    expect_refusal(
      "wish Bob 1 {slip} 100x80",
      "Bob, round 1: the wishes are final; you can still give a canvas size, or pass",
    )

    wait(1h)
    expect_refusal(
      "wish Ann 1 {slip} 100x80",
      "Ann, round 1: the turn is already used: hangs at north:0-50 (first free space, standard canvas)",
    )
  })
}

test "wishes that are refused as too small still advance the turns" with scenarios {
  with_show(() => {
    wait(1h)
    expect_refusal(
      "wish Bob 1 south:0-30 --final --canvas 100x80",
      "Bob, round 1: south:0-30 can't hold a 100x80 canvas, so these wishes can't be made final",
    )

    set_clock(noon)  // From here, only a fallback that was saved can show.
    status = run_command("show status").stdout
    expect status.contains("hangs at north:0-50") and status.count("waiting for wishes\n") == 3
  })
}
