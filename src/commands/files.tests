// Older saved files still open, and one that's been edited against the rules doesn't.
import time
import server/scenarios { read_file, run_command, wait, write_file }
import ../main { at_noon, complaint, expect_reply, set_clock, with_show }
import ./saved_show { SavedShow, harbour_entry, no_answer, no_answers }

test "a show without works is saved as it was before there were lists" with scenarios {
  at_noon(() => {
    sized = `{"wishes":[],"is_final":false,"canvas":"90x60"}`
    SavedShow { painters: [`"Ann"`], answers: [sized, no_answer] }.write()
    expected = read_file("show/turns.json")

    SavedShow { painters: [`"Ann"`], answers: no_answers(2) }.write()
    expect run_command("show canvas Ann 1 90x60").exit_code == 0
    expect read_file("show/turns.json") == expected
  })
}

test "a show that needs every field of the file is saved with them in order" with scenarios {
  with_show(() => {
    for command in [
      "wish Ann 1 north --final",
      "wish Bob 1 south --final",
      "extend Ann 1 2030-05-01T14:30:00Z",
      "work Bob Sky 90x60 north",
    ] {
      expect run_command("show {command}").exit_code == 0
    }

    wait(2h)
    expect run_command("show status").exit_code == 0
    expect read_file("show/turns.json")
      == `{"show":{"walls":["north:400x250","south:300x200"],"painters":["Ann","Bob"],"rounds":2,`
        + `"gap":10,"standard_canvas":"50x40","first_deadline":"2030-05-01T13:00:00.000Z",`
        + `"turn_time":3600},"answers":[`
        + `{"wishes":[{"wall":0,"left":0,"right":400,"height":250}],"is_final":true},`
        + `{"wishes":[{"wall":1,"left":0,"right":300,"height":200}],"is_final":true},`
        + `{"wishes":[],"is_final":false},{"wishes":[],"is_final":false}],"outcomes":["waiting",`
        + `{"used":{"rank":0,"place":{"wall":1,"left":0,"right":50,"height":40}}},`
        + `"waiting","waiting"],"overdue_count":0,"entries":[{"painter":1,"revisions":[`
        + `{"from_turn":2,"work":{"title":"Sky","canvas":"90x60",`
        + `"wishes":[{"wall":0,"left":0,"right":400,"height":250}],"or_nearest":false}}]}],`
        + `"extensions":[[0,"2030-05-01T14:30:00.000Z"]],"other_overdue":[1]}`
        + "\n"
  })
}

test "an earlier show whose final wishes are too small runs as before" with scenarios {
  at_noon(() => {
    SavedShow {
      answers: [
        `{"wishes":[{"wall":0,"left":0,"right":100,"height":300}],"is_final":false,"canvas":"100x80"}`,
        `{"wishes":[{"wall":0,"left":300,"right":330,"height":300}],"is_final":true,"canvas":"100x80"}`,
        no_answer,
      ],
      outcomes: [
        `{"used":{"rank":0,"place":{"wall":0,"left":0,"right":100,"height":80}}}`,
        `"waiting"`,
        `"waiting"`,
      ],
    }.write()

    // This wish is merely taken.
    expect_reply(
      "wish Cy 1 north:0-150 --final --canvas 100x80",
      "Cy, round 1: waiting for a wish or a size that has room; canvas 100x80; final wishes north:0-150",
    )

    set_clock(time.parse("2099-03-02T18:00:00Z") else panic("it's a valid time"))
    expect run_command("show plan").stdout.ends_with("Bob, round 1: no room by the deadline\n")
  })
}

test "a saved turn that a size took off the list runs as before" with scenarios {
  at_noon(() => {
    sized = `{"wishes":[],"is_final":false,"canvas":"120x90"}`
    SavedShow { answers: [no_answer, sized, no_answer], entries: [harbour_entry] }.write()
    expect_reply("canvas Bob 1 100x90", "Bob, round 1: waiting for wishes; canvas 100x90")

    set_clock(time.parse("2099-03-02T18:00:00Z") else panic("it's a valid time"))
    expect run_command("show status").stdout.contains("hangs at north:90-190 (first free space)\n")
    expect_reply("works Bob", "Harbour, 120x90: not hung; wishes south:0-400")
  })
}

test "a show that init would refuse can't be made by editing the file" with scenarios {
  (from, to, reason) = each(
    (`"Bob"`, `"ann"`, "the painter ann is listed twice"),
    (`"south:`, `"North:`, "the wall North is listed twice"),
    (`"50x40"`, `"500x40"`, "the standard canvas doesn't fit on any wall"),
    (`"turn_time":3600`, `"turn_time":360000000000`, "the last deadline is after the year 9999"),
  )
  with_show(() => {
    saved = read_file("show/turns.json") else panic("init saved it")
    edited = saved.replace(from, to)
    write_file("show/turns.json", edited)
    expect run_command("show pass ann 1") == complaint(3, "the show in show is damaged: {reason}")
    expect read_file("show/turns.json") == edited
  })
}

test "canvases that are closer than the gap can't be made by editing the file" with scenarios {
  answer =
    `{"wishes":[{"wall":0,"left":0,"right":600,"height":300}],"is_final":false,"canvas":"100x80"}`
  at_noon(() => {
    SavedShow {
      answers: [answer, answer, no_answer],
      outcomes: [
        `{"used":{"rank":0,"place":{"wall":0,"left":0,"right":100,"height":80}}}`,
        `{"used":{"rank":0,"place":{"wall":0,"left":105,"right":205,"height":80}}}`,
        `"waiting"`,
      ],
    }.write()

    expect run_command("show plan")
      == complaint(3, "the show in show is damaged: its turns don't follow from its answers")
  })
}

test "a list that breaks the rules can't be made by editing the file" with scenarios {
  (from, to) = each(
    (`"Sky"`, `"DUNES"`),
    (`"painter":0`, `"painter":2`),
    (`"right":9,`, `"right":401,`),
    (`"90x60"`, `"91x60"`),
    (`"from_turn":1`, `"from_turn":2`),
    (`"or_nearest":false}}]},`, `"or_nearest":false}},{"from_turn":1}]},`),
  )
  with_show(() => {
    for work in ["Dunes 90x60 south", "Sky 70x60 north:0-9"] {
      expect run_command("show work Ann {work}").exit_code == 0
    }

    saved = read_file("show/turns.json") else panic("init saved it")
    write_file("show/turns.json", saved.replace(from, to))
    expect run_command("show works Ann")
      == complaint(3, "the show in show is damaged: its turns don't follow from its answers")
  })
}

test "an extension that breaks the rules can't be made by editing the file" with scenarios {
  (from, to) = each(
    ("T13:30", "T12:30"),
    ("T13:30", "T14:30"),
    ("[[0,", "[[4,"),
    ("]]}", `]],"other_overdue":[1]}`),
  )
  with_show(() => {
    expect run_command("show extend Ann 1 2030-05-01T13:30:00Z").exit_code == 0
    saved = read_file("show/turns.json") else panic("init saved it")
    write_file("show/turns.json", saved.replace(from, to))
    expect run_command("show status")
      == complaint(3, "the show in show is damaged: its turns don't follow from its answers")
  })
}
