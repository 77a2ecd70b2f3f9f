// Starting a show, and who may then write its file.
import file_details
import io
import server/scenarios { main_host, power_loss, run_command }
import ../main { at_noon, complaint, init, with_show }

test "init prints the new show's status, and a second one leaves that show alone" with scenarios {
  setup = "show init --wall north:600x300 --wall south:400x250 --painter Ann --painter Bob"
    + " --painter Cy --gap 10 --standard-canvas 80x60 --first-deadline 2099-03-01T18:00:00+01:00"
    + " --turn-time 24h"
  at_noon(() => {
    started = run_command("{setup} --rounds 1")
    expect started.exit_code == 0 and started.stdout == """
      Walls: north:600x300, south:400x250. Gap: 10. All in centimetres.
      At its deadline, a turn gets its first wish that has room, or else the first free space.
      Final wishes get no other space. A turn with no size gets the standard canvas, 80x60.

      Round  Painter  Deadline                 State
      1      Ann      2099-03-01 17:00:00 UTC  waiting for wishes
      1      Bob      2099-03-02 17:00:00 UTC  waiting for wishes
      1      Cy       2099-03-03 17:00:00 UTC  waiting for wishes

      """
    expect run_command("{setup} --rounds 2") == complaint(1, "show already has a show")
    expect run_command("show status") == started
  })
}

test "a bad setup starts nothing" with scenarios {
  at_noon(() => {
    expect run_command(init + " --painter ANN") == complaint(2, "the painter ANN is listed twice")
    for option in ["--wall east", "--rounds 0", "--gap -1", "--turn-time=-1h", "--painter a:b"] {
      expect run_command("{init} {option}").exit_code == 2
    }

    expect run_command("show status") == complaint(3, `"show": no such file or folder`)
  })
}

test "a second init is refused" with scenarios {
  with_show(() => {
    expect run_command(init) == complaint(1, "show already has a show")
  })
}

type Mode = Int where 0 <= it <= 0o7777

fn make_folder_and_umask(mode: Mode, umask: Int) {
  main_host().run_function(() => {
    io.make_folders("show")
    file_details.chmod("show", mode)
  })

  main_host().edit_disk(disk => { disk.default_umask = umask })
}

fn file_mode() -> Int? {
  main_host().run_function(() => file_details.metadata("show/turns.json", follow: false)?.mode)
}

test "init adds a shared folder's group to what the umask allows, and nobody else" with scenarios {
  (folder_mode, is_shared) = each(
    (0o2775, true),
    (0o2770, true),
    (0o2730, true),
    (0o3777, true),
    (0o2755, false),
    (0o2757, false),
    (0o1777, false),
    (0o775, false),
  )
  umask = each(0, 0o002, 0o022, 0o027, 0o044, 0o070, 0o077)
  at_noon(() => {
    make_folder_and_umask(Mode(folder_mode), umask)
    expect run_command(init).exit_code == 0
    expected = (0o666 & ~umask) | (if is_shared { 0o060 } else { 0 })
    expect file_mode() == expected

    main_host().edit_disk(disk => { disk.default_umask = 0o077 - umask })
    expect run_command("show pass Ann 1").exit_code == 0
    expect file_mode() == expected
  })
}

test "no command changes the mode of a file that's already there" with scenarios {
  with_show(() => {
    make_folder_and_umask(0o2775, 0o002)
    for (command, exit_code) in [(init, 1), ("show status", 0), ("show pass Ann 1", 0)] {
      expect run_command(command).exit_code == exit_code and file_mode() == 0o644
    }
  })
}

// A second init is refused, so it couldn't mend the mode.
test "whatever fails, a shared show's file never appears without the group's rights"
    with scenarios {
  at_noon(() => {
    make_folder_and_umask(0o2775, 0o077)
    result = simulate(() => run_command(init))
    power_loss()
    expect file_mode() == 0o660 or (file_mode() is none and result.exit_code != 0)
  })
}
