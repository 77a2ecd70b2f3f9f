// Kills, power cuts, and a disk that fails or is full.
import server/scenarios { check_all_or_nothing, main_host, power_loss, run_command, wait }
import ../main { at_noon, complaint, init, with_show }

test "whatever fails, a show is started whole or not at all" with scenarios {
  at_noon(() => check_all_or_nothing(init))
}

test "whatever fails, the fallback is applied once" with scenarios {
  with_show(() => {
    wait(90m)
    check_all_or_nothing("show status")
  })
}

test "whatever fails, an answer and the turns that it frees are saved together" with scenarios {
  with_show(() => {
    expect run_command("show wish Bob 1 north --canvas 90x60").exit_code == 0
    check_all_or_nothing("show wish Ann 1 north --canvas 100x80")
  })
}

test "whatever fails, a change to a list and the turns that it frees are saved together"
    with scenarios {
  change = each(
    "show work Bob Dunes 80x60 north",
    "show withdraw Bob Dunes",
    "show work Ann Dunes 100x80 south",
  )
  with_show(() => {
    expect run_command("show work Bob Dunes 90x60 south").exit_code == 0
    check_all_or_nothing(change)
  })
}

test "whatever fails, an extension and the turns that are due are saved together" with scenarios {
  delay = each(0s, 1h)
  with_show(() => {
    wait(delay)
    check_all_or_nothing("show extend Bob 1 2030-05-01T15:00:00Z")
  })
}

test "what status has shown survives a power cut, even if its writer was killed" with scenarios {
  with_show(() => {
    _ = simulate(only: [:crash], () => run_command("show wish Ann 1 north --canvas 100x80"))
    shown = run_command("show status")
    power_loss()
    expect shown.exit_code == 0 and run_command("show status") == shown
  })
}

test "on a full disk, a show can be read until there's a fallback to save" with scenarios {
  command = "show {each("plan", "status", "pass Ann 1")}"
  with_show(() => {
    expect run_command("show wish Ann 1 north --canvas 100x80").exit_code == 0
    with_room = run_command(command)
    main_host().edit_disk(disk => { disk.free_bytes = 0 })

    wait(90m)  // Ann's deadline passes, but her turn was used already.
    expect run_command(command) == with_room

    wait(1h)  // Bob's passes too.
    expect run_command(command) == complaint(3, `"show/turns.json": the disk is full`)
  })
}
