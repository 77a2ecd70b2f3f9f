// Commands that run at the same time as each other, or as a deadline.
import sim
import tasks
import server/scenarios { CommandResult, check_concurrent, power_loss, run_command, wait }
import ../main { at_noon, complaint, init, noon, set_clock, with_show }

test "of two inits at once, one wins" with scenarios {
  at_noon(() => check_concurrent(init, init + " --painter Cy"))
}

test "two commands at once act as if one ran after the other" with scenarios {
  commands = [
    "show wish Ann 1 north --canvas 100x80",
    "show wish Ann 1 south --final",
    "show wish Ann 1 south:0-60 --final",
    "show canvas Ann 1 70x50",
    "show pass Ann 1",
    "show wish Bob 1 north --canvas 90x60",
    "show status",
  ]
  (first, second) = (each(commands), each(commands))
  with_show(() => check_concurrent(first, second, reads: ["show status"]))
}

test "two changes to the lists at once act as if one ran after the other" with scenarios {
  commands = [
    "show work Bob Sky 70x50 north",
    "show work Bob Dunes 80x60 north",
    "show withdraw Bob Dunes",
    "show work Ann Dunes 100x80 south",
    "show pass Bob 1",
  ]
  (first, second) = (each(commands), each(commands))
  with_show(() => {
    expect run_command("show work Bob Dunes 90x60 south").exit_code == 0
    check_concurrent(first, second, reads: ["show status", "show works Bob"])
  })
}

test "two extensions at once act as if one ran after the other" with scenarios {
  commands = [
    "show extend Ann 1 2030-05-01T13:30:00Z",
    "show extend Ann 1 2030-05-01T14:30:00Z",
    "show extend Bob 1 2030-05-01T15:00:00Z",
    "show pass Ann 1",
  ]
  (first, second) = (each(commands), each(commands))
  with_show(() => check_concurrent(first, second, reads: ["show status"]))
}

// Starts the commands at about the time of Ann's first deadline. The simulation pauses each at its
// file operations, some until after the deadline.
fn race_first_deadline(commands: [Str]) -> List<CommandResult> {
  set_clock(noon + 1h - 2s)
  simulate(only: [], () => {
    sim.set_max_delay(2s)
    tasks.map_index(commands.size, index => {
      _ = tasks.sleep(1s * Sim.below(4))
      run_command(commands[index])
    })
  })
}

test "of two answers and the fallback, exactly one gets the turn, and all are told so"
    with scenarios {
  with_show(() => {
    results = race_first_deadline([
      "show wish Ann 1 south --canvas 90x60",
      "show wish Ann 1 north:200-400 --canvas 90x60",
      "show status",
    ])
    outcome = match (results[0].exit_code, results[1].exit_code) {
      (0, 1) => "hangs at south:0-90 (wish 1)"
      (1, 0) => "hangs at north:200-290 (wish 1)"
      (1, 1) => "hangs at north:0-50 (first free space, standard canvas)"
      else => panic("the answers ended with {results}")
    }

    for reply in results[..2] { expect (reply.stdout + reply.stderr).contains(outcome) }
    expect results[2].exit_code == 0
    expect results[2].stdout.contains(outcome) or not results[2].stdout.contains("hangs")

    wait(1m)
    status = run_command("show status").stdout
    expect status.contains(outcome) and status.count("hangs") == 1
  })
}

test "a work that's withdrawn as its deadline comes hangs just if that's refused" with scenarios {
  with_show(() => {
    expect run_command("show work Ann Dunes 90x60 south:0-9").exit_code == 0
    results = race_first_deadline(["show withdraw Ann Dunes", "show works Ann"])
    wait(1m)
    status = run_command("show status").stdout
    if results[0] == CommandResult {} {
      expect status.contains("hangs at north:0-50 (first free space, standard canvas)")
      expect not status.contains("Dunes") and not results[1].stdout.contains("hangs")
    } else {
      expect results[0] == complaint(1, "refused: Ann, Dunes: the work already hangs")
      expect status.contains("hangs at south:0-90 (near wish 1): Dunes")
    }
  })
}

test "an extension that races with the deadline holds off the fallback, unless it's refused"
    with scenarios {
  with_show(() => {
    results = race_first_deadline(["show extend Ann 1 2030-05-01T13:30:00Z", "show status"])
    power_loss()
    wait(29m)
    status = run_command("show status").stdout
    if results[0].exit_code == 0 {
      expect status.contains("13:30:00 UTC  waiting") and not results[1].stdout.contains("hangs")
    } else {
      fallback = "hangs at north:0-50 (first free space, standard canvas)"
      expect results[0]
        == complaint(1, "refused: Ann, round 1: the turn is already used: {fallback}")
      expect status.contains("13:00:00 UTC  {fallback}")
    }
  })
}
