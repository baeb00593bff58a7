// Commands that update a file while others run, or while the machine crashes or loses power.
// The first is paused at each file operation while the second runs. If the second says "busy", it's
// run again afterward, so anything that it had changed would show as done twice.
import tasks
import server/scenarios {
  CommandResult, check_all_or_nothing, check_concurrent, power_loss, run_command, write_file,
}
import /codes
import ./helpers {
  expect_no_overlap, old_office, output_of, run_out, top_up, with_festival, with_one_of_each,
  with_tool,
}

fn expect_turns_taken(first: Str, second: Str) { check_concurrent(first, second, busy: ["busy"]) }

test "two leases at once act as if one ran after the other" with scenarios {
  with_tool(() => {
    _ = output_of("new-office office")
    expect_turns_taken("lease office 0000000a 5", "lease office 0000000b 7")
  })
}

test "two leases that want the same numbers act as if one ran after the other" with scenarios {
  with_tool(() => {
    _ = output_of("new-office office")
    expect_turns_taken(
      "lease office 0000000a 5 --series 2",
      each("lease office 0000000b 7", "lease office 0000000b 7 --series 2"),
    )
  })
}

test "two commands at one desk act as if one ran after the other" with scenarios {
  with_festival(slip => {
    commands = ["issue north", "accept north {top_up(slip)}", "status north"]
    expect_turns_taken(commands[each(0..3)], commands[each(0..2)])
  })
}

test "two changes of state act as if one ran after the other" with scenarios {
  with_one_of_each(slip => {
    _ = output_of("accept north {top_up(slip)}")
    expect_turns_taken(
      each("collect north 222222", "reopen north 222237"),
      each(
        "collect north 222222",
        "void north 222222",
        "collect north 222237",
        "issue north",
        "held north",
      ),
    )
  })
}

test "whatever fails, a lease is saved whole or not at all" with scenarios {
  with_tool(() => {
    _ = output_of("new-office office")
    check_all_or_nothing("lease office 0000000a 5")
  })
}

test "whatever fails, a lease with a series is saved whole or not at all" with scenarios {
  with_tool(() => {
    write_file("office", old_office)
    check_all_or_nothing("lease office 0000000a 5 --series A")
  })
}

test "whatever fails, a desk's change is saved whole or not at all" with scenarios {
  with_festival(slip => {
    next_slip = top_up(slip)
    check_all_or_nothing(each("issue north", "accept north {next_slip}"), reads: ["status north"])
  })
}

test "whatever fails, a change of state is saved whole or not at all" with scenarios {
  with_one_of_each(_ => {
    command = each("collect north 222222", "void north 222222", "reopen north 222237")
    check_all_or_nothing(command, reads: ["status north", "held north"])
  })
}

test "no two printed slips overlap, whatever races, crashes or loses power" with scenarios {
  with_tool(() => {
    _ = output_of("new-office office")
    plain = "lease office 0000000a 2"
    rival = each(plain, "lease office 0000000b 2 --series 2")
    var runs = simulate(() => tasks.map([rival, plain, rival], line => run_command(line)))
    power_loss()
    for line in [plain, rival] { runs.push(CommandResult { stdout: output_of(line) }) }
    expect_no_overlap(runs)
  })
}

test "no code is printed twice, whatever races, crashes or loses power" with scenarios {
  with_festival(_ => {
    files = ["north", "north", "south"]
    var runs = simulate(() => tasks.map(files, file => run_command("issue {file}")))
    power_loss()

    // Use up what's left, so that a number that was forgotten would come out again.
    for file in ["north", "south"] {
      for _ in 0..3 { runs.push(run_command("issue {file}")) }
      expect run_command("issue {file}") == run_out()
    }

    printed = runs.flat_map(ran => ran.stdout.lines().map(line => Text(line)))
    expect Set.of(printed).size == printed.size
    expect printed.all(code => codes.verify(code) < 5)

    // Only a run that was cut short may waste a number.
    expect printed.size >= 5 - runs[..files.size].count(ran => ran.exit_code != 0)
  })
}

test "an accept never undoes an issue, whatever races, crashes or loses power" with scenarios {
  with_festival(slip => {
    next_slip = top_up(slip)
    commands = ["issue north", "accept north {next_slip}", "accept north {slip}"]
    var runs = simulate(() => tasks.map(commands, command => run_command(command)))
    power_loss()

    // An attendant tries again only if the first try didn't succeed.
    if runs[1].exit_code != 0 { _ = output_of(commands[1]) }
    for _ in 0..4 { runs.push(run_command("issue north")) }
    expect run_command("issue north") == run_out()

    serials = runs.flat_map(ran => ran.stdout.lines().map(code => codes.verify(code)))
    expect serials == [0, 1, 2, 5] or (runs[0].exit_code != 0 and serials == [1, 2, 5])
  })
}

test "no bag is handed back twice, whatever races, crashes or loses power" with scenarios {
  with_one_of_each(_ => {
    commands = [
      "collect north 222222",
      "{each("collect", "void")} north 222222",
      "collect north 22224D",
    ]
    var runs = simulate(() => tasks.map(commands, command => run_command(command)))
    power_loss()
    runs.push(run_command("collect north 222222"))

    printed = runs.flat_map(ran => ran.stdout.lines().map(line => Text(line)))
    state = output_of("verify 222222 --desk north").trim_prefix("valid, ")

    // Only a run that was cut short may save its change and not print it.
    expect printed == ["222222 {state}"]
      or (printed == [] and runs[..2].any(ran => ran.exit_code != 0 and ran.exit_code != 1))
    expect output_of("verify 222237 --desk north") == "valid, collected"
    expect output_of("verify 22224D --desk north") == "valid, void"
  })
}

test "a collect and an issue never undo each other, whatever crashes or loses power"
    with scenarios {
  with_festival(_ => {
    _ = output_of("issue north")
    commands = ["collect north 222222", "issue north"]
    runs = simulate(() => tasks.map(commands, command => run_command(command)))
    power_loss()

    if runs[0].stdout != "" {
      expect output_of("verify 222222 --desk north") == "valid, collected"
    }

    if runs[1].stdout != "" { expect output_of("issue north") == "22224D" }
  })
}
