// new-office and new-desk never replace a file or leave half of one.
import json
import tasks
import server/scenarios { CommandResult, power_loss, read_file, run_command, set_disk_fault }
import ./helpers {
  counts, expect_no_overlap, file_error, output_of, sealed, with_festival, with_tool,
}

fn already_exists(file: Str) -> CommandResult { file_error(file, "it already exists") }

test "of three commands that create one file at once, exactly one succeeds" with scenarios {
  with_tool(() => {
    commands = ["new-office", each("new-office", "new-desk"), "new-desk"]
    runs = simulate(only: [], () => tasks.map(commands, command => run_command("{command} state")))
    expect runs.map(ran => ran.exit_code).sorted() == [0, 3, 3]
    for at, ran in runs {
      if ran.exit_code != 0 {
        expect ran == already_exists("state")
      } else if commands[at] == "new-desk" {
        expect output_of("status state") == "id: {ran.stdout}codes left: 0\n{counts(0)}"
      } else {
        expect read_file("state") == sealed(`{"leased":0}`)
      }
    }
  })
}

test "on a failing disk, new-office and new-desk leave an existing file as it was" with scenarios {
  with_festival(_ => {
    (command, file) = (each("new-office", "new-desk"), each("office", "north"))
    before = read_file(file)

    // The fault is optional, since a command that sees the file needn't write at all.
    set_disk_fault(each(:ok, :full, :error), optional: true)
    expect run_command("{command} {file}") == already_exists(file)
    set_disk_fault(:ok)
    power_loss()
    expect read_file(file) == before
  })
}

test "a file in use is never created again, whatever races, crashes or loses power" with scenarios {
  with_festival(_ => {
    _ = output_of("issue north")
    (file, commands, count_before, count_after) = each(
      ("office", ["new-office office", "lease office 0000000a 2"], `"leased":5`, `"leased":7`),
      ("north", ["new-desk north", "issue north"], `"issued":1`, `"issued":2`),
    )

    before = read_file(file) else panic("the festival has this file")
    runs = simulate(() => tasks.map(commands, command => run_command(command)))
    power_loss()
    expect runs[0].exit_code != 0 and runs[0].stdout == ""
    expect run_command(commands[0]) == already_exists(file)
    state = json.parse(before).at("state").json()
    expect read_file(file) == sealed(state.replace(count_before, count_after))
      or (runs[1].exit_code != 0 and read_file(file) == before)
  })
}

test "an office is created once, whatever races, crashes or loses power" with scenarios {
  with_tool(() => {
    // Each clerk leases straight away, so a file that was replaced would lease a block again.
    clerks = simulate(() => tasks.map_index(2, _ => {
      (run_command("new-office office"), run_command("lease office 0000000a 2"))
    }))

    power_loss()

    creations = clerks.map(((created, _)) => created) + [run_command("new-office office")]
    expect creations.count(ran => ran.exit_code == 0) <= 1

    // This would fail if a creation that was cut short had left half a file.
    later = CommandResult { stdout: output_of("lease office 0000000a 2") }
    expect_no_overlap(clerks.map(((_, leased)) => leased) + [later])
  })
}

test "a desk keeps the id that was printed, whatever races, crashes or loses power" with scenarios {
  with_tool(() => {
    var runs = simulate(() => tasks.map_index(2, _ => run_command("new-desk north")))
    power_loss()
    runs.push(run_command("new-desk north"))

    // This would fail if a creation that was cut short had left half a file.
    status = output_of("status north")
    expect runs.count(ran => ran.stdout != "") <= 1
    for ran in runs {
      if ran.exit_code == 0 or ran.stdout != "" {
        expect status == "id: {ran.stdout}codes left: 0\n{counts(0)}"
      }
    }
  })
}
