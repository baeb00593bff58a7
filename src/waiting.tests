// Waiting for a turn at a file that another command is saving.
// Starts a command, and pauses it in its save, so that it keeps its turn until it gets `:cont`.
import tasks
import server/scenarios {
  CommandResult, HostProcess, main_host, read_file, run_command, set_disk_fault, start_command,
}
import /claimtag
import ./helpers { file_error, output_of, top_up, with_festival, with_one_of_each }

fn pause_in_save(arguments: Str) -> HostProcess {
  set_disk_fault(:slow(1s))
  paused = start_command(arguments)
  scenarios.wait(500ms)
  paused.signal(:stop)
  set_disk_fault(:ok)
  paused
}

// How a command that was started has ended, or none if it's still running after this long.
fn result_within(limit: Duration, process: HostProcess) -> CommandResult? {
  exit_code = try process.wait_for_exit(limit)
  CommandResult { exit_code, stdout: process.stdout(), stderr: process.stderr() }
}

fn busy(file: Str) -> CommandResult { file_error(file, "it's busy") }

// Gives `scene` each command that saves a file, with that file and a command that can hold it up.
fn with_each_saving_command(scene: fn(Str, Str, Str)) {
  with_one_of_each(slip => {
    _ = output_of("accept north {top_up(slip, 2)}")
    (command, file, holder) = each(
      ("new-office fresh", "fresh", "new-desk fresh"),
      ("new-desk fresh", "fresh", "new-office fresh"),
      ("lease office 0000000a 2", "office", "lease office 0000000b 1"),
      ("lease office 0000000a 2 --series A", "office", "lease office 0000000b 1"),
      ("accept north {top_up(slip)}", "north", "issue north"),
      ("issue north", "north", "collect north 222222"),
      ("collect north 222222", "north", "issue north"),
      ("void north 222222", "north", "issue north"),
      ("reopen north 222237", "north", "issue north"),
    )

    scene(command, file, holder)
  })
}

test "an issue gives up on a desk where another is paused in its save" with scenarios {
  with_festival(_ => {
    paused = pause_in_save("issue north")
    second = start_command("issue north")
    expect result_within(25s, second) == busy("north")
    expect run_command("held north") == CommandResult {}

    paused.signal(:cont)
    expect paused.wait_for_exit(5s) == 0 and paused.stdout() == "222222\n"
    expect output_of("issue north") == "222237"
  })
}

test "every command gives up after waiting 10 seconds, and has changed nothing" with scenarios {
  with_each_saving_command((command, file, holder) => {
    before = read_file(file)
    paused = pause_in_save(holder)
    waiter = start_command(command)
    expect waiter.wait_for_exit(9.9s) is none
    expect result_within(300ms, waiter) == busy(file)
    expect read_file(file) == before

    paused.signal(:cont)
    expect paused.wait_for_exit(5s) == 0
  })
}

test "a command whose turn has come isn't cut short, however slow its save" with scenarios {
  with_each_saving_command((command, file, holder) => {
    before = read_file(file)
    paused = pause_in_save(holder)
    waiter = start_command(command)
    expect waiter.wait_for_exit(9s) is none

    set_disk_fault(:slow(40s))
    paused.signal(:kill)
    expect waiter.wait_for_exit(40s) is none
    expect waiter.wait_for_exit(5m) == 0 and waiter.stderr() == ""
    expect read_file(file) != before
  })
}

test "a turn that comes at the last instant is taken, or nothing is changed" with scenarios {
  with_each_saving_command((command, file, holder) => {
    before = read_file(file)
    paused = pause_in_save(holder)
    waiter = start_command(command)
    scenarios.wait(each(9.98s, 9.999s, 10s, 10.001s, 10.02s))
    set_disk_fault(:slow(1s), optional: true)
    paused.signal(:kill)

    ran = result_within(1m, waiter)
    if read_file(file) == before {
      expect ran == busy(file)
    } else {
      expect ran?.exit_code == 0 and ran?.stderr == ""
    }
  })
}

test "a library call waits for as long as it takes" with scenarios {
  with_festival(_ => {
    paused = pause_in_save("issue north")
    (code, _) = tasks.all(
      () => main_host().run_function(() => claimtag.issue("north")),
      () => {
        scenarios.wait(1m)
        paused.signal(:cont)
      },
    )

    expect code == "222237"
  })
}
