// These tests run the real main on a simulated machine.
import file_details
import system
import tasks
import server/scenarios {
  CommandResult, HostProcess, main_host, read_file, remove_file, run_command, set_disk_fault,
  start_command, write_file,
}
import /leases { Block }
import ./helpers {
  contents_of, counts, file_error, id_of, mark_commands, old_office, output_of, refused, run_out,
  sealed, set_up_desk, top_up, with_festival, with_one_of_each, with_tool,
}

test "verify accepts a code, and says what's wrong with a bad copy" with scenarios {
  with_tool(() => {
    expect run_command("verify 224MHA") == CommandResult { stdout: "valid\n" }
    expect run_command("verify 224mha") == CommandResult { stdout: "valid\n" }
    expect run_command("verify 224MAH") == refused("rejected: its check character doesn't match")
    expect run_command("verify 224MH") == refused("rejected: a code has 6 characters")
    expect run_command("verify 224NHA") == refused("rejected: it has a character that no code uses")
    expect run_command("verify").exit_code == 2
  })
}

test "each lease starts where the last run's ended, until the office runs out" with scenarios {
  with_tool(() => {
    expect run_command("new-office office") == CommandResult {}
    expect Lease.from_slip(output_of("lease office 0000000a 1000")).block
      == Block { first: 0, size: 1000 }
    expect output_of("lease office 3fa91c07 500") == "3fa91c07-1000-500-aef2e284"
    expect run_command("lease office 0000000a 2474600")
      == refused("the office has too few numbers left to lease: 2474599")
    expect output_of("lease office 0000000a 2474599").starts_with("0000000a-1500-2474599-")
    expect run_command("lease office 0000000a 1")
      == refused("the office has too few numbers left to lease: 0")
  })
}

test "a bad desk id or size leases nothing" with scenarios {
  with_tool(() => {
    _ = output_of("new-office office")
    for terms in ["north 5", "0000000a 0", "0000000a -1", "0000000a 2476100", "0000000a"] {
      expect run_command("lease office {terms}").exit_code == 2
    }

    expect read_file("office") == sealed(`{"leased":0}`)
  })
}

test "a desk issues its block, refuses, and goes on after another lease" with scenarios {
  with_festival(slip => {
    expect output_of("status north") == "id: {id_of(slip)}\ncodes left: 3\n{counts(0)}"
    expect output_of("issue south") == "22225P"
    for code in ["222222", "222237", "22224D"] { expect output_of("issue north") == code }
    expect run_command("issue north") == run_out()
    expect output_of("status north") == "id: {id_of(slip)}\ncodes left: 0\n{counts(3)}"

    _ = output_of("accept north {top_up(slip)}")
    expect output_of("issue north") == "222278"
    expect run_command("issue north") == run_out()
  })
}

test "with --desk, verify accepts only what that desk has issued" with scenarios {
  with_festival(_ => {
    not_issued = refused("rejected: this desk hasn't issued that code")
    expect run_command("verify 222222 --desk north") == not_issued
    expect output_of("issue north") == "222222"
    expect output_of("verify 222222 --desk north") == "valid"
    expect run_command("verify 222222 --desk south") == not_issued
    expect run_command("verify 222223 --desk north")
      == refused("rejected: its check character doesn't match")
    expect run_command("verify 222222 --desk missing").exit_code == 3
  })
}

test "a slip can't be used twice, even by a desk that's set up again" with scenarios {
  with_festival(slip => {
    expect output_of("issue north") == "222222"
    expect run_command("accept north {slip}") == CommandResult {}
    expect run_command("new-desk north").exit_code == 3
    expect output_of("issue north") == "222237"
    expect run_command("accept south {slip}") == refused("that slip is for another desk")

    remove_file("north")
    expect run_command("issue north").exit_code == 3
    _ = output_of("new-desk north")
    expect run_command("accept north {slip}") == refused("that slip is for another desk")
    expect run_command("issue north") == run_out()
  })
}

test "a miscopied slip, or one that overlaps, changes nothing" with scenarios {
  with_festival(slip => {
    before = read_file("north")
    expect run_command("accept north {slip.replace("-3-", "-8-")}")
      == refused("that isn't a slip, or it was copied wrongly")

    _ = output_of("new-office second")
    expect run_command("accept north {output_of("lease second {id_of(slip)} 9")}")
      == refused("that block overlaps one that this desk has, so it came from another office")
    expect read_file("north") == before
  })
}

test "a file with a hard link can be read, but isn't changed by either name" with scenarios {
  with_festival(slip => {
    (file, command, terms) = each(
      ("north", "issue", ""),
      ("north", "accept", " {top_up(slip)}"),
      ("office", "lease", " 0000000a 2"),
      ("office", "lease", " 0000000a 2 --series A"),
    )

    before = read_file(file)
    main_host().run_function(() => file_details.make_hard_link(system.any_path(file), "other"))
    for name in [file, "other"] {
      problem = "has another name (a hard link), and could repeat codes, so remove all but one"
      expect run_command("{command} {name}{terms}")
        == CommandResult { exit_code: 3, stderr: "claimtag: \"{name}\" {problem}\n" }
    }

    expect output_of("status north") == "id: {id_of(slip)}\ncodes left: 3\n{counts(0)}"
    main_host().run_function(() => io.remove("other"))
    expect read_file(file) == before
    _ = output_of("{command} {file}{terms}")
  })
}

// On a disk such as NFS, `io.save_new` names its file by a hard link, which a crash can leave.
test "a creation that's cut short leaves no second name in the way" with scenarios {
  with_tool(() => {
    main_host().edit_disk(disk => { disk.supports_new_renames = false })
    _ = simulate(() => run_command("new-office office"))
    if read_file("office") is none { _ = output_of("new-office office") }
    expect output_of("lease office 0000000a 2").starts_with("0000000a-0-2-")
  })
}

type Name = a | b | c
type Route = directly | through_symlink

type NameStep =
  | link(from: Name, to: Name)
  | move(from: Name, to: Name)
  | remove(Name)
  | use(Name, Route)

fn Name.path(self) -> Path { system.any_path(@name) }

// Issues a code or leases one number, and returns that number, or none if the file was refused.
fn take_number(is_desk: Bool, name: Name, route: Route) -> Int? {
  file = if route is :directly { "{name.name}" } else { "to-{name.name}" }
  ran = run_command(if is_desk { "issue {file}" } else { "lease {file} 0000000a 1" })
  if ran.exit_code == 3 and ran.stdout == "" { return none }

  expect ran.exit_code == 0
  line = ran.stdout.trim_suffix("\n")
  if is_desk { codes.verify(line) } else { Lease.from_slip(line).block.first }
}

test "each number comes out once, however a file is linked or moved" (
  is_desk: Bool,
  steps: List<NameStep>,
) with scenarios {
  with_tool(() => {
    if is_desk {
      _ = output_of("new-office office")
      _ = set_up_desk("a", codes.serial_count)
    } else {
      _ = output_of("new-office a")
    }

    host = main_host()
    for name in Name.all {
      host.run_function(() => file_details.make_symlink(name.path(), "./to-{name.name}"))
    }

    var names: List<Name> = [:a], next = 0
    for step in steps {
      match step {
        :link(from, to) => if names.has(from) and not names.has(to) {
          host.run_function(() => file_details.make_hard_link(from.path(), to.path()))
          names.push(to)
        }
        :move(from, to) => if names.has(from) and not names.has(to) {
          host.run_function(() => io.rename(from.path(), to.path()))
          names = names.filter(name => name != from) + [to]
        }
        :remove(gone) => if names.has(gone) and names.size > 1 {
          host.run_function(() => io.remove(gone.path()))
          names.retain(name => name != gone)
        }
        :use(name, route) => if take_number(is_desk, name, route) is some(number) {
          expect number == next
          next += 1
        } else {
          expect names != [name]  // A file with just one name has to work.
        }
      }
    }

    // Whichever name is kept, it goes on from the last number that came out.
    for name in names[..names.size - 1] { host.run_function(() => io.remove(name.path())) }
    expect take_number(is_desk, names[names.size - 1], :directly) == next
  })
}

test "collect, void and reopen print the code in capitals, and its new state" with scenarios {
  with_one_of_each(_ => {
    for (arguments, line) in [
      ("reopen north 22224d", "22224D held"),
      ("collect north 22224d", "22224D collected"),
      ("reopen north 22224D", "22224D held"),
      ("void north 22224d", "22224D void"),
    ] {
      expect run_command(arguments) == CommandResult { stdout: "{line}\n" }
    }
  })
}

test "a code in the wrong state is refused, with the state that it's in" with scenarios {
  with_one_of_each(_ => {
    before = read_file("north")
    for (arguments, state) in [
      ("reopen north 222222", "held"),
      ("collect north 222237", "collected"),
      ("void north 222237", "collected"),
      ("collect north 22224D", "void"),
      ("void north 22224D", "void"),
    ] {
      expect run_command(arguments) == refused("that code is already {state}")
      expect read_file("north") == before
    }
  })
}

test "a miscopied code, or one that the desk hasn't issued, is refused as by verify"
    with scenarios {
  with_one_of_each(_ => {
    others = output_of("issue south")
    before = read_file("north")
    for code in ["222273", "22223", "2222B7", "22222é", "YYYYY6", others] {
      verdict = run_command("verify {code} --desk north")
      expect verdict.exit_code == 1 and verdict.stdout == ""
      for command in mark_commands { expect run_command("{command} north {code}") == verdict }
    }

    expect read_file("north") == before
  })
}

test "held, status and verify show the states, and write nothing" with scenarios {
  with_one_of_each(slip => {
    before = read_file("north")
    if each(false, true) {
      main_host().run_function(() => file_details.make_hard_link("north", "other"))
    }

    expect run_command("held north") == CommandResult { stdout: "222222\n" }
    expect output_of("status north") == "id: {id_of(slip)}\ncodes left: 0\n{counts(1, 1, 1)}"
    for (code, verdict) in [
      ("222222", "valid"),
      ("222237", "valid, collected"),
      ("22224d", "valid, void"),
    ] {
      expect output_of("verify {code} --desk north") == verdict
      expect output_of("verify {code}") == "valid"
    }

    expect read_file("north") == before
  })
}

test "with no code held, held prints nothing" with scenarios {
  with_one_of_each(_ => {
    _ = output_of("collect north 222222")
    for file in ["north", "south"] { expect run_command("held {file}") == CommandResult {} }
    for file in ["missing", "office"] { expect run_command("held {file}").exit_code == 3 }
  })
}

test "a round of bags, at a desk whose blocks aren't in order" with scenarios {
  with_tool(() => {
    state = `{"id":"49d66b04","holdings":[{"block":{"first":5003,"size":2},"issued":2},`
      + `{"block":{"first":0,"size":5},"issued":3}]}`
    write_file("north", "\{\n  \"crc32\": \"707f72a1\",\n  \"state\": {state}\n}\n")

    expect output_of("collect north 22jw82") == "22JW82 collected"
    expect run_command("collect north 22JW82") == refused("that code is already collected")
    expect output_of("void north 222237") == "222237 void"
    expect output_of("verify 22JW82 --desk north") == "valid, collected"
    expect output_of("status north")
      == "id: 49d66b04\ncodes left: 2\nheld: 3\ncollected: 1\nvoid: 1"
    expect run_command("collect north 22225P")
      == refused("rejected: this desk hasn't issued that code")
    expect output_of("reopen north 22JW82") == "22JW82 held"
    expect run_command("held north") == CommandResult { stdout: "22JW82\n22JW97\n222222\n22224D\n" }
    expect output_of("issue north") == "22225P"
  })
}

test "one lease can take all of the last series, but no more" with scenarios {
  with_tool(() => {
    unused = `{"leased":0}` + "\n"
    write_file("office", unused)
    expect run_command("lease office 54ad3f5e 130322 --series Y")
      == refused("that series has too few numbers left to lease: 130321")
    expect read_file("office") == unused
    expect output_of("lease office 54ad3f5e 130321 --series Y")
      == "54ad3f5e-2345778-130321-4a4894a2"
  })
}

test "a series that isn't one character of the alphabet leases nothing" with scenarios {
  with_tool(() => {
    write_file("office", old_office)
    for option in [
      "--series Z", "--series 0", "--series AA", "--series é", "--series=", "--series",
    ] {
      ran = run_command("lease office 54ad3f5e 10 {option}")
      expect ran.exit_code == 2 and ran.stdout == ""
    }

    expect read_file("office") == old_office
  })
}

test "desks may share a series, and one desk may have several" with scenarios {
  with_tool(() => {
    _ = output_of("new-office office")
    (north, south) = (output_of("new-desk north"), output_of("new-desk south"))
    _ = output_of("accept north {output_of("lease office {north} 1 --series A")}")
    _ = output_of("accept south {output_of("lease office {south} 1 --series a")}")
    _ = output_of("accept north {output_of("lease office {north} 1 --series 3")}")
    expect output_of("issue north") == "A2222A"
    expect output_of("issue south") == "A2223J"
    expect output_of("issue north") == "322223"
    expect run_command("issue north") == run_out()
  })
}

test "an option that's given twice is a wrong command line" with scenarios {
  with_festival(_ => {
    _ = output_of("issue north")
    office = sealed(`{"leased":5003}`)
    write_file("office", office)
    for arguments in [
      "lease office 49d66b04 500 --series A --series 3",
      "lease office 49d66b04 500 --series Z --series 3",
      "lease office 49d66b04 500 --series 3 --series 3",
      "lease --series=3 office 49d66b04 500 --series 3",
      "verify 222222 --desk north --desk south",
      "verify --desk=north 222222 --desk=north",
    ] {
      ran = run_command(arguments)
      expect ran.exit_code == 2 and ran.stdout == "" and ran.stderr.contains("was given twice")
      expect read_file("office") == office
    }

    expect output_of("lease office 49d66b04 500 --series 3") == "49d66b04-130321-500-21cbad47"
  })
}

// Starts a command, and pauses it in its save, so that it keeps its turn until it gets `:cont`.
fn pause_in_save(arguments: Str) -> HostProcess {
  set_disk_fault(:slow(1s))
  paused = start_command(arguments)
  scenarios.wait(500ms)
  paused.signal(:stop)
  set_disk_fault(:ok)
  paused
}

// How a command that was started has ended, or none if it's still running after this long.
fn result_within(limit: Duration, process: HostProcess) -> CommandResult? {
  exit_code = try process.wait_for_exit(limit)
  CommandResult { exit_code, stdout: process.stdout(), stderr: process.stderr() }
}

fn busy(file: Str) -> CommandResult { file_error(file, "it's busy") }

test "an issue gives up on a desk where another is paused in its save" with scenarios {
  with_festival(_ => {
    paused = pause_in_save("issue north")
    second = start_command("issue north")
    expect result_within(25s, second) == busy("north")
    expect run_command("held north") == CommandResult {}

    paused.signal(:cont)
    expect paused.wait_for_exit(5s) == 0 and paused.stdout() == "222222\n"
    expect output_of("issue north") == "222237"
  })
}

// Gives `scene` each command that saves a file, with that file and a command that can hold it up.
fn with_each_saving_command(scene: fn(Str, Str, Str)) {
  with_one_of_each(slip => {
    _ = output_of("accept north {top_up(slip, 2)}")
    (command, file, holder) = each(
      ("new-office fresh", "fresh", "new-desk fresh"),
      ("new-desk fresh", "fresh", "new-office fresh"),
      ("lease office 0000000a 2", "office", "lease office 0000000b 1"),
      ("lease office 0000000a 2 --series A", "office", "lease office 0000000b 1"),
      ("accept north {top_up(slip)}", "north", "issue north"),
      ("issue north", "north", "collect north 222222"),
      ("collect north 222222", "north", "issue north"),
      ("void north 222222", "north", "issue north"),
      ("reopen north 222237", "north", "issue north"),
    )

    scene(command, file, holder)
  })
}

test "every command gives up after waiting 10 seconds, and has changed nothing" with scenarios {
  with_each_saving_command((command, file, holder) => {
    before = read_file(file)
    paused = pause_in_save(holder)
    waiter = start_command(command)
    expect waiter.wait_for_exit(9.9s) is none
    expect result_within(300ms, waiter) == busy(file)
    expect read_file(file) == before

    paused.signal(:cont)
    expect paused.wait_for_exit(5s) == 0
  })
}

test "a command whose turn has come isn't cut short, however slow its save" with scenarios {
  with_each_saving_command((command, file, holder) => {
    before = read_file(file)
    paused = pause_in_save(holder)
    waiter = start_command(command)
    expect waiter.wait_for_exit(9s) is none

    set_disk_fault(:slow(40s))
    paused.signal(:kill)
    expect waiter.wait_for_exit(40s) is none
    expect waiter.wait_for_exit(5m) == 0 and waiter.stderr() == ""
    expect read_file(file) != before
  })
}

test "a turn that comes at the last instant is taken, or nothing is changed" with scenarios {
  with_each_saving_command((command, file, holder) => {
    before = read_file(file)
    paused = pause_in_save(holder)
    waiter = start_command(command)
    scenarios.wait(each(9.98s, 9.999s, 10s, 10.001s, 10.02s))
    set_disk_fault(:slow(1s), optional: true)
    paused.signal(:kill)

    ran = result_within(1m, waiter)
    if read_file(file) == before {
      expect ran == busy(file)
    } else {
      expect ran?.exit_code == 0 and ran?.stderr == ""
    }
  })
}

test "a library call waits for as long as it takes" with scenarios {
  with_festival(_ => {
    paused = pause_in_save("issue north")
    (code, _) = tasks.all(
      () => main_host().run_function(() => claimtag.issue("north")),
      () => {
        scenarios.wait(1m)
        paused.signal(:cont)
      },
    )

    expect code == "222237"
  })
}

const warning = "may have been saved, and verify --desk shows whether it was"

test "a collect that fails after its file is replaced says that it may have been saved"
    with scenarios {
  with_one_of_each(_ => {
    set_disk_fault(:error_after(1))  // The new file is synced, but its folder isn't.
    ran = run_command("collect north 222222")
    set_disk_fault(:ok)
    expect output_of("verify 222222 --desk north") == "valid, collected"
    expect ran == file_error("north", "the system reported an error. The change {warning}")
  })
}

test "wherever the disk fails, a change of state is printed or warned of" with scenarios {
  with_one_of_each(_ => {
    (command, code, verdict) = each(
      ("collect", "222222", "valid, collected"),
      ("void", "222222", "valid, void"),
      ("reopen", "222237", "valid"),
    )

    before = read_file("north")
    ran = simulate(only: [:error], () => run_command("{command} north {code}"))
    if ran.exit_code != 0 {
      expect ran.exit_code == 3 and ran.stdout == "" and ran.stderr.contains(warning)
    }

    // The advice has to be right too.
    expect (output_of("verify {code} --desk north") == verdict) == (read_file("north") != before)
  })
}

test "there's no warning for a path that isn't a file, or from the other commands" with scenarios {
  with_festival(_ => {
    for path in ["missing", "missing/north", "north/north", "/tmp", "/dev/null", "n".repeat(300)] {
      for command in mark_commands {
        ran = run_command("{command} {path} 222222")
        expect ran.exit_code == 3 and not ran.stderr.contains(warning)
      }
    }

    set_disk_fault(:error)
    for arguments in ["issue north", "lease office 0000000a 1", "new-desk east"] {
      ran = run_command(arguments)
      expect ran.exit_code == 3 and not ran.stderr.contains(warning)
    }
  })
}

test "where nothing can be written, only a sound desk's file gets the warning" with scenarios {
  with_one_of_each(_ => {
    write_file("damaged", contents_of("north")[1..])
    main_host().run_function(() => {
      file_details.make_hard_link("south", "linked")
      file_details.chmod(".", 0o555)
    })

    for file in ["north", "missing", "damaged", "linked", "office"] {
      for command in mark_commands {
        ran = run_command("{command} {file} 222222")
        expect ran.exit_code == 3 and ran.stderr.contains(warning) == (file == "north")
      }
    }
  })
}
