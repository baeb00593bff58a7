// These tests run the real main on a simulated machine.
import server/scenarios {
  CommandResult, check_all_or_nothing, check_concurrent, read_file, run_command, write_file,
}
import ./leases { Block, Lease }

fn with_tool(scene: fn()) { scenarios.run(main, autostart: false, scene) }

fn refused(message: Str) -> CommandResult {
  CommandResult { exit_code: 1, stderr: "claimtag: {message}\n" }
}

// Runs a command that has to succeed, and returns what it printed, without the last newline.
fn output_of(arguments: Str) -> Text {
  ran = run_command(arguments)
  expect ran.exit_code == 0 and ran.stderr == ""
  ran.stdout.trim_suffix("\n")
}

test "verify accepts a code, and says what's wrong with a bad copy" with scenarios {
  with_tool(() => {
    expect run_command("verify 224MHA") == CommandResult { stdout: "valid\n" }
    expect run_command("verify 224mha") == CommandResult { stdout: "valid\n" }
    expect run_command("verify 224MAH") == refused("rejected: its check character doesn't match")
    expect run_command("verify 224MH") == refused("rejected: a code has 6 characters")
    expect run_command("verify 224NHA") == refused("rejected: it has a character that no code uses")
    expect run_command("verify").exit_code == 2
  })
}

test "each lease starts where the last run's ended, until the office runs out" with scenarios {
  with_tool(() => {
    expect run_command("new-office office") == CommandResult {}
    expect Lease.from_slip(output_of("lease office 0000000a 1000")).block
      == Block { first: 0, size: 1000 }
    expect output_of("lease office 3fa91c07 500") == "3fa91c07-1000-500-aef2e284"
    expect run_command("lease office 0000000a 2474600")
      == refused("the office has too few numbers left to lease: 2474599")
    expect output_of("lease office 0000000a 2474599").starts_with("0000000a-1500-2474599-")
    expect run_command("lease office 0000000a 1")
      == refused("the office has too few numbers left to lease: 0")
  })
}

test "a bad desk id or size leases nothing" with scenarios {
  with_tool(() => {
    _ = output_of("new-office office")
    for terms in ["north 5", "0000000a 0", "0000000a -1", "0000000a 2476100", "0000000a"] {
      expect run_command("lease office {terms}").exit_code == 2
    }

    expect read_file("office") == "\{\"leased\":0}\n"
  })
}

test "an office never starts again from 0" with scenarios {
  with_tool(() => {
    expect run_command("lease office 0000000a 5")
      == CommandResult { exit_code: 3, stderr: "claimtag: \"office\": no such file or folder\n" }
    for contents in ["", "\{}", `{"leased":-1}`, `{"leased":2476100}`, `{"leased":5`] {
      write_file("office", contents)
      expect run_command("lease office 0000000a 5").exit_code == 3
      expect run_command("new-office office").exit_code == 3
      expect read_file("office") == contents
    }
  })
}

test "two leases at once act as if one ran after the other" with scenarios {
  with_tool(() => {
    _ = output_of("new-office office")
    check_concurrent("lease office 0000000a 5", "lease office 0000000b 7")
  })
}

test "whatever fails, a lease is saved whole or not at all" with scenarios {
  with_tool(() => {
    _ = output_of("new-office office")
    check_all_or_nothing("lease office 0000000a 5")
  })
}
