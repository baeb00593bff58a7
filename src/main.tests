// What each command answers, with sound files and a healthy machine. The other .tests files in this
// folder each have one kind of trouble.
import file_details
import server/scenarios {
  CommandResult, main_host, read_file, remove_file, run_command, write_file,
}
import /leases { Block }
import ./helpers {
  contents_of, counts, file_error, id_of, mark_commands, old_office, output_of, refused, run_out,
  sealed, top_up, with_festival, with_one_of_each, with_tool,
}

test "verify accepts a code, and says what's wrong with a bad copy" with scenarios {
  with_tool(() => {
    expect run_command("verify 224MHA") == CommandResult { stdout: "valid\n" }
    expect run_command("verify 224mha") == CommandResult { stdout: "valid\n" }
    expect run_command("verify 224MAH") == refused("rejected: its check character doesn't match")
    expect run_command("verify 224MH") == refused("rejected: a code has 6 characters")
    expect run_command("verify 224NHA") == refused("rejected: it has a character that no code uses")
    expect run_command("verify").exit_code == 2
  })
}

test "each lease starts where the last run's ended, until the office runs out" with scenarios {
  with_tool(() => {
    expect run_command("new-office office") == CommandResult {}
    expect Lease.from_slip(output_of("lease office 0000000a 1000")).block
      == Block { first: 0, size: 1000 }
    expect output_of("lease office 3fa91c07 500") == "3fa91c07-1000-500-aef2e284"
    expect run_command("lease office 0000000a 2474600")
      == refused("the office has too few numbers left to lease: 2474599")
    expect output_of("lease office 0000000a 2474599").starts_with("0000000a-1500-2474599-")
    expect run_command("lease office 0000000a 1")
      == refused("the office has too few numbers left to lease: 0")
  })
}

test "a lease moves up past a series' block, and leaves the gap to its series" with scenarios {
  with_tool(() => {
    zeros = ",0".repeat(17)
    write_file("office", sealed("\{\"leased\":130000,\"usage\":[130000,200{zeros}]}"))
    expect output_of("lease office 49d66b04 322") == "49d66b04-130521-322-9aaee761"
    expect contents_of("office").contains(`"leased":130843`)
    expect output_of("lease office 49d66b04 321 --series 2") == "49d66b04-130000-321-213711c7"

    before = read_file("office")
    expect run_command("lease office 49d66b04 2345257")
      == refused("the office has too few numbers left to lease: 2345256")
    expect read_file("office") == before
  })
}

test "one lease can take all of the last series, but no more" with scenarios {
  with_tool(() => {
    unused = `{"leased":0}` + "\n"
    write_file("office", unused)
    expect run_command("lease office 54ad3f5e 130322 --series Y")
      == refused("that series has too few numbers left to lease: 130321")
    expect read_file("office") == unused
    expect output_of("lease office 54ad3f5e 130321 --series Y")
      == "54ad3f5e-2345778-130321-4a4894a2"
  })
}

test "desks may share a series, and one desk may have several" with scenarios {
  with_tool(() => {
    _ = output_of("new-office office")
    (north, south) = (output_of("new-desk north"), output_of("new-desk south"))
    _ = output_of("accept north {output_of("lease office {north} 1 --series A")}")
    _ = output_of("accept south {output_of("lease office {south} 1 --series a")}")
    _ = output_of("accept north {output_of("lease office {north} 1 --series 3")}")
    expect output_of("issue north") == "A2222A"
    expect output_of("issue south") == "A2223J"
    expect output_of("issue north") == "322223"
    expect run_command("issue north") == run_out()
  })
}

test "a desk issues its block, refuses, and goes on after another lease" with scenarios {
  with_festival(slip => {
    expect output_of("status north") == "id: {id_of(slip)}\ncodes left: 3\n{counts(0)}"
    expect output_of("issue south") == "22225P"
    for code in ["222222", "222237", "22224D"] { expect output_of("issue north") == code }
    expect run_command("issue north") == run_out()
    expect output_of("status north") == "id: {id_of(slip)}\ncodes left: 0\n{counts(3)}"

    _ = output_of("accept north {top_up(slip)}")
    expect output_of("issue north") == "222278"
    expect run_command("issue north") == run_out()
  })
}

test "a slip can't be used twice, even by a desk that's set up again" with scenarios {
  with_festival(slip => {
    expect output_of("issue north") == "222222"
    expect run_command("accept north {slip}") == CommandResult {}
    expect run_command("new-desk north").exit_code == 3
    expect output_of("issue north") == "222237"
    expect run_command("accept south {slip}") == refused("that slip is for another desk")

    remove_file("north")
    expect run_command("issue north").exit_code == 3
    _ = output_of("new-desk north")
    expect run_command("accept north {slip}") == refused("that slip is for another desk")
    expect run_command("issue north") == run_out()
  })
}

test "a miscopied slip, or one that overlaps, changes nothing" with scenarios {
  with_festival(slip => {
    before = read_file("north")
    expect run_command("accept north {slip.replace("-3-", "-8-")}")
      == refused("that isn't a slip, or it was copied wrongly")

    _ = output_of("new-office second")
    expect run_command("accept north {output_of("lease second {id_of(slip)} 9")}")
      == refused("that block overlaps one that this desk has, so it came from another office")
    expect read_file("north") == before
  })
}

test "a desk's file with records is left as it is by each refusal" with scenarios {
  with_tool(() => {
    saved = sealed(
      `{"id":"49d66b04","holdings":[{"block":{"first":0,"size":5},"issued":3}],`
        + `"collected":[1],"voided":[2]}`
    )

    write_file("north", saved)
    expect run_command("new-desk north") == file_error("north", "it already exists")
    expect run_command("accept north 54ad3f5e-5-20-ed99eb48")
      == refused("that slip is for another desk")
    expect run_command("accept north 49d66b04-4-20-819d1131")
      == refused("that block overlaps one that this desk has, so it came from another office")
    expect output_of("verify 22224d --desk north") == "valid, void"
    expect read_file("north") == saved
  })
}

test "with --desk, verify accepts only what that desk has issued" with scenarios {
  with_festival(_ => {
    not_issued = refused("rejected: this desk hasn't issued that code")
    expect run_command("verify 222222 --desk north") == not_issued
    expect output_of("issue north") == "222222"
    expect output_of("verify 222222 --desk north") == "valid"
    expect run_command("verify 222222 --desk south") == not_issued
    expect run_command("verify 222223 --desk north")
      == refused("rejected: its check character doesn't match")
    expect run_command("verify 222222 --desk missing").exit_code == 3
  })
}

test "collect, void and reopen print the code in capitals, and its new state" with scenarios {
  with_one_of_each(_ => {
    for (arguments, line) in [
      ("reopen north 22224d", "22224D held"),
      ("collect north 22224d", "22224D collected"),
      ("reopen north 22224D", "22224D held"),
      ("void north 22224d", "22224D void"),
    ] {
      expect run_command(arguments) == CommandResult { stdout: "{line}\n" }
    }
  })
}

test "a code in the wrong state is refused, with the state that it's in" with scenarios {
  with_one_of_each(_ => {
    before = read_file("north")
    for (arguments, state) in [
      ("reopen north 222222", "held"),
      ("collect north 222237", "collected"),
      ("void north 222237", "collected"),
      ("collect north 22224D", "void"),
      ("void north 22224D", "void"),
    ] {
      expect run_command(arguments) == refused("that code is already {state}")
      expect read_file("north") == before
    }
  })
}

test "a miscopied code, or one that the desk hasn't issued, is refused as by verify"
    with scenarios {
  with_one_of_each(_ => {
    others = output_of("issue south")
    before = read_file("north")
    for code in ["222273", "22223", "2222B7", "22222é", "YYYYY6", others] {
      verdict = run_command("verify {code} --desk north")
      expect verdict.exit_code == 1 and verdict.stdout == ""
      for command in mark_commands { expect run_command("{command} north {code}") == verdict }
    }

    expect read_file("north") == before
  })
}

test "held, status and verify show the states, and write nothing" with scenarios {
  with_one_of_each(slip => {
    before = read_file("north")
    if each(false, true) {
      main_host().run_function(() => file_details.make_hard_link("north", "other"))
    }

    expect run_command("held north") == CommandResult { stdout: "222222\n" }
    expect output_of("status north") == "id: {id_of(slip)}\ncodes left: 0\n{counts(1, 1, 1)}"
    for (code, verdict) in [
      ("222222", "valid"),
      ("222237", "valid, collected"),
      ("22224d", "valid, void"),
    ] {
      expect output_of("verify {code} --desk north") == verdict
      expect output_of("verify {code}") == "valid"
    }

    expect read_file("north") == before
  })
}

test "with no code held, held prints nothing" with scenarios {
  with_one_of_each(_ => {
    _ = output_of("collect north 222222")
    for file in ["north", "south"] { expect run_command("held {file}") == CommandResult {} }
    for file in ["missing", "office"] { expect run_command("held {file}").exit_code == 3 }
  })
}

test "a round of bags, at a desk whose blocks aren't in order" with scenarios {
  with_tool(() => {
    state = `{"id":"49d66b04","holdings":[{"block":{"first":5003,"size":2},"issued":2},`
      + `{"block":{"first":0,"size":5},"issued":3}]}`
    write_file("north", "\{\n  \"crc32\": \"707f72a1\",\n  \"state\": {state}\n}\n")

    expect output_of("collect north 22jw82") == "22JW82 collected"
    expect run_command("collect north 22JW82") == refused("that code is already collected")
    expect output_of("void north 222237") == "222237 void"
    expect output_of("verify 22JW82 --desk north") == "valid, collected"
    expect output_of("status north")
      == "id: 49d66b04\ncodes left: 2\nheld: 3\ncollected: 1\nvoid: 1"
    expect run_command("collect north 22225P")
      == refused("rejected: this desk hasn't issued that code")
    expect output_of("reopen north 22JW82") == "22JW82 held"
    expect run_command("held north") == CommandResult { stdout: "22JW82\n22JW97\n222222\n22224D\n" }
    expect output_of("issue north") == "22225P"
  })
}

test "a bad desk id or size leases nothing" with scenarios {
  with_tool(() => {
    _ = output_of("new-office office")
    for terms in ["north 5", "0000000a 0", "0000000a -1", "0000000a 2476100", "0000000a"] {
      expect run_command("lease office {terms}").exit_code == 2
    }

    expect read_file("office") == sealed(`{"leased":0}`)
  })
}

test "a series that isn't one character of the alphabet leases nothing" with scenarios {
  with_tool(() => {
    write_file("office", old_office)
    for option in [
      "--series Z", "--series 0", "--series AA", "--series é", "--series=", "--series",
    ] {
      ran = run_command("lease office 54ad3f5e 10 {option}")
      expect ran.exit_code == 2 and ran.stdout == ""
    }

    expect read_file("office") == old_office
  })
}

test "an option that's given twice is a wrong command line" with scenarios {
  with_festival(_ => {
    _ = output_of("issue north")
    office = sealed(`{"leased":5003}`)
    write_file("office", office)
    for arguments in [
      "lease office 49d66b04 500 --series A --series 3",
      "lease office 49d66b04 500 --series Z --series 3",
      "lease office 49d66b04 500 --series 3 --series 3",
      "lease --series=3 office 49d66b04 500 --series 3",
      "verify 222222 --desk north --desk south",
      "verify --desk=north 222222 --desk=north",
    ] {
      ran = run_command(arguments)
      expect ran.exit_code == 2 and ran.stdout == "" and ran.stderr.contains("was given twice")
      expect read_file("office") == office
    }

    expect output_of("lease office 49d66b04 500 --series 3") == "49d66b04-130321-500-21cbad47"
  })
}
