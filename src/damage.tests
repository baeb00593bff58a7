// Files that are missing, damaged or of the wrong kind, and replacing a damaged one.
import file_details
import io
import server/scenarios { CommandResult, main_host, read_file, run_command, write_file }
import /codes
import ./helpers {
  contents_of, expect_damaged, expect_no_overlap, file_error, mark_commands, output_of, refused,
  sealed, set_up_desk, top_up, with_festival, with_one_of_each, with_tool,
}

test "an office never starts again from 0" with scenarios {
  with_tool(() => {
    expect run_command("lease office 0000000a 5") == file_error("office", "no such file or folder")
    for contents in ["", "\{}", `{"leased":-1}`, `{"leased":2476100}`, `{"leased":5`] {
      write_file("office", contents)
      expect run_command("lease office 0000000a 5").exit_code == 3
      expect run_command("new-office office").exit_code == 3
      expect read_file("office") == contents
    }
  })
}

test "an office's file and a desk's can't be mixed up" with scenarios {
  with_festival(slip => {
    for arguments in [
      "issue office",
      "status office",
      "accept office {slip}",
      "lease north 0000000a 1",
    ] {
      ran = run_command(arguments)
      expect ran.exit_code == 3 and ran.stdout == "" and ran.stderr.contains("wrong kind of file")
    }
  })
}

test "a missing, damaged or hard-linked file gives 3, whatever the code" with scenarios {
  with_one_of_each(_ => {
    before = contents_of("north")
    write_file("damaged", before.replace(`"collected":[1]`, `"collected":[0]`))
    main_host().run_function(() => file_details.make_hard_link("north", "other"))
    for file in ["missing", "damaged", "office", "north", "other"] {
      verdict = run_command("issue {file}")
      expect verdict.exit_code == 3 and verdict.stdout == ""
      for command in mark_commands {
        for code in ["222222", "222237", "22225P", "222273"] {
          expect run_command("{command} {file} {code}") == verdict
        }
      }
    }

    expect read_file("north") == before and read_file("missing") is none
  })
}

const small_desk = `{"id":"49d66b04","holdings":[{"block":{"first":0,"size":500},"issued":1}]}`

test "a file that can't be read is blamed on the right thing" with scenarios {
  with_tool(() => {
    lease = "lease file 49d66b04 500"
    for (arguments, contents, problem) in [
      ("held file", sealed(`{"leased":5003}`), "is the wrong kind of file: it's an office's file"),
      (lease, "{small_desk}\n", "is the wrong kind of file: it's a desk's file"),
      (
        "issue file",
        sealed(small_desk).replace("\n", "\r\n"),
        "is damaged: it doesn't match its checksum",
      ),
      (
        lease,
        sealed(`{"leased":5003,"returned":[7]}`),
        "has an unknown name in it, so a newer version may have saved it",
      ),
      (lease, `{"leased":5003,"returned":[7]}`, "is damaged: it has an unknown name in it"),
      (lease, sealed(`{"leased":-1}`), `is damaged: "leased": must be 0 to 2476099`),
    ] {
      write_file("file", contents)
      expect run_command(arguments)
        == CommandResult { exit_code: 3, stderr: "claimtag: \"file\" {problem}\n" }
      expect read_file("file") == contents
    }
  })
}

test "a file whose count was lowered gives out no number" with scenarios {
  with_festival(_ => {
    plain: List<Str> = ["new-office fresh", "lease fresh 0000000a 5003"]
    in_series: List<Str> = ["new-office fresh", "lease fresh 0000000a 500 --series A"]
    issues: List<Str> = ["issue north", "issue north", "issue north"]
    (file, saves, count, lowered, command) = each(
      ("fresh", plain, ":5003", ":1003", "lease fresh 0000000b 500"),
      ("fresh", in_series, ",500,", ",100,", "lease fresh 0000000b 5"),
      ("fresh", in_series, ",500,", ",100,", "lease fresh 0000000b 5 --series A"),
      ("north", issues, `"issued":3`, `"issued":1`, "issue north"),
    )

    for save in saves { _ = output_of(save) }
    write_file(file, contents_of(file).replace(count, lowered))
    expect_damaged(command, file)
  })
}

fn expect_each_flip_refused(file: Str, readers: [Text]) {
  saved = contents_of(file)
  for at in 0..saved.size {
    var damaged = copy saved.bytes
    damaged[at] ^= 1  // The lowest bit turns a digit into another digit.
    write_file(file, damaged)
    for reader in readers { expect_damaged(reader, file) }
  }
}

test "whichever command saved a file, a flipped bit anywhere stops every command" with scenarios {
  with_festival(slip => {
    (file, save) = each(
      ("fresh", "new-office fresh"),
      ("office", "lease office 0000000a 5003"),
      ("fresh", "new-desk fresh"),
      ("north", "accept north {top_up(slip, 20)}"),
      ("north", "issue north"),
    )

    readers: List<Text> = if save.contains("office") {
      ["lease {file} 0000000a 1"]
    } else {
      ["issue {file}", "accept {file} {slip}", "status {file}", "verify 222222 --desk {file}"]
    }

    _ = output_of(save)
    expect_each_flip_refused(file, readers)
  })
}

test "a flipped bit anywhere in a file with records stops every command" with scenarios {
  with_one_of_each(_ => {
    reader = each(
      "collect north 222222",
      "void north 222222",
      "reopen north 222237",
      "held north",
      "status north",
      "verify 222237 --desk north",
    )

    expect_each_flip_refused("north", [reader])
  })
}

test "an edit by hand is refused, even if it takes the checksum out" with scenarios {
  with_festival(_ => {
    saved = contents_of("office")
    checksum_line = "{saved.lines()[1]}\n"
    edited = each(
      saved.replace(checksum_line, ""),
      saved.replace("\n", ""),
      saved.replace("\n", "\r\n"),
      "\u{feff}{saved}",
    )

    write_file("office", edited.replace(`"leased":5`, `"leased":1`))
    expect_damaged("lease office 0000000a 1", "office")
  })
}

test "README's steps replace a damaged office and desk, and repeat no number" with scenarios {
  with_festival(slip => {
    expect output_of("issue north") == "222222"
    for file in ["office", "north"] { write_file(file, contents_of(file)[1..]) }

    _ = output_of("new-office rebuilt")
    _ = output_of("lease rebuilt 00000000 5")
    main_host().run_function(() => io.rename("rebuilt", "office"))

    _ = set_up_desk("north-2", 1)
    expect run_command("accept north-2 {slip}") == refused("that slip is for another desk")
    expect codes.verify(output_of("issue north-2")) == 5
    expect codes.verify(output_of("issue south")) == 3
    expect output_of("verify 222222") == "valid"
  })
}

test "README's steps replace an office that used series, and repeat no number" with scenarios {
  with_tool(() => {
    write_file("office", `{"leased":1500}`)
    var runs = ["500 --series A", "300 --series A", "10 --series 2"].map(terms => CommandResult {
      stdout: output_of("lease office 49d66b04 {terms}"),
    })

    _ = output_of("new-office rebuilt")
    for terms in ["1500", "{1_043_068 % 130_321 + 300} --series A", "{1500 + 10} --series 2"] {
      _ = output_of("lease rebuilt 00000000 {terms}")
    }

    for terms in ["5", "5 --series A", "5 --series 2"] {
      runs.push(CommandResult { stdout: output_of("lease rebuilt 0000000a {terms}") })
    }

    expect_no_overlap(runs)
    expect runs[4].stdout.starts_with("0000000a-1043368-5-")
  })
}
