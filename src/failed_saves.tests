// When collect, void and reopen warn that a change may have been saved.
import file_details
import server/scenarios { main_host, read_file, run_command, set_disk_fault, write_file }
import ./helpers {
  contents_of, file_error, mark_commands, output_of, with_festival, with_one_of_each,
}

const warning = "may have been saved, and verify --desk shows whether it was"

test "a collect that fails after its file is replaced says that it may have been saved"
    with scenarios {
  with_one_of_each(_ => {
    set_disk_fault(:error_after(1))  // The new file is synced, but its folder isn't.
    ran = run_command("collect north 222222")
    set_disk_fault(:ok)
    expect output_of("verify 222222 --desk north") == "valid, collected"
    expect ran == file_error("north", "the system reported an error. The change {warning}")
  })
}

test "wherever the disk fails, a change of state is printed or warned of" with scenarios {
  with_one_of_each(_ => {
    (command, code, verdict) = each(
      ("collect", "222222", "valid, collected"),
      ("void", "222222", "valid, void"),
      ("reopen", "222237", "valid"),
    )

    before = read_file("north")
    ran = simulate(only: [:error], () => run_command("{command} north {code}"))
    if ran.exit_code != 0 {
      expect ran.exit_code == 3 and ran.stdout == "" and ran.stderr.contains(warning)
    }

    // The advice has to be right too.
    expect (output_of("verify {code} --desk north") == verdict) == (read_file("north") != before)
  })
}

test "there's no warning for a path that isn't a file, or from the other commands" with scenarios {
  with_festival(_ => {
    for path in ["missing", "missing/north", "north/north", "/tmp", "/dev/null", "n".repeat(300)] {
      for command in mark_commands {
        ran = run_command("{command} {path} 222222")
        expect ran.exit_code == 3 and not ran.stderr.contains(warning)
      }
    }

    set_disk_fault(:error)
    for arguments in ["issue north", "lease office 0000000a 1", "new-desk east"] {
      ran = run_command(arguments)
      expect ran.exit_code == 3 and not ran.stderr.contains(warning)
    }
  })
}

test "where nothing can be written, only a sound desk's file gets the warning" with scenarios {
  with_one_of_each(_ => {
    write_file("damaged", contents_of("north")[1..])
    main_host().run_function(() => {
      file_details.make_hard_link("south", "linked")
      file_details.chmod(".", 0o555)
    })

    for file in ["north", "missing", "damaged", "linked", "office"] {
      for command in mark_commands {
        ran = run_command("{command} {file} 222222")
        expect ran.exit_code == 3 and ran.stderr.contains(warning) == (file == "north")
      }
    }
  })
}
