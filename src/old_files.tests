// Files that earlier versions saved.
import json
import server/scenarios { CommandResult, read_file, run_command, write_file }
import /leases { Block, Lease }
import ./helpers {
  contents_of, counts, expect_damaged, old_desk, old_office, output_of, refused, run_out, sealed,
  with_tool,
}

test "an office's file from before checksums goes on from where it was" with scenarios {
  with_tool(() => {
    write_file("office", old_office)
    expect output_of("lease office 49d66b04 500") == "49d66b04-5003-500-63cbbef2"
    expect output_of("lease office 54ad3f5e 20") == "54ad3f5e-5503-20-c95dc956"
  })
}

test "a desk's file from before checksums goes on from where it was" with scenarios {
  with_tool(() => {
    write_file("north", each(old_desk, json.pretty(old_desk.trim()) + "\n"))
    expect output_of("status north") == "id: 49d66b04\ncodes left: 1\n{counts(4)}"
    expect output_of("issue north") == "22JW97"
    expect run_command("accept north 49d66b04-0-3-5c631488") == CommandResult {}
    expect run_command("issue north") == run_out()
    expect output_of("verify 222237 --desk north") == "valid"

    write_file("north", old_desk[..old_desk.size - 24])
    expect_damaged("issue north", "north")
  })
}

test "a file from before checksums is left as it is until its state changes" with scenarios {
  with_tool(() => {
    write_file("north", old_desk)
    write_file("office", old_office)
    _ = output_of("status north")
    _ = output_of("verify 222237 --desk north")
    _ = output_of("accept north 49d66b04-0-3-5c631488")
    expect run_command("accept north 54ad3f5e-5503-20-c95dc956").exit_code == 1
    expect run_command("lease office 49d66b04 2476099").exit_code == 1
    expect read_file("north") == old_desk and read_file("office") == old_office
  })
}

test "a file from before checksums is protected once its state changes" with scenarios {
  with_tool(() => {
    (contents, command) = each(
      (old_office, "lease state 49d66b04 500"),
      (old_desk, "issue state"),
      (
        old_desk,
        "accept state {Lease { desk: "49d66b04", block: Block { first: 9, size: 1 } }.slip()}",
      ),
    )

    write_file("state", contents)
    _ = output_of(command)
    write_file("state", contents_of("state").replace(":5", ":1"))
    expect_damaged(command, "state")
  })
}

test "an office from an earlier version leases with and without a series" with scenarios {
  with_tool(() => {
    write_file("office", each(old_office, sealed(old_office.trim())))
    expect output_of("lease office 49d66b04 500 --series A") == "49d66b04-1042568-500-85f78171"
    expect output_of("lease office 54ad3f5e 200 --series 3") == "54ad3f5e-130321-200-2b40611a"
    expect output_of("lease office 49d66b04 300 --series a") == "49d66b04-1043068-300-1fe8d2fa"
    expect output_of("lease office 54ad3f5e 20") == "54ad3f5e-5003-20-999058e5"

    before = read_file("office")
    expect run_command("lease office 49d66b04 130122 --series 3")
      == refused("that series has too few numbers left to lease: 130121")
    expect read_file("office") == before
    expect output_of("lease office 49d66b04 130121 --series 3") == "49d66b04-130521-130121-d5a30887"
  })
}

test "a desk from an earlier version hands each bag back once" with scenarios {
  with_tool(() => {
    saved = each(old_desk, sealed(old_desk.trim()))
    write_file("north", saved)
    expect run_command("reopen north 22JW82") == refused("that code is already held")
    expect run_command("collect north 22JW97").exit_code == 1
    expect read_file("north") == saved

    expect output_of("collect north 22JW82") == "22JW82 collected"
    expect contents_of("north").contains("crc32")
    expect output_of("issue north") == "22JW97"
    expect run_command("collect north 22JW82") == refused("that code is already collected")
  })
}
