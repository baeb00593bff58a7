// Files that have more than one name, or are moved between commands.
import file_details
import io
import system
import server/scenarios { CommandResult, main_host, read_file, run_command }
import /codes
import /leases { Lease }
import ./helpers { counts, id_of, output_of, set_up_desk, top_up, with_festival, with_tool }

test "a file with a hard link can be read, but isn't changed by either name" with scenarios {
  with_festival(slip => {
    (file, command, terms) = each(
      ("north", "issue", ""),
      ("north", "accept", " {top_up(slip)}"),
      ("office", "lease", " 0000000a 2"),
      ("office", "lease", " 0000000a 2 --series A"),
    )

    before = read_file(file)
    main_host().run_function(() => file_details.make_hard_link(system.any_path(file), "other"))
    for name in [file, "other"] {
      problem = "has another name (a hard link), and could repeat codes, so remove all but one"
      expect run_command("{command} {name}{terms}")
        == CommandResult { exit_code: 3, stderr: "claimtag: \"{name}\" {problem}\n" }
    }

    expect output_of("status north") == "id: {id_of(slip)}\ncodes left: 3\n{counts(0)}"
    main_host().run_function(() => io.remove("other"))
    expect read_file(file) == before
    _ = output_of("{command} {file}{terms}")
  })
}

// On a disk such as NFS, `io.save_new` names its file by a hard link, which a crash can leave.
test "a creation that's cut short leaves no second name in the way" with scenarios {
  with_tool(() => {
    main_host().edit_disk(disk => { disk.supports_new_renames = false })
    _ = simulate(() => run_command("new-office office"))
    if read_file("office") is none { _ = output_of("new-office office") }
    expect output_of("lease office 0000000a 2").starts_with("0000000a-0-2-")
  })
}

type Name = a | b | c

type Route = directly | through_symlink

type NameStep =
  | link(from: Name, to: Name)
  | move(from: Name, to: Name)
  | remove(Name)
  | use(Name, Route)

fn Name.path(self) -> Path { system.any_path(@name) }

// Issues a code or leases one number, and returns that number, or none if the file was refused.
fn take_number(is_desk: Bool, name: Name, route: Route) -> Int? {
  file = if route is :directly { "{name.name}" } else { "to-{name.name}" }
  ran = run_command(if is_desk { "issue {file}" } else { "lease {file} 0000000a 1" })
  if ran.exit_code == 3 and ran.stdout == "" { return none }

  expect ran.exit_code == 0
  line = ran.stdout.trim_suffix("\n")
  if is_desk { codes.verify(line) } else { Lease.from_slip(line).block.first }
}

test "each number comes out once, however a file is linked or moved" (
  is_desk: Bool,
  steps: List<NameStep>,
) with scenarios {
  with_tool(() => {
    if is_desk {
      _ = output_of("new-office office")
      _ = set_up_desk("a", codes.serial_count)
    } else {
      _ = output_of("new-office a")
    }

    host = main_host()
    for name in Name.all {
      host.run_function(() => file_details.make_symlink(name.path(), "./to-{name.name}"))
    }

    var names: List<Name> = [:a], next = 0
    for step in steps {
      match step {
        :link(from, to) => if names.has(from) and not names.has(to) {
          host.run_function(() => file_details.make_hard_link(from.path(), to.path()))
          names.push(to)
        }
        :move(from, to) => if names.has(from) and not names.has(to) {
          host.run_function(() => io.rename(from.path(), to.path()))
          names = names.filter(name => name != from) + [to]
        }
        :remove(gone) => if names.has(gone) and names.size > 1 {
          host.run_function(() => io.remove(gone.path()))
          names.retain(name => name != gone)
        }
        :use(name, route) => if take_number(is_desk, name, route) is some(number) {
          expect number == next
          next += 1
        } else {
          expect names != [name]  // A file with just one name has to work.
        }
      }
    }

    // Whichever name is kept, it goes on from the last number that came out.
    for name in names[..names.size - 1] { host.run_function(() => io.remove(name.path())) }
    expect take_number(is_desk, names[names.size - 1], :directly) == next
  })
}
