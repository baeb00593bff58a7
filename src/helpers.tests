// What the command's tests share. They run the real main on a simulated machine.
import crc
import server/scenarios { CommandResult, read_file, read_file_bytes, run_command }
import /leases { Lease }
import ./main

pub fn with_tool(scene: fn()) { scenarios.run(main.main, autostart: false, scene) }

// Creates a desk with one block from the file "office", and returns the block's slip.
pub fn set_up_desk(file: Str, size: Int) -> Text {
  slip = output_of("lease office {output_of("new-desk {file}")} {size}")
  expect run_command("accept {file} {slip}") == CommandResult {}
  slip
}

// The desk "north" holds the numbers 0 to 2, and "south" holds 3 and 4.
pub fn with_festival(scene: fn(Str)) {
  with_tool(() => {
    _ = output_of("new-office office")
    north_slip = set_up_desk("north", 3)
    _ = set_up_desk("south", 2)
    scene(north_slip)
  })
}

// The desk "north" has issued its three codes: 222222 is held, 222237 collected and 22224D void.
pub fn with_one_of_each(scene: fn(Str)) {
  with_festival(slip => {
    for _ in 0..3 { _ = output_of("issue north") }
    _ = output_of("collect north 222237")
    _ = output_of("void north 22224D")
    scene(slip)
  })
}

pub fn id_of(north_slip: Str) -> Str { north_slip[..8] }

// Leases another block to the desk "north", and returns its slip, which the desk hasn't accepted.
pub fn top_up(north_slip: Str, size: Int = 1) -> Text {
  output_of("lease office {id_of(north_slip)} {size}")
}

// Runs a command that has to succeed, and returns what it printed, without the last newline.
pub fn output_of(arguments: Str) -> Text {
  ran = run_command(arguments)
  expect ran.exit_code == 0 and ran.stderr == ""
  ran.stdout.trim_suffix("\n")
}

pub fn refused(message: Str) -> CommandResult {
  CommandResult { exit_code: 1, stderr: "claimtag: {message}\n" }
}

// How a command ends when the system won't let it use a file.
pub fn file_error(file: Str, reason: Str) -> CommandResult {
  CommandResult { exit_code: 3, stderr: "claimtag: \"{file}\": {reason}\n" }
}

pub fn run_out() -> CommandResult {
  refused("this desk has no codes left, and needs another lease")
}

// The lines that `status` ends with, without the last newline.
pub fn counts(held: Int, collected: Int = 0, void: Int = 0) -> Text {
  "held: {held}\ncollected: {collected}\nvoid: {void}"
}

pub const mark_commands = ["collect", "void", "reopen"]

pub fn contents_of(file: Str) -> Text { read_file(file) else panic("the test has made this file") }

// The file that holds a state with this JSON.
pub fn sealed(state: Str) -> Text {
  "\{\n  \"crc32\": \"{crc.crc32(0, state).hex(8)}\",\n  \"state\": {state}\n}\n"
}

// These are files as they were saved before they had a checksum.
pub const old_office = `{"leased":5003}` + "\n"

pub const old_desk = `{"id":"49d66b04","holdings":[{"block":{"first":0,"size":3},"issued":3},`
  + `{"block":{"first":5003,"size":2},"issued":1}]}`
  + "\n"

pub fn expect_damaged(arguments: Str, file: Str) {
  before = read_file_bytes(file)
  ran = run_command(arguments)
  expect ran.exit_code == 3 and ran.stdout == ""
  expect ran.stderr.starts_with("claimtag: \"{file}\" is damaged")
  expect read_file_bytes(file) == before
}

pub fn expect_no_overlap(runs: [CommandResult]) {
  var leased = Set<Int>()
  for ran in runs {
    for slip in ran.stdout.lines() {
      block = Lease.from_slip(slip).block
      for serial in block.first..block.first + block.size {
        expect not leased.has(serial)
        leased.add(serial)
      }
    }
  }
}
