// Keeps the office and each desk in a file. Changes to one file take turns, even across processes,
// and each is on disk before its result is returned. So a crash can waste numbers, but can't repeat
// them.

pub module

must only panic explicitly

import clock { random_id }
import io
import json { Json }
import ./desks { Desk }
import ./leases { BlockSize, DeskId, Lease }
import ./offices { Office }

// The file is damaged, or holds some other kind of state.
pub data Unreadable { file: Text, reason: json.Error }

Unreadable is Shown {
  fn text(self) -> LogLine {
    "{@file} is damaged, or is the wrong kind of file: {@reason}"
  }
}

// Fails if the file exists, since starting again would lease the same numbers again.
pub fn create_office(path: Path) fails io.Error uses Clock, Log, Random, Timer, files {
  io.save_new(path, encode(Office.new()))
}

pub fn lease(office_path: Path, desk: DeskId, size: BlockSize) -> Lease
    fails Unreadable | io.Error | offices.TooFewLeft uses Clock, Log, Random, Timer, files {
  claim if succeeds { io.update returned _ }

  change(office_path, (edit office: Office) => office.lease(desk, size))
}

// Fails if the file exists. The id is random, and not a name that someone chooses, so that a desk
// that's set up again can't accept the slips that it has already used.
pub fn create_desk(path: Path) -> DeskId fails io.Error uses Clock, Log, Random, Timer, files {
  id = DeskId.of(random_id(1 << 32).hex(8)) else panic("32 bits are 8 hex digits")
  io.save_new(path, encode(Desk.new(id)))
  id
}

pub fn accept(desk_path: Path, granted: Lease) fails Unreadable | desks.Refusal | io.Error
    uses Clock, Log, Random, Timer, files {
  _ = change(desk_path, (edit desk: Desk) => desk.accept(granted))
}

pub fn issue(desk_path: Path) -> Text fails Unreadable | desks.Refusal | io.Error
    uses Clock, Log, Random, Timer, files {
  claim if succeeds { io.update returned _ }

  change(desk_path, (edit desk: Desk) => desk.issue())
}

// Returns a copy of the desk to look at. To issue a code, call `issue`, which saves the change.
pub fn read_desk(path: Path) -> Desk fails Unreadable | io.Error uses files.read {
  decode<Desk>(path, io.read(path))
}

// Applies `action` to the saved state, and returns its result once the new state is on disk.
fn change<State: Json + Owned, Result: Owned, E>(
  path: Path,
  action: pure fn(edit State) -> Result fails E,
) -> Result {
  claim if succeeds { io.update returned _ }

  var outcome: Result? = none
  io.update(path, contents => {
    // A missing file is never taken for a new one, which would start from the beginning.
    saved = contents else fail io.error(path, :missing)
    var state = decode<State>(path, saved)
    outcome = action(edit state)
    encode(state)
  })

  outcome else panic("a successful update has called its closure")
}

fn encode<State: Json>(state: State) -> List<u8> { concat([json.encode(state), "\n"]) }

fn decode<State: Json + Owned>(path: Path, saved: [u8]) -> State {
  json.decode_saved<State>(saved) catch reason { fail Unreadable { file: path.display(), reason } }
}
