// Keeps the office and each desk in a file. Updates of one file take turns, even across processes,
// and each is on disk before its result is returned. So a crash can waste numbers, but can't repeat
// them.
//
// A call that has waited `wait` for its turn fails with an `io.Error` whose reason is `:busy`, and
// has changed nothing. Unlike a task's deadline, `wait` never cuts a save short.

pub module

must only panic explicitly

import clock { random_id }
import file_details
import io
import json { Json }
import system { Disk, Fs }
import ./codes { Mistake, Serial, Series, is_code, serial_of }
import ./desks { CodeState, Counts, Desk, WrongState, was_marked }
import ./leases { BlockSize, DeskId, Lease }
import ./offices { Office, is_in_series, was_leased }
import ./seals
import ./storage { Problem, encode, stands_for }

part saving, views, proofs/files

// A file is only ever written by `update_file`, or by a call that can't replace one.
claim never uses files except [files.read, update_file, io.save_new]

// The file is damaged, holds the other kind of state, or may be from a newer version.
pub data Unreadable { file: Text, reason: json.Error, problem: Problem = :damaged }

Unreadable is Shown {
  fn text(self) -> LogLine {
    match @problem {
      :damaged => "{@file} is damaged: {@reason}"
      :is_office => "{@file} is the wrong kind of file: it's an office's file"
      :is_desk => "{@file} is the wrong kind of file: it's a desk's file"
      :newer_version => "{@file} has an unknown name in it, so a newer version may have saved it"
    }
  }
}

// The file has more than one name, so it can't be updated until all but one are removed.
pub data HardLinked { file: Text }

HardLinked is Shown {
  fn text(self) -> LogLine {
    "{@file} has another name (a hard link), and could repeat codes, so remove all but one"
  }
}

// Fails if the file exists, since starting again would lease the same numbers again.
pub fn create_office(path: Path, wait: Duration = forever) fails io.Error
    uses Clock, Log, Random, Timer, files {
  claim never uses files except [io.save_new]
  claim if succeeds {
    was_created<Office>(path)
      and last encode<Office>(office) returned _
      and identical(office, Office.new())
  }

  io.save_new(path, encode(Office.new()), wait)
}

pub fn lease(office_path: Path, desk: DeskId, size: BlockSize, wait: Duration = forever) -> Lease
    fails Unreadable | HardLinked | io.Error | offices.TooFewLeft
    uses Clock, Log, Random, Timer, files {
  claim if succeeds { was_updated<Office>(office_path) }

  // The block was free in the file, and the saved office counts all of it. Until a series is used,
  // it starts where the file's leases ended.
  claim if succeeds {
    last decode<Office> returned was
      and last encode<Office>(now) returned _
      and result.desk == desk
      and result.block.size == size
      and was_leased(was, now, result.block)
      and now.leased == result.block.first + size
      and now.has_used_series() == was.has_used_series()
      and (was.has_used_series() or result.block.first == was.leased)
  }

  granted = update_file(office_path, wait, (edit office: Office) => office.lease(desk, size))
  prove was_saved<Office>()
  granted
}

// Like `lease`, but all of the block's codes begin with the series' character.
pub fn lease_in_series(
  office_path: Path,
  desk: DeskId,
  size: BlockSize,
  series: Series,
  wait: Duration = forever,
) -> Lease fails Unreadable | HardLinked | io.Error | offices.TooFewInSeries
    uses Clock, Log, Random, Timer, files {
  claim if succeeds { was_updated<Office>(office_path) }

  // The block was free in the file, and the saved office counts all of it.
  claim if succeeds {
    last decode<Office> returned was
      and last encode<Office>(now) returned _
      and result.desk == desk
      and result.block.size == size
      and was_leased(was, now, result.block)
      and now.leased == was.leased
  }

  claim if succeeds { is_in_series(result.block, series) }

  update_file(
    office_path,
    wait,
    (edit office: Office) => office.lease_in_series(desk, size, series),
  )
}

// Fails if the file exists. The id is random, and not a name that someone chooses, so that a desk
// that's set up again can't accept the slips that it has already used.
pub fn create_desk(path: Path, wait: Duration = forever) -> DeskId fails io.Error
    uses Clock, Log, Random, Timer, files {
  claim never uses files except [io.save_new]
  claim if succeeds {
    was_created<Desk>(path)
      and last encode<Desk>(desk) returned _
      and identical(desk, Desk.new(result))
  }

  id = DeskId.of(random_id(1 << 32).hex(8)) else panic("32 bits are 8 hex digits")
  io.save_new(path, encode(Desk.new(id)), wait)
  id
}

pub fn accept(desk_path: Path, granted: Lease, wait: Duration = forever)
    fails Unreadable | HardLinked | desks.Refusal | io.Error uses Clock, Log, Random, Timer, files {
  claim if succeeds { was_updated<Desk>(desk_path) }

  // The saved desk has the lease's block too, and remembers just the numbers that it had issued.
  claim if succeeds {
    last decode<Desk> returned was
      and last encode<Desk>(now) returned _
      and now.id == was.id
      and now.id == granted.desk
      and now.has_accepted(granted.block)
      and every serial: Int {
        now.holds(serial) == (was.holds(serial) or granted.block.has(serial))
          and now.has_issued(serial) == was.has_issued(serial)
          and now.state_of(serial) == was.state_of(serial)
      }
  }

  _ = update_file(desk_path, wait, (edit desk: Desk) => desk.accept(granted))
}

pub fn issue(desk_path: Path, wait: Duration = forever) -> Text
    fails Unreadable | HardLinked | desks.Refusal | io.Error uses Clock, Log, Random, Timer, files {
  claim if succeeds { was_updated<Desk>(desk_path) }

  // The code's number was unused in the file, and the saved desk adds it to those it has issued.
  claim if succeeds {
    last decode<Desk> returned was
      and last encode<Desk>(now) returned _
      and is_code(result.bytes)
      and was.holds(serial_of(result.bytes))
      and not was.has_issued(serial_of(result.bytes))
      and now.id == was.id
      and every serial: Int {
        now.holds(serial) == was.holds(serial)
          and now.has_issued(serial)
            == (was.has_issued(serial) or serial == serial_of(result.bytes))
          and now.state_of(serial)
            == if serial == serial_of(result.bytes) { :held } else { was.state_of(serial) }
      }
  }

  code = update_file(desk_path, wait, (edit desk: Desk) => desk.issue())
  prove was_saved<Desk>()
  code
}

// Hands a bag back: a held code becomes collected. Like `void` and `reopen`, it returns the code in
// capitals, once its new state is on disk.
pub fn collect(desk_path: Path, code: Str, wait: Duration = forever) -> Text
    fails Unreadable | HardLinked | Mistake | desks.Refusal | WrongState | io.Error
    uses Clock, Log, Random, Timer, files {
  claim if succeeds { was_updated<Desk>(desk_path) }
  claim if succeeds { was_mark_saved(code, [:held], :collected, result) }

  mark(desk_path, code, :collected, wait)
}

// Cancels a spoiled tag that has no bag: a held code becomes void.
pub fn void(desk_path: Path, code: Str, wait: Duration = forever) -> Text
    fails Unreadable | HardLinked | Mistake | desks.Refusal | WrongState | io.Error
    uses Clock, Log, Random, Timer, files {
  claim if succeeds { was_updated<Desk>(desk_path) }
  claim if succeeds { was_mark_saved(code, [:held], :void, result) }

  mark(desk_path, code, :void, wait)
}

// Undoes a mistake: a collected or void code is held again.
pub fn reopen(desk_path: Path, code: Str, wait: Duration = forever) -> Text
    fails Unreadable | HardLinked | Mistake | desks.Refusal | WrongState | io.Error
    uses Clock, Log, Random, Timer, files {
  claim if succeeds { was_updated<Desk>(desk_path) }
  claim if succeeds { was_mark_saved(code, [:collected, :void], :held, result) }

  mark(desk_path, code, :held, wait)
}

// The three calls above claim this again, each with its own states, since that's their promise.
fn mark(desk_path: Path, code: Str, to: CodeState, wait: Duration) -> Text {
  claim if succeeds { was_updated<Desk>(desk_path) }
  claim if succeeds { was_mark_saved(code, desks.states_before(to), to, result) }

  marked = update_file(desk_path, wait, (edit desk: Desk) => desk.mark(code, to))
  prove was_saved<Desk>()
  marked
}

// Whether the desk that was read had the code in one of the states `from`, the one that was saved
// differs from it only by having the code in the state `to`, and `answer` is the code in capitals.
spec fn was_mark_saved(code: Str, from: [CodeState], to: CodeState, answer: Str) -> Bool {
  last decode<Desk> returned was
    and last encode<Desk>(now) returned _
    and was.state_of_code(code) is some(state)
    and from.has(state)
    and was_marked(was, now, code, to)
    and answer == codes.encode(serial_of(code.bytes))
}
