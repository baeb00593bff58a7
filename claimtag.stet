// Keeps the office and each desk in a file. Changes to one file take turns, even across processes,
// and each is on disk before its result is returned. So a crash can waste numbers, but can't repeat
// them.
//
// A call that has waited `wait` for its turn fails with an `io.Error` whose reason is `:busy`, and
// has changed nothing. Unlike a task's deadline, `wait` never cuts a save short.

pub module

must only panic explicitly

import clock { random_id }
import file_details
import io
import json { Json }
import system { Disk, Fs }
import ./codes { Mistake, Serial, Series, is_code, serial_of }
import ./desks { CodeState, Counts, Desk, WrongState, was_marked }
import ./leases { BlockSize, DeskId, Lease }
import ./offices { Office, is_in_series, was_leased }
import ./seals
import ./storage { Problem, encode, stands_for }

// A file is only ever written by `change`, or by a call that can't replace one.
claim never uses files except [files.read, change, io.save_new]

// The file is damaged, holds the other kind of state, or may be from a newer version.
pub data Unreadable { file: Text, reason: json.Error, problem: Problem = :damaged }

Unreadable is Shown {
  fn text(self) -> LogLine {
    match @problem {
      :damaged => "{@file} is damaged: {@reason}"
      :is_office => "{@file} is the wrong kind of file: it's an office's file"
      :is_desk => "{@file} is the wrong kind of file: it's a desk's file"
      :newer_version => "{@file} has an unknown name in it, so a newer version may have saved it"
    }
  }
}

// The file has more than one name, so it can't be changed until all but one are removed.
pub data HardLinked { file: Text }

HardLinked is Shown {
  fn text(self) -> LogLine {
    "{@file} has another name (a hard link), and could repeat codes, so remove all but one"
  }
}

// Fails if the file exists, since starting again would lease the same numbers again.
pub fn create_office(path: Path, wait: Duration = forever) fails io.Error
    uses Clock, Log, Random, Timer, files {
  claim never uses files except [io.save_new]
  claim if succeeds {
    was_created<Office>(path)
      and last encode<Office>(office) returned _
      and identical(office, Office.new())
  }

  io.save_new(path, encode(Office.new()), wait)
}

pub fn lease(office_path: Path, desk: DeskId, size: BlockSize, wait: Duration = forever) -> Lease
    fails Unreadable | HardLinked | io.Error | offices.TooFewLeft
    uses Clock, Log, Random, Timer, files {
  claim if succeeds { was_updated<Office>(office_path) }

  // The block was free in the file, and the saved office counts all of it. Until a series is used,
  // it starts where the file's leases ended.
  claim if succeeds {
    last decode<Office> returned was
      and last encode<Office>(now) returned _
      and result.desk == desk
      and result.block.size == size
      and was_leased(was, now, result.block)
      and now.leased == result.block.first + size
      and now.has_used_series() == was.has_used_series()
      and (was.has_used_series() or result.block.first == was.leased)
  }

  granted = change(office_path, wait, (edit office: Office) => office.lease(desk, size))

  // `was_updated` is too long a search here unless it's taken in parts.
  prove io.update.calls.size <= 1 and io.update(office_path) returned _
  prove last decode<Office>(_, saved) returned _
    and (any Fs.read returned :ok(found) { found == saved })
  prove last encode<Office>(state) returned contents
    and (was_written(contents) or was_kept(state, contents))
  granted
}

// Like `lease`, but all of the block's codes begin with the series' character.
pub fn lease_in_series(
  office_path: Path,
  desk: DeskId,
  size: BlockSize,
  series: Series,
  wait: Duration = forever,
) -> Lease fails Unreadable | HardLinked | io.Error | offices.TooFewInSeries
    uses Clock, Log, Random, Timer, files {
  claim if succeeds { was_updated<Office>(office_path) }

  // The block was free in the file, and the saved office counts all of it.
  claim if succeeds {
    last decode<Office> returned was
      and last encode<Office>(now) returned _
      and result.desk == desk
      and result.block.size == size
      and was_leased(was, now, result.block)
      and now.leased == was.leased
  }

  claim if succeeds { is_in_series(result.block, series) }

  change(office_path, wait, (edit office: Office) => office.lease_in_series(desk, size, series))
}

// Fails if the file exists. The id is random, and not a name that someone chooses, so that a desk
// that's set up again can't accept the slips that it has already used.
pub fn create_desk(path: Path, wait: Duration = forever) -> DeskId fails io.Error
    uses Clock, Log, Random, Timer, files {
  claim never uses files except [io.save_new]
  claim if succeeds {
    was_created<Desk>(path)
      and last encode<Desk>(desk) returned _
      and identical(desk, Desk.new(result))
  }

  id = DeskId.of(random_id(1 << 32).hex(8)) else panic("32 bits are 8 hex digits")
  io.save_new(path, encode(Desk.new(id)), wait)
  id
}

pub fn accept(desk_path: Path, granted: Lease, wait: Duration = forever)
    fails Unreadable | HardLinked | desks.Refusal | io.Error uses Clock, Log, Random, Timer, files {
  claim if succeeds { was_updated<Desk>(desk_path) }

  // The saved desk has the lease's block too, and remembers just the numbers that it had issued.
  claim if succeeds {
    last decode<Desk> returned was
      and last encode<Desk>(now) returned _
      and now.id == was.id
      and now.id == granted.desk
      and now.has_accepted(granted.block)
      and every serial: Int {
        now.holds(serial) == (was.holds(serial) or granted.block.has(serial))
          and now.has_issued(serial) == was.has_issued(serial)
          and now.state_of(serial) == was.state_of(serial)
      }
  }

  _ = change(desk_path, wait, (edit desk: Desk) => desk.accept(granted))
}

pub fn issue(desk_path: Path, wait: Duration = forever) -> Text
    fails Unreadable | HardLinked | desks.Refusal | io.Error uses Clock, Log, Random, Timer, files {
  claim if succeeds { was_updated<Desk>(desk_path) }

  // The code's number was unused in the file, and the saved desk adds it to those it has issued.
  claim if succeeds {
    last decode<Desk> returned was
      and last encode<Desk>(now) returned _
      and is_code(result.bytes)
      and was.holds(serial_of(result.bytes))
      and not was.has_issued(serial_of(result.bytes))
      and now.id == was.id
      and every serial: Int {
        now.holds(serial) == was.holds(serial)
          and now.has_issued(serial)
            == (was.has_issued(serial) or serial == serial_of(result.bytes))
          and now.state_of(serial)
            == if serial == serial_of(result.bytes) { :held } else { was.state_of(serial) }
      }
  }

  code = change(desk_path, wait, (edit desk: Desk) => desk.issue())

  // As in `lease`, this takes `was_updated` in parts.
  prove io.update.calls.size <= 1 and io.update(desk_path) returned _
  prove last decode<Desk>(_, saved) returned _
    and (any Fs.read returned :ok(found) { found == saved })
  prove last encode<Desk>(state) returned contents
    and (was_written(contents) or was_kept(state, contents))
  code
}

// Hands a bag back: a held code becomes collected. Like `void` and `reopen`, it returns the code in
// capitals, once the change is on disk.
pub fn collect(desk_path: Path, code: Str, wait: Duration = forever) -> Text
    fails Unreadable | HardLinked | Mistake | desks.Refusal | WrongState | io.Error
    uses Clock, Log, Random, Timer, files {
  claim if succeeds {
    was_updated<Desk>(desk_path) and was_changed(code, [:held], :collected)
  }

  claim if succeeds { result == codes.encode(serial_of(code.bytes)) }

  mark(desk_path, code, :collected, wait)
}

// Cancels a spoiled tag that has no bag: a held code becomes void.
pub fn void(desk_path: Path, code: Str, wait: Duration = forever) -> Text
    fails Unreadable | HardLinked | Mistake | desks.Refusal | WrongState | io.Error
    uses Clock, Log, Random, Timer, files {
  claim if succeeds {
    was_updated<Desk>(desk_path) and was_changed(code, [:held], :void)
  }

  claim if succeeds { result == codes.encode(serial_of(code.bytes)) }

  mark(desk_path, code, :void, wait)
}

// Undoes a mistake: a collected or void code is held again.
pub fn reopen(desk_path: Path, code: Str, wait: Duration = forever) -> Text
    fails Unreadable | HardLinked | Mistake | desks.Refusal | WrongState | io.Error
    uses Clock, Log, Random, Timer, files {
  claim if succeeds {
    was_updated<Desk>(desk_path) and was_changed(code, [:collected, :void], :held)
  }

  claim if succeeds { result == codes.encode(serial_of(code.bytes)) }

  mark(desk_path, code, :held, wait)
}

fn mark(desk_path: Path, code: Str, to: CodeState, wait: Duration) -> Text {
  claim if succeeds { was_updated<Desk>(desk_path) }
  claim if succeeds {
    was_changed(code, if to == :held { [:collected, :void] } else { [:held] }, to)
  }

  claim if succeeds { result == codes.encode(serial_of(code.bytes)) }

  change(desk_path, wait, (edit desk: Desk) => desk.mark(code, to))
}

// A desk as it was when its file was read, for looking only. It mustn't give out its Desk, even as
// JSON, since a code that came from that copy wouldn't be saved, and would come out again.
pub type DeskView { pub readonly id: DeskId, desk: Desk }

pub fn read_desk(path: Path) -> DeskView fails Unreadable | io.Error uses files.read {
  claim if succeeds {
    last io.read(path) returned saved
      and stands_for(saved, result.desk)
      and result.id == result.desk.id
  }

  desk = decode<Desk>(path, io.read(path))
  DeskView { id: desk.id, desk }
}

pub fn DeskView.codes_left(self) -> Int { @desk.codes_left() }

// Like `codes.verify`, but also rejects a code that this desk hasn't issued.
pub fn DeskView.verify(self, code: Str) -> Serial fails Mistake | desks.Refusal {
  @desk.verify(code)
}

// Returns a code's state. It rejects what `verify` does.
pub fn DeskView.state(self, code: Str) -> CodeState fails Mistake | desks.Refusal {
  @desk.state(code)
}

// Returns the held codes, in the order that they were issued.
pub fn DeskView.held(self) -> List<Text> { @desk.held() }

pub fn DeskView.counts(self) -> Counts { @desk.counts() }

pub fn DeskView.has_issued(self, serial: Int) -> Bool { @desk.has_issued(serial) }

// Whether a number is in one of this desk's blocks.
pub fn DeskView.holds(self, serial: Int) -> Bool { @desk.holds(serial) }

// Whether a change to a desk that failed with this error failed in saving, and not because the file
// is busy, missing, unreadable or hard-linked.
pub fn is_failed_save(desk_path: Path, failure: io.Error) -> Bool uses files {
  if failure.reason is :busy { return false }

  // Any error after the file was replaced has this reason, and the disk may now fail reads too.
  if failure.reason is :other { return true }

  // In a folder that can't be written, an update fails before it has looked at the file. So look
  // now, and if the disk won't say, take the file to be sound.
  is_changeable_desk(desk_path) catch e {
    e is io.Error(error) and error.reason is not (:missing | :not_folder | :invalid | :denied)
  }
}

fn is_changeable_desk(path: Path) -> Bool {
  if io.stat(path)?.kind != :file { return false }  // Reading a pipe or a device may never end.
  _ = read_desk(path)
  refuse_hard_links(path)
  true
}

// Applies `action` to the saved state, and returns its result once the new state is on disk.
fn change<State: Json + Owned + Copy + Equal, Result: Owned, E>(
  path: Path,
  wait: Duration,
  action: pure fn(edit State) -> Result fails E,
) -> Result {
  // It decodes only what it has just read, and writes only what it has just encoded.
  claim before decode<State>(_, saved) { last Fs.read returned :ok(found) and found == saved }
  claim before Disk.write_at(_, _, written) {
    last encode<State> returned contents and written == contents
  }

  claim if succeeds { was_updated<State>(path) }

  var outcome: Result? = none
  io.update(path, wait: wait, contents => {
    // A missing file is never taken for a new one, which would start from the beginning.
    saved = contents else fail io.error(path, :missing)
    was = decode<State>(path, saved)
    refuse_hard_links(path)
    var state = copy was
    outcome = action(edit state)
    updated = encode(state)

    // A file with no seal is left as it is until its state changes.
    prove are_equal(was, state) == (state == was)
    if state == was { copy saved } else { updated }
  })

  outcome else panic("a successful update has called its closure")
}

// A save replaces the file under just one name. Any other would keep the old state, and hand out
// the same numbers again.
fn refuse_hard_links(path: Path) {
  metadata = file_details.metadata(path, follow: true) else fail io.error(path, :missing)
  if metadata.links > 1 { fail HardLinked { file: path.display() } }
}

fn decode<State: Json + Owned>(path: Path, saved: [u8]) -> State {
  claim if succeeds { stands_for(saved, result) }

  storage.decode<State>(saved) catch e {
    fail Unreadable { file: path.display(), reason: e.reason, problem: e.problem }
  }
}

// Whichever kind it's read as, and whether it has a checksum or not.
pub proof fn a_sound_file_is_never_called_damaged(
  path: Path,
  contents: [u8],
  office: Office,
  desk: Desk,
) {
  require stands_for(contents, office) or stands_for(contents, desk)

  claim not (decode<Office>(path, contents) fails Unreadable { problem: :damaged, .. })
  claim not (decode<Desk>(path, contents) fails Unreadable { problem: :damaged, .. })
}

// A restart changes nothing, so the rule in proved.stet holds across restarts too.
pub proof fn a_saved_state_reads_back(path: Path, office: Office, desk: Desk) {
  claim identical(decode<Office>(path, encode(office)), office)
  claim identical(decode<Desk>(path, encode(desk)), desk)

  maps_go_by_entries()
  storage.a_desk_is_read_exactly(encode(desk), desk)
}

// Earlier versions saved a state as one line of JSON, with no checksum.
pub proof fn an_old_file_reads_back(path: Path, office: Office, desk: Desk) {
  claim identical(decode<Office>(path, concat([json.encode(office), "\n"])), office)
  claim identical(decode<Desk>(path, concat([json.encode(desk), "\n"])), desk)

  seals.one_line_has_no_seal(concat([json.encode(office), "\n"]))
  seals.one_line_has_no_seal(concat([json.encode(desk), "\n"]))
  prove stands_for(concat([json.encode(office), "\n"]), office)
  storage.a_desk_is_read_exactly(concat([json.encode(desk), "\n"]), desk)
}

// A damaged file is refused, unless it still reads as just what was saved.
pub proof fn a_changed_byte_is_never_misread(
  path: Path,
  office: Office,
  desk: Desk,
  at: Size,
  wrong: u8,
) {
  claim if at < encode(office).size
      and decode<Office>(path, encode(office).with_item_at(at, wrong)) returns found {
    identical(found, office)
  }

  claim if at < encode(desk).size
      and decode<Desk>(path, encode(desk).with_item_at(at, wrong)) returns found {
    identical(found, desk)
  }

  storage.a_change_is_never_misread(office, desk, at, wrong)
}

pub proof fn a_cut_file_is_never_misread(path: Path, office: Office, desk: Desk, size: Size) {
  claim if decode<Office>(path, encode(office).first_items(size)) returns found {
    identical(found, office)
  }

  claim if decode<Desk>(path, encode(desk).first_items(size)) returns found {
    identical(found, desk)
  }

  storage.a_cut_is_never_misread(office, desk, size)
}

// Whether this file was created, with the state that was last encoded.
spec fn was_created<State: Json>(path: Path) -> Bool {
  last encode<State> returned contents and last io.save_new(path, contents) returned _
}

// Whether there was just one update, which was of this file, and succeeded. The state that was last
// decoded is one that it read from the disk, and the one that was last encoded is what it left
// there. So a claim about those two states is a claim about the file.
spec fn was_updated<State: Json + Owned + Copy + Equal>(path: Path) -> Bool {
  io.update.calls.size <= 1
    and io.update(path) returned _
    and last decode<State>(_, saved) returned _
    and (any Fs.read returned :ok(found) { found == saved })
    and last encode<State>(state) returned contents
    and (was_written(contents) or was_kept(state, contents))
}

// Whether the desk that was read had this code in one of the states `from`, and the one that was
// saved differs from it only by having the code in the state `to`.
spec fn was_changed(code: Str, from: [CodeState], to: CodeState) -> Bool {
  last decode<Desk> returned was
    and last encode<Desk>(now) returned _
    and was.state_of_code(code) is some(state)
    and from.has(state)
    and was_marked(was, now, code, to)
}

spec fn was_written(contents: [u8]) -> Bool {
  last Disk.write_at(_, 0, written) returned :done
    and written == contents
    and last Disk.publish returned :done
}

// An update that leaves the state as it was, as for a repeated slip, doesn't replace the file. The
// file then has those very contents, or stands for an equal state, whose sets may be in another
// order.
spec fn was_kept<State: Json + Owned + Copy + Equal>(state: State, contents: [u8]) -> Bool {
  last Fs.read returned :ok(found)
    and (found == contents
      or (last decode<State>(_, saved) returned was and found == saved and are_equal(was, state)))
}

// This is opaque, since the proof of `change` reaches its limit if it compares offices by parts.
spec fn are_equal<State: Equal>(a: State, b: State) -> Bool {
  opaque
  a == b
}
