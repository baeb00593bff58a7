// How a file is saved, and the terms in which the calls in claimtag.stet claim to have saved one.

part of claimtag

// Applies `action` to the saved state, and returns its result once the new state is on disk.
fn update_file<State: Json + Owned + Copy + Equal, Result: Owned, E>(
  path: Path,
  wait: Duration,
  action: pure fn(edit State) -> Result fails E,
) -> Result {
  // It decodes only what it has just read, and writes only what it has just encoded.
  claim before decode<State>(_, stored) { last Fs.read returned :ok(found) and found == stored }
  claim before Disk.write_at(_, _, written) {
    last encode<State> returned contents and written == contents
  }

  claim if succeeds { was_updated<State>(path) }

  var outcome: Result? = none
  io.update(path, wait: wait, contents => {
    // A missing file is never taken for a new one, which would start from the beginning.
    stored = contents else fail io.error(path, :missing)
    was = decode<State>(path, stored)
    refuse_hard_links(path)
    var state = copy was
    outcome = action(edit state)
    updated = encode(state)

    // A file with no seal is left as it is until its state changes.
    prove are_equal(was, state) == (state == was)
    if state == was { copy stored } else { updated }
  })

  outcome else panic("a successful update has called its closure")
}

// A save replaces the file under just one name. Any other would keep the old state, and hand out
// the same numbers again.
fn refuse_hard_links(path: Path) {
  metadata = file_details.metadata(path, follow: true) else fail io.error(path, :missing)
  if metadata.links > 1 { fail HardLinked { file: path.display() } }
}

fn decode<State: Json + Owned>(path: Path, stored: [u8]) -> State {
  claim if succeeds { stands_for(stored, result) }

  storage.decode<State>(stored) catch e {
    fail Unreadable { file: path.display(), reason: e.reason, problem: e.problem }
  }
}

// Whether an update of a desk that failed with this error failed in saving, and not because the
// file is busy, missing, unreadable or hard-linked.
pub fn is_failed_save(desk_path: Path, failure: io.Error) -> Bool uses files {
  if failure.reason is :busy { return false }

  // Any error after the file was replaced has this reason, and the disk may now fail reads too.
  if failure.reason is :other { return true }

  // In a folder that can't be written, an update fails before it has looked at the file. So look
  // now, and if the disk won't say, take the file to be sound.
  is_updatable_desk(desk_path) catch e {
    e is io.Error(error) and error.reason is not (:missing | :not_folder | :invalid | :denied)
  }
}

fn is_updatable_desk(path: Path) -> Bool {
  if io.stat(path)?.kind != :file { return false }  // Reading a pipe or a device may never end.
  _ = read_desk(path)
  refuse_hard_links(path)
  true
}

// Whether this file was created, with the state that was last encoded.
spec fn was_created<State: Json>(path: Path) -> Bool {
  last encode<State> returned contents and last io.save_new(path, contents) returned _
}

// Whether there was just one update, which was of this file, and succeeded. The state that was last
// decoded is one that it read from the disk, and the one that was last encoded is what it left
// there. So a claim about those two states is a claim about the file.
spec fn was_updated<State: Json + Owned + Copy + Equal>(path: Path) -> Bool {
  io.update.calls.size <= 1
    and io.update(path) returned _
    and last decode<State>(_, stored) returned _
    and (any Fs.read returned :ok(found) { found == stored })
    and was_saved<State>()
}

// Whether the state that was last encoded is in the file. This is the hard part of `was_updated`,
// so where the prover would reach its limit on the whole, a call proves this first.
spec fn was_saved<State: Json + Owned + Copy + Equal>() -> Bool {
  last encode<State>(state) returned contents
    and (was_written(contents) or was_kept(state, contents))
}

spec fn was_written(contents: [u8]) -> Bool {
  last Disk.write_at(_, 0, written) returned :done
    and written == contents
    and last Disk.publish returned :done
}

// An update that leaves the state as it was, as for a repeated slip, doesn't replace the file. The
// file then has those very contents, or stands for an equal state, whose sets may be in another
// order.
spec fn was_kept<State: Json + Owned + Copy + Equal>(state: State, contents: [u8]) -> Bool {
  last Fs.read returned :ok(found)
    and (found == contents
      or (last decode<State>(_, stored) returned was and found == stored and are_equal(was, state)))
}

// This is opaque, since the proof of `update_file` reaches its limit if it compares offices by
// parts.
spec fn are_equal<State: Equal>(a: State, b: State) -> Bool {
  opaque
  a == b
}
