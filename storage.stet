// Turns an office or a desk into what's saved, and reads that back, or says why it can't.

pub module

must only panic explicitly

import json { Json }
import ./desks { Desk }
import ./offices { Office }
import ./seals { seal, unseal }

// Why a saved state can't be read. Only one that's `damaged` has to be replaced.
pub type Problem = damaged | is_office | is_desk | newer_version

pub data Unreadable { problem: Problem, reason: json.Error }

pub fn encode_office(office: Office) -> Text { json.encode(office) }

pub fn encode_desk(desk: Desk) -> Text { json.encode(desk) }

pub fn decode_office(stored: [u8]) -> Office fails json.Error { json.decode<Office>(stored) }

pub fn decode_desk(stored: [u8]) -> Desk fails json.Error { json.decode<Desk>(stored) }

internal fn encode<State: Json>(state: State) -> List<u8> {
  claim stands_for(result, state)

  seal(json.encode(state))
}

internal fn decode<State: Json + Owned>(saved: [u8]) -> State fails Unreadable {
  claim if succeeds { stands_for(saved, result) }

  state = unseal(saved) else fail damaged("it doesn't match its checksum")
  json.decode_saved<State>(state) catch reason { fail diagnose(saved, state, reason) }
}

// Says why `state`, the JSON in `saved`, wasn't read as the kind that was asked for.
fn diagnose(saved: [u8], state: [u8], take reason: json.Error) -> Unreadable {
  if reads_as<Office>(state) { return Unreadable { problem: :is_office, reason } }
  if reads_as<Desk>(state) { return Unreadable { problem: :is_desk, reason } }
  if not is_unknown_name(reason) { return Unreadable { problem: :damaged, reason } }
  if seals.was_sealed(saved) { return Unreadable { problem: :newer_version, reason } }

  // A newer version would have sealed it. A seal that has been reformatted isn't seen as one, so
  // its own names are unknown.
  if saved.contains(`"crc32"`) { return damaged("it doesn't match its checksum") }
  damaged("it has an unknown name in it")
}

fn reads_as<State: Json + Owned>(state: [u8]) -> Bool {
  _ = json.decode_saved<State>(state) catch _ { return false }
  true
}

// A json.Error has no cause for this, so only its words tell.
fn is_unknown_name(error: json.Error) -> Bool {
  error.reason.unquoted().contains("isn't known to this version")
}

fn damaged(take reason: LogLine) -> Unreadable {
  Unreadable { problem: :damaged, reason: json.Error { path: "", reason } }
}

pub proof fn a_text_reads_back(office: Office, desk: Desk) {
  claim identical(decode_office(encode_office(office)), office)
  claim identical(decode_desk(encode_desk(desk)), desk)
}

// A damaged text is refused, unless it still reads as just what was stored.
pub proof fn a_changed_text_is_never_misread(office: Office, desk: Desk, at: Size, wrong: u8) {
  claim if at < encode_office(office).size
      and decode_office(encode_office(office).bytes.with_item_at(at, wrong)) returns found {
    identical(found, office)
  }

  claim if at < encode_desk(desk).size
      and decode_desk(encode_desk(desk).bytes.with_item_at(at, wrong)) returns found {
    identical(found, desk)
  }
}

pub proof fn a_cut_text_is_never_misread(office: Office, desk: Desk, size: Size) {
  claim if decode_office(encode_office(office).bytes.first_items(size)) returns found {
    identical(found, office)
  }

  claim if decode_desk(encode_desk(desk).bytes.first_items(size)) returns found {
    identical(found, desk)
  }
}

// Whether these contents are read as this state.
internal spec fn stands_for<State: Json>(contents: [u8], state: State) -> Bool {
  unseal(contents) is some(text)
    and is_utf8(json.unmarked(text))
    and json.means_as_saved(json.unmarked(text), state)
}
