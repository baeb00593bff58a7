// Gives an office or a desk as text with a checksum, and reads that back, or says why it can't. The
// text is what a state file holds, and a program may keep it anywhere else.
//
// Here and in saving.stet, a `state` is an office or a desk. Its JSON alone is `plain`, and the
// bytes that are kept, with a seal or without one, are `stored`.

pub module

must only panic explicitly

import json { Json }
import ./desks { Desk }
import ./offices { Office }
import ./seals { seal, unseal }

part proofs/texts, proofs/steps

// Why a saved state can't be read. Only one that's `damaged` has to be replaced.
pub type Problem = damaged | is_office | is_desk | newer_version

pub data Unreadable { problem: Problem, reason: json.Error }

Unreadable is Shown {
  fn text(self) -> LogLine {
    match @problem {
      :damaged => "the stored text is damaged: {@reason}"
      :is_office => "the stored text is of the wrong kind: it's an office's"
      :is_desk => "the stored text is of the wrong kind: it's a desk's"
      :newer_version => "the stored text has an unknown name, so a newer version may have saved it"
    }
  }
}

// Store the text exactly, since even a change to its spaces or line endings counts as damage.
pub fn encode_office(office: Office) -> Text { encode_text(office) }

pub fn encode_desk(desk: Desk) -> Text { encode_text(desk) }

// Reads what `encode_office` gave, or an office's plain JSON. That has no checksum, so damage to it
// is noticed only if it leaves an unknown name or an impossible state.
pub fn decode_office(stored: [u8]) -> Office fails Unreadable { decode<Office>(stored) }

pub fn decode_desk(stored: [u8]) -> Desk fails Unreadable { decode<Desk>(stored) }

fn encode_text<State: Json>(state: State) -> Text {
  claim result.bytes == encode(state) and stands_for(result.bytes, state)

  encode(state).into_text() else panic("JSON and its seal are both text")
}

internal fn encode<State: Json>(state: State) -> List<u8> {
  claim stands_for(result, state)

  seal(json.encode(state))
}

internal fn decode<State: Json + Owned>(stored: [u8]) -> State fails Unreadable {
  claim if succeeds { stands_for(stored, result) }

  plain = unseal(stored) else fail broken_seal()
  json.decode_saved<State>(plain) catch reason { fail diagnose(stored, plain, reason) }
}

// Says why `plain`, the JSON in `stored`, wasn't read as the kind that was asked for.
fn diagnose(stored: [u8], plain: [u8], take reason: json.Error) -> Unreadable {
  if reads_as<Office>(plain) { return Unreadable { problem: :is_office, reason } }
  if reads_as<Desk>(plain) { return Unreadable { problem: :is_desk, reason } }
  if not is_unknown_name(reason) { return Unreadable { problem: :damaged, reason } }
  if seals.was_sealed(stored) { return Unreadable { problem: :newer_version, reason } }

  // A newer version would have sealed it, so this is damage. The unknown name may be a seal's own.
  if seals.has_trace_of_seal(stored) { return broken_seal() }
  damaged("it has an unknown name in it")
}

fn reads_as<State: Json + Owned>(plain: [u8]) -> Bool {
  _ = json.decode_saved<State>(plain) catch _ { return false }
  true
}

// A json.Error has no cause for this, so only its words tell.
fn is_unknown_name(error: json.Error) -> Bool {
  error.reason.unquoted().contains("isn't known to this version")
}

fn broken_seal() -> Unreadable { damaged("it doesn't match its checksum") }

fn damaged(take reason: LogLine) -> Unreadable {
  Unreadable { problem: :damaged, reason: json.Error { path: "", reason } }
}

// Whether these bytes are read as this state.
internal spec fn stands_for<State: Json>(stored: [u8], state: State) -> Bool {
  unseal(stored) is some(plain)
    and is_utf8(json.unmarked(plain))
    and json.means_as_saved(json.unmarked(plain), state)
}
