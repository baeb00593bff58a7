// A seal wraps the JSON of a saved state with its checksum, so that damage to the file is noticed:
//
//     {
//       "crc32": "5325e8bc",
//       "state": {"leased":5003}
//     }
//
// Earlier versions saved the state's JSON alone, so those files have no seal to check.

must only panic explicitly

import crc

pub const opening = "\{\n  \"crc32\": \""
const middle = "\",\n  \"state\": "
const closing = "\n}\n"

const middle_at = opening.size + 8
const state_at = middle_at + middle.size

pub fn seal(state: [u8]) -> List<u8> {
  concat([opening, crc.crc32(0, state).hex(8), middle, state, closing])
}

// Returns the JSON of the file's state, or none if its seal is broken.
pub fn unseal(file: [u8]) -> [u8]? {
  if not was_sealed(file) { return file }
  state = try file.slice(state_at, file.size - closing.size)
  if seal(state) == file { state } else { none }
}

// Either part is enough, so that one bad byte can't make a file pass for one that had no seal.
pub fn was_sealed(file: [u8]) -> Bool {
  file.starts_with(opening) or file.slice(middle_at, state_at) == middle.bytes
}

pub proof fn a_changed_byte_breaks_the_seal(state: [u8], at: Size, wrong: u8) {
  require at < seal(state).size, wrong != seal(state)[at]

  claim unseal(seal(state).with_item_at(at, wrong)) is none

  // A change to the state changes its CRC. Any other leaves the CRC, and spoils what's around it.
  if state_at <= at < state_at + state.size {
    crc.crc32_shows_change(0, state, at - state_at, wrong)
  }
}

// The state is one line, so what's left can't end with the closing.
pub proof fn a_cut_breaks_the_seal(state: [u8], size: Size) {
  require not state.has('\n'), opening.size <= size < seal(state).size

  claim unseal(seal(state)[..size]) is none
}

pub proof fn one_line_has_no_seal(file: [u8]) {
  require file.size > 0, not file[..file.size - 1].has('\n')

  claim unseal(file) == file

  // The opening and the middle each have a newline that isn't their last byte.
  prove if file.size >= opening.size { file[1] != '\n' }
  prove if file.size >= state_at { file[middle_at + 2] != '\n' }
}
