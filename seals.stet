// A seal wraps the JSON of a saved state with its checksum, so that damage to the file is noticed:
//
//     {
//       "crc32": "5325e8bc",
//       "state": {"leased":5003}
//     }
//
// Earlier versions saved the state's JSON alone, so those files have no seal to check.

must only panic explicitly

import crc

pub const opening = "\{\n  \"crc32\": \""
const middle = "\",\n  \"state\": "
const closing = "\n}\n"

const middle_at = opening.size + 8
const plain_at = middle_at + middle.size

pub fn seal(plain: [u8]) -> List<u8> {
  concat([opening, crc.crc32(0, plain).hex(8), middle, plain, closing])
}

// Returns the state's plain JSON, or none if the seal is broken.
pub fn unseal(stored: [u8]) -> [u8]? {
  if not was_sealed(stored) { return stored }
  plain = try stored.slice(plain_at, stored.size - closing.size)
  if seal(plain) == stored { plain } else { none }
}

// Either part is enough, so that one bad byte can't make a file pass for one that had no seal.
pub fn was_sealed(stored: [u8]) -> Bool {
  stored.starts_with(opening) or stored.slice(middle_at, plain_at) == middle.bytes
}

// A seal that has been reformatted isn't seen as one, but it still has the checksum's name.
pub fn has_trace_of_seal(stored: [u8]) -> Bool { stored.contains(`"crc32"`) }

pub proof fn a_changed_byte_breaks_the_seal(plain: [u8], at: Size, wrong: u8) {
  require at < seal(plain).size, wrong != seal(plain)[at]

  claim unseal(seal(plain).with_item_at(at, wrong)) is none

  // A change to the JSON changes its CRC. Any other leaves the CRC, and spoils what's around it.
  if plain_at <= at < plain_at + plain.size {
    crc.crc32_shows_change(0, plain, at - plain_at, wrong)
  }
}

// The JSON is one line, so what's left can't end with the closing.
pub proof fn a_cut_breaks_the_seal(plain: [u8], size: Size) {
  require not plain.has('\n'), opening.size <= size < seal(plain).size

  claim unseal(seal(plain)[..size]) is none
}

pub proof fn one_line_has_no_seal(stored: [u8]) {
  require stored.size > 0, not stored[..stored.size - 1].has('\n')

  claim unseal(stored) == stored

  // The opening has a newline that isn't its last byte.
  prove if stored.size >= opening.size { stored[1] != '\n' }

  // So does the middle.
  prove if stored.size >= plain_at { stored[middle_at + 2] != '\n' }
}
