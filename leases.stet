// A lease gives one desk a block of serial numbers. It travels from the office to the desk as a
// slip, which is one line of text that can be sent as a message or read out.

pub module

must only panic explicitly

import crc
import json { Json }
import ./codes { Serial, serial_count }

pub type DeskId = Text where is_desk_id(it), "must be 8 characters from 0-9 and a-f"
pub type BlockSize = Int where 1 <= it <= serial_count

pub data Block { first: Serial, size: BlockSize } where first + size <= serial_count
pub Block is Json

pub data Lease { desk: DeskId, block: Block }
pub data DamagedSlip {}

DamagedSlip is Shown {
  fn text(self) -> LogLine { "that isn't a slip, or it was copied wrongly" }
}

pub fn is_desk_id(text: Str) -> Bool {
  text.size == 8 and text.bytes.all(byte => byte is '0'..='9' | 'a'..='f')
}

pub fn Block.has(self, serial: Int) -> Bool { @first <= serial < @first + @size }

pub fn Block.overlaps(self, other: Block) -> Bool { @has(other.first) or other.has(@first) }

// Returns DESK-FIRST-SIZE-CHECKSUM. Without the checksum, one wrong digit could give a desk part of
// another desk's block.
pub fn Lease.slip(self) -> Text {
  terms = "{@desk}-{@block.first}-{@block.size}"
  "{terms}-{crc.crc32(0, terms).hex(8)}"
}

// Reads a slip, whose letters may be in either case.
pub fn Lease.from_slip(slip: Str) -> Lease fails DamagedSlip {
  // It reads nothing but what `slip` writes.
  claim if succeeds { result.slip() == slip.lower_ascii() }

  text = slip.lower_ascii()
  lease = read_terms(text) else fail DamagedSlip {}
  if lease.slip() != text { fail DamagedSlip {} }
  lease
}

fn read_terms(slip: Str) -> Lease? {
  [desk, first_digits, size_digits, _] = slip.split('-').list() else return none
  first = try Serial.of(try first_digits.to_int())
  size = try BlockSize.of(try size_digits.to_int())
  if first + size > serial_count { return none }
  Lease { desk: try DeskId.of(desk), block: Block { first, size } }
}

// `typed` is the lease's slip, with any of its letters in capitals.
pub proof fn a_slip_reads_back_in_any_case(lease: Lease, typed: Str) {
  require typed.lower_ascii() == lease.slip()

  claim Lease.from_slip(typed) == lease

  terms_read_back(lease)
}

pub proof fn a_slip_reads_back(lease: Lease) {
  claim Lease.from_slip(lease.slip()) == lease

  // A slip has no capitals, so putting it in lower case changes nothing.
  prove every c in signed_decimal(lease.block.first) { c is '0'..='9' }
  prove every c in signed_decimal(lease.block.size) { c is '0'..='9' }
  prove every c in lease.slip().bytes { c is '0'..='9' | 'a'..='f' | '-' }

  terms_read_back(lease)
}

proof fn terms_read_back(lease: Lease) {
  claim read_terms(lease.slip()) == lease

  spec first = signed_decimal(lease.block.first)
  spec size = signed_decimal(lease.block.size)
  spec terms = lease.desk.bytes + ['-'] + first + ['-'] + size
  spec checksum = crc.crc32(0, terms).hex(8).bytes
  prove lease.slip().bytes == terms + ['-'] + checksum

  // No part has a dash.
  prove not (lease.desk.bytes.has('-') or first.has('-') or size.has('-') or checksum.has('-'))

  // So the slip splits just where it was joined.
  prove lease.slip().bytes.parts('-') == [lease.desk.bytes, first, size, checksum]
  int_reads_back(lease.block.first, 0)
  int_reads_back(lease.block.size, 0)
}

// A wrong digit could otherwise give a desk part of another desk's block.
pub proof fn one_wrong_character_is_refused(lease: Lease, typed: Str, at: Size, wrong: u8) {
  require at < lease.slip().size, wrong != lease.slip()[at]
  require typed.lower_ascii().bytes == lease.slip().bytes.with_item_at(at, wrong)

  claim Lease.from_slip(typed) fails DamagedSlip {}

  if Lease.from_slip(typed) returns other {
    // Both would be slips, and so have their checksums, though they differ in one character.
    slip_has_its_checksum(lease)
    slip_has_its_checksum(other)
    a_change_breaks_the_checksum(lease.slip().bytes, at, wrong)
  }
}

// Whether the text ends in a dash, and the checksum of all that's before the dash.
spec fn has_its_checksum(text: [u8]) -> Bool {
  dash = text.size - 9
  dash >= 0 and text[dash] == '-' and text[dash + 1..] == crc.crc32_of(0, text[..dash]).hex(8).bytes
}

proof fn slip_has_its_checksum(lease: Lease) { claim has_its_checksum(lease.slip().bytes) }

proof fn a_change_breaks_the_checksum(text: [u8], at: Size, wrong: u8) {
  require has_its_checksum(text), at < text.size, wrong != text[at]

  claim not has_its_checksum(text.with_item_at(at, wrong))

  // A change to the terms changes their CRC. Any other leaves the CRC, and spoils what follows.
  spec dash = text.size - 9
  if at < dash { crc.crc32_shows_change(0, text[..dash], at, wrong) }
}
