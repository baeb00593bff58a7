// Steps toward the promises in files.stet and texts.stet. Nothing here is promised to a caller.

part of storage

// Damage is refused unless it leaves the bytes as they were, and then they read back. This step and
// the next show the first half of that. Neither is generic, since what `encode` claims is true of
// an office and a desk, but not of every type.
internal proof fn a_wrong_byte_is_noticed(office: Office, desk: Desk, at: Size, wrong: u8) {
  claim stays_or_breaks(encode(office), at, wrong)
  claim stays_or_breaks(encode(desk), at, wrong)

  if at < encode(office).size and wrong != encode(office)[at] {
    seals.a_changed_byte_breaks_the_seal(json.encode(office), at, wrong)
  }

  if at < encode(desk).size and wrong != encode(desk)[at] {
    seals.a_changed_byte_breaks_the_seal(json.encode(desk), at, wrong)
  }
}

spec fn stays_or_breaks(stored: [u8], at: Size, wrong: u8) -> Bool {
  at >= stored.size
    or stored.with_item_at(at, wrong) == stored
    or unseal(stored.with_item_at(at, wrong)) is none
}

internal proof fn a_cut_is_noticed(office: Office, desk: Desk, size: Size) {
  spec office_left = encode(office).first_items(size)
  spec desk_left = encode(desk).first_items(size)
  claim office_left == encode(office) or decode<Office>(office_left) fails Unreadable { .. }
  claim desk_left == encode(desk) or decode<Desk>(desk_left) fails Unreadable { .. }

  if size < seals.opening.size {
    too_little_is_left(size)
    prove office_left == seals.opening.bytes[..size]
    prove desk_left == seals.opening.bytes[..size]
  } else {
    // Past the opening, what's left of an office is seen to have a seal, which is broken.
    if size < encode(office).size { seals.a_cut_breaks_the_seal(json.encode(office), size) }

    // The same goes for a desk.
    if size < encode(desk).size { seals.a_cut_breaks_the_seal(json.encode(desk), size) }
  }
}

internal proof fn a_desk_is_read_exactly(stored: [u8], desk: Desk) {
  require stands_for(stored, desk)

  claim identical(decode<Desk>(stored), desk)

  // A desk's sets are read into new hash tables, which no code can tell from the old ones.
  maps_go_by_entries()
  spec plain = unseal(stored) else []
  a_copy_is_identical(json.decode_saved<Desk>(plain), desk)
}

proof fn a_copy_is_identical(found: Desk, desk: Desk) {
  require json.is_copy(found, desk)

  claim identical(found, desk)

  maps_go_by_entries()
}

// What's cut inside a seal's opening seems to have no seal, but it isn't JSON either.
proof fn too_little_is_left(size: Size) {
  require size < seals.opening.size

  spec left = seals.opening.bytes[..size]
  claim json.decode_saved<Office>(left) fails json.Error { .. }
  claim json.decode_saved<Desk>(left) fails json.Error { .. }
}
