// What's promised about reading a file, whether it's sound or damaged. texts.stet promises the
// same of a protected text, which other calls write and read. Both rest on the steps in steps.stet.

part of claimtag

// Whichever kind it's read as, and whether it has a checksum or not.
pub proof fn a_sound_file_is_never_called_damaged(
  path: Path,
  contents: [u8],
  office: Office,
  desk: Desk,
) {
  require stands_for(contents, office) or stands_for(contents, desk)

  claim not (decode<Office>(path, contents) fails Unreadable { problem: :damaged, .. })
  claim not (decode<Desk>(path, contents) fails Unreadable { problem: :damaged, .. })
}

// A restart changes nothing, so the rules in proved.stet hold across restarts too.
pub proof fn a_saved_state_reads_back(path: Path, office: Office, desk: Desk) {
  claim identical(decode<Office>(path, encode(office)), office)
  claim identical(decode<Desk>(path, encode(desk)), desk)

  maps_go_by_entries()
  storage.a_desk_is_read_exactly(encode(desk), desk)
}

// Earlier versions saved a state as one line of JSON, with no checksum.
pub proof fn an_old_file_reads_back(path: Path, office: Office, desk: Desk) {
  claim identical(decode<Office>(path, concat([json.encode(office), "\n"])), office)
  claim identical(decode<Desk>(path, concat([json.encode(desk), "\n"])), desk)

  seals.one_line_has_no_seal(concat([json.encode(office), "\n"]))
  seals.one_line_has_no_seal(concat([json.encode(desk), "\n"]))
  prove stands_for(concat([json.encode(office), "\n"]), office)
  storage.a_desk_is_read_exactly(concat([json.encode(desk), "\n"]), desk)
}

// A damaged file is refused, unless it still reads as just what was saved.
pub proof fn a_changed_byte_is_never_misread(
  path: Path,
  office: Office,
  desk: Desk,
  at: Size,
  wrong: u8,
) {
  claim if at < encode(office).size
      and decode<Office>(path, encode(office).with_item_at(at, wrong)) returns found {
    identical(found, office)
  }

  claim if at < encode(desk).size
      and decode<Desk>(path, encode(desk).with_item_at(at, wrong)) returns found {
    identical(found, desk)
  }

  storage.a_wrong_byte_is_noticed(office, desk, at, wrong)
  a_saved_state_reads_back(path, office, desk)
}

pub proof fn a_cut_file_is_never_misread(path: Path, office: Office, desk: Desk, size: Size) {
  claim if decode<Office>(path, encode(office).first_items(size)) returns found {
    identical(found, office)
  }

  claim if decode<Desk>(path, encode(desk).first_items(size)) returns found {
    identical(found, desk)
  }

  storage.a_cut_is_noticed(office, desk, size)
  a_saved_state_reads_back(path, office, desk)
}
