// What's promised about reading a protected text, whether it's sound or damaged.

part of storage

pub proof fn a_text_reads_back(office: Office, desk: Desk) {
  claim identical(decode_office(encode_office(office)), office)
  claim identical(decode_desk(encode_desk(desk)), desk)

  maps_go_by_entries()
  a_desk_is_read_exactly(encode_desk(desk), desk)
}

// A damaged text is refused, unless it still reads as just what was stored.
pub proof fn a_changed_text_is_never_misread(office: Office, desk: Desk, at: Size, wrong: u8) {
  claim if at < encode_office(office).size
      and decode_office(encode_office(office).bytes.with_item_at(at, wrong)) returns found {
    identical(found, office)
  }

  claim if at < encode_desk(desk).size
      and decode_desk(encode_desk(desk).bytes.with_item_at(at, wrong)) returns found {
    identical(found, desk)
  }

  a_wrong_byte_is_noticed(office, desk, at, wrong)
  a_text_reads_back(office, desk)
}

pub proof fn a_cut_text_is_never_misread(office: Office, desk: Desk, size: Size) {
  claim if decode_office(encode_office(office).bytes.first_items(size)) returns found {
    identical(found, office)
  }

  claim if decode_desk(encode_desk(desk).bytes.first_items(size)) returns found {
    identical(found, desk)
  }

  a_cut_is_noticed(office, desk, size)
  a_text_reads_back(office, desk)
}
