import system

// Cuts the file at each position, or there removes a byte, adds one, or changes some bits.
fn expect_no_misreading<State: Json + Owned>(state: State, bits: u8) {
  path = system.any_path("state")
  saved = encode(state)
  expect json.encode(decode<State>(path, saved)) == json.encode(state)
  for at, byte in saved {
    (before, after) = (saved[..at], saved[at + 1..])
    for damaged in [
      concat([before]),
      concat([before, after]),
      concat([before, [byte, byte ^ bits], after]),
      concat([before, [byte ^ bits], after]),
    ] {
      found = decode<State>(path, damaged) catch _ { continue }
      expect json.encode(found) == json.encode(state)
    }
  }
}

test "a damaged office is refused, or read as it was saved" (office: Office, bits: u8) {
  expect_no_misreading(office, bits)
}

test "a damaged desk is refused, or read as it was saved" (
  id: u32,
  blocks: [(leases.Block, CodeState?); 3],
  bits: u8,
) {
  var desk = Desk.new(id.hex(8))
  for (block, issues_as) in blocks {
    desk.accept(Lease { desk: desk.id, block }) catch :overlap { continue }
    if issues_as is some(state) and desk.codes_left() > 0 {
      code = desk.issue()
      if state != :held { _ = desk.mark(code, state) }
    }
  }

  expect_no_misreading(desk, bits)
}
