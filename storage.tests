import ./desks { CodeState }
import ./leases { Block, Lease }

// A desk to draw: it accepts each block, and may then issue a code and put it in that state.
data DeskPlan { id: u32, blocks: [(Block, CodeState?); 3] }

fn DeskPlan.desk(self) -> Desk {
  var desk = Desk.new(@id.hex(8))
  for (block, issues_as) in @blocks {
    desk.accept(Lease { desk: desk.id, block }) catch :overlap { continue }
    if issues_as is some(state) and desk.codes_left() > 0 {
      code = desk.issue()
      if state != :held { _ = desk.mark(code, state) }
    }
  }

  desk
}

test "the text is what a file holds" {
  text = "\{\n  \"crc32\": \"5325e8bc\",\n  \"state\": \{\"leased\":5003}\n}\n"
  expect encode_office(decode_office(text)) == text
  expect decode_desk(text) fails Unreadable { problem: :is_office, .. }
}

test "plain JSON that's already stored is read, unless it has an unknown name" {
  office = `{"leased":7,"usage":[7,0,0,0,0,0,0,0,500,0,0,0,0,0,0,0,0,0,0]}`
  expect json.encode(decode_office(each(office, json.pretty(office)))) == office
  expect decode_office(`{"leased":5003}`).leased == 5003
  expect decode_office(office.replace("usage", "usagd")) fails Unreadable { problem: :damaged, .. }

  desk = `{"id":"49d66b04","holdings":[{"block":{"first":0,"size":5},"issued":3}],`
    + `"collected":[2],"voided":[0]}`
  reordered = json.sort_keys(desk) else panic("it's JSON")
  for stored in [desk, reordered] { expect json.encode(decode_desk(stored)) == desk }
  for stored in [desk.replace("collected", "collectee"), desk.replace(`"size"`, `"x":1,"size"`)] {
    expect decode_desk(stored) fails Unreadable { problem: :damaged, .. }
  }
}

test "a stored office whose count was lowered is refused" {
  var office = Office.new()
  _ = office.lease_in_series("49d66b04", 500, "A")
  stored = encode_office(office)
  expect decode_office(stored) == office
  expect decode_office(stored.replace(",500,", ",100,")) fails Unreadable { problem: :damaged, .. }
}

test "a stored desk whose records were renamed is refused" {
  var office = Office.new(), desk = Desk.new("49d66b04")
  desk.accept(office.lease_in_series(desk.id, 500, "A"))
  expect desk.collect(desk.issue()) == "A2222A"
  stored = encode_desk(desk)
  expect decode_desk(stored) == desk
  expect decode_desk(stored.replace("collected", "collectee")) fails Unreadable {
    problem: :damaged,
    ..,
  }
}

// Cuts the text at each position, or there removes a byte, adds one, or changes some bits.
fn expect_no_misreading<State: Json + Owned>(state: State, bits: u8) {
  stored = encode(state)
  expect json.encode(decode<State>(stored)) == json.encode(state)
  for at, byte in stored {
    (before, after) = (stored[..at], stored[at + 1..])
    for damaged in [
      concat([before]),
      concat([before, after]),
      concat([before, [byte, byte ^ bits], after]),
      concat([before, [byte ^ bits], after]),
    ] {
      found = decode<State>(damaged) catch _ { continue }
      expect json.encode(found) == json.encode(state)
    }
  }
}

test "a damaged office is refused, or read as it was saved" (office: Office, bits: u8) {
  expect_no_misreading(office, bits)
}

test "a damaged desk is refused, or read as it was saved" (plan: DeskPlan, bits: u8) {
  expect_no_misreading(plan.desk(), bits)
}

// Which of the four verdicts the message gives when this text is read as a State.
fn verdicts_on<State: Json + Owned>(stored: [u8]) -> List<Text> {
  verdicts: List<Text> = ["damaged", "newer", "an office's", "a desk's"]
  _ = decode<State>(stored) catch e { return verdicts.filter(verdict => "{e}".contains(verdict)) }

  []
}

fn expect_right_verdicts<State: Json + Owned, Other: Json + Owned>(state: State, kind: Text) {
  plain = json.encode(state)
  sealed = seal(plain).utf8_lossy()
  for sound in [sealed, plain, "{plain}\r\n", json.pretty(plain)] {
    expect verdicts_on<State>(sound) == [] and verdicts_on<Other>(sound) == [kind]
  }

  var damaged: List<Text> = [
    sealed.replace("\n", "\r\n"),
    sealed.replace("  ", "\t"),
    sealed.trim(),
    "\u{feff}{sealed}",
    json.normalize(sealed),
    json.pretty(json.normalize(sealed)),
    json.pretty(json.normalize(sealed), "    "),
    "\{\"state\": {plain}, {sealed.lines()[1].trim_suffix(",")}}",
  ]

  // A newer version may add a name to any object, or change one, but it saves a checksum.
  for at, byte in plain.bytes {
    added = match byte {
      '}' => `,"returned":[7]`
      '"' if plain.get(at + 1) == ':' => "_v2"
      else => continue
    }

    newer = "{plain[..at]}{added}{plain[at..]}"
    expect verdicts_on<State>(seal(newer)) == ["newer"]
    expect verdicts_on<Other>(seal(newer)) == ["newer"]
    damaged.extend([newer, sealed.replace(plain, newer)])
  }

  for stored in damaged {
    expect verdicts_on<State>(stored) == ["damaged"] and verdicts_on<Other>(stored) == ["damaged"]
  }
}

test "each form of a stored office gets the one verdict that's true of it" (office: Office) {
  expect_right_verdicts<Office, Desk>(office, "an office's")
}

test "each form of a stored desk gets the one verdict that's true of it" (plan: DeskPlan) {
  expect_right_verdicts<Desk, Office>(plan.desk(), "a desk's")
}

// The reader words these from the types' fields, so renaming a field can change them.
test "the refusal of an impossible state names what's at fault" {
  block = `{"block":{"first":0,"size":5},"issued":1}`
  (holdings, fault) = each(
    ("[{block.replace(":1", ":6")}]", `"holdings[0]": breaks a rule on "block" and "issued"`),
    ("[{block},{block}]", `breaks a rule on "holdings"`),
    ("[{block}],\"voided\":[1]", `breaks a rule on "holdings", "collected" and "voided"`),
  )

  expect decode_desk("\{\"id\":\"49d66b04\",\"holdings\":{holdings}}") fails e
    and "{e}" == "the stored text is damaged: {fault}"
  expect decode_office("\{\"leased\":5,\"usage\":[4{",0".repeat(18)}]}") fails e
    and "{e}" == `the stored text is damaged: breaks a rule on "leased" and "usage"`
}
