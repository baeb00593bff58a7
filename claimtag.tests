import system
import ./seals { seal }

// Cuts the file at each position, or there removes a byte, adds one, or changes some bits.
fn expect_no_misreading<State: Json + Owned>(state: State, bits: u8) {
  path = system.any_path("state")
  saved = encode(state)
  expect json.encode(decode<State>(path, saved)) == json.encode(state)
  for at, byte in saved {
    (before, after) = (saved[..at], saved[at + 1..])
    for damaged in [
      concat([before]),
      concat([before, after]),
      concat([before, [byte, byte ^ bits], after]),
      concat([before, [byte ^ bits], after]),
    ] {
      found = decode<State>(path, damaged) catch _ { continue }
      expect json.encode(found) == json.encode(state)
    }
  }
}

test "a damaged office is refused, or read as it was saved" (office: Office, bits: u8) {
  expect_no_misreading(office, bits)
}

// A desk to draw: it accepts each block, and may then issue a code and put it in that state.
data DeskPlan { id: u32, blocks: [(leases.Block, CodeState?); 3] }

fn DeskPlan.desk(self) -> Desk {
  var desk = Desk.new(@id.hex(8))
  for (block, issues_as) in @blocks {
    desk.accept(Lease { desk: desk.id, block }) catch :overlap { continue }
    if issues_as is some(state) and desk.codes_left() > 0 {
      code = desk.issue()
      if state != :held { _ = desk.mark(code, state) }
    }
  }

  desk
}

test "a damaged desk is refused, or read as it was saved" (plan: DeskPlan, bits: u8) {
  expect_no_misreading(plan.desk(), bits)
}

// Which of the four verdicts the message gives when this file is read as a State.
fn verdicts_on<State: Json + Owned>(file: [u8]) -> List<Text> {
  verdicts: List<Text> = ["damaged", "newer", "an office's", "a desk's"]
  _ = decode<State>(system.any_path("state"), file) catch e {
    return verdicts.filter(verdict => "{e}".contains(verdict))
  }

  []
}

fn expect_right_verdicts<State: Json + Owned, Other: Json + Owned>(state: State, kind: Text) {
  plain = json.encode(state)
  sealed = seal(plain).utf8_lossy()
  for sound in [sealed, plain, "{plain}\r\n", json.pretty(plain)] {
    expect verdicts_on<State>(sound) == [] and verdicts_on<Other>(sound) == [kind]
  }

  var damaged: List<Text> = [
    sealed.replace("\n", "\r\n"),
    sealed.replace("  ", "\t"),
    sealed.trim(),
    "\u{feff}{sealed}",
    json.normalize(sealed),
    json.pretty(json.normalize(sealed)),
    json.pretty(json.normalize(sealed), "    "),
    "\{\"state\": {plain}, {sealed.lines()[1].trim_suffix(",")}}",
  ]

  // A newer version may add a name to any object, or change one, but it saves a checksum.
  for at, byte in plain.bytes {
    added = match byte {
      '}' => `,"returned":[7]`
      '"' if plain.get(at + 1) == ':' => "_v2"
      else => continue
    }

    newer = "{plain[..at]}{added}{plain[at..]}"
    expect verdicts_on<State>(seal(newer)) == ["newer"]
    expect verdicts_on<Other>(seal(newer)) == ["newer"]
    damaged.extend([newer, sealed.replace(plain, newer)])
  }

  for file in damaged {
    expect verdicts_on<State>(file) == ["damaged"] and verdicts_on<Other>(file) == ["damaged"]
  }
}

test "each form of an office's file gets the one verdict that's true of it" (office: Office) {
  expect_right_verdicts<Office, Desk>(office, "an office's")
}

test "each form of a desk's file gets the one verdict that's true of it" (plan: DeskPlan) {
  expect_right_verdicts<Desk, Office>(plan.desk(), "a desk's")
}
