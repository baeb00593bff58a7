fn is_accepted(code: Str) -> Bool {
  _ = verify(code) catch _ { return false }
  true
}

// These were worked out separately. If one changes, tags that are already written stop verifying.
test "known codes" {
  expect encode(0) == "222222"
  expect encode(1) == "222237"
  expect encode(19) == "222326"
  expect encode(1000) == "224MHA"
  expect encode(2_476_098) == "YYYYY6"
}

test "a code gives back its serial number, in either case" (serial: Serial) {
  expect verify(encode(serial)) == serial
  expect verify(encode(serial).lower_ascii()) == serial
}

test "each kind of mistake is named" {
  expect verify(each("", "22223", "2222377", " 222237")) fails :wrong_length
  expect verify(each("22223O", "I22237", "222 37", "22223é", "2222é")) fails :unknown_character
  expect verify(each("222238", "222273", "222327")) fails :wrong_check
}

test "every wrong character is rejected" (serial: Serial) {
  code = encode(serial)
  for at in 0..length {
    for byte in 0..128 {
      copied = "{code[..at]}{Char(u8(byte))}{code[at + 1..]}"
      expect is_accepted(copied) == (copied.upper_ascii() == code)
    }
  }
}

test "every swap of two different characters is rejected" (serial: Serial) {
  code = encode(serial)
  for second in 1..length {
    for first in 0..second {
      var copied = copy code.bytes
      copied.swap(first, second)
      expect is_accepted(copied.utf8_lossy()) == (code[first] == code[second])
    }
  }
}

test "the alphabet has no two characters that look alike" {
  expect Set.of(alphabet.bytes).size == base
  for group in ["0ODQ", "1IL7T", "2Z", "5S", "6G", "8B", "EF", "KX", "MN", "PR", "UVY"] {
    expect group.bytes.count(character => alphabet.has(character)) <= 1
  }
}
