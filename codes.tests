fn is_accepted(code: Str) -> Bool {
  _ = verify(code) catch _ { return false }
  true
}

// These were worked out separately. If one changes, tags that are already written stop verifying.
test "known codes" {
  expect encode(0) == "222222"
  expect encode(1) == "222237"
  expect encode(19) == "222326"
  expect encode(1000) == "224MHA"
  expect encode(2_476_098) == "YYYYY6"
}

test "a code gives back its serial number, in either case" (serial: Serial) {
  expect verify(encode(serial)) == serial
  expect verify(encode(serial).lower_ascii()) == serial
}

test "each kind of mistake is named" {
  expect verify(each("", "22223", "2222377", " 222237")) fails :wrong_length
  expect verify(each("22223O", "I22237", "222 37", "22223é", "2222é")) fails :unknown_character
  expect verify(each("222238", "222273", "222327")) fails :wrong_check
}

test "every wrong character is rejected" (serial: Serial) {
  code = encode(serial)
  for at in 0..length {
    for byte in 0..128 {
      copied = "{code[..at]}{Char(u8(byte))}{code[at + 1..]}"
      expect is_accepted(copied) == (copied.upper_ascii() == code)
    }
  }
}

test "every swap of two different characters is rejected" (serial: Serial) {
  code = encode(serial)
  for second in 1..length {
    for first in 0..second {
      var copied = copy code.bytes
      copied.swap(first, second)
      expect is_accepted(copied.utf8_lossy()) == (code[first] == code[second])
    }
  }
}

// README gives this as a limit. The first and last characters cancel in the check.
test "a character that's misread in two places can pass" {
  expect is_accepted("422224") and is_accepted("922229")
}

test "the alphabet has no two characters that look alike" {
  expect Set.of(alphabet.bytes).size == base
  for group in ["0ODQ", "1IL7T", "2Z", "5S", "6G", "8B", "EF", "KX", "MN", "PR", "UVY"] {
    expect group.bytes.count(character => alphabet.has(character)) <= 1
  }
}

test "a series is one character of the alphabet, in either case" {
  expect is_series(each("2", "9", "A", "a", "Y", "y"))
  expect not is_series(each("", "Z", "z", "0", "1", "AA", "A ", " ", "é"))
}

test "each series starts where the one before it ends" {
  expect series_start("2") == 0
  expect series_start("3") == 130_321
  expect series_start("4") == 260_642
  expect series_start(each("A", "a")) == 1_042_568
  expect series_start("Y") + series_size == serial_count
}

test "a series' first and last codes begin with its character" {
  at = each(0..series_count)
  series = alphabet[at..at + 1]
  expect encode(series_start(series)).starts_with("{series}2222")
  expect encode(series_start(series) + series_size - 1).starts_with("{series}YYYY")
}
