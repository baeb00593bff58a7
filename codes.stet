// Turns serial numbers into claim codes, and verifies codes that people have copied.
//
// A code is its serial number as five digits in base 19, followed by a check digit. The check digit
// is the sum of each digit times its position, modulo 19. Since 19 is prime, and the weights are
// all different and not 0, changing one digit or swapping two always breaks the check.

pub module

must not panic

// 0, 1, B, F, G, I, K, L, N, O, Q, R, S, T, U, V and Z are left out, because in handwriting they
// look like each other or like a character that's here. The size has to stay prime.
pub const alphabet = "23456789ACDEHJMPWXY"
pub const length = 6

const base = 19
pub const serial_count = base * base * base * base * base

pub type Serial = Int where 0 <= it < serial_count
type Digit = Int where 0 <= it < base

// A series is the codes that begin with one character, and is named by it, in either case.
pub type Series = Text where is_series(it), "must be one character from 23456789ACDEHJMPWXY"

pub const series_count = base
pub const series_size = base * base * base * base

pub fn is_series(text: Str) -> Bool { text.size == 1 and alphabet.has(text[0].upper_ascii()) }

// Returns the first of a series' numbers. The others follow it.
pub fn series_start(series: Series) -> Serial {
  claim result == value(series[0]) * series_size

  alphabet.bytes.find_or_end(series[0].upper_ascii()) * series_size
}

// Why a text isn't a code.
pub table Mistake   | message: LogLine {
  unknown_character | "it has a character that no code uses"
  wrong_length      | "a code has 6 characters"
  wrong_check       | "its check character doesn't match"
}

// Returns the code for a serial number, in capitals.
pub fn encode(serial: Serial) -> Text {
  claim is_code(result.bytes) and serial_of(result.bytes) == serial
  claim result[0] == alphabet[serial / series_size]

  digits: [Digit; 5] = [
    serial / base / base / base / base,
    serial / base / base / base % base,
    serial / base / base % base,
    serial / base % base,
    serial % base,
  ]

  var code = ""
  for at, digit in digits {
    invariant code.size == at and every i in 0..at { value(code[i]) == digits[i] }

    code.push(character_of(digit))
  }

  code.push(character_of(check_digit(digits)))
  code
}

// Returns the serial number of a code, whose letters may be in either case.
pub fn verify(code: Str) -> Serial fails Mistake {
  claim succeeds == is_code(code.bytes)
  claim if succeeds { result == serial_of(code.bytes) }

  if not code.is_ascii() { fail :unknown_character }
  if code.size != length { fail :wrong_length }

  digits = [
    digit_of(code[0]),
    digit_of(code[1]),
    digit_of(code[2]),
    digit_of(code[3]),
    digit_of(code[4]),
  ]
  if digit_of(code[5]) != check_digit(digits) { fail :wrong_check }
  (((digits[0] * base + digits[1]) * base + digits[2]) * base + digits[3]) * base + digits[4]
}

fn check_digit(digits: [Digit; 5]) -> Digit {
  (digits[0] + 2 * digits[1] + 3 * digits[2] + 4 * digits[3] + 5 * digits[4]) % base
}

fn character_of(digit: Digit) -> u8 {
  claim value(result) == digit and result < 128

  alphabet[digit]
}

fn digit_of(character: u8) -> Digit fails Mistake {
  claim if succeeds { result == value(character) } else { value(character) == -1 }

  alphabet.find(character.upper_ascii()) else fail :unknown_character
}

// The digit that a character stands for, or -1 if it isn't in the alphabet.
pub spec fn value(character: u8) -> Int {
  claim -1 <= result < 19

  alphabet.find(character.upper_ascii()) else -1
}

// Whether the text is six characters of the alphabet, of which the last checks the others.
pub spec fn is_code(text: [u8]) -> Bool {
  text.size == 6
    and (every character in text { value(character) >= 0 })
    and imbalance(text) % 19 == 0
}

spec fn imbalance(text: [u8]) -> Int {
  if text.size != 6 { return -1 }
  value(text[0])
    + 2 * value(text[1])
    + 3 * value(text[2])
    + 4 * value(text[3])
    + 5 * value(text[4])
    - value(text[5])
}

pub spec fn serial_of(text: [u8]) -> Int {
  if text.size != 6 { return -1 }
  130_321 * value(text[0])
    + 6859 * value(text[1])
    + 361 * value(text[2])
    + 19 * value(text[3])
    + value(text[4])
}

pub proof fn different_serials_have_different_codes(a: Serial, b: Serial) {
  require a != b

  claim encode(a) != encode(b)
}

// `verify` accepts just what `is_code` does, so this and the next are claims about `verify`.
pub proof fn one_wrong_character_is_rejected(code: [u8], copied: [u8], at: Size) {
  require is_code(code), copied.size == code.size, at < code.size
  require copied[at].upper_ascii() != code[at].upper_ascii()
  require every i in 0..code.size { i == at or copied[i] == code[i] }

  claim not is_code(copied)

  if is_code(copied) {
    values_differ(code[at], copied[at])
    spec change = value(copied[at]) - value(code[at])
    prove imbalance(copied) - imbalance(code) == weight(at) * change
    no_zero_divisors(weight(at), change)
  }
}

// The two characters needn't be neighbors.
pub proof fn a_swap_is_rejected(code: [u8], copied: [u8], first: Size, second: Size) {
  require is_code(code), copied.size == code.size, first < second < code.size
  require code[first].upper_ascii() != code[second].upper_ascii()
  require copied[first] == code[second], copied[second] == code[first]
  require every i in 0..code.size { i == first or i == second or copied[i] == code[i] }

  claim not is_code(copied)

  values_differ(code[first], code[second])
  spec change = value(code[second]) - value(code[first])
  prove imbalance(copied) - imbalance(code) == (weight(first) - weight(second)) * change by {
    cases first
  }

  no_zero_divisors(weight(first) - weight(second), change)
}

// How much the character at a position counts toward `imbalance`.
spec fn weight(at: Int) -> Int {
  if at == 5 { -1 } else { at + 1 }
}

proof fn values_differ(a: u8, b: u8) {
  require a.upper_ascii() != b.upper_ascii(), value(a) >= 0

  claim value(a) != value(b)
}

// This is where it matters that 19 is prime.
proof fn no_zero_divisors(a: Int, b: Int) {
  require -19 < a < 19, -19 < b < 19, a != 0, b != 0

  claim (a * b) % 19 != 0 by { cases a }
}
