// Whether two phone numbers would ring the same phone.

// A number's digits, without its extension or the zeros that are dialed before it.
pub type Phone { digits: Text } where digits.size >= local_length

const local_length = 7

// Returns none for something that's too short to be a number, or a filler such as 999-9999.
pub fn Phone.read(typed: Str) -> Phone? {
  var digits = ""
  for c in typed.replace("(0)", "").chars {
    starts_extension = c is 'a'..='z' | 'A'..='Z' | '#' | ',' | ';'
    if starts_extension and not digits.is_empty() { break }
    if c.is_digit() and not (c == '0' and digits.is_empty()) { digits.push_char(c) }
  }

  if digits.size < local_length or digits.bytes.all(digit => digit == digits[0]) { return none }
  Phone { digits }
}

// Either may have been typed without its country code or its area code.
pub fn Phone.matches(self, other: Phone) -> Bool {
  @digits.ends_with(other.digits) or other.digits.ends_with(@digits)
}

// Numbers that match have the same key.
pub fn Phone.key(self) -> Text { "phone {@digits[@digits.size - local_length..]}" }

fn are_same(first: Str, second: Str) -> Bool {
  Phone.read(first) is some(one) and Phone.read(second) is some(other) and one.matches(other)
}

expect are_same("(503) 555-0142", "+1 503.555.0142 ext. 12")
expect are_same("Tel. 020 7946 0018", "+44 (0)20 7946 0018")
expect are_same("555-0142", "503 555 0142")
expect not are_same("503 555 0142", "206 555 0142")
expect not are_same("0142", "0142")
expect not are_same("999-999-9999", "999-999-9999")
