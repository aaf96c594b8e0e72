// Whether two phone numbers would ring the same phone.
import unicode
import ./words { letters_of, spell }

// One number of a field. Its digits are without its extension or the zeros that are dialed before
// it.
pub type Phone { pub readonly digits: Text, pub readonly typed: Text }
  where digits.size >= local_length

const local_length = 7

// Leaves out anything that's too short to be a number, or a filler such as 999-9999.
pub fn read_phones(typed: Str) -> List<Phone> {
  chars = letters_of(typed.replace("(0)", ""))
  var numbers = List<(Text, Text)>(), digits = "", start: Size = 0, is_in_extension = false
  for at, c in chars {
    if digits.size >= local_length and is_separator(chars, at) {
      numbers.push((replace(edit digits, ""), spell(chars[start..at])))
      start = at + if c is 'o' | 'O' { 2 } else { 1 }
      is_in_extension = false
    } else if c is 'a'..='z' | 'A'..='Z' | '#' | ',' | ';' {
      is_in_extension = not digits.is_empty()
    } else if c.is_digit() and not is_in_extension and not (c == '0' and digits.is_empty()) {
      digits.push_char(c)
    }
  }

  numbers.push((digits, spell(chars[start..])))
  numbers.filter_map(((number, text)) => Phone.from_digits(number, text))
}

// Whether there's a slash, a comma, a semicolon or the word "or" at this position.
fn is_separator(chars: [Char], at: Size) -> Bool {
  if chars[at] is '/' | ',' | ';' { return true }
  chars[at..] is ['o' | 'O', 'r' | 'R', ..]
    and not [at - 1, at + 2].any(beside => chars.get(beside) is some(c) and unicode.is_letter(c))
}

fn Phone.from_digits(digits: Str, typed: Str) -> Phone? {
  if digits.size < local_length or digits.bytes.all(digit => digit == digits[0]) { return none }
  Phone { digits, typed: unicode.trim(typed) }
}

// Either may have been typed without its country code or its area code.
pub fn Phone.matches(self, other: Phone) -> Bool {
  @digits.ends_with(other.digits) or other.digits.ends_with(@digits)
}

// Numbers that match have the same key.
pub fn Phone.key(self) -> Text { @digits[@digits.size - local_length..] }

fn are_same(first: Str, second: Str) -> Bool {
  read_phones(first) is [one] and read_phones(second) is [other] and one.matches(other)
}

expect are_same("(503) 555-0142", "+1 503.555.0142 ext. 12")
expect are_same("Tel. 020 7946 0018", "+44 (0)20 7946 0018")
expect are_same("555-0142", "503 555 0142")
expect not are_same("503 555 0142", "206 555 0142")
expect not are_same("0142", "0142")
expect not are_same("999-999-9999", "999-999-9999")

fn digits_in(typed: Str) -> Text { read_phones(typed).map(phone => phone.digits).join(" ") }

test digits_in {
  "555-0202/555-0203,555-0204;555-0205or555-0206" => "5550202 5550203 5550204 5550205 5550206"
  "555-0202 ext. 12 Or 555-0203 x4"               => "5550202 5550203"
  "555-0202, 12"                                  => "5550202"
  "555-0202/03"                                   => "5550202"
  "999-9999 / 555-0203"                           => "5550203"
  "415555/0202"                                   => "4155550202"
  "+49 (0)6221/123456"                            => "496221123456"
  "0049 6221/123456"                              => "496221123456"
  "415, 555-0202"                                 => ""
  "555-0202 for 555-0203"                         => "5550202"
  "555-0202 orders 555-0203"                      => "5550202"
  "555-0202 señor 555-0203"                       => "5550202"
}
