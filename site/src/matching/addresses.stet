// Whether two street addresses, or two web addresses, are the same place.
import unicode
import ./words { begins_with, plain_words }

pub type Nearness = same_address | same_building

pub type Address {
  pub readonly street: Text,
  pub readonly unit: Text,
  town: List<Text>,
  is_unit_alone: Bool = false,
}

table abbreviated(word: Str) -> Str {
  "avenue" or "av"                    => "ave"
  "boulevard"                         => "blvd"
  "court"                             => "ct"
  "drive"                             => "dr"
  "highway"                           => "hwy"
  "lane"                              => "ln"
  "parkway"                           => "pkwy"
  "place"                             => "pl"
  "road"                              => "rd"
  "square"                            => "sq"
  "street" or "saint"                 => "st"
  "north"                             => "n"
  "south"                             => "s"
  "east"                              => "e"
  "west"                              => "w"
  "northeast"                         => "ne"
  "northwest"                         => "nw"
  "southeast"                         => "se"
  "southwest"                         => "sw"
  "first"                             => "1st"
  "second"                            => "2nd"
  "third"                             => "3rd"
  "fourth"                            => "4th"
  "fifth"                             => "5th"
  "suite" or "ste" or "apt" or "room" => "unit"
  "fl"                                => "floor"
  else                                => word
}

fn short_words(text: Str) -> List<Text> { plain_words(text).map(word => "{abbreviated(word)}") }

const placeholders: List<Text> = [
  "na", "none", "unknown", "notknown", "notavailable", "noaddress", "tbd",
]

// Whether the whole of it only says that there's no value, whatever its case and punctuation.
fn is_placeholder(typed: Str) -> Bool {
  bare = unicode.split_where(typed, c => unicode.is_punctuation_or_symbol(c)).join("")
  placeholders.has(unicode.words(bare).join("").lower_ascii())
}

// Returns none if there's too little to go on, as with a blank or a placeholder.
pub fn Address.read(typed_street: Str, city: Str) -> Address? {
  if is_placeholder(typed_street) { return none }
  var words = short_words(typed_street.replace("#", " unit "))
  floor = take_number(edit words, "floor")
  suite = take_number(edit words, "unit")
  unit = if suite.is_empty() { floor } else { suite }
  street = words.join(" ")
  if words.size < 2 or street.size < 5 { return none }
  Address { street, unit, town: short_words(city.cut(',').0) }
}

// The number follows its word in "Suite 4", and comes before it in "4th floor".
fn take_number(edit words: List<Text>, kind: Str) -> Text {
  at = words.find_last_where(word => word == kind) else return ""
  words_after = words.size - at - 1

  // In "12 W 3rd, floor 2", the ordinal is the street's.
  is_ordinal_floor = kind == "floor" and at > 0 and is_ordinal(words[at - 1]) and words_after > 1
  number = words.remove(if words_after == 0 or is_ordinal_floor { max(at - 1, 0) } else { at + 1 })
  words.retain(word => word != kind)
  number
}

fn is_ordinal(word: Str) -> Bool {
  ["st", "nd", "rd", "th"].any(ending => word.strip_suffix(ending)?.to_int() is not none)
}

// A unit or a town that's left out doesn't count against a match.
pub fn Address.nearness(self, other: Address) -> Nearness? {
  is_same_town = begins_with(@town, other.town) or begins_with(other.town, @town)
  if @street != other.street or not is_same_town { return none }
  if (@is_unit_alone or other.is_unit_alone) and @unit != other.unit { return none }
  is_same_unit = @unit == other.unit or @unit.is_empty() or other.unit.is_empty()
  if is_same_unit { :same_address } else { :same_building }
}

// What's left to go on in a building that says nothing, since so many companies are in it.
pub fn Address.unit_alone(self) -> Address? {
  if @unit.is_empty() or @is_unit_alone { none } else { Address { ..self, is_unit_alone: true } }
}

// Addresses that are near have the same key.
pub fn Address.key(self) -> Text {
  if @is_unit_alone { "{@street} #{@unit}" } else { @street }
}

// The path is kept, since two pages on a social network aren't one company.
pub fn plain_website(typed: Str) -> Text? {
  if is_placeholder(typed) { return none }
  var site = typed.trim().lower_ascii()
  for prefix in ["https://", "http://", "www."] { site = site.strip_prefix(prefix) else continue }
  if site.has('.') { site.strip_suffix("/") else site } else { none }
}
