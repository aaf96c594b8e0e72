// Whether two company names could be the same name.
import ./words { begins_with, is_within_slips, letters_of, plain_words, spell }

pub type Likeness = same | reordered | misspelled | shortened | initials

// A name without the parts that people type differently from one day to the next.
pub type Name {
  pub readonly words: List<Text>,
  letters: List<Char>,
  initials: List<Char>,
  sorted: Text,
  // Each letter sets one of these bits.
  letter_bits: u32,
}

const legal_forms: List<Text> = [
  "ag", "bv", "co", "company", "corp", "corporation", "gmbh", "inc", "incorporated", "limited",
  "llc", "llp", "ltd", "plc", "pty", "sa",
]

table spelled_out(word: Str) -> Str {
  "assoc"           => "associates"
  "bros"            => "brothers"
  "ctr" or "centre" => "center"
  "grp"             => "group"
  "intl"            => "international"
  "labs"            => "laboratories"
  "mfg"             => "manufacturing"
  "mgmt"            => "management"
  "mt"              => "mount"
  "st"              => "saint"
  "svcs"            => "services"
  else              => word
}

pub fn Name.new(typed: Str) -> Name {
  var words: List<Text> = plain_words(typed).map(word => "{spelled_out(word)}")
  if words.size > 1 and words[0] == "the" { _ = words.remove(0) }
  words.retain(word => word != "and")
  while words.size > 1 and legal_forms.has(words[words.size - 1]) { words.truncate(words.size - 1) }

  letters = letters_of(words.join(""))
  var letter_bits: u32 = 0
  for letter in letters { letter_bits |= u32(1) << (Int(letter) % 32) }

  Name {
    words,
    letters,
    initials: words.map(word => letters_of(word)[0]),
    sorted: words.sorted().join(" "),
    letter_bits,
  }
}

pub fn Name.likeness(self, other: Name) -> Likeness? {
  if @words.is_empty() or other.words.is_empty() { return none }
  if @letters == other.letters { return :same }
  if @sorted == other.sorted { return :reordered }
  if @is_short_for(other) or other.is_short_for(self) { return :shortened }
  if @is_misspelling_of(other) { return :misspelled }
  if @is_initials_of(other) or other.is_initials_of(self) { return :initials }
  none
}

// Two names share one of these just if they're the same, or have the same words.
pub fn Name.keys(self) -> List<Text> {
  if @words.is_empty() { [] } else { ["letters {spell(@letters)}", "words {@sorted}"] }
}

// Whether `other` is another name, and is this one misspelled or cut short.
pub fn Name.resembles(self, other: Name) -> Bool {
  // A slip gains at most one letter and loses one, which quickly rules out most of a trade's names.
  gained = (other.letter_bits & ~@letter_bits).count_ones()
  if gained > most_slips { return false }
  lost = (@letter_bits & ~other.letter_bits).count_ones()
  ((lost <= most_slips and @is_misspelling_of(other)) or (gained == 0 and other.is_short_for(self)))
    and @letters != other.letters
    and @sorted != other.sorted
    and not @is_short_for(other)
}

// If a name resembles another, one of its `sought_keys` is among the other's `loose_keys`.
pub fn Name.loose_keys(self) -> List<Text> {
  if @words.is_empty() { [] } else { @spelling_keys() + [@beginning_key(@words.size - 1)] }
}

pub fn Name.sought_keys(self) -> List<Text> {
  if @words.is_empty() { return [] }
  @spelling_keys() + List.filled_by(@words.size - 1, last => @beginning_key(last))
}

fn Name.spelling_keys(self) -> List<Text> {
  digits = spell(@letters.filter(it => it.is_digit()))
  ["start {spell(@start())} {digits}", "end {spell(@end())} {digits}"]
}

fn Name.beginning_key(self, last: Size) -> Text { "word {last} {spell(@start())} {@words[last]}" }

const end_length = 3

fn Name.start(self) -> [Char] { @letters[..min(end_length, @letters.size)] }

fn Name.end(self) -> [Char] { @letters[max(0, @letters.size - end_length)..] }

fn Name.is_short_for(self, other: Name) -> Bool {
  @letters.size >= end_length and begins_with(other.words, @words)
}

fn Name.is_initials_of(self, other: Name) -> Bool {
  other.initials.size >= 2 and @letters == other.initials
}

const most_slips = 2

// In a short name, one letter makes a different word.
table slips_allowed(letter_count: Size) -> Int {
  0..=5  => 0
  6..=11 => 1
  else   => most_slips
}

fn Name.is_misspelling_of(self, other: Name) -> Bool {
  allowed = slips_allowed(min(@letters.size, other.letters.size))
  (@letters.size - other.letters.size).abs() <= allowed
    and (@start() == other.start() or @end() == other.end())
    and is_within_slips(@letters, other.letters, allowed)
    // "Studio 54" isn't a slip for "Studio 55".
    and @letters.filter(it => it.is_digit()) == other.letters.filter(it => it.is_digit())
}
