// Whether two company names could be the same name.
import ./words { begins_with, is_within_slips, letters_of, plain_words }

pub type Likeness = same | reordered | misspelled | shortened | initials

// A name without the parts that people type differently from one day to the next.
pub type Name { words: List<Text>, letters: List<Char>, initials: List<Char>, sorted: Text }

const legal_forms: List<Text> = [
  "ag", "bv", "co", "company", "corp", "corporation", "gmbh", "inc", "incorporated", "limited",
  "llc", "llp", "ltd", "plc", "pty", "sa",
]

table spelled_out(word: Str) -> Str {
  "assoc"           => "associates"
  "bros"            => "brothers"
  "ctr" or "centre" => "center"
  "grp"             => "group"
  "intl"            => "international"
  "labs"            => "laboratories"
  "mfg"             => "manufacturing"
  "mgmt"            => "management"
  "mt"              => "mount"
  "st"              => "saint"
  "svcs"            => "services"
  else              => word
}

pub fn Name.new(typed: Str) -> Name {
  var words: List<Text> = plain_words(typed).map(word => "{spelled_out(word)}")
  if words.size > 1 and words[0] == "the" { _ = words.remove(0) }
  words.retain(word => word != "and")
  while words.size > 1 and legal_forms.has(words[words.size - 1]) { words.truncate(words.size - 1) }

  Name {
    words,
    letters: letters_of(words.join("")),
    initials: words.map(word => letters_of(word)[0]),
    sorted: words.sorted().join(" "),
  }
}

pub fn Name.likeness(self, other: Name) -> Likeness? {
  if @words.is_empty() or other.words.is_empty() { return none }
  if @letters == other.letters { return :same }
  if @sorted == other.sorted { return :reordered }
  if @is_short_for(other) or other.is_short_for(self) { return :shortened }
  if @is_misspelling_of(other) { return :misspelled }
  if @is_initials_of(other) or other.is_initials_of(self) { return :initials }
  none
}

// Two names that are alike share one of these, unless one is only the other's initials.
pub fn Name.keys(self) -> List<Text> {
  if @words.is_empty() { return [] }
  ["words {@sorted}", "start {spell(@start())}", "end {spell(@end())}"]
}

fn spell(letters: [Char]) -> Text { letters.map(letter => "{letter}").join("") }

const end_length = 3

fn Name.start(self) -> [Char] { @letters[..min(end_length, @letters.size)] }

fn Name.end(self) -> [Char] { @letters[max(0, @letters.size - end_length)..] }

fn Name.is_short_for(self, other: Name) -> Bool {
  @letters.size >= end_length and begins_with(other.words, @words)
}

fn Name.is_initials_of(self, other: Name) -> Bool {
  other.initials.size >= 2 and @letters == other.initials
}

// In a short name, one letter makes a different word.
table slips_allowed(letter_count: Size) -> Int {
  0..=5  => 0
  6..=11 => 1
  else   => 2
}

fn Name.is_misspelling_of(self, other: Name) -> Bool {
  allowed = slips_allowed(min(@letters.size, other.letters.size))
  (@letters.size - other.letters.size).abs() <= allowed
    and (@start() == other.start() or @end() == other.end())
    and is_within_slips(@letters, other.letters, allowed)
    // "Studio 54" isn't a slip for "Studio 55".
    and @letters.filter(it => it.is_digit()) == other.letters.filter(it => it.is_digit())
}
