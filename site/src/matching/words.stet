// Takes text apart so that case, accents and punctuation make no difference.
import text_search
import unicode

// Periods and apostrophes don't end a word, so that "L.L.C." is "llc" and "O'Neil" is "oneil".
pub fn plain_words(text: Str) -> List<Text> {
  joined = text_search.fold(text).replace(".", "").replace("'", "").replace("’", "")
  unicode
    .split_where(joined, c => not unicode.is_word_char(c))
    .filter(word => not word.is_empty())
    .map(word => "{word}")
}

pub fn begins_with(words: [Text], start: [Text]) -> Bool {
  start.size <= words.size and words[..start.size] == start
}

// A slip is a letter that's added, dropped or changed, or two neighbors that are swapped. Most
// pairs are nothing alike, and this gives up on those within a few letters.
pub fn is_within_slips(from: [Char], to: [Char], allowed: Int) -> Bool {
  rest_is_within(from, 0, to, 0, allowed)
}

// Compares `from[i..]` with `to[j..]`.
fn rest_is_within(from: [Char], take i: Size, to: [Char], take j: Size, allowed: Int) -> Bool {
  if ((from.size - i) - (to.size - j)).abs() > allowed { return false }
  while i < from.size and j < to.size and from[i] == to[j] {
    i += 1
    j += 1
  }

  if i == from.size or j == to.size { return true }
  if allowed == 0 { return false }
  is_swap = from.get(i + 1) == to[j] and to.get(j + 1) == from[i]
  rest_is_within(from, i + 1, to, j + 1, allowed - 1)
    or rest_is_within(from, i + 1, to, j, allowed - 1)
    or rest_is_within(from, i, to, j + 1, allowed - 1)
    or (is_swap and rest_is_within(from, i + 2, to, j + 2, allowed - 1))
}

pub fn letters_of(text: Str) -> List<Char> {
  var letters = List<Char>()
  for letter in text.chars { letters.push(letter) }
  letters
}

pub fn spell(letters: [Char]) -> Text { letters.map(letter => "{letter}").join("") }

expect plain_words("  O’Neil-Café, L.L.C.") == ["oneil", "cafe", "llc"]
