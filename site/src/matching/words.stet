// Takes text apart so that case, accents and punctuation make no difference.
import text_search
import unicode

// Periods and apostrophes don't end a word, so that "L.L.C." is "llc" and "O'Neil" is "oneil".
pub fn plain_words(text: Str) -> List<Text> {
  joined = text_search.fold(text).replace(".", "").replace("'", "").replace("’", "")
  unicode
    .split_where(joined, c => not unicode.is_word_char(c))
    .filter(word => not word.is_empty())
    .map(word => "{word}")
}

pub fn begins_with(words: [Text], start: [Text]) -> Bool {
  start.size <= words.size and words[..start.size] == start
}

// The fewest slips that turn one spelling into the other. A slip is a letter that's added, dropped
// or changed, or two neighbors that are swapped.
pub fn count_slips(from: [Char], to: [Char]) -> Int {
  var two_back = List<Int>(), previous = List.filled_by(to.size + 1, j => j)
  for i, letter in from {
    var row = List.filled(to.size + 1, i + 1)
    for j, other in to {
      var slips = min(previous[j + 1], row[j]) + 1
      slips = min(slips, previous[j] + (if letter == other { 0 } else { 1 }))
      is_swap = i > 0 and j > 0 and letter == to[j - 1] and from[i - 1] == other
      row[j + 1] = if is_swap { min(slips, two_back[j - 1] + 1) } else { slips }
    }

    two_back = previous
    previous = row
  }

  previous[to.size]
}

pub fn letters_of(text: Str) -> List<Char> {
  var letters = List<Char>()
  for letter in text.chars { letters.push(letter) }
  letters
}

expect plain_words("  O’Neil-Café, L.L.C.") == ["oneil", "cafe", "llc"]
expect count_slips(letters_of("kitten"), letters_of("sitting")) == 3
expect count_slips(letters_of("freight"), letters_of("frieght")) == 1
expect count_slips(letters_of(""), letters_of("ab")) == 2
