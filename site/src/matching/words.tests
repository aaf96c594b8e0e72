// The fewest slips that turn one spelling into the other, by the textbook's table.
fn count_slips(from: [Char], to: [Char]) -> Int {
  var two_back = List<Int>(), previous = List.filled_by(to.size + 1, j => j)
  for i, letter in from {
    var row = List.filled(to.size + 1, i + 1)
    for j, other in to {
      var slips = min(previous[j + 1], row[j]) + 1
      slips = min(slips, previous[j] + (if letter == other { 0 } else { 1 }))
      is_swap = i > 0 and j > 0 and letter == to[j - 1] and from[i - 1] == other
      row[j + 1] = if is_swap { min(slips, two_back[j - 1] + 1) } else { slips }
    }

    two_back = previous
    previous = row
  }

  previous[to.size]
}

expect count_slips(letters_of("kitten"), letters_of("sitting")) == 3
expect count_slips(letters_of("freight"), letters_of("frieght")) == 1
expect count_slips(letters_of(""), letters_of("ab")) == 2

// Three letters are enough for every kind of slip.
fn spellings(longest: Int) -> List<Text> {
  if longest == 0 { return [""] }
  var found: List<Text> = [""]
  for rest in spellings(longest - 1) { found += ["a{rest}", "b{rest}", "c{rest}"] }
  found
}

test "giving up early agrees with counting every slip" {
  words = spellings(4).map(word => letters_of(word))
  for from in words {
    for to in words {
      for allowed in 0..=2 {
        expect is_within_slips(from, to, allowed) == (count_slips(from, to) <= allowed)
      }
    }
  }
}
