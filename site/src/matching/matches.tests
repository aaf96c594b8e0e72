import random

fn survey_of(entries: [Details]) -> Survey {
  Survey(List.filled_by(entries.size, at => (CompanyId(at), entries[at])), Forwarding())
}

fn matches_in(entries: [Details]) -> List<Match> { find_matches(survey_of(entries)) }

test "a match gives every reason, and the strongest comes first" {
  found = matches_in([
    Details { name: "Juniper" },
    Details { name: "Juniper Dental" },
    Details {
      name: "Acme Inc",
      phone: "503 555 0142",
      street: "1 Oak St",
      website: "acme.example",
    },
    Details {
      name: "ACME",
      phone: "555-0142",
      street: "1 Oak Street",
      website: "www.acme.example",
    },
  ])
  expect found.map(it => it.confidence()) == [:strong, :possible]
  expect found[0].reasons == [:same_name, :same_phone, :same_address, :same_website]
  expect found[1].reasons == [:shortened_name]
}

fn confidence_of(first: Details, second: Details) -> Confidence? {
  matches_in([first, second]).first()?.confidence()
}

test "a phone, an address or a website is enough by itself, and two of them say more" {
  known = Details { name: "Alder", phone: "555-0142", street: "1 Oak St", website: "a.example" }
  (shared, expected): (List<Field>, Confidence) = each(
    ([:phone], :possible),
    ([:street], :possible),
    ([:website], :possible),
    ([:name], :likely),
    ([:phone, :street], :likely),
    ([:phone, :website], :strong),
  )
  other = Details.from(field => if shared.has(field) { known.get(field) } else { "" })
  expect confidence_of(known, other) == expected
}

test "initials and a shared building are enough together" {
  found = matches_in([
    Details { name: "Alder Bakery", street: "1 Oak St #1" },
    Details { name: "AB", street: "1 Oak St #2" },
  ])
  expect found.size == 1 and found[0].reasons == [:initials, :same_building]
}

test "a new company's likeliest match comes first" {
  profiles = [
    Profile(CompanyId(1), Details { name: "Juniper" }),
    Profile(CompanyId(2), Details { name: "Juniper Dental" }),
  ]
  expect matches_for(Details { name: "Juniper Dental" }, profiles).map(it => Int(it.first))
    == [2, 1]
}

test "blanks, a shared building or initials aren't enough by themselves" {
  expect matches_in([
    Details { name: "Alder Bakery", street: "1 Oak St #1" },
    Details { name: "Birch", street: "1 Oak St #2" },
    Details { name: "AB" },
    Details { name: "Cedar" },
  ]).is_empty()
}

test "comparing by keys finds all that comparing every pair does" {
  var entries = List<Details>()
  for name in [
    "Kestrel Freight", "Cestrel Freight", "Kestrel Freigt", "Freight Kestrel", "Kestrel", "KF", "?",
  ] {
    entries.push(Details { name })
    for phone in ["555-0142", "+1 503 555 0142"] { entries.push(Details { name, phone }) }
    for street in ["1 Oak St #1", "1 Oak Street #2"] { entries.push(Details { name, street }) }
    entries.push(Details { name, website: "kestrel.example" })
  }

  expect_every_pair(entries)
}

type Letter = a | b | space
type Spelling = List<Letter> where it.size <= 14

// With two letters, the names are often a slip apart, or one is the start of another.
test "comparing by keys misses no pair of generated names" (spellings: List<Spelling>) {
  var entries = List<Details>()
  for spelling in spellings {
    name = spelling.map(it => if it == :space { " " } else { it.name }).join("")
    for typed in [name, "b{name}", "{name}a", "b{name}a", "{name} b"] {
      entries.push(Details { name: typed })
    }
  }

  expect_every_pair(entries)
}

// A plain model of the matcher. Only names are shared widely enough here to be passed over.
fn expect_every_pair(entries: [Details]) {
  var profiles = List.filled_by(entries.size, at => Profile(CompanyId(at), entries[at]))
  typed = profiles.map(it => it.name)
  for edit profile in profiles {
    if typed.count(other => profile.name.likeness(other) is some(:same | :reordered)) > 50 {
      profile.name = Name("")
    }
  }

  left = profiles.map(it => it.name)
  for edit profile in profiles {
    profile.is_vague = 50 < left.count(other => match profile.name.likeness(other) {
      some(:misspelled) => true
      some(:shortened) => other.words.size < profile.name.words.size
      else => false
    })
  }

  var expected = List<Match>()
  for at, second in profiles {
    expected += profiles[..at].filter_map(first => compare(first, second))
  }

  expect Set.of(matches_in(entries)) == Set.of(expected)
}

test "two thousand names that end alike are compared in good time" {
  set_time_limit(15s)
  var dice = random.new(1)
  entries = List.filled_by(2000, _ => {
    word = List.filled_by(8, _ => "{Char(u8(97 + dice.below(26)))}").join("")
    Details { name: "{word} International Property Management Services" }
  })

  expect matches_in(entries + [Details { name: "x{entries[0].name}" }]).size == 1
}

// Two of these differ only in their area code, and so have one key.
const lines: List<(Text, Text)> = [
  ("415", "555-0202"), ("415", "555-0203"), ("510", "555-0202"), ("510", "555-0909"),
  ("206", "555-0117"),
]

fn draw_number(edit dice: random.Rng, line: Int) -> Text {
  (area, local) = lines[line]
  written: List<Text> = [
    "{area}-{local}",
    "{area}/{local}",
    "+1 ({area}) {local}",
    "001 (0){area} / {local}",
    "Office: {area} {local} ext. 12",
    "{area}.{local} (for orders)",
  ]
  written[dice.below(written.size)]
}

test "companies have the same phone just if they share a number, however each is listed" (
  seed: u32,
) {
  var dice = random.new(seed), entries = List<Details>(), expected = Set<(Int, Int)>()
  owned = List.filled_by(4, _ => List.filled_by(1 + dice.below(3), _ => dice.below(lines.size)))
  for at, own in owned {
    separator = ["/", " / ", ",", ", ", "; ", " or ", " OR ", ", or "][dice.below(8)]
    entries.push(Details { phone: own.map(line => draw_number(edit dice, line)).join(separator) })
    for earlier in 0..at {
      if owned[earlier].any(line => own.has(line)) { expected.add((earlier, at)) }
    }
  }

  found = matches_in(entries)
  expect Set.of(found.map(it => (Int(it.first), Int(it.second)))) == expected
  expect found.size == expected.size and found.all(it => it.reasons == [:same_phone])
}

// Changes the case of some letters, and puts spaces and punctuation around them.
fn scramble(edit dice: random.Rng, words: Str) -> Text {
  fillers = ["", "", "", "", ".", ".", " ", "/", "-", "_", "#", "?", "’", "–", "\u{a0}", ", "]
  var typed: Text = fillers[dice.below(fillers.size)]
  for letter in words.chars {
    typed.add(if dice.below(2) == 0 { "{letter}" } else { "{letter}".upper_ascii() })
    typed.add(fillers[dice.below(fillers.size)])
  }

  typed
}

test "however a placeholder is typed, it's no reason, unless it's only part of a value" (
  seed: u32,
) {
  var dice = random.new(seed)
  for words in ["na", "none", "unknown", "not known", "not available", "no address", "tbd"] {
    typed = scramble(edit dice, words)
    blank = Details { name: "Acme", street: typed, website: typed }
    expect matches_in([blank, blank]).map(it => it.reasons) == [[:same_name]]
    real = Details { street: "4 {words} Road", website: "{words.replace(" ", "-")}.example" }
    expect matches_in([real, real]).map(it => it.reasons) == [[:same_address, :same_website]]
  }
}
