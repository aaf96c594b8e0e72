import ./helpers { notes_of, now, two_companies }

test "a split returns the original records and values, even of a record that was rewritten" {
  var (book, acme, birch) = two_companies()
  book.merge(acme, birch, [:name, :phone], now)
  book.rewrite_record(book.records.key_at(1), :note("Birch's"), :note("Birch's, corrected"))
  book.split(birch, Map())
  expect notes_of(book, acme) == ["Acme's"] and notes_of(book, birch) == ["Birch's, corrected"]
  expect book.details(acme) == Details { name: "Acme", phone: "111" }
  expect book.details(birch) == Details { name: "Birch", phone: "222" }
  expect book.open(birch) == birch and book.merges().is_empty()
  expect book.split(birch, Map()) fails Refusal.not_merged
}

test "each newer record needs an answer, and goes where it's told" {
  var (book, acme, birch) = two_companies()
  book.merge(acme, birch, [], now)
  staying = book.add_record(acme, :note("Staying"), now)
  leaving = book.add_record(acme, :note("Leaving"), now)
  var answers: Answers = Map()
  answers[staying] = :stays
  expect book.split(birch, answers) fails Refusal.unanswered
  answers[leaving] = :leaves

  // An answer about an original record counts for nothing.
  answers[book.records.key_at(0)] = :leaves
  book.split(birch, answers)
  expect notes_of(book, acme) == ["Acme's", "Staying"]
  expect notes_of(book, birch) == ["Birch's", "Leaving"]
}

test "a field that was edited twice since the merge is asked about twice" {
  (first, second, phones): (Side, Side, (Str, Str)) = each(
    (:leaves, :stays, ("444", "333")),
    (:stays, :leaves, ("333", "444")),
    (:leaves, :leaves, ("111", "444")),
    (:stays, :stays, ("444", "222")),
  )
  var (book, acme, birch) = two_companies()
  book.merge(acme, birch, if each(false, true) { [:phone] } else { [] }, now)
  book.edit_field(acme, :phone, "333", now)
  book.edit_field(acme, :phone, "444", now)
  expect book.split(birch, Map()) fails Refusal.unanswered
  newer = book.newer_edits(birch)
  expect newer.map(it => it.value) == ["333", "444"]
  book.split(birch, Map.of(newer, it => (it.id, if it.value == "333" { first } else { second })))
  expect book.value(acme, :phone) == phones.0 and book.value(birch, :phone) == phones.1
}

test "a phone that's corrected before a merge and again after it gets the first one back" (
  side: Side,
) {
  var (book, acme, birch) = two_companies()
  book.edit_field(acme, :phone, "112", now)
  book.edit_field(birch, :phone, "223", now)
  book.merge(acme, birch, [:phone], now)
  book.edit_field(acme, :phone, "333", now)
  book.split(birch, Map.of(book.newer_edits(birch), it => (it.id, side)))
  expect book.value(acme, :phone) == if side == :stays { "333" } else { "112" }
  expect book.value(birch, :phone) == if side == :stays { "223" } else { "333" }
}

test "an earlier merge is split from under a later one, and takes its values with it" {
  var (book, acme, birch) = two_companies()
  cedar = book.add_company(Details { name: "Cedar", phone: "333" })
  book.merge(acme, birch, [:phone], now)

  // This is newer than that merge, but never had anything to do with Birch.
  _ = book.add_record(cedar, :note("Cedar's"), now)
  book.merge(cedar, acme, [:phone], now)
  expect book.value(cedar, :phone) == "222"
  book.split(birch, Map())
  expect book.value(cedar, :phone) == "111"
  expect notes_of(book, cedar) == ["Acme's", "Cedar's"] and notes_of(book, birch) == ["Birch's"]
}

test "an answer isn't asked for again when the same pair is merged and split a second time" {
  var (book, acme, birch) = two_companies()
  book.merge(acme, birch, [], now)
  newer = book.add_record(acme, :note("Newer"), now)
  book.split(birch, Map.of([newer], id => (id, Side.leaves)))
  book.merge(acme, birch, [], now)
  book.split(birch, Map())
  expect notes_of(book, birch) == ["Birch's", "Newer"]
}
