import ./helpers { notes_of, now, two_companies }

test "a merge moves everything attached, and either link opens the survivor" {
  var (book, acme, birch) = two_companies()
  cedar = book.add_company(Details { name: "Cedar" })
  _ = book.add_record(cedar, :note("Cedar's"), now)
  book.merge(acme, birch, [], now)
  expect notes_of(book, acme) == ["Acme's", "Birch's"]
  expect notes_of(book, cedar) == ["Cedar's"]
  expect book.open(acme) == acme and book.open(birch) == acme
  expect book.open(CompanyId(99)) is none
  expect book.companies() == [acme, cedar]
}

test "the survivor has the values that were picked, until they're edited" {
  var (book, acme, birch) = two_companies()
  book.edit_field(birch, :phone, "333", now)
  book.merge(acme, birch, [:phone], now)
  expect book.details(acme) == Details { name: "Acme", phone: "333" }
  book.edit_field(acme, :phone, "444", now)
  expect book.details(acme) == Details { name: "Acme", phone: "444" }
}

test "what's added by way of an old link goes to the survivor" {
  var (book, acme, birch) = two_companies()
  book.merge(acme, birch, [], now)
  _ = book.add_record(birch, :note("Late"), now)
  book.edit_field(birch, :city, "Salem", now)
  expect notes_of(book, acme) == ["Acme's", "Birch's", "Late"]
  expect book.value(acme, :city) == "Salem"
}

test "a company can't be merged with itself, or twice, or removed once it's merged" {
  var book = Book()
  acme = book.add_company(Details { name: "Acme" })
  birch = book.add_company(Details { name: "Birch" })
  expect book.merge(acme, acme, [], now) fails Refusal.not_separate
  book.merge(acme, birch, [], now)
  expect book.merge(acme, birch, [], now) fails Refusal.not_separate
  expect book.merge(birch, acme, [], now) fails Refusal.not_separate
  expect book.remove_company(acme) fails Refusal.not_empty
  expect book.remove_company(birch) fails Refusal.not_empty
}
