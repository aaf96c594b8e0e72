import ./helpers { now }

test "a record is added, rewritten and removed" {
  var book = Book()
  acme = book.add_company(Details { name: "Acme" })
  note = book.add_record(acme, :note("Call back"), now)
  book.rewrite_record(note, :note("Call back"), :note("Called"))
  expect book.records[note].content == :note("Called")
  book.remove_record(note)
  expect book.records.is_empty()
  expect book.rewrite_record(note, :note("Called"), :note("Again")) fails Refusal.no_such_record
}

test "a company is only removed once it's empty, and its id isn't used again" {
  var book = Book()
  acme = book.add_company(Details { name: "Acme" })
  note = book.add_record(acme, :note("Call back"), now)
  expect book.remove_company(acme) fails Refusal.not_empty
  book.remove_record(note)
  book.remove_company(acme)
  expect book.add_record(acme, :note("Too late"), now) fails Refusal.no_such_company
  expect book.add_company(Details { name: "Birch" }) != acme
}
