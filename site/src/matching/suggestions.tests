import ../rules/helpers { now }

fn suggested(book: Book) -> List<(CompanyId, CompanyId)> {
  found = matches.find_matches(matches.profiles_of(entries_to_compare(book)))
  suggest(book, found).map(it => (it.first, it.second))
}

test "a marked pair isn't suggested, even when it grows more alike or one of it is merged" {
  var book = Book()
  acme = book.add_company(Details { name: "Acme", phone: "555-0142" })
  tools = book.add_company(Details { name: "Acme Tools" })
  expect suggested(book) == [(acme, tools)]
  book.mark_different(tools, acme)
  book.edit_field(tools, :phone, "555-0142", now)
  expect suggested(book).is_empty()
  again = book.add_company(Details { name: "Acme Tools Inc" })
  expect suggested(book) == [(tools, again), (acme, again)]
  book.merge(again, tools, [:phone], now)
  expect suggested(book).is_empty()
}

test "a number that lost in a merge still finds a third entry" {
  var book = Book()
  acme = book.add_company(Details { name: "Acme" })
  birch = book.add_company(Details { name: "Birch", phone: "555-0142" })
  book.merge(acme, birch, [], now)
  cedar = book.add_company(Details { name: "Cedar", phone: "555-0142" })
  expect suggested(book) == [(acme, cedar)]
  book.edit_field(acme, :phone, "555-0142", now)
  expect suggested(book) == [(acme, cedar)]
}

test "so does the kept company's own number, if the other one was picked" {
  var book = Book()
  acme = book.add_company(Details { name: "Acme", phone: "555-0142" })
  birch = book.add_company(Details { name: "Birch", phone: "555-0199" })
  cedar = book.add_company(Details { name: "Cedar", phone: "555-0142" })
  book.merge(acme, birch, [:phone], now)
  expect suggested(book) == [(acme, cedar)]
}
