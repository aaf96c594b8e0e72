import ./helpers { now, two_companies }
import ./records { Contact, Deal }

test "a merged company's row adds up both sides, and keeps the name that lost" {
  var (book, acme, birch) = two_companies()
  _ = book.add_record(acme, :deal(Deal { title: "Open", amount: 100.50 }), now)
  _ = book.add_record(birch, :deal(Deal { title: "Also open", amount: 20, stage: :proposal }), now)
  _ = book.add_record(birch, :deal(Deal { title: "Won", amount: 3, stage: :won }), now)
  _ = book.add_record(birch, :contact(Contact { name: "Bo" }), now)
  book.merge(acme, birch, [:name], now)
  expect company_rows(book).map(row => (row.name, row.aliases, row.contacts))
    == [("Birch", "Acme", 1)]
  expect company_rows(book)[0].pipeline == 120.50 and open_total(deal_rows(book)) == 120.50
  expect stage_total(deal_rows(book), :won) == 3
  expect contact_rows(book).map(row => row.owner) == [acme]
  expect note_rows(book, acme).map(row => row.text) == ["Birch's", "Acme's"]
}

test "the notes of a merged company are listed by date, whichever side they came from" {
  var (book, acme, birch) = two_companies()
  _ = book.add_record(acme, :note("Third day"), now + 72h)
  _ = book.add_record(birch, :note("Second day"), now + 48h)
  _ = book.add_record(acme, :note("First day"), now + 24h)
  book.merge(acme, birch, [], now)
  expect note_rows(book, acme).map(row => row.text)
    == ["Third day", "Second day", "First day", "Birch's", "Acme's"]
}

test "a kept company that had been renamed keeps that name too, when it loses" {
  var (book, acme, birch) = two_companies()
  book.edit_field(acme, :name, "Apex", now)
  book.merge(acme, birch, [:name], now)
  expect aliases(book, acme) == ["Acme", "Apex"]
}
