import time
import ./details { Details }
import ./helpers { now, sheet_a }
import ./records { Contact, Deal }
import ./sheet { read_sheet }
import ./split_plan { questions_for }
import ./transfer { read_backup, write_backup }

fn rows_of(text: Str) -> List<Reading> {
  sheet = read_sheet(text)
  read_rows(sheet, sheet.usual_columns()) else panic("the sheet has a company column")
}

fn bring_in(edit book: Book, text: Str) -> ignorable List<Outcome> {
  shown = preview(book, rows_of(text))
  import_rows(edit book, rows_of(text), shown, now)
  shown
}

// The companies, contacts, deals and notes that are added, and the rows that are already there.
fn figures(outcomes: [Outcome]) -> List<Int> {
  it = tally(outcomes)
  [it.companies, it.contacts, it.deals, it.notes, it.already_there]
}

fn contents(book: Book, company: CompanyId) -> List<Content> {
  book.attached(company).values().map(record => record.content)
}

fn titles(book: Book, company: CompanyId) -> List<Text> {
  contents(book, company).map(content => "{content.title()}")
}

fn book_a() -> (Book, CompanyId, CompanyId) {
  var book = Book()
  expect figures(bring_in(edit book, sheet_a)) == [2, 3, 3, 1, 0]
  [acme, birch] = book.companies() else panic("sheet A has two companies")
  (book, acme, birch)
}

test "rows for one company go to one company, and a contact isn't added twice" {
  (book, acme, birch) = book_a()
  expect book.details(acme) == Details { name: "Acme", phone: "503 555 0100", city: "Salem" }
  expect contents(book, acme) == [
    :contact(Contact { name: "Ann Lee", email: "ann@acme.example" }),
    :deal(Deal {
      title: "Fit-out",
      amount: 12_500.50,
      stage: :proposal,
      closes: time.Date.of(2027, 3, 4),
    }),
    :note("Met at the fair"),
    :deal(Deal {
      title: "Service plan",
      amount: 900,
      stage: :won,
      closes: time.Date.of(2027, 1, 5),
    }),
    :contact(Contact { name: "sales@acme.example", email: "sales@acme.example" }),
  ]
  expect contents(book, birch) == [
    :contact(Contact { name: "Bo Park" }),
    :deal(Deal { title: "Pilot", amount: 0, stage: :lead }),
  ]
}

test "rows are remembered through corrections, deletions, a merge and a backup" {
  var (book, acme, birch) = book_a()
  for id, record in copy book.records {
    if record.content is :deal(deal) {
      book.rewrite_record(id, :deal(deal), :deal(Deal { ..deal, stage: :won }))
    }

    if record.content.title() == "Bo Park" { book.remove_record(id) }
  }

  book.edit_field(acme, :name, "Acme Tools", now)
  book.merge(acme, birch, [], now)
  var restored = read_backup(write_backup(book)) else panic("the backup was refused")
  expect figures(bring_in(edit restored, sheet_a)) == [0, 0, 0, 0, 4]
  expect restored == book
}

test "a row finds a merged company by its own first details, and is newer than the merge" {
  var (book, acme, birch) = book_a()
  book.merge(acme, birch, [], now)
  bring_in(edit book, "Company,City,Contact\nBirch,Reno,Cy Diaz\nBirch,Salem,Di Fox")
  newest = book.companies()[1]
  expect book.details(newest) == Details { name: "Birch", city: "Salem" }
  expect titles(book, newest) == ["Di Fox"]
  questions = questions_for(book, birch)
  expect questions.map(it => it.subject) == [:record(:contact(Contact { name: "Cy Diaz" }))]
  book.split(birch, Map.of(questions, it => (it.id, :stays)))
  expect titles(book, birch) == ["Bo Park", "Pilot"] and titles(book, acme).has("Cy Diaz")
}

test "a row that several companies fit is left out, and isn't remembered" {
  var book = Book()
  salem = book.add_company(Details { name: "Cedar", city: "Salem" })
  reno = book.add_company(Details { name: "Cedar", city: "Reno" })
  sheet = "Company,City,Deal\nCedar,,Roof\ncedar,Reno,Gutter"
  expect bring_in(edit book, sheet)[0] == :left_out(:several_fit([salem, reno]))
  expect titles(book, salem).is_empty() and titles(book, reno) == ["Gutter"]
  book.merge(salem, reno, [], now)
  expect figures(bring_in(edit book, sheet)) == [0, 0, 1, 0, 1]
  expect titles(book, salem) == ["Gutter", "Roof"]
}

test "a row that was imported stays in the book once several companies fit it" {
  var book = Book()
  sheet = "Company,City,Deal\nCedar,,Roof\nCedar,Reno,\nCedar,,Roof"
  expect figures(bring_in(edit book, sheet)) == [2, 0, 1, 0, 1]
  expect figures(bring_in(edit book, sheet)) == [0, 0, 0, 0, 3]
}

test "a row is only compared by its filled cells, and never updates anything" {
  var book = Book()
  grove = book.add_company(Details { name: "Grove" })
  ann: Content = :contact(Contact { name: "Ann Lee", email: "ann@grove.example" })
  id = book.add_record(grove, ann, now)
  sheet = "Company,Phone,Contact,Email\nGrove,,ann lee,\nGrove,,Ann Lee,ann@home.example\nGrove,503 555 0177,,"
  outcomes = bring_in(edit book, sheet)
  expect outcomes[0] == :found and figures(outcomes) == [1, 1, 0, 0, 1]
  expect contents(book, grove)
    == [ann, :contact(Contact { name: "Ann Lee", email: "ann@home.example" })]
  expect book.companies().map(it => book.value(it, :phone)) == ["", "503 555 0177"]

  // The row that added nothing is remembered too.
  book.remove_record(id)
  expect preview(book, rows_of(sheet))[0] == :remembered
}

test "a blank amount or stage is the same as $0 or Lead, unless it stood for another deal's" {
  headings = "Company,Deal,Amount,Stage"
  (blank, filled) = ("Acme,Roof,,", each("Acme,Roof,0,Lead", "Acme,Roof,0,", "Acme,Roof,,Lead"))
  for (first, second) in [(blank, filled), (filled, blank)] {
    var book = Book()
    bring_in(edit book, "{headings}\n{first}")
    book.remove_record(book.records.keys()[0])
    expect preview(book, rows_of("{headings}\n{second}")) == [:remembered]
  }

  // Filling in the blank is how to say that it's a second deal.
  var book = Book()
  expect bring_in(edit book, "{headings}\nAcme,Roof,900,Won\n{blank}")[1] == :found
  expect figures(bring_in(edit book, "{headings}\n{filled}")) == [0, 0, 1, 0, 0]
}

test "an import is refused if the book has changed under its preview" {
  var book = Book()
  shown = preview(book, rows_of(sheet_a))
  bring_in(edit book, each(sheet_a, "Company,City\nBirch,Reno"))
  before = copy book
  expect import_rows(edit book, rows_of(sheet_a), shown, now) fails Refusal.outdated_preview
  expect book == before
}
