import json
import test_tabs { BrowserTab, css, open_tab, role }
import ../rules/book { Book }
import ../rules/details { Details }
import ../rules/helpers { now, sheet_a }
import ../rules/records { Contact }
import ./files_dialog { choose_file }

with test_tabs

pub fn open_book(book: Book) -> BrowserTab {
  tab = open_tab("/")
  tab.store(:unsent, "book", json.encode(book))
  tab
}

fn choose(tab: BrowserTab, sheet: Str) {
  tab.click("Import and backup")
  choose_file(tab, ".csv", sheet)
}

pub fn import_csv(tab: BrowserTab, sheet: Str) {
  choose(tab, sheet)
  tab.click("Import")
}

fn summary(tab: BrowserTab) -> List<Text> { tab.texts(css(".outcome > *")) }

test "a sheet is previewed, imported in one step, and taken back by Undo" {
  set_time_limit(120s)
  tab = open_book(Book())
  at_first: List<Text> = [
    "This adds 2 companies, 3 contacts, 3 deals, and 1 note.",
    "0 rows are already in the book, and 0 are left out.",
  ]
  choose(tab, sheet_a)
  expect summary(tab) == at_first
  tab.click("Cancel")
  expect tab.stored(:unsent, "book") == json.encode(Book())
  choose(tab, sheet_a)
  tab.click("Import")
  expect tab.texts(css(".stats dd")) == ["2", "3", "$12,500.50"]
    and tab.count(css("nav .count")) == 0
  tab.click(role(:link, "Acme"))
  expect tab.texts(css(".attached li a")) == ["Ann Lee", "sales@acme.example"]
  tab.click("Notes (1)")
  expect tab.texts(css(".note")) == ["Met at the fair"]
  tab.click("Deals (2)")
  tab.click(role(:link, "Fit-out"))
  expect tab.texts(css(".facts dd")) == ["$12,500.50", "Proposal", "Mar 4, 2027"]
  tab.click("Undo")
  expect tab.is_visible("No deals yet.")
  choose(tab, sheet_a)
  expect summary(tab) == at_first
}

test "each bad row is listed with its number and its reason, and the others go in" {
  tab = open_book(Book())
  choose(tab, """
    Company,Role,Deal,Amount,Stage,Closing date
    ,,Roof,5,,
    Dune,Buyer,,,,
    Dune,,,5,,
    Dune,,Roof,"1.200,50",,
    Dune,,Roof,-5,,
    Dune,,Roof,5,Maybe,
    Dune,,Roof,5,,13/1/2027
    Elm,,Roof,5,,
    """)
  expect summary(tab)
    == ["This adds 1 company and 1 deal.", "0 rows are already in the book, and 7 are left out."]
  expect tab.texts(css(".left-out td")).chunks(2).map(row => row.join(" ")) == [
    "2 It has no company name.",
    "3 Its contact has neither a name nor an email.",
    "4 Its deal has no title.",
    "5 “1.200,50” isn’t an amount from $0 to $100 billion, written like $1,200.50.",
    "6 “-5” isn’t an amount from $0 to $100 billion, written like $1,200.50.",
    "7 “Maybe” isn’t a stage, such as Lead, Qualified, Proposal, Won or Lost.",
    "8 “13/1/2027” isn’t a date, written like 2027-03-04 or, month first, 3/4/2027.",
  ]
  tab.click("Import")
  expect tab.texts(css(".row-link")) == ["Elm"] and tab.texts(css(".stats dd")) == ["1", "0", "$5"]
}

test "a column can be read as something else, or left out" {
  set_time_limit(120s)
  tab = open_book(Book())
  choose(
    tab,
    "Name,Company,Phone,Position\nAnn Lee,Fir,503 555 0101,Buyer\nBo Park,Fir,503 555 0102,Founder",
  )
  expect tab.texts(css(".sample")) == ["Ann Lee", "Fir", "503 555 0101", "Buyer"]
  expect summary(tab)[0] == "This adds 2 companies and 2 contacts."
  expect tab.value("Read Position as") == ""
  tab.type("Read Phone as", "Contact phone")
  tab.type("Read Position as", "Contact phone")
  expect tab.is_disabled("Import")
    and tab.is_visible("Only one column can be read as “Contact phone”.")
  tab.type("Read Position as", "Role")
  expect summary(tab)[0] == "This adds 1 company and 2 contacts."
  tab.type("Read Company as", "Left out")
  expect tab.is_disabled("Import")
    and tab.is_visible("One column has to be read as “Company name”.")
  tab.type("Read Company as", "Company name")
  tab.click("Import")
  tab.click(role(:link, "Fir"))
  expect not tab.has_text(css(".facts"), "503")
  tab.click(role(:link, "Bo Park"))
  expect tab.texts(css("hgroup p, .facts dd")) == ["Founder · Fir", "—", "503 555 0102"]
  tab.click(role(:link, "Ann Lee"))
  expect tab.texts(css("hgroup p, .facts dd")) == ["Buyer · Fir", "—", "503 555 0101"]
}

test "a sheet in another order is still in a book that's been changed, backed up and restored" {
  set_time_limit(120s)
  tab = open_book(Book())
  choose(tab, sheet_a)
  tab.click("Import")
  tab.click(role(:link, "Birch"))
  for button in ["Delete Bo Park", "Delete"] { tab.click(button) }
  tab.click(role(:link, "Acme"))
  tab.click("Edit")
  tab.type("Name", "Acme Tools")
  for button in ["Save", "Deals (2)", "Edit Fit-out"] { tab.click(button) }
  tab.type("Stage", "Won")
  tab.click("Save")
  for button in ["More", "Merge with…"] { tab.click(button) }
  tab.type("Other company", "Birch")
  tab.press("enter")
  tab.click("Merge companies")
  for button in ["Import and backup", "Download", "Empty book", "Replace", "Import and backup"] {
    tab.click(button)
  }

  choose_file(tab, ".json", tab.downloads()[0].body)
  tab.click("Replace")
  expect tab.texts(css(".stats dd")) == ["1", "2", "$0"]
  choose(tab, """
    City,Company,Phone,Contact,Email,Deal,Amount,Stage,Closing date,Notes
    Reno,Birch,,Bo Park,,Pilot,,,,
    Salem,Acme,503 555 0100,,sales@acme.example,,,,,
    ,ACME ,,Ann Lee,,Service plan,900,closed won,2027-01-05,
    Salem,Acme,503 555 0100,Ann Lee,ann@acme.example,Fit-out,"$12,500.50",Proposal,3/4/2027,Met at the fair
    """)
  expect summary(tab)
    == ["There’s nothing to add.", "4 rows are already in the book, and 0 are left out."]
  expect tab.is_disabled("Import")
}

test "the companies that a row fits can be told apart, even if one is from an earlier row" {
  var book = Book()
  for city in ["Salem", "Reno"] { _ = book.add_company(Details { name: "Cedar", city }) }
  tab = open_book(book)
  choose(tab, "Company,City,Deal\nCedar,,Roof\ncedar,Reno,Gutter\n\nCedar,Bend,\nCedar,,Door")
  existing: List<Text> = ["Cedar · Salem (no records)", "Cedar · Reno (no records)"]
  expect tab.texts(css(".left-out td:first-child")) == ["2", "6"]
  expect tab.texts(css(".left-out li")) == existing + existing + ["Cedar · Bend (new, from row 5)"]
  expect tab.attribute(css(".left-out tr:first-child li:last-child a"), "href") == "/companies/2"
}

test "a sheet that adds nothing can be remembered, and a company that's new is compared as usual" {
  set_time_limit(120s)
  var book = Book()
  grove = book.add_company(Details { name: "Grove" })
  _ = book.add_record(grove, :contact(Contact { name: "Ann Lee", email: "ann@grove.example" }), now)
  tab = open_book(book)
  sheet = "Company,Phone,Contact,Email\nGrove,,ann lee,"
  choose(tab, sheet)
  expect summary(tab)[0] == "There’s nothing to add." and summary(tab).size == 3
  tab.click("Import")
  expect tab.is_visible("Remembered the sheet’s rows")
  choose(tab, "{sheet}\nGrove,,Ann Lee,ann@home.example\nGrove,503 555 0177,,")
  expect summary(tab)
    == ["This adds 1 company and 1 contact.", "1 row is already in the book, and 0 are left out."]
  tab.click("Import")
  expect tab.texts(css("nav .count")) == ["1"]
}

test "two tabs that preview one sheet import it once" {
  set_time_limit(120s)
  (one, other) = (open_book(Book()), open_tab("/"))
  for tab in [one, other] { choose(tab, sheet_a) }
  expect not other.is_disabled("Import")
  one.click("Import")
  expect other.is_disabled("Import")
  expect summary(other)[1] == "4 rows are already in the book, and 0 are left out."
}

test "on a phone, every column and every row that's left out can be reached" {
  set_time_limit(120s)
  tab = open_book(Book())
  tab.resize(390, 800)
  choose(tab, "Company{",".repeat(30)}\nAcme{"\n,A value that takes up a lot of room".repeat(30)}")
  for part in ["dialog", ".sheet-columns", ".left-out"] {
    expect not tab.overflows_horizontally(css(part))
  }

  for pages in ["Pages of columns", "Pages of rows"] {
    tab.click(css("[aria-label='{pages}'] [aria-label='Next page']"))
  }

  expect tab.texts(css(".left-out td:first-child")) == ["28", "29", "30", "31", "32"]
  tab.type("Read Column 31 as", "Company name")
  expect tab.is_visible("Only one column can be read as “Company name”.")
}

test "a sheet of 3,000 rows is imported, saved, and then all in the book" {
  set_time_limit(120s)
  var sheet = "Company,Phone,Contact,Email,Deal,Amount"
  for row in 0..3000 {
    company = "Company {row / 3},503 555 {(row / 3).zero_pad(4)}"
    sheet += "\n{company},Person {row},person{row}@example.com,Deal {row},10"
  }

  tab = open_book(Book())
  choose(tab, sheet)
  expect summary(tab)[0] == "This adds 1,000 companies, 3,000 contacts, and 3,000 deals."
  tab.click("Import")
  tab.reload()
  expect tab.texts(css(".stats dd")) == ["1000", "3000", "$30,000"]
  choose(tab, sheet)
  expect summary(tab)
    == ["There’s nothing to add.", "3,000 rows are already in the book, and 0 are left out."]
}
