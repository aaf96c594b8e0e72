import test_tabs { BrowserTab, css, open_tab, role }
import ../rules/helpers { sheet_a }
import ./files_dialog { choose_file }

with test_tabs

fn empty_book() -> BrowserTab {
  tab = open_tab("/")
  tab.store(:unsent, "book", "\{}")
  tab
}

fn choose(tab: BrowserTab, sheet: Str) {
  tab.click("Import and backup")
  choose_file(tab, ".csv", sheet)
}

fn summary(tab: BrowserTab) -> List<Text> { tab.texts(css(".outcome > *")) }

test "a sheet is previewed, imported in one step, and taken back by Undo" {
  set_time_limit(120s)
  tab = empty_book()
  at_first: List<Text> = [
    "This adds 2 companies, 3 contacts, 3 deals, and 1 note.",
    "0 rows are already in the book, and 0 are left out.",
  ]
  choose(tab, sheet_a)
  expect summary(tab) == at_first
  tab.click("Cancel")
  expect tab.stored(:unsent, "book") == "\{}"
  choose(tab, sheet_a)
  tab.click("Import")
  expect tab.texts(css(".stats dd")) == ["2", "3", "$12,500.50"]
    and tab.count(css("nav .count")) == 0
  tab.click(role(:link, "Acme"))
  expect tab.texts(css(".attached li a")) == ["Ann Lee", "sales@acme.example"]
  tab.click("Notes (1)")
  expect tab.texts(css(".note")) == ["Met at the fair"]
  tab.click("Deals (2)")
  tab.click(role(:link, "Fit-out"))
  expect tab.texts(css(".facts dd")) == ["$12,500.50", "Proposal", "Mar 4, 2027"]
  tab.click("Undo")
  expect tab.is_visible("No deals yet.")
  choose(tab, sheet_a)
  expect summary(tab) == at_first
}

test "each bad row is listed with its number and its reason, and the others go in" {
  tab = empty_book()
  choose(tab, """
    Company,Role,Deal,Amount,Stage,Closing date
    ,,Roof,5,,
    Dune,Buyer,,,,
    Dune,,,5,,
    Dune,,Roof,"1.200,50",,
    Dune,,Roof,-5,,
    Dune,,Roof,5,Maybe,
    Dune,,Roof,5,,13/1/2027
    Elm,,Roof,5,,
    """)
  expect summary(tab)
    == ["This adds 1 company and 1 deal.", "0 rows are already in the book, and 7 are left out."]
  expect tab.texts(css(".left-out td")).chunks(2).map(row => row.join(" ")) == [
    "2 It has no company name.",
    "3 Its contact has neither a name nor an email.",
    "4 Its deal has no title.",
    "5 “1.200,50” isn’t an amount from $0 to $100 billion, written like $1,200.50.",
    "6 “-5” isn’t an amount from $0 to $100 billion, written like $1,200.50.",
    "7 “Maybe” isn’t a stage, such as Lead, Qualified, Proposal, Won or Lost.",
    "8 “13/1/2027” isn’t a date, written like 2027-03-04 or, month first, 3/4/2027.",
  ]
  tab.click("Import")
  expect tab.texts(css(".row-link")) == ["Elm"] and tab.texts(css(".stats dd")) == ["1", "0", "$5"]
}

test "a column can be read as something else, or left out" {
  set_time_limit(120s)
  tab = empty_book()
  choose(
    tab,
    "Name,Company,Phone,Position\nAnn Lee,Fir,503 555 0101,Buyer\nBo Park,Fir,503 555 0102,Founder",
  )
  expect tab.texts(css(".sample")) == ["Ann Lee", "Fir", "503 555 0101", "Buyer"]
  expect summary(tab)[0] == "This adds 2 companies and 2 contacts."
  expect tab.value("Read Position as") == ""
  tab.type("Read Phone as", "Contact phone")
  tab.type("Read Position as", "Contact phone")
  expect tab.is_disabled("Import")
    and tab.is_visible("Only one column can be read as “Contact phone”.")
  tab.type("Read Position as", "Role")
  expect summary(tab)[0] == "This adds 1 company and 2 contacts."
  tab.type("Read Company as", "Left out")
  expect tab.is_disabled("Import")
    and tab.is_visible("One column has to be read as “Company name”.")
  tab.type("Read Company as", "Company name")
  tab.click("Import")
  tab.click(role(:link, "Fir"))
  expect not tab.has_text(css(".facts"), "503")
  tab.click(role(:link, "Bo Park"))
  expect tab.texts(css("hgroup p, .facts dd")) == ["Founder · Fir", "—", "503 555 0102"]
  tab.click(role(:link, "Ann Lee"))
  expect tab.texts(css("hgroup p, .facts dd")) == ["Buyer · Fir", "—", "503 555 0101"]
}
