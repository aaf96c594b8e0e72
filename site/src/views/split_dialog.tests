import json
import test_tabs { BrowserTab, css, open_tab, role, wait }
import ../rules/book { Book }
import ../rules/details { Details }
import ../rules/helpers { now, two_companies }

with test_tabs

fn begin_split() -> BrowserTab {
  tab = open_tab("/merges")
  tab.click("Split off Harbour Light Hotel")
  tab
}

fn answer(tab: BrowserTab, question: Int, name: Str) {
  tab.click(css(".questions > :nth-child({question}) .choice", showing: name))
}

test "a split asks about each newer record, and returns the originals by itself" {
  tab = begin_split()
  merged_at = tab.attribute(css("td time"), "title") else ""
  expect tab.texts(css("td"))[..4]
    == ["Harbour Light Hotel", "Harbor Light Hotel", "1 month ago ({merged_at})", "4"]
  expect tab.texts(css(".gets")) == ["1 contact, 1 deal and 1 note", "1 contact and 1 deal"]
  answer(tab, 1, "Harbour Light Hotel")
  answer(tab, 2, "Harbor Light Hotel")
  answer(tab, 3, "Harbour Light Hotel")
  expect tab.is_visible("1 to decide") and tab.is_disabled("Split companies")
  answer(tab, 4, "Harbor Light Hotel")
  expect tab.texts(css(".side-card dd:not(.gets)")).join("|")
    == "(503) 555-0108|2 Marine Drive|harborlight.example|Tom|(250) 555-0135|700 Wharf Street|Maya"
  expect tab.texts(css(".gets")) == ["1 contact, 2 deals and 2 notes", "2 contacts and 1 deal"]
  tab.click("Split companies")
  expect tab.is_visible("No companies are merged.")

  tab.visit("/duplicates")
  expect tab.count(css(".pair")) == 5
  tab.click("Harbour Light Hotel")
  expect tab.texts(css(".attached li a")) == ["Colin Reyes", "Amira Haddad"]
  expect tab.texts(css(".facts dd")).join("|")
    == "(250) 555-0135|700 Wharf Street|Victoria, BC|—|Hotels|Maya|$14,800|$0"
  tab.click(role(:link, "Harbor Light Hotel"))
  expect tab.texts(css(".attached li a")) == ["Greta Lindqvist"]
  expect tab.texts(css(".facts dd")).join("|")
    == "(503) 555-0108|2 Marine Drive|Astoria, OR|harborlight.example|Hotels|Tom|$8,900|$22,000"
}

test "a pair that's split without being marked is suggested again" {
  tab = begin_split()
  tab.click("Give all to Harbour Light Hotel")
  expect tab.texts(css(".gets"))[1] == "2 contacts, 2 deals and 1 note"
  tab.click("Never suggest these two as duplicates again")
  tab.click("Split companies")
  expect tab.texts(css("nav .count")) == ["6"]
}

test "a merge is split three weeks later, from under another one" {
  tab = open_tab("/companies/1")
  for name in ["Kestral Freight", "Kestrel"] {
    tab.click("Merge with {name}")
    tab.click("Merge companies")
  }

  tab.close()
  wait(24h * 21)
  later = open_tab("/companies/7")
  later.click("Split off Kestral Freight")
  later.click("Split companies")
  expect later.texts(css("h2")) == ["Kestral Freight"]
  expect later.texts(css("[role=tab]")) == ["Contacts (1)", "Deals (1)", "Notes (1)"]
  later.click("Kestrel Freight, Inc.")
  expect later.texts(css("[role=tab]")) == ["Contacts (2)", "Deals (2)", "Notes (2)"]
  merged_at = later.attribute(css(".merged time"), "title") else ""
  expect later.texts(css(".merged div")) == ["Kestrel was merged in 3 weeks ago ({merged_at})"]
}

test "a split from under a later merge marks the two companies that the dialog shows" {
  var (book, acme, birch) = two_companies()
  cedar = book.add_company(Details { name: "Cedar", phone: "555-0142" })
  book.edit_field(birch, :phone, "555-0142", now)
  book.merge(acme, birch, [], now)
  book.merge(cedar, acme, [], now)
  tab = open_tab("/merges")
  tab.store(:unsent, "book", json.encode(book))
  expect tab.texts(css("td a")) == ["Cedar", "Cedar"]
  tab.click("Split off Birch")
  expect tab.texts(css(".side-card strong")) == ["Cedar", "Birch"]
  is_marked = each(true, false)
  if not is_marked { tab.click("Never suggest these two as duplicates again") }
  tab.click("Split companies")
  tab.visit("/duplicates")
  expect tab.texts(css(".marked li")).join("|") == if is_marked { "Cedar isn’t Birch" } else { "" }
  expect tab.texts(css(".pair .named a")).join("|") == if is_marked { "" } else { "Birch|Cedar" }
}

test "two duplicates that were both merged by mistake aren't listed as different" {
  var book = Book()
  tools = book.add_company(Details { name: "Acme Tools" })
  tool = book.add_company(Details { name: "Acme Tool" })
  tool_inc = book.add_company(Details { name: "Acme Tool Inc" })
  for absorbed in [tool_inc, tool] { book.merge(tools, absorbed, [], now) }
  tab = open_tab("/merges")
  tab.store(:unsent, "book", json.encode(book))
  for name in ["Acme Tool Inc", "Acme Tool"] {
    tab.click("Split off {name}")
    tab.click("Split companies")
  }

  tab.visit("/duplicates")
  expect tab.texts(css(".marked li"))
    == ["Acme Tools isn’t Acme Tool Inc", "Acme Tools isn’t Acme Tool"]
  expect tab.texts(css(".pair .named a")) == ["Acme Tool", "Acme Tool Inc"]
}

test "when a picked phone leaves, the preview and the page show the company's own" {
  var book = Book()
  acme = book.add_company(Details { name: "Acme" })
  birch = book.add_company(Details { name: "Birch", phone: "503 555 0111" })
  cedar = book.add_company(Details { name: "Cedar", phone: "503 555 0333" })
  book.merge(acme, birch, [:phone], now)
  book.merge(cedar, acme, [:phone], now)
  tab = open_tab("/merges")
  tab.store(:unsent, "book", json.encode(book))
  tab.click("Split off Birch")
  expect tab.texts(css(".side-card strong")) == ["Cedar", "Birch"]
  expect tab.texts(css(".side-card dd:not(.gets)")) == ["503 555 0333", "503 555 0111"]
  tab.click("Split companies")
  tab.visit("/companies/{Int(cedar)}")
  expect tab.texts(css(".facts dd"))[0] == "503 555 0333"
}

test "a note that another tab adds during a split is asked about too" {
  tab = begin_split()
  tab.click("Give all to Harbor Light Hotel")
  other = open_tab("/")
  other.click("Harbor Light Hotel")
  other.click("Notes (2)")
  other.type("New note", "Just in")
  other.click("Add note")
  expect tab.is_visible("1 to decide") and tab.is_disabled("Split companies")
}

test "each question names its record, and Cancel splits nothing" {
  tab = begin_split()
  expect [1, 2, 3, 4].map(
    at => tab.attribute(css(".questions > :nth-child({at})"), "aria-label") else ""
  )
    == [
      "Amira Haddad",
      "Astoria annex thermostats",
      "Salesperson: Maya",
      "Colin has never heard of Greta. Are these two different hotels?",
    ]
  tab.click("Give all to Harbor Light Hotel")
  tab.click("Cancel")
  expect tab.stored(:unsent, "book") is none
}

test "when both sides have one name, the second gets what it's given" {
  var (book, acme, birch) = two_companies()
  book.edit_field(birch, :name, "Acme", now)
  book.merge(acme, birch, [], now)
  _ = book.add_record(acme, :note("Newer"), now)
  tab = open_tab("/merges")
  tab.store(:unsent, "book", json.encode(book))
  tab.click("Split off Acme")
  answer(tab, 1, "Acme (second)")
  expect tab.is_checked(css(".choice:last-child input"))
  expect tab.texts(css(".side-card dd")) == ["111", "1 note", "222", "2 notes"]
  tab.click("Split companies")
  tab.visit("/companies/{Int(birch)}")
  tab.click("Notes (2)")
  expect tab.texts(css(".note")) == ["Newer", "Birch's"]
}

test "two tabs can't both make the same split, and Undo takes back its mark too" {
  (one, other) = (begin_split(), begin_split())
  other.click("Give all to Harbor Light Hotel")
  one.click("Give all to Harbour Light Hotel")
  one.click("Split companies")
  expect other.is_visible("These companies are no longer merged.")
  expect other.is_disabled("Split companies")
  one.click("Undo")
  other.click("Never suggest these two as duplicates again")
  other.click("Split companies")
  expect one.texts(css("nav .count")) == ["6"]
}

test "the day of a merge can be read without a mouse" {
  tab = open_tab("/merges")
  exact = tab.attribute(css("time"), "title") else panic("the time has no title")
  expect tab.has_text(css("table"), exact)
}

test "two edits of a phone that are a week apart are both asked about, with their dates" {
  set_time_limit(120s)
  var book = Book()
  acme = book.add_company(Details { name: "Acme", phone: "503-555-0111" })
  birch = book.add_company(Details { name: "Birch", phone: "503-555-0222" })
  book.merge(acme, birch, [], now)
  tab = open_tab("/companies/{Int(acme)}")
  tab.store(:unsent, "book", json.encode(book))
  for phone in ["503-555-0333", "503-555-0444"] {
    tab.click("Edit")
    tab.type("Phone", phone)
    tab.click("Save")
    wait(24h * 7)
  }

  tab.reload()
  tab.click("Split off Birch")
  expect tab.texts(css(".questions .named")).map(it => "{it.cut('(').0}")
    == ["Phone: 503-555-0333 Edit · 2 weeks ago ", "Phone: 503-555-0444 Edit · 1 week ago "]
  answer(tab, 1, "Birch")
  answer(tab, 2, "Acme")
  expect tab.texts(css(".side-card dd:not(.gets)")) == ["503-555-0444", "503-555-0333"]
  tab.click("Split companies")
  expect tab.texts(css(".facts dd"))[0] == "503-555-0444"
  tab.visit("/companies/{Int(birch)}")
  expect tab.texts(css(".facts dd"))[0] == "503-555-0333"
}

test "when one of two companies with the same phone leaves, the preview and the page still show it" {
  set_time_limit(120s)
  var book = Book()
  acme = book.add_company(Details { name: "Acme" })
  birch = book.add_company(Details { name: "Birch", phone: "503-555-0101" })
  cedar = book.add_company(Details { name: "Cedar", phone: "503-555-0101" })
  book.merge(acme, birch, [:phone], now)
  book.merge(acme, cedar, [], now)
  tab = open_tab("/companies/{Int(acme)}")
  tab.store(:unsent, "book", json.encode(book))
  tab.click("Split off Birch")
  expect tab.texts(css(".side-card dd:not(.gets)")) == ["503-555-0101", "503-555-0101"]
  tab.click("Split companies")
  tab.reload()
  expect tab.texts(css(".facts dd"))[0] == "503-555-0101"
  for button in ["Split off Cedar", "Split companies"] { tab.click(button) }
  expect tab.texts(css(".facts dd"))[0] == "—"
}
