import test_tabs { BrowserTab, css, open_tab }

with test_tabs

// In the sample, company 1 is "Kestrel Freight, Inc." and company 7 is "Kestral Freight".
fn begin_merge() -> BrowserTab {
  tab = open_tab("/companies/7")
  tab.click("More")
  tab.click("Merge with…")
  tab.type("Other company", "freight")
  expect tab.count(css("[role=option]")) == 1
  tab.press("enter")
  tab
}

test "a merge keeps the picked values and every record, and the old link opens it" {
  tab = begin_merge()
  expect tab.texts(css(".picker .named small"))
    == ["1 contact, 1 deal and 1 note", "2 contacts, 2 deals and 1 note"]
  tab.click(css(".pick-name .choice:last-child input"))
  tab.click(css(".pick-city .choice:last-child input"))
  tab.click(css(".pick-industry .choice", text: "Leave blank"))
  expect tab.texts(css(".outcome p"))
    == ["Kestrel Freight, Inc. will have 3 contacts, 3 deals and 2 notes."]
  tab.click("Merge companies")

  tab.visit("/companies/1")
  expect tab.count(css(".forwarded")) == 1
  expect tab.texts(css("h2")) == ["Kestrel Freight, Inc."]
  expect tab.texts(css(".row-link[aria-current]")) == ["Kestrel Freight, Inc."]
  expect tab.texts(css(".facts dd")) == [
    "503.555.0142",
    "410 N. Dock St, Suite 2",
    "Portland, OR",
    "kestrelfreight.example",
    "—",
    "Tom",
    "$60,400",
    "$9,500",
  ]
  expect tab.texts(css("[role=tab]")) == ["Contacts (3)", "Deals (3)", "Notes (2)"]
  expect tab.texts(css(".attached small")).map(line => line.contains("from Kestrel Freight"))
    == [true, true, false]
  tab.visit("/")
  expect tab.texts(css(".stats dd")) == ["12", "15", "$185,600"]
}

test "Escape leaves both companies alone, and so does Undo" {
  tab = begin_merge()
  tab.press("escape")
  expect tab.count(css("dialog")) == 0 and tab.texts(css("h1")) == ["Companies 13"]
  again = begin_merge()
  again.click("Merge companies")
  expect again.texts(css("h1")) == ["Companies 12"]
  again.click("Undo")
  expect again.texts(css("h1")) == ["Companies 13"] and again.is_visible("Contacts (1)")
}

test "two tabs can't both make the same merge" {
  (one, other) = (begin_merge(), begin_merge())
  one.click("Merge companies")
  expect other.is_visible("One of these companies has just been merged or deleted.")
  expect other.is_disabled("Merge companies")
}

test "a marked pair can still be merged by hand, after a warning" {
  tab = open_tab("/companies/1")
  tab.click("Different from Kestral Freight")
  merging = begin_merge()
  expect merging.is_visible("These two were marked as different.")
  expect not merging.is_disabled("Merge companies")
}
