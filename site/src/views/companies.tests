import test_tabs { css, open_tab }

with test_tabs

test "the overview adds up the sample book" {
  tab = open_tab("/")
  expect tab.texts(css(".stats dd")) == ["13", "15", "$185,600"]
  expect tab.texts(css(".pipeline .number"))
    == ["$22,400", "$81,800", "$81,400", "$73,750", "$2,100"]
  expect (tab.attribute(css(".stage-lead .track div"), "style") else "").contains("27%")
}

test "a company opens beside the list, with its details and records" {
  tab = open_tab("/")
  tab.click("Kestrel Freight, Inc.")
  expect tab.texts(css(".facts dd")) == [
    "(503) 555-0142",
    "410 North Dock Street",
    "Portland, OR",
    "kestrelfreight.example",
    "Logistics",
    "Maya",
    "$48,000",
    "$9,500",
  ]
  expect tab.texts(css(".attached li a")) == ["Dana Whitlock", "Luis Ortega"]
  tab.click("Deals (2)")
  expect tab.texts(css(".attached .amount")) == ["$48,000", "$9,500"]
  expect tab.texts(css(".row-link[aria-current]")) == ["Kestrel Freight, Inc."]
}

test "a search finds a company by a name that lost in a merge" {
  tab = open_tab("/")
  tab.type("Search companies", "harbour")
  expect tab.texts(css(".row-link")) == ["Harbor Light Hotel"]
  expect tab.texts(css("td small")) == ["Astoria, OR · 3 contacts"]
  expect tab.texts(css("td:last-child")) == ["$23,700"]
}

test "a link to a company that isn't there says so" {
  expect open_tab("/companies/9999").is_visible("This company isn’t in the book")
}

test "a company's link can be copied" {
  tab = open_tab("/companies/7")
  tab.click("More")
  tab.click("Copy link")
  expect (tab.copied() else "").ends_with("/companies/7")
}
