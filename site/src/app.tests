import test_tabs { css, open_tab }

with test_tabs

test "an address that leads nowhere says so" {
  tab = open_tab("/nowhere")
  expect tab.is_visible("There’s no such page")
}

test "a phone shows the list or the company, and nothing runs off its side" {
  tab = open_tab("/")
  tab.resize(390, 800)
  tab.click("Kestrel Freight, Inc.")
  expect tab.count(css(".row-link")) == 0 and not tab.overflows_horizontally(css(".detail-pane"))
  tab.click("Merge with Kestral Freight")
  expect not tab.overflows_horizontally(css("dialog"))
  tab.click("Merge companies")
  tab.click("Back to the list")
  expect tab.texts(css("h1")) == ["Companies 12"]
  for address in ["/contacts", "/deals/4", "/duplicates", "/merges"] {
    tab.visit(address)
    expect not tab.overflows_horizontally(css("html"))
  }
}
