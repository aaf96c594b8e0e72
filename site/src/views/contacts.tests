import test_tabs { css, open_tab }

with test_tabs

test "a contact is found by email, and leads to the company that has them now" {
  tab = open_tab("/contacts")
  tab.type("Search contacts", "colin@")
  expect tab.texts(css("td:last-child")) == ["Harbor Light Hotel"]
  tab.click("Colin Reyes")
  expect tab.texts(css(".facts dd")) == ["colin@harbourlight.example", "—"]
  expect tab.attribute(css(".facts a"), "href") == "mailto:colin@harbourlight.example"
  tab.click(css(".card a"))
  expect tab.texts(css("h2")) == ["Harbor Light Hotel"]
}
