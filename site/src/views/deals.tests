import test_tabs { css, open_tab }

with test_tabs

test "deals are listed with the largest first, and one opens beside them" {
  tab = open_tab("/deals")
  expect tab.texts(css("h2")) == ["$185,600 in open deals"]
  tab.type("Search deals", "okafor")
  expect tab.texts(css(".row-link")) == ["Line 3 sensors", "Maintenance contract"]
  expect tab.texts(css("td:not(:first-child)")) == ["Won", "$31,000", "Proposal", "$18,600"]
  tab.click("Maintenance contract")
  expect tab.texts(css(".figure")) == ["$18,600"]
  expect tab.texts(css(".card a")) == ["Okafor Bros. Mfg Co"]
}

test "deals can be filtered by stage" {
  tab = open_tab("/deals")
  tab.click(css(".list-pane > header button"))
  tab.click(css("label, [role=menuitemcheckbox], [role=option]", showing: "Lost"))
  expect tab.texts(css(".row-link")) == ["Walk-in cooler alarms"]
}

test "the largest stage fills its bar, however large it is" {
  total = each(1, 100_000_000_000_000_000, Int.max_value())
  expect percent(total, total) == 100 and percent(0, total) == 0
}
