import test_tabs { css, open_tab }

with test_tabs

test "the keys move between screens, and the palette finds a contact" {
  tab = open_tab("/merges")
  tab.press("g")
  tab.press("d")
  expect tab.address() == "/duplicates"
  tab.press("ctrl+k")
  tab.type(css("dialog input"), "priya")
  tab.press("enter")
  expect tab.texts(css("h2")) == ["Priya Nair"]
  tab.press("n")
  expect tab.is_focused("Name") and tab.value("Name") == ""
}
