import test_tabs { css, open_tab }

with test_tabs

test "a new company needs a name, opens once it's saved, and outlasts a reload" {
  tab = open_tab("/")
  tab.click("New company")
  tab.type("Name", "  ")
  expect tab.is_disabled("Save")
  tab.type("Name", " Zinc Works ")
  tab.click("Save")
  tab.reload()
  expect tab.texts(css("h2")) == ["Zinc Works"]
  tab.click("More")
  tab.click("Delete company")
  expect tab.texts(css("h1")) == ["Companies 13"]
  tab.click("Undo")
  expect tab.texts(css("h1")) == ["Companies 14"]
}

test "the form warns of a look-alike, and leads to it" {
  tab = open_tab("/")
  tab.click("New company")
  expect tab.count(css(".look-alike")) == 0
  tab.type("Name", "salt and pine cafe")
  expect tab.texts(css(".look-alike")) == ["This looks like Salt & Pine Café (same name)."]
  tab.visit(tab.attribute(css(".look-alike a"), "href") else "")
  expect tab.texts(css("h2")) == ["Salt & Pine Café"]
  tab.click("More")
  tab.click("Delete company")
  expect tab.is_visible("A company can only be deleted when it has no records and no merges.")
}

test "two tabs that edit different fields at once both keep their change" {
  (one, other) = (open_tab("/companies/1"), open_tab("/companies/1"))
  one.click("Edit")
  other.click("Edit")
  one.type("City", "Salem")
  other.type("Industry", "Shipping")
  one.click("Save")
  expect one.is_visible("Undo")
  other.click("Save")
  expect one.texts(css("hgroup p")) == ["Shipping · Salem"]

  // Undoing the first edit now would erase the second.
  expect not one.is_visible("Undo")
}

test "a form that was opened before a merge doesn't rename the survivor" {
  (one, other) = (open_tab("/companies/7"), open_tab("/companies/1"))
  one.click("Edit")
  one.type("Name", "Kestral Depot")
  other.click("Merge with Kestral Freight")
  other.click("Merge companies")
  one.click("Save")
  expect other.texts(css("h2")) == ["Kestrel Freight, Inc."]
  expect one.value("Name") == "Kestral Depot"
}

test "looking at a look-alike keeps what has been typed" {
  tab = open_tab("/")
  tab.click("New company")
  tab.type("Name", "Juniper")
  tab.type("City", "Reno")
  tab.click(css(".look-alike a"))
  expect tab.value("City") == "Reno"
}
