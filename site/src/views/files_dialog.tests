import test_tabs { BrowserTab, css, open_tab }

with test_tabs

pub fn choose_file(tab: BrowserTab, extension: Str, content: [u8]) {
  tab.add_file("chosen{extension}", "text/plain", content)
  tab.type(css("input[accept='{extension}']"), "chosen{extension}")
}

test "starting over asks first, and every screen has something to say about an empty book" {
  tab = open_tab("/")
  tab.click("start your own book")
  tab.click("Empty book")
  tab.click("Cancel")
  expect tab.texts(css("h1")) == ["Companies 13"]
  tab.click("Empty book")
  tab.click("Replace")
  tab.reload()
  expect tab.texts(css(".stats dd")) == ["0", "0", "$0"]
  for (link, words) in [
    ("Contacts", "No contacts yet."),
    ("Deals", "No deals yet."),
    ("Duplicates", "Nothing to review"),
    ("Merges", "No companies are merged."),
  ] {
    tab.click(css("nav a", text: link))
    expect tab.is_visible(words)
  }
}

test "imported companies are checked for duplicates" {
  tab = open_tab("/duplicates")
  tab.click("Import and backup")
  choose_file(tab, ".csv", "Name,City\nBluebell Nurseries Ltd,Salem\nZinc Works,Bend\n,Boise")
  expect tab.texts(css(".left-out td")) == ["4", "It has no company name."]
  tab.click("Import")
  expect tab.is_visible("Imported 2 companies")
  expect tab.count(css(".pair")) == 6
}

test "a backup carries the book to another browser" {
  tab = open_tab("/duplicates")
  tab.click(css(".pair:last-child button.ghost"))
  tab.click("Import and backup")
  expect not tab.is_visible("Download the unreadable book")
  tab.click("Download")
  phone = open_tab("/duplicates", browser: "phone")
  phone.click("Import and backup")
  choose_file(phone, ".json", tab.downloads()[0].body)
  phone.click("Replace")
  expect phone.texts(css("nav .count")) == ["4"]
}

test "the wrong kind of file changes nothing, and says why" {
  tab = open_tab("/duplicates")
  tab.click("Import and backup")
  choose_file(tab, ".json", "[]")
  expect tab.is_visible("That file isn’t a backup of a customer book.")
  choose_file(tab, ".csv", "Name")
  expect tab.is_visible("That file couldn’t be imported. It has no companies.")
  expect tab.stored(:unsent, "book") is none
}

test "a backup that hides a company behind no merge isn't restored" {
  tab = open_tab("/merges")
  tab.click("Import and backup")
  entered = `"entered":[[1,{"name":"Acme"}],[2,{"name":"Birch"}]],"next_id":3`
  forwarded = `"changes":[],"forwarding":{"trails":[[2,[1]]]}`
  choose_file(tab, ".json", "\{\"customer_book\":\{{entered},{forwarded}\}\}")
  expect tab.is_visible("That file isn’t a backup of a customer book.")
  expect tab.stored(:unsent, "book") is none

  // It's only the forwarding that's wrong with it.
  choose_file(tab, ".json", "\{\"customer_book\":\{{entered}\}\}")
  tab.click("Replace")
  expect tab.texts(css(".row-link")) == ["Acme", "Birch"]
}

test "a saved book that can't be read isn't passed over in silence" {
  tab = open_tab("/duplicates")
  tab.store(:unsent, "book", "damaged")
  expect tab.has_text(css(".toast"), "The saved book couldn’t be read")
}

test "a saved book that can't be read can still be downloaded" {
  tab = open_tab("/duplicates")
  tab.store(:unsent, "book", "damaged")
  tab.click("Import and backup")
  tab.click("Download the unreadable book")
  expect tab.downloads()[0].text().contains("damaged")
}

test "whatever is done next, an unreadable book can be downloaded, mended and restored" {
  tab = open_tab("/merges")
  tab.store(:unsent, "book", `{"entered":[[1,{"name":"Acme"}]],"next_id":1}`)
  buttons = each(
    "Import and backup/Close",
    "Split off Harbour Light Hotel/Give all to Harbor Light Hotel/Split companies",
    "Import and backup/Empty book/Replace",
    "Import and backup/Sample/Replace/Undo",
  )
  for button in buttons.split('/') { tab.click(button) }
  tab.reload()
  tab.click("Import and backup")
  tab.click("Download the unreadable book")
  choose_file(tab, ".json", tab.downloads()[0].text().replace(`"next_id":1`, `"next_id":2`))
  tab.click("Replace")
  expect tab.texts(css(".row-link")) == ["Acme"]
}

test "an import says which columns it left out" {
  tab = open_tab("/duplicates")
  tab.click("Import and backup")
  choose_file(tab, ".csv", "Name,Phone,Telephone,Notes,Fax\nZinc Works,,555-0100,Call back,")
  expect ["Name", "Phone", "Telephone", "Notes", "Fax"].map(it => tab.value("Read {it} as"))
    == ["company", "phone", "", "note", ""]
}
