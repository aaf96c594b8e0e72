import json
import random
import test_tabs { css, open_tab }
import ./rules/details { Details }
import ./rules/records { Contact, Deal }

with test_tabs

// A thousand companies with three records each, of which a hundred are merged into others.
fn large_book() -> Book {
  var large = Book(), dice = random.new(1)
  now = Moment.epoch()
  for number in 0..1000 {
    word = List.filled_by(8, _ => "{Char(u8(97 + dice.below(26)))}").join("")
    trade = ["Dental", "Freight", "Bakery", "Roofing"][number % 4]
    id = large.add_company(Details {
      name: "{word} {trade}",
      phone: "555 {(number % 950).zero_pad(4)}",
    })

    _ = large.add_record(id, :contact(Contact { name: "Person {number}" }), now)
    _ = large.add_record(id, :deal(Deal { title: "Deal {number}", amount: 10 }), now)
    _ = large.add_record(id, :note("Note {number}"), now)
  }

  ids = large.companies()
  for number in 100..200 { large.merge(ids[number], ids[number + 100], [:phone], now) }
  large
}

test "a large book can be searched and merged" {
  set_time_limit(120s)
  tab = open_tab("/duplicates")
  tab.store(:unsent, "book", json.encode(large_book()))
  expect tab.texts(css("nav .count")) == ["50"] and tab.count(css(".pair")) == 20
  tab.click("Show more")
  expect tab.count(css(".pair")) == 40
  tab.click(css(".pair:first-child button", text: "Merge…"))
  tab.click("Merge companies")
  tab.click(css("nav a", text: "Companies"))
  expect tab.texts(css(".stats dd")) == ["899", "1000", "$10,000"]
  expect tab.count(css(".row-link")) < 100
  tab.click("Search everything")
  expect tab.count(css("[role=option]")) <= 100
  tab.type(css("dialog input"), "Person 777")
  tab.press("enter")
  expect tab.texts(css("h2")) == ["Person 777"]
}

test "a record of a large book can be moved" {
  set_time_limit(120s)
  large = large_book()
  tab = open_tab("/contacts/602")
  tab.store(:unsent, "book", json.encode(large))
  tab.click("Move Person 150")
  expect tab.count(css("[role=option]")) == 50
  last = large.name(large.companies()[899])
  tab.type("Other company", last)
  tab.press("enter")
  tab.click("Move")
  expect tab.texts(css("hgroup > *")) == ["Person 150", last]
}

test "clicking and typing at random never makes the page panic" {
  set_time_limit(120s)
  open_tab(each("/companies/1", "/duplicates", "/merges")).run_random_steps(60)
}

test "the person is told when the browser has no room to save" {
  tab = open_tab("/duplicates")
  tab.set_storage_full(true)
  tab.click(css(".pair:last-child button.ghost"))
  expect tab.is_visible("Your changes couldn't be saved on this device.")
  expect tab.texts(css(".toast")).all(it => it.starts_with("This change is only in this tab"))
  tab.reload()
  expect tab.browser_messages() == ["Leave site?"]
}

test "Undo takes back the latest change alone, and a mark outlasts a change in another tab" {
  (tab, other) = (open_tab("/companies/1"), open_tab("/duplicates"))
  other.click(css(".pair:nth-child(2) button", text: "Merge…"))
  tab.click("Different from Kestrel")
  tab.click("Merge with Kestral Freight")
  tab.click("Merge companies")
  tab.click("Undo")
  expect tab.is_visible("Contacts (2)") and not tab.is_visible("Undo")
  other.click("Merge companies")
  other.reload()
  expect other.texts(css(".marked li")) == ["Kestrel Freight, Inc. isn’t Kestrel"]
  expect other.count(css(".pair")) == 3
}

test "a link to a company that has gone never opens the next one to be added" {
  set_time_limit(120s)
  tab = open_tab("/merges")
  tab.press("n")
  tab.type("Name", "Yew")
  tab.click("Save")
  tab.click("Notes (0)")
  tab.type("New note", "About Yew")
  starts_over = each(false, true)
  gone: Text = if starts_over { "/companies/1" } else { tab.address() }
  if starts_over {
    for button in ["Import and backup", "Empty book", "Replace"] { tab.click(button) }
  } else {
    tab.click("Undo")
  }

  tab.click("New company")
  tab.type("Name", "Zinc")
  tab.click("Save")
  expect tab.value("New note") == ""
  tab.visit(gone)
  expect tab.is_visible("This company isn’t in the book")
}
