import random
import test_tabs { css, open_tab, role }
import ../rules/book { Book }
import ./import_dialog { import_csv, open_book }

with test_tabs

test "a contact is added, edited and deleted" {
  tab = open_tab("/companies/1")
  tab.click("Add contact")
  expect tab.is_disabled("Save")
  tab.type("Name", "Sam Oyelaran")
  tab.click("Save")
  tab.click("Edit Sam Oyelaran")
  tab.type("Role", "Buyer")
  tab.click("Save")
  tab.click(role(:link, "Sam Oyelaran"))
  expect tab.texts(css("hgroup p")) == ["Buyer · Kestrel Freight, Inc."]
  tab.click("Delete Sam Oyelaran")
  tab.click("Cancel")
  expect tab.texts(css("h1")) == ["Contacts 16"]
  tab.click("Delete Sam Oyelaran")
  tab.click("Delete")
  expect tab.texts(css("h1")) == ["Contacts 15"] and tab.address() == "/contacts"
}

test "a deal needs a sensible amount, and counts toward the total of its stage" {
  tab = open_tab("/companies/1")
  tab.click("Deals (2)")
  tab.click("Add deal")
  tab.type("Title", "Spares")
  for wrong in ["", "-5", "lots"] {
    tab.type("Amount in dollars", wrong)
    tab.click("Save")
    expect tab.is_visible("New deal")
  }

  tab.type("Amount in dollars", "250.50")
  tab.type("Closing date", "2030-03-09")
  tab.click("Save")
  expect tab.texts(css(".figure")) == ["$48,250.50", "$9,500"]
  tab.click("Spares")
  tab.click(role(:button, "Won"))
  expect tab.texts(css(".facts dd")) == ["$250.50", "Won", "Mar 9, 2030"]
  tab.back()
  expect tab.texts(css(".figure")) == ["$48,000", "$9,750.50"]
}

test "a half-written note stays with its own company" {
  tab = open_tab("/companies/1")
  tab.click("Notes (1)")
  tab.type("New note", "Call on Monday")
  tab.click(role(:link, "Juniper"))
  expect tab.value("New note") == "" and tab.is_disabled("Add note")
  tab.back()
  tab.click("Add note")
  expect tab.texts(css(".note"))[0] == "Call on Monday" and tab.is_visible("Notes (2)")
  expect tab.value("New note") == ""
  tab.click("Edit Call on Monday")
  tab.type("Note", "Called")
  tab.click("Save")
  expect tab.texts(css(".note"))[0] == "Called"
}

test "saving a contact that another tab has deleted says so, and keeps the form" {
  (one, other) = (open_tab("/companies/1"), open_tab("/companies/1"))
  one.click("Edit Luis Ortega")
  other.click("Delete Luis Ortega")
  other.click("Delete")
  one.click("Save")
  expect one.is_visible("That record is no longer in the book.")
  expect one.value("Name") == "Luis Ortega"
}

test "a half-written note follows its company into a merge" {
  tab = open_tab("/companies/7")
  tab.click("Notes (1)")
  tab.type("New note", "Ask about")
  tab.click("Merge with Kestrel Freight, Inc.")
  tab.click("Merge companies")
  expect tab.address() == "/companies/1" and tab.value("New note") == "Ask about"
}

test "editing one field of a deal or a contact keeps the rest" {
  tab = open_tab("/deals/4")
  facts = tab.texts(css(".facts dd"))
  tab.click("Edit Fleet tracking rollout")
  tab.type("Title", "Rollout")
  tab.click("Save")
  expect tab.texts(css("h2")) == ["Rollout"] and tab.texts(css(".facts dd")) == facts
  tab.visit("/contacts/2")
  tab.click("Edit Dana Whitlock")
  tab.type("Name", "Dana Hale")
  tab.click("Save")
  expect tab.texts(css("hgroup > *, .facts dd")) == [
    "Dana Hale",
    "Operations director · Kestrel Freight, Inc.",
    "dana@kestrelfreight.example",
    "(503) 555-0143",
  ]
}

test "a contact that's saved after another tab has merged its company goes to the survivor" {
  (one, other) = (open_tab("/companies/7"), open_tab("/companies/1"))
  one.click("Add contact")
  one.type("Name", "Sam Oyelaran")
  other.click("Merge with Kestral Freight")
  other.click("Merge companies")
  one.click("Save")
  expect other.texts(css(".attached li a"))
    == ["Dana Whitlock", "Luis Ortega", "Priya Nair", "Sam Oyelaran"]
  other.click("Split off Kestral Freight")
  expect other.is_visible("1 to decide")
}

test "a deal that's won in another tab stays won when its open form is saved" {
  (one, other) = (open_tab("/deals/4"), open_tab("/deals/4"))
  one.click("Edit Fleet tracking rollout")
  other.click(role(:button, "Won"))
  one.type("Title", "Rollout")
  one.click("Save")
  expect other.texts(css("h2, .facts .stage")) == ["Rollout", "Won"]
}

test "when two tabs rewrite one note, the second is told, and neither text is lost" {
  (one, other) = (open_tab("/companies/1"), open_tab("/companies/1"))
  for (tab, text) in [(one, "Call Dana"), (other, "Call Luis")] {
    tab.click("Notes (1)")
    tab.click(css(".attached [data-tip=Edit]"))
    tab.type("Note", text)
  }

  one.click("Save")
  other.click("Save")
  expect one.texts(css(".note")) == ["Call Dana"]
  expect other.value("Note") == "Call Luis"
  expect other.has_text(css(".toast"), "has been changed since you opened it")
}

test "the browser asks before a half-written note is lost to a reload" {
  tab = open_tab("/companies/1")
  tab.click("Notes (1)")
  tab.type("New note", "Call on Monday")
  tab.reload()
  expect tab.browser_messages() == ["Leave site?"]
}

test "an imported email doesn't stop a new role from being saved, and a changed one is checked" {
  set_time_limit(120s)
  tab = open_book(Book())
  import_csv(tab, """
    Company,Contact,Email
    Acme,Ann,n/a
    Acme,Bo,bo@acme.example; bo@home.example
    Acme,José,josé@acme.example
    """)
  tab.click(role(:link, "Acme"))
  for name in ["Ann", "Bo", "José"] {
    tab.click("Edit {name}")
    tab.type("Role", "Buyer")
    tab.click("Save")
    expect tab.count(css("dialog")) == 0
  }

  saved: List<Text> = [
    "Buyer · n/a",
    "Buyer · bo@acme.example; bo@home.example",
    "Buyer · josé@acme.example",
  ]
  expect tab.texts(css(".attached li small")) == saved
  tab.click("Edit Ann")
  tab.type("Email", "nope")
  tab.click("Save")
  expect tab.is_visible("Edit contact") and tab.texts(css(".attached li small")) == saved
  tab.type("Email", "n/a")
  tab.click("Save")
  tab.click("Edit Ann")
  tab.type("Email", "ann@acme.example")
  tab.click("Save")
  expect tab.texts(css(".attached li small"))[0] == "Buyer · ann@acme.example"
  tab.click("Add contact")
  tab.type("Name", "Cy")
  tab.type("Email", "n/a")
  tab.click("Save")
  expect tab.is_visible("New contact")
}

const odd_pieces: List<Text> = [
  "bo", "@", "@acme.example", "@münchen.example", "é", "; ", ", ", " ", "\n", "<", ">", "n/a", ".",
  "山",
]

test "whatever a sheet gave a contact or a deal, renaming it is saved and changes nothing else" {
  set_time_limit(120s)
  var dice = random.new(1)
  var sheet = "Company,Contact,Role,Email,Contact phone,Deal,Amount,Closing date"
  for at in 0..12 {
    cells = List.filled_by(3, _ => {
      `"`
        + List.filled_by(1 + dice.below(4), _ => odd_pieces[dice.below(odd_pieces.size)]).join("")
        + `"`
    })

    sheet += "\nAcme,Old {at},{cells.join(",")}"
  }

  for at, cells in [",", "0.01,0001-01-01", "100000000000,12/31/9999"] {
    sheet += "\nAcme,,,,,Old {at},{cells}"
  }

  tab = open_book(Book())
  import_csv(tab, sheet)
  before = tab.stored(:unsent, "book") else panic("the import is saved")
  tab.click(role(:link, "Acme"))
  for (list, field, count) in [("Contacts", "Name", 12), ("Deals", "Title", 3)] {
    tab.click("{list} ({count})")
    for at in 0..count {
      tab.click("Edit Old {at}")
      tab.type(field, "New {at}")
      tab.press("enter")
      expect tab.count(css("dialog")) == 0
    }
  }

  expect tab.stored(:unsent, "book") == before.replace(`"Old `, `"New `)
}
