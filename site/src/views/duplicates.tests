import json
import test_tabs { BrowserTab, css, open_tab }
import ../rules/book { Book }
import ./import_dialog { import_csv }

with test_tabs

test "the sample's duplicates are listed with their reasons, strongest first" {
  tab = open_tab("/duplicates")
  expect tab.texts(css(".pair .named a")) == [
    "Kestrel Freight, Inc.",
    "Kestral Freight",
    "Hale & Marsh LLP",
    "Marsh and Hale",
    "Okafor Brothers Manufacturing",
    "Okafor Bros. Mfg Co",
    "Kestrel Freight, Inc.",
    "Kestrel",
    "Juniper Dental Group",
    "Juniper",
  ]
  expect tab.texts(css(".confidence"))
    == ["Strong match", "Strong match", "Strong match", "Likely match", "Possible match"]
  expect tab.texts(css(".pair:first-child .reasons mark"))
    == ["Similar spelling", "Same phone", "Same address"]
  expect tab.texts(css(".pair:nth-child(3) dd mark")) == ["88 Foundry Road", "88 Foundry Rd"]
  expect tab.texts(css("nav .count")) == ["5"]
}

test "a double click marks just one pair, which stays away after a reload" {
  tab = open_tab("/duplicates")
  for _ in 0..2 { tab.click(css(".pair:first-child button.ghost")) }
  tab.reload()
  expect tab.count(css(".pair")) == 4
  expect tab.texts(css(".marked li")) == ["Kestrel Freight, Inc. isn’t Kestral Freight"]
}

test "the list can be worked through to its end" {
  tab = open_tab("/duplicates")
  tab.click(css(".pair:last-child button.ghost"))
  for _ in 0..4 {
    tab.click(css(".pair:first-child button", text: "Merge…"))
    tab.click("Merge companies")
  }

  expect tab.is_visible("Nothing to review") and tab.count(css("nav .count")) == 0
}

test "the first screen and a company's own page point out duplicates" {
  tab = open_tab("/")
  expect tab.texts(css(".top-duplicates h3")) == ["5 possible duplicates"]
  expect tab.count(css(".flag")) == 9
  tab.click("Kestral Freight")
  expect tab.texts(css(".suspect small")) == ["Similar spelling · Same phone · Same address"]
  tab.click("Merge with Kestrel Freight, Inc.")
  tab.click("Merge companies")
  expect tab.address() == "/companies/1"
  tab.click("Different from Kestrel")
  expect tab.count(css(".suspect")) == 0 and tab.count(css(".flag")) == 6
}

test "a match with a value that lost in a merge shows that value" {
  tab = open_tab("/companies/7")
  tab.click("More")
  tab.click("Merge with…")
  tab.type("Other company", "Inc.")
  tab.press("enter")
  tab.click(css(".pick-website .choice", text: "Leave blank"))
  tab.click("Merge companies")
  tab.visit("/duplicates")
  expect tab.texts(css(".entered-as")) == ["Kestrel Freight, Inc."]
  expect tab.texts(css(".pair:nth-child(3) dd mark"))
    == ["kestrelfreight.example", "https://www.kestrelfreight.example/"]
}

test "so does a match with a value that the kept company gave up" {
  tab = open_tab("/duplicates")
  tab.click(css(".pair:first-child button", text: "Merge…"))
  tab.click(css(".pick-name .choice:last-child"))
  tab.click(css(".pick-website .choice", text: "Leave blank"))
  tab.click("Merge companies")
  expect tab.texts(css(".pair:nth-child(3) .named a")) == ["Kestral Freight", "Kestrel"]
  expect tab.texts(css(".entered-as")) == ["Kestrel Freight, Inc."]
  expect tab.texts(css(".pair:nth-child(3) dd mark"))
    == ["kestrelfreight.example", "https://www.kestrelfreight.example/"]
}

fn open_with(entries: [Details]) -> BrowserTab {
  var book = Book()
  for entry in entries { _ = book.add_company(entry) }
  tab = open_tab("/duplicates")
  tab.store(:unsent, "book", json.encode(book))
  tab
}

test "two phones in common are one reason, and make a possible match" {
  tab = open_with([
    Details { name: "Ember Grill", phone: "415-555-0202 / 415-555-0203" },
    Details { name: "Flame House", phone: "415/555-0202" },
    Details { name: "Oven Co", phone: "415-555-0909 or 415-555-0203" },
    Details { name: "Rook Bar", phone: "415-555-0203; 415-555-0202" },
  ])
  expect tab.texts(css(".pair .named a")).chunks(2).map(pair => pair.join(", ")) == [
    "Ember Grill, Flame House",
    "Ember Grill, Oven Co",
    "Ember Grill, Rook Bar",
    "Flame House, Rook Bar",
    "Oven Co, Rook Bar",
  ]
  expect tab.texts(css(".confidence")) == List.filled(5, "Possible match")
  expect tab.texts(css(".reasons mark")) == List.filled(5, "Same phone")
}

test "a placeholder matches nothing, and is still shown as it was typed" {
  tab = open_with([
    Details { name: "Fable Toys", street: "Not known" },
    Details { name: "Grove Tea", street: "NOT KNOWN." },
    Details { name: "Hearth Oven", website: "n.a." },
    Details { name: "Iris Floral", website: "n.a." },
    Details { name: "Juniper Books", street: "4 Unknown Road" },
    Details { name: "Kestrel Bikes", street: "4 Unknown Road" },
  ])
  expect tab.texts(css(".pair .named a")) == ["Juniper Books", "Kestrel Bikes"]
  expect tab.texts(css(".reasons mark")) == ["Same address"]
  tab.click(css("nav a", text: "Companies"))
  for (name, typed) in [
    ("Fable Toys", "Not known"), ("Grove Tea", "NOT KNOWN."), ("Hearth Oven", "n.a."),
    ("Iris Floral", "n.a."),
  ] {
    tab.click(name)
    expect tab.texts(css("h2")) == [name] and tab.texts(css(".facts dd")).has(typed)
  }
}

test "a value that 5,000 imported companies share is passed over, and the book opens again" {
  set_time_limit(120s)
  (heading, row, passed_over) = each(
    ("Street", "Customer #,Not provided", "Street: Not provided"),
    ("Phone", "Customer #,503-555-0100", "Phone: 503-555-0100"),
    ("Website", "Customer #,gmail.com", "Website: gmail.com"),
    ("Website", "Unknown,site#.example", "Name: Unknown"),
  )
  tab = open_with([Details { name: "Acme" }, Details { name: "Acme Inc" }])
  rows = List.filled_by(5000, at => row.replace("#", "{at + 1}"))
  import_csv(tab, "Company,{heading}\n{rows.join("\n")}")
  tab.reload()
  expect tab.texts(css(".pair .named a")) == ["Acme", "Acme Inc"]
  expect tab.texts(css(".passed-over li")) == [passed_over]
  tab.click(css("nav a", text: "Companies"))
  expect tab.texts(css("h1")) == ["Companies 5002"]
}

test "a street is a reason for fifty companies but not for more, and a merged one counts once" {
  set_time_limit(120s)
  tab = open_with([])
  rows = List.filled_by(50, at => "Customer {at + 1},1 Main St")
  import_csv(tab, "Company,Street\n{rows.join("\n")}")
  expect tab.texts(css("nav .count")) == ["1225"] and tab.count(css(".passed-over")) == 0
  tab.press("n")
  tab.type("Name", "Customer 51")
  tab.type("Street", "1 Main St")
  tab.click("Save")
  expect tab.count(css("nav .count")) == 0
  for id in [1, 2] {
    tab.visit("/companies/{id}")
    tab.click("Edit")
    tab.type("Phone", "503-555-0142")
    tab.click("Save")
  }

  tab.visit("/duplicates")
  expect tab.texts(css(".pair .named a")) == ["Customer 1", "Customer 2"]
  expect tab.texts(css(".reasons mark")) == ["Same phone"]
  expect tab.texts(css(".passed-over li")) == ["Street: 1 Main St"]
  for button in ["Merge…", "Merge companies"] { tab.click(button) }
  expect tab.texts(css("nav .count")) == ["1225"] and tab.count(css(".passed-over")) == 0
}

test "the values that are passed over fit a phone, and a long list of them is shown on request" {
  tab = open_with(List.filled_by(21 * 51, at => Details {
    name: "Customer {at}",
    website: "{"w".repeat(60)}{at % 21}.example",
  }))

  tab.resize(390, 800)
  expect tab.is_visible("Nothing to review") and tab.count(css(".passed-over li")) == 20
  tab.click("Show all 21")
  expect tab.count(css(".passed-over li")) == 21 and not tab.overflows_horizontally(css("html"))
}
