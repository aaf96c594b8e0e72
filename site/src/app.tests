import test_tabs { BrowserTab, css, open_tab }

with test_tabs

test "an address that leads nowhere says so" {
  tab = open_tab("/nowhere")
  expect tab.is_visible("There’s no such page")
}

test "a phone shows the list or the company, and nothing runs off its side" {
  tab = open_tab("/")
  tab.resize(390, 800)
  tab.click("Kestrel Freight, Inc.")
  expect tab.count(css(".row-link")) == 0 and not tab.overflows_horizontally(css(".detail-pane"))
  tab.click("Merge with Kestral Freight")
  expect not tab.overflows_horizontally(css("dialog"))
  tab.click("Merge companies")
  tab.click("Back to the list")
  expect tab.texts(css("h1")) == ["Companies 12"]
  for address in ["/contacts", "/deals/4", "/duplicates", "/merges"] {
    tab.visit(address)
    expect not tab.overflows_horizontally(css("html"))
  }
}

// Every way to have work that isn't saved, starting from the page of the sample's merged company.
table Work    | buttons: Str                              | field: Str {
  new_company | "New company"                             | "Phone"
  company     | "Edit"                                    | "City"
  new_contact | "Add contact"                             | "Role"
  contact     | "Edit Colin Reyes"                        | "Name"
  new_deal    | "Deals (3)/Add deal"                      | "Title"
  deal        | "Deals (3)/Edit Room thermostats"         | "Amount in dollars"
  new_note    | "Notes (2)"                               | "New note"
  note        | "Notes (2)/Edit Family-run, 40 rooms. Closed every February." | "Note"
  merge       | "Juniper/Merge with Juniper Dental Group" | ""
  split       | "Split off Harbour Light Hotel"           | ""
}

fn begin(work: Work) -> BrowserTab {
  tab = open_tab("/companies/31")
  for button in work.buttons.split('/') { tab.click(button) }
  tab
}

test "a reload asks first just while there's work that isn't saved" {
  set_time_limit(120s)
  work = each(Work.all)
  tab = begin(work)
  tab.reload()
  expect tab.browser_messages().is_empty()
  for button in work.buttons.split('/') { tab.click(button) }
  match work {
    :merge => tab.click(css(".pick-name .choice:last-child"))
    :split => tab.click("Give all to Harbor Light Hotel")
    else => tab.type(work.field, "123")
  }

  tab.reload()
  expect tab.browser_messages() == ["Leave site?"]
}

test "nothing is asked on a move within the page, or once the work is saved or canceled" {
  tab = begin(:new_note)
  tab.type("New note", "Call back")
  tab.click(css("nav a", text: "Merges"))
  expect tab.address() == "/merges"
  tab.back()
  tab.click("Add note")
  for button in ["Cancel", "Save"] {
    tab.click("Edit")
    tab.type("City", "Salem")
    tab.click(button)
  }

  tab.reload()
  expect tab.browser_messages().is_empty()
}

test "nothing is said only in a title, which a keyboard can't reach" {
  tab = begin(each(Work.new_note, Work.split))
  expect tab.count(css("[title]:not(time)")) == 0
  lines = tab.texts(css(":has(> time)"))
  expect not lines.is_empty() and lines.all(line => line.contains("AM") or line.contains("PM"))
}
