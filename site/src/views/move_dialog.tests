import test_tabs { BrowserTab, css, open_tab, role, wait }
import ../rules/book { Book }
import ../rules/details { Details }
import ../rules/helpers { now }
import ../rules/records { Contact }
import ./files_dialog { choose_file }
import ./import_dialog { import_csv, open_book }

with test_tabs

// Imports three companies, and opens Acme.
fn open_acme() -> BrowserTab {
  tab = open_book(Book())
  tab.click("Import and backup")
  choose_file(
    tab,
    ".csv",
    """
      Company,City,Contact,Email,Deal,Amount,Stage,Notes
      Acme,Salem,Ann Lee,ann@acme.example,Fit-out,1200,Proposal,Met at the fair
      Acme,Salem,Bo Park,,Service plan,900,Won,
      Birch,Reno,Ann Lee,ann@acme.example,Pilot,300,Lead,
      Cedar,Bend,Cy Diaz,,,,,
      """,
  )
  tab.click("Import")
  expect tab.texts(css(".stats dd")) == ["3", "4", "$1,500"]
  open_company(tab, "Acme")
  tab
}

fn open_company(tab: BrowserTab, name: Str) {
  tab.click(css("nav a", text: "Companies"))
  tab.click(css(".row-link", text: name))
}

fn choose(tab: BrowserTab, title: Str, company: Str) {
  tab.click("Move {title}")
  tab.type("Other company", company)
  tab.press("enter")
}

fn move_to(tab: BrowserTab, title: Str, company: Str) {
  choose(tab, title, company)
  tab.click("Move")
}

fn contacts_at(tab: BrowserTab, company: Str) -> List<Text> {
  open_company(tab, company)
  tab.texts(css(".attached li a"))
}

// Its open deals, and then those that it has won.
fn totals_at(tab: BrowserTab, company: Str) -> List<Text> {
  open_company(tab, company)
  tab.texts(css(".figure"))
}

test "a moved contact is with its new company in the lists, in search and at its old link" {
  set_time_limit(120s)
  tab = open_acme()
  link = tab.attribute(role(:link, "Bo Park"), "href") else panic("it's a link")
  move_to(tab, "Bo Park", "Birch")
  expect tab.is_visible("Moved the contact to Birch") and tab.count(css("dialog")) == 0
  expect tab.texts(css(".list-pane td small"))
    == ["Salem · 1 contact", "Reno · 2 contacts", "Bend · 1 contact"]
  tab.reload()
  tab.visit(link)
  expect tab.texts(css("hgroup > *")) == ["Bo Park", "Birch"]
  expect tab.texts(css("tr:has([aria-current]) td:last-child")) == ["Birch"]
  tab.click("Search everything")
  tab.type("Find", "Bo Park")
  expect tab.texts(css("[role=option]")) == ["Bo Park · Birch"]
}

test "a deal that's moved from its own page takes its amount along, until Undo" {
  set_time_limit(120s)
  tab = open_acme()
  tab.click("Deals (2)")
  tab.click(role(:link, "Fit-out"))
  move_to(tab, "Fit-out", "Birch")
  expect tab.texts(css("hgroup > *, .facts dd")) == ["Fit-out", "Birch", "$1,200", "Proposal", "—"]
  expect tab.texts(css(".list-pane td small")) == ["Birch", "Acme", "Birch"]
  expect totals_at(tab, "Acme") == ["$0", "$900"] and totals_at(tab, "Birch") == ["$1,500", "$0"]
  tab.click(css("nav a", text: "Companies"))
  expect tab.texts(css(".stats dd")) == ["3", "4", "$1,500"]
  tab.click("Undo")
  expect totals_at(tab, "Acme") == ["$1,200", "$900"] and totals_at(tab, "Birch") == ["$300", "$0"]
}

test "a moved note keeps its date, and is listed by it" {
  set_time_limit(120s)
  tab = open_acme()
  tab.click("Notes (1)")
  imported_at = tab.attribute(css(".attached time"), "datetime") else panic("it has a date")
  wait(24h)
  open_company(tab, "Birch")
  tab.type("New note", "Call in May")
  tab.click("Add note")
  wait(24h)
  open_company(tab, "Acme")
  move_to(tab, "Met at the fair", "Birch")
  expect tab.is_visible("Notes (0)")
  open_company(tab, "Birch")
  expect tab.texts(css(".note")) == ["Call in May", "Met at the fair"]
  expect tab.attribute(css(".attached li:last-child time"), "datetime") == imported_at
}

test "a company keeps both of two contacts that are alike, and so does a backup" {
  set_time_limit(120s)
  tab = open_acme()
  move_to(tab, "Ann Lee", "Birch")
  expect contacts_at(tab, "Birch") == ["Ann Lee", "Ann Lee"]
  for button in ["Import and backup", "Download", "Empty book", "Replace", "Import and backup"] {
    tab.click(button)
  }

  choose_file(tab, ".json", tab.downloads()[0].body)
  tab.click("Replace")
  expect tab.texts(css(".stats dd")) == ["3", "4", "$1,500"]
  expect contacts_at(tab, "Birch") == ["Ann Lee", "Ann Lee"]
  expect contacts_at(tab, "Acme") == ["Bo Park"]
}

test "the other companies are offered, Escape moves nothing, and an emptied company can go" {
  set_time_limit(120s)
  tab = open_acme()
  open_company(tab, "Cedar")
  saved = tab.stored(:unsent, "book")
  tab.click("Move Cy Diaz")
  expect tab.texts(css("[role=option] .candidate")) == ["Acme", "Birch"]
  tab.press("escape")
  choose(tab, "Cy Diaz", "Birch")
  tab.press("escape")
  choose(tab, "Cy Diaz", "Birch")
  tab.click("Cancel")
  expect tab.count(css("dialog")) == 0 and tab.stored(:unsent, "book") == saved
  choose(tab, "Cy Diaz", "Birch")
  tab.click("Choose another")
  expect tab.is_focused("Other company")
  for _ in 0..2 { tab.press("enter") }
  expect tab.texts(css(".list-pane td small"))
    == ["Salem · 3 contacts", "Reno · 1 contact", "Bend · 0 contacts"]
  for button in ["More", "Delete company"] { tab.click(button) }
  expect tab.texts(css(".row-link")) == ["Acme", "Birch"]
  expect contacts_at(tab, "Acme") == ["Ann Lee", "Bo Park", "Cy Diaz"]
}

test "a form is saved to a deal that another tab has moved, and a deleted contact isn't moved" {
  set_time_limit(120s)
  one = open_acme()
  other = open_tab(one.address())
  for tab in [one, other] { tab.click("Deals (2)") }
  one.click("Edit Fit-out")
  move_to(other, "Fit-out", "Birch")
  one.type("Amount in dollars", "1300")
  one.click("Save")
  expect totals_at(other, "Birch") == ["$1,600", "$0"]
  expect other.texts(css(".attached li a")) == ["Fit-out", "Pilot"]

  open_company(other, "Acme")
  for tab in [one, other] { tab.click("Contacts (2)") }
  one.click("Move Bo Park")
  if each(false, true) { one.press("enter") }
  for button in ["Delete Bo Park", "Delete"] { other.click(button) }
  expect one.texts(css("dialog p")) == ["Bo Park", "This contact is no longer in the book."]
  expect one.texts(css("dialog footer button")) == ["Cancel"]
  one.click("Cancel")
  one.click(css("nav a", text: "Contacts"))
  expect one.texts(css(".row-link")) == ["Ann Lee", "Ann Lee", "Cy Diaz"]
}

test "a move says so if another tab deletes the chosen company, or gets there first" {
  set_time_limit(120s)
  one = open_acme()
  other = open_tab(one.address())
  choose(one, "Bo Park", "Cedar")
  open_company(other, "Cedar")
  for button in ["Delete Cy Diaz", "Delete", "More", "Delete company"] { other.click(button) }
  expect one.texts(css("dialog .alert")) == ["The company that you chose is no longer in the book."]
  expect one.texts(css("dialog footer button")) == ["Cancel"]
  expect contacts_at(other, "Acme") == ["Ann Lee", "Bo Park"]
  one.click(css("[role=option]"))
  move_to(other, "Bo Park", "Birch")
  expect one.texts(css("dialog .alert"))
    == ["This contact is already with the company that you chose."]
}

test "a record goes to the survivor if another tab merges the chosen company" {
  (one, other) = (open_tab("/companies/31"), open_tab("/companies/1"))
  choose(one, "Amira Haddad", "Kestral")
  for button in ["Merge with Kestral Freight", "Merge companies"] { other.click(button) }
  one.click("Move")
  expect one.is_visible("Moved the contact to Kestrel Freight, Inc.")
  other.click("Split off Kestral Freight")
  expect other.is_visible("1 to decide")
}

test "a company that's merged away isn't offered, and it's said when there's no other" {
  var book = Book()
  (acme, birch) =
    (book.add_company(Details { name: "Acme" }), book.add_company(Details { name: "Birch" }))
  _ = book.add_record(birch, :contact(Contact { name: "Bo Park" }), now)
  book.merge(acme, birch, [], now)
  tab = open_book(book)
  tab.visit("/contacts/3")
  tab.click("Move Bo Park")
  expect tab.is_visible("There’s no other company to move it to.")
}

test "companies of one name can be told apart, even if all their details are the same" {
  var book = Book()
  for (name, phone) in [
    ("Acme", ""), ("Birch", ""), ("Cedar", "111"), ("Cedar", "222"), ("cedar", "222"),
  ] {
    _ = book.add_company(Details { name, phone, city: "Bend" })
  }

  for company in [1, 5] {
    _ = book.add_record(CompanyId(company), :contact(Contact { name: "Bo" }), now)
  }

  tab = open_book(book)
  tab.visit("/companies/1")
  tab.click("Move Bo")
  expect tab.texts(css("[role=option] small")) == [
    "Bend",
    "111 · Bend", "No. 3, with no records",
    "222 · Bend", "No. 4, with no records",
    "222 · Bend", "No. 5, with 1 contact",
  ]
  tab.click(css("[role=option]", showing: "No. 4"))
  tab.click("Move")
  tab.visit("/companies/4")
  expect tab.is_visible("Contacts (1)")
}

test "on a phone, none of a company's details is cut off" {
  tab = open_tab("/contacts/2")
  tab.resize(390, 800)
  tab.click("Move Dana Whitlock")
  for part in ["dialog", "[role=listbox]"] { expect not tab.overflows_horizontally(css(part)) }
}

test "a move and a split both say that an original goes back, and a newer record stays moved" {
  set_time_limit(120s)
  tab = open_tab("/companies/31")
  for (name, is_original) in [
    ("Greta Lindqvist", true), ("Colin Reyes", true), ("Amira Haddad", false),
  ] {
    choose(tab, name, "Kestral")
    expect tab.has_text(css("dialog"), "it will go back to its original company") == is_original
    tab.click("Move")
  }

  tab.reload()
  tab.click("Split off Harbour Light Hotel")
  expect tab.texts(css(".returns li")) == [
    "Greta Lindqvist Contact · General manager · Now at Kestral Freight, and goes back to Harbor Light Hotel",
    "Colin Reyes Contact · Facilities lead · Now at Kestral Freight, and goes back to Harbour Light Hotel",
  ]
  expect tab.texts(css(".gets")) == ["1 contact, 1 deal and 1 note", "1 contact and 1 deal"]
  expect tab.is_visible("3 to decide")
  for button in ["Give all to Harbor Light Hotel", "Split companies"] { tab.click(button) }
  expect contacts_at(tab, "Harbor Light Hotel") == ["Greta Lindqvist"]
  expect contacts_at(tab, "Harbour Light Hotel") == ["Colin Reyes"]
  expect contacts_at(tab, "Kestral Freight") == ["Priya Nair", "Amira Haddad"]
}

test "a whole name comes first in each search, which says when it has more than it shows" {
  set_time_limit(120s)
  tab = open_book(Book())
  consultings = List.filled_by(50, at => "Consulting {at + 1}")
  import_csv(tab, "Company,Contact\nAcme,Bo Park\n{consultings.join("\n")}\nING")
  open_company(tab, "Acme")
  for (buttons, typed) in [
    ("More/Merge with…", "ING"), ("Search everything", " ING "), ("Move Bo Park", "ing"),
  ] {
    tab.press("escape")
    for button in buttons.split('/') { tab.click(button) }
    tab.type(css("dialog input"), "Consulting")
    expect tab.texts(css("[role=option]")) == consultings and tab.count(css("dialog .more")) == 0
    tab.type(css("dialog input"), typed)
    expect tab.texts(css("[role=option]")) == ["ING"] + consultings[..49]
    expect tab.texts(css("dialog .more")) == ["1 more match isn’t shown. Type more of the name."]
  }

  tab.press("enter")
  tab.click("Move")
  tab.visit("/contacts/2")
  expect tab.texts(css("hgroup > *")) == ["Bo Park", "ING"]
}

test "on a short phone, a search with more matches stays on the screen" {
  var book = Book()
  for at in 0..60 { _ = book.add_company(Details { name: "Consulting {at}" }) }
  _ = book.add_record(CompanyId(1), :contact(Contact { name: "Bo Park" }), now)
  tab = open_book(book)
  tab.resize(390, 600)
  tab.visit("/companies/1")
  tab.click("Move Bo Park")
  box = tab.bounding_box(css("dialog"))
  expect tab.count(css(".more")) == 1 and box.y + box.height <= 600.0
  tab.click("Cancel")
}
