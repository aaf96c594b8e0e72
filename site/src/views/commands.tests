import test_tabs { css, open_tab }
import ../rules/book { Book }
import ../rules/details { Details }
import ../rules/helpers { now }
import ../rules/records { Contact, Deal }
import ./import_dialog { open_book }

with test_tabs

test "the keys move between screens, and the palette finds a contact" {
  tab = open_tab("/merges")
  tab.press("g")
  tab.press("d")
  expect tab.address() == "/duplicates"
  tab.press("ctrl+k")
  tab.type(css("dialog input"), "priya")
  tab.press("enter")
  expect tab.texts(css("h2")) == ["Priya Nair"]
  tab.press("n")
  expect tab.is_focused("Name") and tab.value("Name") == ""
}

test "a contact's, a deal's or a merged company's very name comes before the companies that have it inside" {
  var book = Book()
  for at in 0..60 {
    _ = book.add_company(Details { name: "Consulting {at}", city: "Salem" })
  }

  (bank, ing) =
    (book.add_company(Details { name: "Bank" }), book.add_company(Details { name: "ING" }))
  book.merge(bank, ing, [], now)
  _ = book.add_record(bank, :contact(Contact { name: "Sal" }), now)
  _ = book.add_record(bank, :deal(Deal { title: "Sale", amount: 5 }), now)
  tab = open_book(book)
  tab.click("Search everything")
  for (typed, first, more) in [
    ("sal", "Sal · Bank", 12), ("SALE", "Sale · Bank", 11), ("ing", "Bank · ING", 11),
  ] {
    tab.type("Find", typed)
    expect tab.texts(css("[role=option]"))[0] == first
    expect tab.texts(css(".more")) == ["{more} more matches aren’t shown. Type more of the name."]
  }
}
