// The book that a first visit opens with. It has duplicates to merge, look-alikes that aren't
// duplicates, and a mistaken merge from five weeks ago to split. Everyone in it is made up.
import time
import ./rules/book { Book }
import ./rules/details { CompanyId, Details }
import ./rules/records { Amount, Contact, Deal, Stage }

pub fn sample_book(now: Moment) -> Book {
  var writer = Writer { book: Book(), now }
  {
    writer.add_duplicates()
    writer.add_look_alikes()
    writer.add_mistaken_merge()
    writer.add_the_rest()
  } catch _ {
    panic("the sample only refers to companies that it has added")
  }

  writer.book
}

// Contacts, deals and notes go to the `current` company, which is the one that was added last.
type Writer { book: Book, now: Moment, current: CompanyId = CompanyId(0) }

fn Writer.company(edit self, details: Details) { @current = @book.add_company(details) }

fn Writer.days_ago(self, days: Int) -> Moment { @now - 24h * days }

fn Writer.contact(edit self, name: Str, role: Str, email: Str, phone: Str = "", age: Int = 90) {
  _ = @book.add_record(@current, :contact(Contact { name, role, email, phone }), @days_ago(age))
}

fn Writer.deal(edit self, title: Str, amount: Amount, stage: Stage, age: Int) {
  closes = time.date(@days_ago(age - 75))
  _ = @book.add_record(@current, :deal(Deal { title, amount, stage, closes }), @days_ago(age))
}

fn Writer.note(edit self, text: Str, age: Int) {
  _ = @book.add_record(@current, :note(text), @days_ago(age))
}

fn Writer.add_duplicates(edit self) {
  @company(Details {
    name: "Kestrel Freight, Inc.",
    phone: "(503) 555-0142",
    street: "410 North Dock Street",
    city: "Portland, OR",
    website: "kestrelfreight.example",
    industry: "Logistics",
    salesperson: "Maya",
  })

  @contact("Dana Whitlock", "Operations director", "dana@kestrelfreight.example", "(503) 555-0143")
  @contact("Luis Ortega", "Fleet manager", "luis@kestrelfreight.example")
  @deal("Fleet tracking rollout", 48_000, :proposal, age: 50)
  @deal("Depot pilot", 9_500, :won, age: 160)
  @note("Dana wants the rollout finished before peak season. Budget is approved.", age: 12)

  @company(Details {
    name: "Kestral Freight",
    phone: "503.555.0142",
    street: "410 N. Dock St, Suite 2",
    city: "Portland",
    salesperson: "Tom",
  })

  @contact("Priya Nair", "Accounts payable", "priya@kestrelfreight.example")
  @deal("Driver tablets", 12_400, :qualified, age: 20)
  @note("Met Priya at the freight expo. She thinks someone there already talks to us.", age: 21)

  @company(Details {
    name: "Kestrel",
    website: "https://www.kestrelfreight.example/",
    salesperson: "Ines",
  })

  @note("Web inquiry about cold-chain sensors. No name left.", age: 4)

  @company(Details {
    name: "Okafor Brothers Manufacturing",
    phone: "(206) 555-0117",
    street: "88 Foundry Road",
    city: "Tacoma, WA",
    industry: "Manufacturing",
    salesperson: "Tom",
  })

  @contact("Emeka Okafor", "Co-owner", "emeka@okafor.example", "(206) 555-0118")
  @deal("Line 3 sensors", 31_000, :won, age: 140)
  @note("Emeka signs, but Chidi decides. Bring samples.", age: 64)

  @company(Details {
    name: "Okafor Bros. Mfg Co",
    phone: "(253) 555-0190",
    street: "88 Foundry Rd",
    city: "Tacoma, WA",
    website: "okafor.example",
    salesperson: "Maya",
  })

  @contact("Chidi Okafor", "Plant manager", "chidi@okafor.example")
  @deal("Maintenance contract", 18_600, :proposal, age: 30)

  @company(Details {
    name: "Hale & Marsh LLP",
    phone: "(541) 555-0166",
    street: "5 Court Square, Suite 300",
    city: "Eugene, OR",
    industry: "Legal",
    salesperson: "Ines",
  })

  @contact("Ruth Marsh", "Managing partner", "ruth@halemarsh.example")
  @deal("Records room refit", 7_200, :lead, age: 9)

  @company(Details {
    name: "Marsh and Hale",
    phone: "+1 541 555 0166 ext. 4",
    city: "Eugene, OR",
    salesperson: "Tom",
  })

  @contact("Owen Pike", "Office manager", "owen@halemarsh.example")
}

fn Writer.add_look_alikes(edit self) {
  @company(Details {
    name: "Juniper Dental Group",
    phone: "(541) 555-0123",
    street: "230 Wall Street",
    city: "Bend, OR",
    industry: "Health care",
    salesperson: "Maya",
  })

  @contact("Alice Fong", "Practice owner", "alice@juniperdental.example")
  @deal("Sterilizer monitoring", 5_400, :qualified, age: 25)

  @company(Details {
    name: "Juniper",
    phone: "(208) 555-0171",
    street: "19 Grove Street",
    city: "Boise, ID",
    industry: "Restaurants",
    salesperson: "Ines",
  })

  @contact("Marco Bellini", "Chef", "marco@eatjuniper.example")
  @deal("Walk-in cooler alarms", 2_100, :lost, age: 110)
}

fn Writer.add_mistaken_merge(edit self) {
  @company(Details {
    name: "Harbor Light Hotel",
    phone: "(503) 555-0108",
    street: "2 Marine Drive",
    city: "Astoria, OR",
    website: "harborlight.example",
    industry: "Hotels",
    salesperson: "Tom",
  })

  astoria = @current
  @contact("Greta Lindqvist", "General manager", "greta@harborlight.example")
  @deal("Room thermostats", 22_000, :won, age: 150)
  @note("Family-run, 40 rooms. Closed every February.", age: 120)

  @company(Details {
    name: "Harbour Light Hotel",
    phone: "(250) 555-0135",
    street: "700 Wharf Street",
    city: "Victoria, BC",
    industry: "Hotels",
    salesperson: "Ines",
  })

  victoria = @current
  @contact("Colin Reyes", "Facilities lead", "colin@harbourlight.example")
  @deal("Boiler monitoring", 14_800, :proposal, age: 60)

  @book.merge(astoria, victoria, [:phone], @days_ago(35))
  @contact("Amira Haddad", "Purchasing, Victoria", "amira@harbourlight.example", age: 18)
  @deal("Astoria annex thermostats", 8_900, :lead, age: 11)
  @book.edit_field(astoria, :salesperson, "Maya", @days_ago(8))
  @note("Colin has never heard of Greta. Are these two different hotels?", age: 2)
}

fn Writer.add_the_rest(edit self) {
  @company(Details {
    name: "Salt & Pine Café",
    phone: "(360) 555-0154",
    street: "61 Water Street",
    city: "Olympia, WA",
    industry: "Restaurants",
    salesperson: "Ines",
  })

  @contact("Noor Rahman", "Owner", "noor@saltandpine.example")
  @deal("Second location fit-out", 6_300, :lead, age: 6)

  @company(Details {
    name: "Cascade Ridge Medical",
    phone: "(509) 555-0129",
    street: "1500 Summit Parkway",
    city: "Spokane, WA",
    website: "cascaderidge.example",
    industry: "Health care",
    salesperson: "Maya",
  })

  @contact("Henrik Dahl", "Lab director", "henrik@cascaderidge.example")
  @deal("Vaccine fridge monitoring", 64_000, :qualified, age: 40)
  @note("Needs audit logs kept for seven years.", age: 15)

  @company(Details {
    name: "Bluebell Nurseries",
    phone: "(503) 555-0187",
    street: "9 Orchard Lane",
    city: "Salem, OR",
    industry: "Agriculture",
    salesperson: "Tom",
  })

  @contact("Tess Yamada", "Head grower", "tess@bluebell.example")
  @deal("Greenhouse probes", 11_250, :won, age: 100)
}

test "the sample has duplicates to merge and a merge to split" {
  book = sample_book(Moment.epoch())
  expect book.companies().size == 13
  expect book.merges().map(merge => book.newer_records(merge.absorbed).size) == [3]
}
