import random
import ../rules/details { Field }
import ../rules/helpers { now }
import ../rules/rows { aliases }
import ../rules/split_plan { carry_out }
import ./matches { Reason }

fn suggested(book: Book) -> List<(CompanyId, CompanyId)> {
  found = matches.find_matches(matches.Survey(entries_to_compare(book), book.forwarding))
  suggest(book, found).map(it => (it.first, it.second))
}

test "a marked pair isn't suggested, even when it grows more alike or one of it is merged" {
  var book = Book()
  acme = book.add_company(Details { name: "Acme", phone: "555-0142" })
  tools = book.add_company(Details { name: "Acme Tools" })
  expect suggested(book) == [(acme, tools)]
  book.mark_different(tools, acme)
  book.edit_field(tools, :phone, "555-0142", now)
  expect suggested(book).is_empty()
  again = book.add_company(Details { name: "Acme Tools Inc" })
  expect suggested(book) == [(tools, again), (acme, again)]
  book.merge(again, tools, [:phone], now)
  expect suggested(book).is_empty()
}

test "a number that lost in a merge still finds a third entry" {
  var book = Book()
  acme = book.add_company(Details { name: "Acme" })
  birch = book.add_company(Details { name: "Birch", phone: "555-0142" })
  book.merge(acme, birch, [], now)
  cedar = book.add_company(Details { name: "Cedar", phone: "555-0142" })
  expect suggested(book) == [(acme, cedar)]
  book.edit_field(acme, :phone, "555-0142", now)
  expect suggested(book) == [(acme, cedar)]
}

test "so does the kept company's own number, if the other one was picked" {
  var book = Book()
  acme = book.add_company(Details { name: "Acme", phone: "555-0142" })
  birch = book.add_company(Details { name: "Birch", phone: "555-0199" })
  cedar = book.add_company(Details { name: "Cedar", phone: "555-0142" })
  book.merge(acme, birch, [:phone], now)
  expect suggested(book) == [(acme, cedar)]
}

// With so few values, a pair often matches in just one field.
table likely_values(field: Field) -> Str {
  :name   => "Acme/Birch/Cedar/Dune/Elm/Fir/Gorse/Hazel"
  :phone  => "//555-0101/555-0102/555-0103/555-0104"
  :street => "//1 Oak St/2 Oak St/3 Oak St"
  :city   => "/Salem/Bend"
  else    => "///a.example/b.example/c.example"
}

fn draw_value(edit dice: random.Rng, field: Field) -> Text {
  values = likely_values(field).split('/').list()
  values[dice.below(values.size)]
}

fn names_of(book: Book, company: CompanyId) -> List<Text> {
  aliases(book, company) + [book.name(company)]
}

test "whatever a merge picks, it hides no other duplicate and no name" (seed: u32) {
  var book = Book(), dice = random.new(seed)
  for _ in 0..6 {
    _ = book.add_company(Details.from(field => draw_value(edit dice, field)))
  }

  while book.companies().size > 1 {
    var ids = book.companies()
    dice.shuffle(edit ids)
    field = Field.all[dice.below(3)]
    book.edit_field(ids[dice.below(2)], field, draw_value(edit dice, field), now)
    before = copy book
    book.merge(ids[0], ids[1], Field.all.filter(_ => dice.below(2) == 0), now)

    pairs = suggested(book)
    for (first, second) in suggested(before) {
      (one, other) = (book.survivor(first), book.survivor(second))
      expect one == other or pairs.has((one, other)) or pairs.has((other, one))
    }

    for id in ids {
      expect names_of(before, id).all(name => names_of(book, book.survivor(id)).has(name))
    }
  }
}

fn three_with_one_website() -> (Book, CompanyId, CompanyId, CompanyId) {
  var book = Book()
  acme = book.add_company(Details { name: "Acme", website: "same.example" })
  birch = book.add_company(Details { name: "Birch", website: "same.example" })
  cedar = book.add_company(Details { name: "Cedar", website: "same.example" })
  (book, acme, birch, cedar)
}

test "two duplicates that are split off from one company are suggested" {
  var book = Book()
  tools = book.add_company(Details { name: "Acme Tools" })
  tool = book.add_company(Details { name: "Acme Tool" })
  tool_inc = book.add_company(Details { name: "Acme Tool Inc" })
  book.merge(tools, tool_inc, [], now)
  book.merge(tools, tool, [], now)
  carry_out(edit book, tool_inc, Map(), true)
  expect suggested(book).is_empty()
  carry_out(edit book, tool, Map(), true)
  expect suggested(book) == [(tool, tool_inc)]
  expect book.different_pairs() == [(tools, tool_inc), (tools, tool)]
}

test "a split marks the company that it was merged into, as well as the one that stays" {
  var (book, acme, birch, cedar) = three_with_one_website()
  book.merge(acme, birch, [], now)
  book.merge(cedar, acme, [], now)
  carry_out(edit book, birch, Map(), true)
  carry_out(edit book, acme, Map(), false)
  expect suggested(book) == [(acme, cedar)]
  expect book.different_pairs() == [(cedar, birch), (acme, birch)]
}

test "a split doesn't mark an entry that leaves inside another" {
  var (book, acme, birch, cedar) = three_with_one_website()
  book.merge(acme, birch, [], now)
  book.merge(cedar, acme, [], now)
  carry_out(edit book, acme, Map(), true)
  expect suggested(book).is_empty()
  carry_out(edit book, birch, Map(), true)
  expect suggested(book) == [(birch, cedar)]
}

test "a mark that's made by hand still covers an entry that's split off later" {
  var (book, acme, birch, cedar) = three_with_one_website()
  book.merge(acme, birch, [], now)
  book.mark_different(acme, cedar)
  carry_out(edit book, birch, Map(), false)
  expect suggested(book) == [(acme, birch)]
}

fn pairs_among(entries: [Details]) -> List<(Text, Text, List<Reason>)> {
  var book = Book()
  for entry in entries { _ = book.add_company(entry) }
  found = matches.find_matches(matches.Survey(entries_to_compare(book), book.forwarding))
  suggest(book, found).map(it => (book.name(it.first), book.name(it.second), it.evidence.reasons))
}

test "each of a company's phones finds its duplicates" {
  expect pairs_among([
    Details { name: "Ember Grill", phone: "415-555-0202 / 415-555-0203" },
    Details { name: "Flame House", phone: "415/555-0202" },
    Details { name: "Oven Co", phone: "415-555-0909 or 415-555-0203" },
  ]) == [("Ember Grill", "Flame House", [:same_phone]), ("Ember Grill", "Oven Co", [:same_phone])]
}
