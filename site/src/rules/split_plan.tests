import random
import ./details { Field }
import ./helpers { now }

// Acme, Birch and Cedar, with these values in one field.
fn three_companies(
  values: [Str],
  field: Field = :phone,
) -> (Book, CompanyId, CompanyId, CompanyId) {
  var book = Book()
  ids = List.filled_by(3, at => book.add_company(Details.from(it => {
    if it == field { values[at] } else if it == :name { ["Acme", "Birch", "Cedar"][at] } else { "" }
  })))

  (book, ids[0], ids[1], ids[2])
}

test "a pick that a split leaves blank gives way to the kept company's value" (field: Field) {
  var (book, acme, birch, cedar) =
    three_companies(["", "503 555 0111", "503 555 0333"], field: field)
  book.merge(acme, birch, [field], now)
  book.merge(cedar, acme, [field], now)
  expect preview(book, birch, Map(), :stays)?.details.get(field) == "503 555 0333"
  expect preview(book, birch, Map(), :leaves)?.details.get(field) == "503 555 0111"
  book.split(birch, Map())
  expect book.value(cedar, field) == "503 555 0333" and book.value(birch, field) == "503 555 0111"
  book.split(acme, Map())
  expect book.value(acme, field) == "" and book.value(cedar, field) == "503 555 0333"
}

test "a pick that a split changes to another value stays picked" {
  var (book, acme, birch, cedar) = three_companies(["503 555 0100", "503 555 0111", "503 555 0333"])
  book.merge(acme, birch, [:phone], now)
  book.merge(cedar, acme, [:phone], now)
  book.split(birch, Map())
  expect book.value(cedar, :phone) == "503 555 0100"
}

test "a pick is dropped if the edit that it took is given to the company that leaves" (side: Side) {
  var (book, acme, birch, cedar) = three_companies(["", "", "503 555 0333"])
  book.merge(acme, birch, [], now)
  book.edit_field(acme, :phone, "503 555 0444", now)
  book.merge(cedar, acme, [:phone], now)
  book.split(birch, Map.of(book.newer_edits(birch), it => (it.id, side)))
  expect (book.value(birch, :phone), book.value(cedar, :phone))
    == if side == :leaves { ("503 555 0444", "503 555 0333") } else { ("", "503 555 0444") }
}

test "a blank that was picked on purpose stays picked" {
  var (book, acme, birch, cedar) = three_companies(["", "", "503 555 0333"])
  book.merge(acme, birch, [], now)
  book.merge(cedar, acme, [:phone], now)
  book.split(birch, Map())
  expect book.value(cedar, :phone) == ""
}

test "older merges are settled first" {
  cedars = each("333", "")
  var (book, acme, birch, cedar) = three_companies(["", "111", cedars])
  dune = book.add_company(Details { name: "Dune", phone: "444" })
  for (kept, absorbed) in [(acme, birch), (cedar, acme), (dune, cedar)] {
    book.merge(kept, absorbed, [:phone], now)
  }

  book.split(birch, Map())
  expect book.value(dune, :phone) == if cedars == "" { "444" } else { "333" }
}

test "a later edit or pick still wins, and the dropped pick doesn't come back from under it" {
  var (book, acme, birch, cedar) = three_companies(["", "111", "333"])
  dune = book.add_company(Details { name: "Dune", phone: "444" })
  book.merge(acme, birch, [:phone], now)
  book.merge(cedar, acme, [:phone], now)
  is_edited = each(false, true)
  book.merge(cedar, dune, if is_edited { [] } else { [:phone] }, now)
  if is_edited { book.edit_field(cedar, :phone, "444", now) }
  book.split(birch, Map.of(book.newer_edits(birch), it => (it.id, Side.stays)))
  expect book.value(cedar, :phone) == "444"
  book.split(dune, Map.of(book.newer_edits(dune), it => (it.id, Side.leaves)))
  expect book.value(cedar, :phone) == "333"
}

test "a pick stays dropped when a later split gives its company a value again" {
  var (book, acme, birch, cedar) = three_companies(["100", "111", "333"])
  dune = book.add_company(Details { name: "Dune" })
  book.merge(acme, dune, [:phone], now)
  book.merge(acme, birch, [:phone], now)
  book.merge(cedar, acme, [:phone], now)
  book.split(birch, Map())
  book.split(dune, Map())
  expect book.value(acme, :phone) == "100" and book.value(cedar, :phone) == "333"
}

test "a value that was in both stays with the company while one of its entries has it" (
  field: Field,
) {
  var (book, acme, birch, cedar) =
    three_companies(["", "503-555-0101", "503-555-0101"], field: field)
  book.merge(acme, birch, [field], now)
  book.merge(acme, cedar, [], now)
  for side in Side.all {
    expect preview(book, birch, Map(), side)?.details.get(field) == "503-555-0101"
  }

  book.split(birch, Map())
  expect book.value(acme, field) == "503-555-0101" and book.value(birch, field) == "503-555-0101"
  book.split(cedar, Map())
  expect book.value(acme, field) == "" and book.value(cedar, field) == "503-555-0101"
}

test "a kept value that a split leaves blank gives way to the absorbed company's" {
  (own, shown) = each(("", "503-555-0202"), ("503-555-0303", "503-555-0303"))
  var (book, acme, birch, cedar) = three_companies([own, "503-555-0101", "503-555-0202"])
  book.merge(acme, birch, [:phone], now)
  book.merge(acme, cedar, [], now)
  book.split(birch, Map())
  expect book.value(acme, :phone) == shown
}

test "a blank that was kept on purpose stays blank" {
  var (book, acme, birch, cedar) = three_companies(["", "503-555-0101", "503-555-0202"])
  book.merge(acme, cedar, [], now)
  book.merge(acme, birch, [:phone], now)
  book.split(birch, Map())
  expect book.value(acme, :phone) == ""
}

test "a value that an older merge takes is there for a later one, which keeps or picks it" {
  var (book, acme, birch, cedar) = three_companies(["", "101", "202"])
  dune = book.add_company(Details { name: "Dune", phone: "404" })
  book.merge(acme, birch, [:phone], now)
  book.merge(acme, cedar, [], now)
  if each(false, true) {
    book.merge(acme, dune, [], now)
  } else {
    book.merge(dune, acme, [:phone], now)
  }

  book.split(birch, Map())
  expect book.value(book.survivor(acme), :phone) == "202"
  book.split(cedar, Map())
  expect book.value(book.survivor(acme), :phone) == "404"
}

test "an edit that leaves is made up for only by a merge that had kept it" {
  var (book, acme, birch, cedar) = three_companies(["", "", "202"])
  book.merge(acme, birch, [], now)
  book.edit_field(acme, :phone, "444", now)
  book.merge(acme, cedar, [], now)
  (later, shown) = each((none, "202"), (some("555"), "555"), (some(""), ""))
  if later is some(phone) { book.edit_field(acme, :phone, phone, now) }
  book.split(birch, Map.of(book.newer_edits(birch), it => {
    (it.id, if it.value == "444" { Side.leaves } else { Side.stays })
  }))

  expect book.value(acme, :phone) == shown and book.value(birch, :phone) == "444"
}

test "if nobody picks or types a blank, no split blanks a value that a company began with" (
  seed: u32,
) {
  var book = Book(), dice = random.new(seed)
  ids = List.filled_by(6, at => {
    book.add_company(Details.from(_ => if dice.below(2) == 0 { "" } else { "Entry {at}" }))
  })

  for step in 0..40 {
    (one, other) = (ids[dice.below(6)], book.survivor(ids[dice.below(6)]))
    if dice.below(4) == 0 {
      book.edit_field(one, Field.all[dice.below(Field.all.size)], "Edit {step}", now)
    } else if not book.stands(one) {
      book.split(one, Map.of(book.newer_edits(one), it => (it.id, Side.all[dice.below(2)])))
    } else if one != other {
      taken = Field.all.filter(field => book.value(other, field) != "" and dice.below(4) > 0)
      book.merge(one, other, taken, now)
    }

    for id, first in book.entered { expect book.details(id).gaps_filled_by(first).is_empty() }
  }
}

test "if no merge or edit chooses a blank, a company has every field that any of its entries had" (
  seed: u32,
) {
  var book = Book(), dice = random.new(seed)
  ids = List.filled_by(
    6,
    _ => book.add_company(Details.from(_ => ["", "", "One", "Two"][dice.below(4)])),
  )
  for step in 0..40 {
    (one, other) = (ids[dice.below(6)], book.survivor(ids[dice.below(6)]))
    if dice.below(4) == 0 {
      book.edit_field(one, Field.all[dice.below(Field.all.size)], "Edit {step}", now)
    } else if not book.stands(one) {
      book.split(one, Map.of(book.newer_edits(one), it => (it.id, Side.all[dice.below(2)])))
    } else if one != other {
      taken = Field.all.filter(
        field => book.value(other, field) != ""
          and (book.value(one, field) == "" or dice.below(2) == 0)
      )
      book.merge(one, other, taken, now)
    }

    for id, first in book.entered {
      expect book.details(book.survivor(id)).gaps_filled_by(first).is_empty()
    }
  }
}
