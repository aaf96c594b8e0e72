import ./helpers { notes_of, now, two_companies }
import ./rows { note_rows }
import ./transfer { read_backup, write_backup }

test "a moved note keeps its id and date, and is listed by that date beside one just like it" {
  var (book, acme, birch) = two_companies()
  moved = book.add_record(acme, :note("Call back"), now + 24h)
  twin = book.add_record(birch, :note("Call back"), now + 48h)
  book.move_record(moved, birch)
  expect notes_of(book, acme) == ["Acme's"]
  expect note_rows(book, birch).map(row => (row.id, row.added))
    == [(twin, now + 48h), (moved, now + 24h), (book.records.key_at(1), now)]
  expect read_backup(write_backup(book)) == book
}

test "a company that's left with no records stays, and can be deleted" {
  var (book, acme, birch) = two_companies()
  book.move_record(book.records.key_at(0), birch)
  expect book.companies() == [acme, birch]
  book.remove_company(acme)
  expect notes_of(book, birch) == ["Acme's", "Birch's"]
}

test "a move is refused if the record or the company has gone, or the record is there already" {
  var (book, acme, birch) = two_companies()
  (note, cedar) = (book.records.key_at(0), book.add_company(Details { name: "Cedar" }))
  book.remove_company(cedar)
  expect book.move_record(note, cedar) fails Refusal.no_such_company
  expect book.move_record(note, acme) fails Refusal.already_there
  book.merge(acme, birch, [], now)
  expect book.move_record(note, birch) fails Refusal.already_there
  book.remove_record(note)
  expect book.move_record(note, birch) fails Refusal.no_such_record
}

test "a split asks about a record that was moved in, however old it is" (side: Side) {
  var (book, acme, birch) = two_companies()
  note = book.add_record(book.add_company(Details { name: "Cedar" }), :note("Cedar's"), now)
  book.merge(acme, birch, [], now + 24h)
  book.move_record(note, each(acme, birch))
  expect book.owner(book.records[note]) == acme
  expect book.split(birch, Map()) fails Refusal.unanswered
  book.split(birch, Map.of([note], id => (id, side)))
  expect book.owner(book.records[note]) == if side == :stays { acme } else { birch }
}

test "a record that's moved before a merge is an original of the company that it was moved to" {
  var (book, acme, birch) = two_companies()
  book.move_record(book.records.key_at(0), birch)
  book.merge(acme, birch, [], now)
  book.split(birch, Map())
  expect notes_of(book, acme).is_empty() and notes_of(book, birch) == ["Acme's", "Birch's"]
}

// Birch is merged into Acme, and Cedar and Dune stand by themselves.
fn merged_pair() -> (Book, [CompanyId; 4]) {
  var (book, acme, birch) = two_companies()
  cedar = book.add_company(Details { name: "Cedar" })
  dune = book.add_company(Details { name: "Dune" })
  book.merge(acme, birch, [], now)
  (book, [acme, birch, cedar, dune])
}

test "a split returns the originals of both sides unasked, wherever they've been moved" {
  var (book, [acme, birch, cedar, dune]) = merged_pair()
  originals = copy book.records
  route: List<CompanyId> = each([cedar], [cedar, dune], [cedar, acme], [cedar, acme, dune])
  for company in route {
    for id in originals.keys() { book.move_record(id, company) }
  }

  book = read_backup(write_backup(book)) else panic("the backup was refused")
  book.split(birch, Map())
  expect book.records == originals and book.moves.is_empty()
}

test "an original goes back though the company that it was moved to has been merged or deleted" {
  var (book, [acme, birch, cedar, dune]) = merged_pair()
  note = book.records.key_at(1)
  for company in [dune, cedar] { book.move_record(note, company) }
  book.remove_company(dune)
  book.merge(acme, cedar, [], now)
  for leaving in each([birch, cedar], [cedar, birch]) { book.split(leaving, Map()) }
  expect notes_of(book, birch) == ["Birch's"]
}

test "a split leaves a moved record alone unless it's an original of that very merge" {
  var (book, [acme, birch, cedar, dune]) = merged_pair()
  newer = book.add_record(acme, :note("Newer"), now)
  later = book.add_record(dune, :note("Dune's"), now)
  book.merge(acme, dune, [], now)
  for id in [newer, later] { book.move_record(id, cedar) }
  book.split(birch, Map.of([newer, later], id => (id, Side.leaves)))
  expect notes_of(book, cedar) == ["Newer", "Dune's"]
  book.split(dune, Map())
  expect notes_of(book, acme) == ["Acme's", "Newer"] and notes_of(book, dune) == ["Dune's"]
}

test "a later split doesn't undo an answer about a record that was moved out and back" {
  var (book, [acme, birch, cedar, dune]) = merged_pair()
  newer = book.add_record(acme, :note("Newer"), now)
  book.merge(acme, dune, [], now)
  for company in [cedar, acme] { book.move_record(newer, company) }
  book.split(birch, Map.of([newer], id => (id, Side.leaves)))
  book.split(dune, Map())
  expect notes_of(book, birch) == ["Birch's", "Newer"]
}

test "a record that's moved from one merged company by way of another ends up with the first" {
  var (book, [acme, birch, cedar, dune]) = merged_pair()
  note = book.records.key_at(1)
  book.move_record(note, cedar)
  book.merge(cedar, dune, [], now)
  book.move_record(note, acme)
  for leaving in each([birch, dune], [dune, birch]) { book.split(leaving, Map()) }
  expect notes_of(book, birch) == ["Birch's"]
}

test "an original that's moved and then deleted stays deleted" {
  var (book, [_, birch, cedar, _]) = merged_pair()
  note = book.records.key_at(1)
  book.move_record(note, cedar)
  book.remove_record(note)
  expect book.moves.is_empty()
  book.split(birch, Map())
  expect not book.records.has(note)
}

test "a backup is refused if a split would bring a record back to a stranger" {
  var (book, [_, _, cedar, _]) = merged_pair()
  book.move_record(book.records.key_at(1), cedar)
  (sound, damaged) = each(
    (`"from":{"home":2`, `"from":{"home":6`),
    (`"merges":[2]`, `"merges":[1]`),
    (`"moves":[[4,`, `"moves":[[5,`),
  )
  expect read_backup(write_backup(book).replace(sound, damaged)) is none
}
