import ./helpers { notes_of, now, two_companies }
import ./rows { note_rows }
import ./transfer { read_backup, write_backup }

test "a moved note keeps its id and date, and is listed by that date beside one just like it" {
  var (book, acme, birch) = two_companies()
  moved = book.add_record(acme, :note("Call back"), now + 24h)
  twin = book.add_record(birch, :note("Call back"), now + 48h)
  book.move_record(moved, birch)
  expect notes_of(book, acme) == ["Acme's"]
  expect note_rows(book, birch).map(row => (row.id, row.added))
    == [(twin, now + 48h), (moved, now + 24h), (book.records.key_at(1), now)]
  expect read_backup(write_backup(book)) == book
}

test "a company that's left with no records stays, and can be deleted" {
  var (book, acme, birch) = two_companies()
  book.move_record(book.records.key_at(0), birch)
  expect book.companies() == [acme, birch]
  book.remove_company(acme)
  expect notes_of(book, birch) == ["Acme's", "Birch's"]
}

test "a move is refused if the record or the company has gone, or the record is there already" {
  var (book, acme, birch) = two_companies()
  (note, cedar) = (book.records.key_at(0), book.add_company(Details { name: "Cedar" }))
  book.remove_company(cedar)
  expect book.move_record(note, cedar) fails Refusal.no_such_company
  expect book.move_record(note, acme) fails Refusal.already_there
  book.merge(acme, birch, [], now)
  expect book.move_record(note, birch) fails Refusal.already_there
  book.remove_record(note)
  expect book.move_record(note, birch) fails Refusal.no_such_record
}

test "a split asks about a record that was moved in, however old it is" (side: Side) {
  var (book, acme, birch) = two_companies()
  note = book.add_record(book.add_company(Details { name: "Cedar" }), :note("Cedar's"), now)
  book.merge(acme, birch, [], now + 24h)
  book.move_record(note, each(acme, birch))
  expect book.owner(book.records[note]) == acme
  expect book.split(birch, Map()) fails Refusal.unanswered
  book.split(birch, Map.of([note], id => (id, side)))
  expect book.owner(book.records[note]) == if side == :stays { acme } else { birch }
}

test "a record that's moved before a merge is an original of the company that it was moved to" {
  var (book, acme, birch) = two_companies()
  book.move_record(book.records.key_at(0), birch)
  book.merge(acme, birch, [], now)
  book.split(birch, Map())
  expect notes_of(book, acme).is_empty() and notes_of(book, birch) == ["Acme's", "Birch's"]
}
