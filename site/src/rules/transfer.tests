import ../sample { sample_book }
import ./details { CompanyId, Details }
import ./filing { Side }
import ./helpers { notes_of, now }
import ./records { RecordId }

test "a backup reads back as it was, merges, marks and imported rows included" {
  var book = sample_book(now)
  book.mark_different(book.companies()[0], book.companies()[1])
  book.remember_row("a row")
  expect read_backup(write_backup(book)) == book
  expect read_backup(write_backup(book))?.imported == Set.of(["a row"])
}

test "other JSON isn't a backup, and nor is one with a stranded record" {
  expect read_backup(`{"name": "Acme"}`) is none
  expect read_backup(write_backup(sample_book(now)).replace(`"home":1,`, `"home":999,`)) is none
}

// A backup as the first version wrote it. Birch (2) was merged into Acme (1), and after a note and
// an edit, Acme into Cedar (3). Dune (4) is marked as different from them all.
const first_merge =
  `{"merged":{"kept":1,"absorbed":2,"at":"2027-01-02T00:00:00Z","taken":["phone"]}},`

const old_backup: Text = [
  `{"customer_book":{"entered":[[1,{"name":"Acme","phone":"111"}],`,
  `[2,{"name":"Birch","phone":"222"}],[3,{"name":"Cedar"}],[4,{"name":"Dune"}]],"records":[`,
  `[5,{"filing":{"home":2,"shared_with":[]},`,
  `"added":"2027-01-01T00:00:00Z","content":{"note":"Older"}}],`,
  `[6,{"filing":{"home":1,"shared_with":[2]},`,
  `"added":"2027-01-03T00:00:00Z","content":{"note":"Newer"}}]],"changes":[`,
  first_merge,
  `{"edited":{"id":7,"filing":{"home":1,"shared_with":[2]},`,
  `"at":"2027-01-04T00:00:00Z","field":"city","value":"Salem"}},`,
  `{"merged":{"kept":3,"absorbed":1,"at":"2027-01-05T00:00:00Z","taken":["phone","city"]}}],`,
  `"forwarding":{"trails":[[2,[1,3]],[1,[3]]]},"different":[[4,3],[4,2],[4,1]],"next_id":8}}`,
].join("")

test "a backup from the first version is restored, and either of its merges can be split" {
  var book = read_backup(old_backup) else panic("the backup was refused")
  expect book.details(CompanyId(3)) == Details { name: "Cedar", phone: "222", city: "Salem" }
  expect book.imported.is_empty()
  leaving = CompanyId(each(1, 2))
  book.split(leaving, Map.of([6, 7], id => (RecordId(id), Side.leaves)))
  expect notes_of(book, leaving) == ["Older", "Newer"] and book.value(leaving, :city) == "Salem"
  expect book.are_different(leaving, CompanyId(4))
}

test "a backup is refused if its merges and its forwarding disagree" {
  (sound, damaged): (Text, Text) = each(
    (first_merge, ""),  // Birch would be hidden, with no merge to split.
    (first_merge, first_merge + first_merge),
    (`"kept":1,`, `"kept":4,`),  // Dune would show Birch's phone.
    (first_merge, first_merge + first_merge.replace(`"absorbed":2`, `"absorbed":4`)),
    ("[2,[1,3]]", "[2,[1,4]]"),  // Birch's records would show at Dune, though Acme's are at Cedar.
    ("[2,[1,3]]", "[2,[1,2,1,3]]"),
  )
  expect read_backup(old_backup.replace(sound, damaged)) is none
}

test "a backup is refused if a split would hand out a stranger's record or edit" {
  opening = each(`[6,{"filing":{"home":`, `"id":7,"filing":{"home":`)

  // Birch was never part of Dune (4), and is only part of Cedar (3) by way of Acme.
  expect read_backup(old_backup.replace("{opening}1", "{opening}{each(2, 3, 4)}")) is none
}

test "a backup is refused if it has an id that's a record's, or is still to be given out" {
  (sound, damaged) = each(
    (`"id":7`, `"id":6`),
    (`"id":7`, `"id":8`),
    (`"id":7,"filing":{"home":1,"shared_with":[2]}`, `"id":7,"filing":{"home":8}`),
    ("[4,1]", "[4,8]"),
    ("[4,1]", "[8,1]"),
  )
  expect read_backup(old_backup.replace(sound, damaged)) is none
}

test "a backup is refused if two edits have one id, since a split couldn't tell them apart" {
  id = each(7, 8)
  second_edit = `{"edited":{"id":`
    + "{id}"
    + `,"filing":{"home":1,"shared_with":[2]},`
    + `"at":"2027-01-04T00:00:00Z","field":"phone","value":"333"}},`
  backup =
    old_backup.replace(first_merge, first_merge + second_edit).replace(`"next_id":8`, `"next_id":9`)
  expect (read_backup(backup) is none) == (id == 7)
}

test "a backup is refused if it has no ids left to give out" {
  expect read_backup(old_backup.replace(`"next_id":8`, `"next_id":` + "{Int.max_value()}")) is none
}
