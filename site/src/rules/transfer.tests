import ../sample { sample_book }
import ./helpers { now }

test "a backup reads back as it was, merges and marks included" {
  var book = sample_book(now)
  book.mark_different(book.companies()[0], book.companies()[1])
  expect read_backup(write_backup(book)) == book
}

test "other JSON isn't a backup, and nor is one with a stranded record" {
  expect read_backup(`{"name": "Acme"}`) is none
  expect read_backup(write_backup(sample_book(now)).replace(`"home":1,`, `"home":999,`)) is none
}

test "a sheet's columns are found by name, and rows with no name are counted" {
  sheet = read_sheet(
    "\u{feff}PHONE,Size,Company\r\n555-0142,9,\" Acme, Inc.\"\r\n\r\n,,\r\n555-0143,2,\r\n"
  )
  expect sheet.companies == [Details { name: "Acme, Inc.", phone: "555-0142" }]
  expect sheet.nameless_rows == 1
}

expect read_sheet(
  each("", "Name", "Phone\n1", "Name,Company\nAnn,Acme", "Name\n\"Acme")
) fails BadSheet { .. }
