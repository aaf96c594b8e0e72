// Books and companies as files: a backup of everything, or a spreadsheet of companies.
import csv
import json { Json }
import unicode
import ./book { Book }
import ./details { Details, Field }

// Every field of a Book has a default, so without this wrapper any JSON object would read as an
// empty book.
data Backup { customer_book: Book }
Backup is Json { is_saved = true }

pub fn write_backup(book: Book) -> Text { json.encode(Backup { customer_book: book }) }

// A saved book that can't be read, in the form of a backup, so that it can be mended and restored.
pub fn wrap_as_backup(saved: Str) -> Text { `{"customer_book":` + saved + "}" }

// Returns none unless it's a backup, and keeps the claims on Book.
pub fn read_backup(text: Str) -> Book? {
  book = (try json.try_decode<Backup>(text)).customer_book
  if book.has_ids_to_spare() { book } else { none }
}

pub data BadSheet { reason: Text }

pub data Sheet { companies: List<Details>, nameless_rows: Int, skipped_columns: List<Text> }

table field_for(heading: Str) -> Field? {
  "name" or "company" or "company name" => :name
  "phone" or "telephone"                => :phone
  "street" or "address"                 => :street
  "city" or "town"                      => :city
  "website" or "url"                    => :website
  "industry"                            => :industry
  "salesperson" or "owner"              => :salesperson
  else                                  => none
}

// Reads CSV whose first row names its columns. Each field is read from the first column
// that's for it, and any other column is skipped.
pub fn read_sheet(text: Str) -> Sheet {
  rows = csv.rows(text.trim(), ',') catch problem {
    fail BadSheet { reason: "Line {problem.line} isn’t valid CSV." }
  }

  headings: List<Text> = rows.first() else []
  columns = headings.map(heading => field_for(heading.trim().lower_ascii()))
  if columns.count(column => column == :name) != 1 {
    fail BadSheet { reason: "Its first row needs just one column called Name or Company." }
  }

  filled = rows[1..].filter(row => row.any(cell => not cell.is_blank()))
  if filled.first_where(row => row.size > headings.size) is some(row) {
    fail BadSheet {
      reason: "The row “{row.join(",")}” has more cells than there are headings. Put quotes around a value that has a comma.",
    }
  }

  companies = filled.map(row => read_row(row, columns)).filter(it => not it.name.is_empty())
  if companies.is_empty() { fail BadSheet { reason: "It has no companies." } }
  var skipped_columns = List<Text>()
  for at, column in columns {
    is_read = column is not none and columns.find(column) == at
    has_values = filled.any(row => row.get(at) is some(cell) and not cell.is_blank())
    if has_values and not is_read { skipped_columns.push(headings[at].trim()) }
  }

  Sheet { companies, nameless_rows: filled.size - companies.size, skipped_columns }
}

fn read_row(row: [Text], columns: [Field?]) -> Details {
  Details.from(field => {
    at = columns.find(field) else return ""
    unicode.trim(row.get(at) else "")
  })
}
