// A spreadsheet's rows, and what each of its columns is read as.
import csv
import unicode
import ./details { Field }

// `number` counts the headings as row 1, and blank rows too. There's a cell for each heading.
pub data Row { number: Int, cells: List<Text> }

pub data Sheet { headings: List<Text>, rows: List<Row> }
pub data BadSheet { reason: Text }

// Reads CSV whose first row names its columns, and leaves out the blank rows.
pub fn read_sheet(text: Str) -> Sheet {
  filled = filled_rows(text) catch problem {
    fail BadSheet { reason: "Line {problem.line} isn’t valid CSV." }
  }

  if filled.size < 2 { fail BadSheet { reason: "It has no companies." } }
  (top, width) = (filled[0].number, filled[0].cells.size)
  if filled.first_where(row => row.cells.size > width) is some(row) {
    fail BadSheet {
      reason: "The row “{row.cells.join(",")}” has more cells than there are headings. Put quotes around a value that has a comma.",
    }
  }

  rows = filled.map(row => Row {
    number: row.number - top + 1,
    cells: List.filled_by(width, at => tidy(row.cells.get(at) else "")),
  })

  Sheet { headings: rows[0].cells, rows: rows[1..] }
}

fn filled_rows(text: Str) -> List<Row> {
  var reader = csv.reader(text.trim(), ','), rows = List<Row>()
  while reader.next() {
    if reader.row.any(cell => not tidy(cell).is_empty()) {
      rows.push(Row { number: reader.row_number, cells: reader.row })
    }
  }

  rows
}

// A note of several lines is the same note, whichever computer saved the sheet.
fn tidy(cell: Str) -> Text { unicode.trim(cell).replace("\r\n", "\n") }

// The first value in a column.
pub fn Sheet.sample(self, column: Size) -> Text {
  row = @rows.first_where(it => not it.cells[column].is_empty()) else return ""
  row.cells[column]
}

pub table Meaning | label: Str {
  company         | "Company name"
  phone           | "Company phone"
  street          | "Street"
  city            | "City"
  website         | "Website"
  industry        | "Industry"
  salesperson     | "Salesperson"
  contact         | "Contact name"
  role            | "Role"
  email           | "Email"
  contact_phone   | "Contact phone"
  deal            | "Deal title"
  amount          | "Amount"
  stage           | "Stage"
  closing_date    | "Closing date"
  note            | "Note"
}

pub table meaning_of(field: Field) -> Meaning {
  :name        => :company
  :phone       => :phone
  :street      => :street
  :city        => :city
  :website     => :website
  :industry    => :industry
  :salesperson => :salesperson
}

// What each column is read as. One that's left out is none.
pub type Columns = List<Meaning?>

table usual_meaning(heading: Str, has_company: Bool) -> Meaning? {
  "name"                                | true => :contact
  "name" or "company" or "company name" | _    => :company
  "phone" or "telephone"                | _    => :phone
  "street" or "address"                 | _    => :street
  "city" or "town"                      | _    => :city
  "website" or "url"                    | _    => :website
  "industry"                            | _    => :industry
  "salesperson" or "owner"              | _    => :salesperson
  "contact"                             | _    => :contact
  "role"                                | _    => :role
  "email"                               | _    => :email
  "contact phone"                       | _    => :contact_phone
  "deal"                                | _    => :deal
  "amount"                              | _    => :amount
  "stage"                               | _    => :stage
  "closing date"                        | _    => :closing_date
  "note" or "notes"                     | _    => :note
  _                                     | _    => none
}

// Of several columns whose headings mean the same, only the first is read.
pub fn Sheet.usual_columns(self) -> Columns {
  headings = @headings.map(heading => heading.lower_ascii())
  has_company = headings.has("company") or headings.has("company name")
  var columns: Columns = []
  for heading in headings {
    meaning = usual_meaning(heading, has_company)
    columns.push(if columns.has(meaning) { none } else { meaning })
  }

  columns
}

pub type ColumnProblem = no_company | read_twice(Meaning)

// Returns why a sheet can't be imported with these columns.
pub fn column_problem(columns: [Meaning?]) -> ColumnProblem? {
  if not columns.has(:company) { return :no_company }
  :read_twice(try Meaning.all.first_where(meaning => columns.count(it => it == meaning) > 1))
}
