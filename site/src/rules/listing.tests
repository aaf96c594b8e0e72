import time
import ./sheet { BadSheet, read_sheet }

fn listing_of(headings: Str, row: Str) -> Listing {
  sheet = read_sheet("{headings}\n{row}")
  read_row(sheet.rows[0].cells, sheet.usual_columns())
}

fn contents_of(listing: Listing) -> List<Content> { listing.records.map(it => it.content) }

fn full_row() -> Listing {
  listing_of(
    "Company,Phone,Street,City,Website,Industry,Salesperson,Contact,Role,Email,Contact phone,Deal,Amount,Stage,Closing date,Note",
    `Acme,503 555 0100,1 Elm St,Salem,acme.example,Tools,Zoë,Ann Lee,Buyer,ann@acme.example,503 555 0101,Fit-out,"$12,500.50",Proposal,3/4/2027,Met at the fair`,
  )
}

test "one row gives a company, a contact, a deal and a note" {
  expect Field.all.map(field => "{full_row().company.get(field)}")
    == ["Acme", "503 555 0100", "1 Elm St", "Salem", "acme.example", "Tools", "Zoë"]
  expect contents_of(full_row()) == [
    :contact(Contact {
      name: "Ann Lee",
      role: "Buyer",
      email: "ann@acme.example",
      phone: "503 555 0101",
    }),
    :deal(Deal {
      title: "Fit-out",
      amount: 12_500.50,
      stage: :proposal,
      closes: time.Date.of(2027, 3, 4),
    }),
    :note("Met at the fair"),
  ]
}

test "an email stands in for a name, and $0 and Lead for blanks, but none counts as filled in" {
  listing =
    listing_of("Company,Contact,Email,Deal,Amount,Stage,Note", "Acme,,Al@acme.example,Roof,,,")
  expect contents_of(listing) == [
    :contact(Contact { name: "Al@acme.example", email: "Al@acme.example" }),
    :deal(Deal { title: "Roof", amount: 0, stage: :lead }),
  ]
  expect listing.records.map(it => it.filled) == [[(:email, "al@acme.example")], [(:deal, "roof")]]
}

test "a row that has something only in a column that's left out has no company" {
  expect listing_of("Company,Fax", ",555") fails Fault.no_company
}

expect listing_of("Company,{each("Role", "Contact phone")}", "Acme,5") fails Fault.nameless_contact

expect listing_of(
  "Company,{each("Amount", "Stage", "Closing date")}",
  "Acme,0",
) fails Fault.untitled_deal

test "a fingerprint is made as it was for the books that are already saved" {
  expect full_row().fingerprint == "5gwnj/NtfQiC62IafH2gkewwcj7qGnhZDUjDhdPKnpc="
}

const usual = "Company,City,Deal,Amount,Stage,Closing date"

test "a row's fingerprint doesn't depend on its spelling, or on the order of its columns" {
  (other_headings, other): (Text, Text) = each(
    (usual, " ÉCLAIR ,salem,ROOF,$0.00,lead,2027-03-04"),
    (usual, "E\u{301}clair,Salem,Roof,,,03/04/2027"),
    ("Closing date,Fax,Deal,Role,Town,Name", "3/4/2027,555,Roof,,Salem,Éclair"),
  )
  plain = listing_of(usual, "Éclair,Salem,Roof,,,3/4/2027")
  listing = listing_of(other_headings, other)
  expect listing.full_fingerprint == plain.full_fingerprint
  expect listing.fingerprint
    == if other.contains("lead") { plain.full_fingerprint } else { plain.fingerprint }
}

test "rows that differ in any cell have different fingerprints" {
  rows = [
    "Acme,,,,,",
    "Acme,Salem,,,,",
    "Acme,,Salem,,,",
    "Acme,,Salem,0.01,,",
    "Acme,,Salem,,Won,",
    "Acme,,Salem,,,3/4/2027",
    "Acme,,Salem,,,4/3/2027",
    "\"Acme\ncity 5 Salem\",,,,,",
  ]
  expect Set.of(rows.map(row => listing_of(usual, row).fingerprint)).size == rows.size
}

type Heading = phone | telephone | city | town | website | notes | role | fax
type Extra = Int where -2 <= it <= 2

test "each cell is imported under its own heading, or else the person is told" (
  others: List<Heading>,
  extra: Extra,
) {
  headings: List<Text> = ["company", "name"] + others.map(it => "{it.name}")
  cells = List.filled_by(max(2, headings.size + extra), at => "cell {at}")
  text = "{headings.join(",")}\n{cells.join(",")}"
  if extra > 0 {
    expect read_sheet(text) fails BadSheet { .. }
    return
  }

  sheet = read_sheet(text)
  columns = sheet.usual_columns()
  listing = read_row(sheet.rows[0].cells, columns)
  var expected: Facts = []
  for at, cell in cells {
    if columns[at] is some(meaning) { expected.push((meaning, cell)) }
  }

  expect Set.of(company_facts(listing.company) + contents_of(listing).flat_map(record_facts))
    == Set.of(expected)
}
