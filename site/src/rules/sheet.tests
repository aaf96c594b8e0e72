test "cells are trimmed, short rows are filled out, and blank rows are left out" {
  sheet = read_sheet(
    "\u{feff}PHONE, Company\r\n555-0142,\" Acme, Inc.\"\r\n\r\n,\u{a0},,\r\n555-0143\r\n"
  )
  expect sheet.headings == ["PHONE", "Company"]
  expect sheet.rows.map(row => row.cells) == [["555-0142", "Acme, Inc."], ["555-0143", ""]]
}

test "the headings are row 1, a blank row has a number, and a cell's lines don't" {
  above = each("", "\n\n", ",\n")
  sheet = read_sheet("{above}Name,Note\nAcme,\"Call\r\nback\"\n\n,\nBirch,")
  expect sheet.rows
    == [Row { number: 2, cells: ["Acme", "Call\nback"] }, Row { number: 5, cells: ["Birch", ""] }]
}

expect read_sheet(each("", "Name", "Name\n,\n", "Name\n\"Acme")) fails BadSheet { .. }
expect read_sheet("Name,Phone,City\nAcme, Inc.,555-0142,{each("Salem", "")}") fails BadSheet { .. }

test "a column's sample is its first value" {
  sheet = read_sheet("Name,City,Fax\nAcme,,\nBirch,Reno,\nCedar,Salem,")
  expect [sheet.sample(0), sheet.sample(1), sheet.sample(2)] == ["Acme", "Reno", ""]
}

fn columns_for(headings: Str) -> Columns { read_sheet("{headings}\nAcme").usual_columns() }

test "everything has a heading, in any case" {
  headings = each(
    "Company,Phone,Street,City,Website,Industry,Salesperson,Contact,Role,Email,Contact phone,Deal,Amount,Stage,Closing date,Note",
    "COMPANY NAME,Telephone,Address,Town,URL,industry,Owner,Name,role,email,Contact Phone,deal,amount,stage,Closing Date,Notes",
  )
  expect columns_for(headings) == Meaning.all.map(it => some(it))
}

test columns_for {
  "Name,Contact,Fax"     => [:company, :contact, none]
  "Name,Company"         => [:contact, :company]
  "Company,Contact,Name" => [:company, :contact, none]
  "Name,Note,Notes,Name" => [:company, :note, none, none]
  "Customer,Phone"       => [none, :phone]
}

test column_problem {
  [none, :company, none, :note]     => none
  [:contact, none]                  => :no_company
  [:company, :company]              => :read_twice(:company)
  [:phone, :company, :note, :phone] => :read_twice(:phone)
}
