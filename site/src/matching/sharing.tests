import random
import ../rules/book { Book }
import ../rules/details { Details, Field }
import ../rules/helpers { now }
import ../rules/importing { import_rows, preview, read_rows }
import ../rules/sheet { read_sheet }
import ../rules/transfer { read_backup, write_backup }
import ./matches { Reason, Survey, find_matches }
import ./suggestions { Suggestion, entries_to_compare, suggest }

fn suggested(book: Book) -> List<Suggestion> {
  suggest(book, find_matches(Survey(entries_to_compare(book), book.forwarding)))
}

// Three values of each field, each of which is written in several ways.
table spellings(field: Field, value: Int) -> Str {
  :name    | 0 => "Hale & Marsh|HALE MARSH|The Hale and Marsh Co."
  :name    | 1 => "Unknown|unknown?|Unknown, Inc."
  :name    | _ => "Oak Elm|Elm & Oak"
  :phone   | 0 => "503-555-0100|+1 (503) 555 0100|503.555.0100 x2|503-555-0100 / 1-503-555-0100"
  :phone   | 1 => "206-555-0100|1 206 555 0100"
  :phone   | _ => "555-0177|415 555 0177"
  :street  | 0 => "1 Main St|1 MAIN STREET|1 Main St."
  :street  | 1 => "Not provided|not provided."
  :street  | _ => "2 Main St|2 Main Street, Suite 4"
  :website | 0 => "gmail.com|https://www.Gmail.com/"
  :website | 1 => "gmail.com/acme|www.gmail.com/acme"
  _        | _ => "acme.example"
}

const compared: List<Field> = [:name, :phone, :street, :website]

test "a value is a reason just if at most fifty listed companies have it, however it's written" (
  seed: u32,
) {
  set_time_limit(120s)
  var dice = random.new(seed), book = Book(), drawn = Map<CompanyId, Map<Field, Int>>()
  for _ in 0..105 {
    // About fifty companies get each of the first two values.
    values = Map.of(compared, field => (field, dice.below(21) / 10))
    drawn[
      book.add_company(Details.from(field => {
        ways = spellings(field, values.get(field) else return "").split('|').list()
        ways[dice.below(ways.size)]
      }))
    ] = values
  }

  for _ in 0..dice.below(12) {
    var ids = book.companies()
    dice.shuffle(edit ids)
    book.merge(ids[0], ids[1], [], now)
  }

  var having = Map<(Field, Int), Set<CompanyId>>()
  for id, values in drawn {
    for field, value in values {
      having.get_or_insert((field, value), Set()).add(book.survivor(id))
    }
  }

  var expected = Set<(Int, Int)>()
  for _, companies in having.filter((_, companies) => companies.size <= 50) {
    for one in companies {
      for other in companies.filter(it => Int(it) > Int(one)) {
        expected.add((Int(one), Int(other)))
      }
    }
  }

  pairs = suggested(book)
  expect Set.of(
    pairs.map(it => (min(Int(it.first), Int(it.second)), max(Int(it.first), Int(it.second))))
  ) == expected
  for pair in pairs {
    (ours, theirs) = (drawn[pair.evidence.first], drawn[pair.evidence.second])
    expect pair.evidence.reasons.map(it => it.field)
      == compared.filter(it => ours[it] == theirs[it] and having[(it, ours[it])].size <= 50)
  }
}

// Imports the rows into an empty book, saves it, and opens it as the page does.
fn reopen(rows: [Text]) -> List<Suggestion> {
  sheet = read_sheet("Company,Phone,Street,City,Website\n{rows.join("\n")}")
  readings = read_rows(sheet, sheet.usual_columns()) else panic("it has the usual headings")
  var book = Book()
  import_rows(edit book, readings, preview(book, readings), now)
  suggested(read_backup(write_backup(book)) else panic("the book can't be read"))
}

// In a pattern, % stands for the row's number, @ for a letter of its own, ~ for a random word,
// and * for one more word than the row before had.
fn rows_like(patterns: [Str], count: Size) -> List<Text> {
  var dice = random.new(1)
  List.filled_by(count, at => {
    patterns[at % patterns.size]
      .replace("%", "{at}")
      .replace("@", "{Char.of(0x4e00 + at) else panic("it's a Chinese letter")}")
      .replace("~", List.filled_by(8, _ => "{Char(u8(97 + dice.below(26)))}").join(""))
      .replace("*", " and sons".repeat(at))
  })
}

const crowds: List<Text> = [
  "Unknown,,,,site%.example", "Customer %", "Customer,,,,site%.example", "Northern Store @",
  "@ Northern Store", "Acme*", "~,555-0100", "~,%-555-0100", "~,555-0100 / 555-1%00",
  "~,,1 Main St", "~,,1 Main St,Town %", "~,,1 Main St #%", "~,,1 Main St #4", "~,,,,gmail.com",
]

// Every two of 400 companies would be 200 pairs for each.
test "however a sheet's rows resemble each other, the pairs only grow in step with the rows" {
  set_time_limit(120s)
  first = each(0..crowds.size)
  patterns = [crowds[first][..], crowds[min(first + each(0, 1), crowds.size - 1)][..]]
  expect reopen(rows_like(patterns, 400)).size <= 400 * 50
}

test "a book opens again, whatever is in the cells of a sheet" (
  rows: List<(Text, Text, Text, Text, Text)>,
) {
  lines = rows.map(((name, phone, street, city, website)) => {
    [name, phone, street, city, website].map(cell => `"` + cell.replace(`"`, `""`) + `"`).join(",")
  })

  _ = reopen(["Acme"] + lines)
}

fn book_of(count: Size, details_of: fn(Int) -> Details) -> Book {
  var book = Book()
  for at in 0..count { _ = book.add_company(details_of(at)) }
  book
}

fn reasons_in(book: Book) -> List<List<Reason>> { suggested(book).map(it => it.evidence.reasons) }

fn passed_over(book: Book) -> List<Text> {
  Survey(entries_to_compare(book), book.forwarding).passed_over.values()
}

test "a company's other number still counts, and just the shared one is named" {
  separator = each(" / ", "; ", " or ")
  book = book_of(51, at => Details { phone: "555-{1000 + max(at, 1)}{separator}503-555-0100" })
  expect reasons_in(book) == [[:same_phone]] and passed_over(book) == ["503-555-0100"]
}

test "a long list of numbers is passed over if more than fifty companies have one of them" {
  (length, count) = (each(5, 6), each(50, 51))
  numbers = List.filled_by(length, at => "555-010{at}")
  book = book_of(count, at => Details {
    phone: if at == 0 { numbers.join(", ") } else { numbers[at % length] },
  })

  is_passed_over = length == 6 and count == 51
  expect suggested(book).count(it => it.involves(CompanyId(1)))
    == if is_passed_over { 0 } else { count - 1 }
  expect passed_over(book).join("|") == if is_passed_over { numbers.join(", ") } else { "" }
}

test "in a crowded building a suite still counts, unless it's crowded too" {
  tower = book_of(51, at => Details { name: "No {at}", street: "1 Main St, Suite {max(at, 1)}" })
  expect reasons_in(tower) == [[:same_address]] and passed_over(tower) == ["1 main st"]
  mailbox = book_of(51, _ => Details { street: "1 Main St #4" })
  expect reasons_in(mailbox).is_empty() and passed_over(mailbox) == ["1 main st", "1 Main St #4"]
}

test "a crowded building isn't a reason, and a street is shared from city to city" {
  twins = book_of(51, at => Details { name: "No {max(at, 1)}", street: "1 Main St #{at}" })
  expect reasons_in(twins) == [[:same_name]]
  towns = book_of(51, at => Details { street: "Not provided", city: "Town {at % 5}" })
  expect reasons_in(towns).is_empty() and passed_over(towns) == ["Not provided"]
}

test "among more than fifty names that are a typo apart, the same name still counts" {
  stores = rows_like(["Northern Store @"], 52)
  expect reasons_in(book_of(51, at => Details { name: stores[at] })).size == 51 * 50 / 2
  book = book_of(53, at => Details { name: stores[at % 52] })
  expect reasons_in(book) == [[:same_name]] and passed_over(book) == stores
}

test "a name that many others begin with is still suggested with each" {
  book = book_of(61, at => Details { name: if at == 30 { "Acme" } else { "Acme {at}" } })
  expect reasons_in(book).size == 60 and reasons_in(book).all(it => it == [:shortened_name])
}

test "a sheet of 20,000 rows that begin alike is opened in good time" {
  set_time_limit(60s)
  expect reopen(rows_like(["Customer %,555-0100,1 Main St #%,,gmail.com"], 20_000)).is_empty()
}
