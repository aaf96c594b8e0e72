// Amounts, stages and dates as a spreadsheet writes them. Each reader returns none for text that's
// in another form, or that the deal's form would refuse.
import time
import unicode
import ./records { Amount, Dollars, Stage }

pub fn read_amount(cell: Str) -> Amount? {
  (dollars, cents) = unicode.trim(cell.strip_prefix("$") else cell).cut('.')

  // In much of the world 1.200 is twelve hundred, and 1,20 is a little over one.
  if cents is some(digits) and not has_digits(digits, 1, 2) { return none }
  if dollars.has(',') and not is_in_thousands(dollars) { return none }
  plain = dollars.replace(",", "")
  if not plain.bytes.all(byte => byte.is_digit()) { return none }
  Amount.of(try Dollars.read(if cents is some(digits) { "{plain}.{digits}" } else { plain }))
}

fn is_in_thousands(dollars: Str) -> Bool {
  groups = dollars.split(',').list()
  has_digits(groups[0], 1, 3)
    and not dollars.starts_with("0")
    and groups[1..].all(group => has_digits(group, 3, 3))
}

fn has_digits(text: Str, least: Int, most: Int) -> Bool {
  least <= text.size <= most and text.bytes.all(byte => byte.is_digit())
}

pub fn read_stage(cell: Str) -> Stage? {
  match unicode.name_key(cell) {
    "closed won" => Stage.won
    "closed lost" => Stage.lost
    else => Stage.all.first_where(stage => unicode.equals_no_case(stage.label, cell))
  }
}

pub fn read_date(cell: Str) -> time.Date? {
  padded: Text = if cell.split('/').list() is [month, day, year] {
    "{year}-{month.pad_start(2, '0')}-{day.pad_start(2, '0')}"
  } else {
    cell
  }

  // A browser's date field has no year 0.
  date = try time.Date.parse(padded)
  if date.year > 0 { date } else { none }
}
