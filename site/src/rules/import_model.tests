// Compares imports with a plain model, which searches the whole book for each row and remembers the
// rows themselves. It's given the values that a sheet was written from, so it reads no text.
import random
import time
import ./book { Book }
import ./details { CompanyId, Details, Field }
import ./helpers { now }
import ./importing { Outcome, import_rows, preview, read_rows, tally }
import ./records { Amount, Contact, Content, Deal, Stage }
import ./sheet { read_sheet }
import ./split_plan { questions_for }
import ./transfer { read_backup, write_backup }

// Its text is in lower case, and has no outer spaces.
data PlainRow { company: Details, contact: Contact, deal: PlainDeal, note: Text }
data PlainDeal { title: Text, amount: Amount?, stage: Stage?, closes: time.Date? }

type Fate = added | already_there | bad | several(Set<CompanyId>)

fn agrees(cell: Str, value: Str) -> Bool { cell == "" or cell == value.lower_ascii() }

fn fits(book: Book, company: CompanyId, row: PlainRow) -> Bool {
  sets = [book.details(company)] + book.entries_of(company).map(id => book.entered[id])
  sets.any(details => Field.all.all(field => agrees(row.company.get(field), details.get(field))))
}

fn is_described(row: PlainRow, content: Content) -> Bool {
  match content {
    :contact(it) => agrees(row.contact.name, it.name)
      and agrees(row.contact.role, it.role)
      and agrees(row.contact.email, it.email)
      and agrees(row.contact.phone, it.phone)
    :deal(it) => agrees(row.deal.title, it.title)
      and (row.deal.amount is none or row.deal.amount == it.amount)
      and (row.deal.stage is none or row.deal.stage == it.stage)
      and (row.deal.closes is none or row.deal.closes == it.closes)
    :note(text) => agrees(row.note, text)
  }
}

fn take_row(edit book: Book, edit memory: Set<PlainRow>, row: PlainRow) -> Fate {
  (contact, deal) = (row.contact, row.deal)
  name = if contact.name == "" { contact.email } else { contact.name }
  has_terms = deal.amount is not none or deal.stage is not none or deal.closes is not none
  if row.company.name == "" or (deal.title == "" and has_terms) { return :bad }
  if name == "" and contact != Contact { name: "" } { return :bad }
  var records = List<Content>()
  if name != "" { records.push(:contact(Contact { ..contact, name })) }
  var spelled_out = row
  if deal.title != "" {
    (amount, stage) = (deal.amount else 0, deal.stage else :lead)
    spelled_out.deal = PlainDeal { ..deal, amount, stage }
    records.push(:deal(Deal { title: deal.title, amount, stage, closes: deal.closes }))
  }

  if row.note != "" { records.push(:note(row.note)) }
  if memory.has(row) or memory.has(spelled_out) {
    memory.add(row)
    return :already_there
  }

  fitting = book.companies().filter(id => fits(book, id, row))
  if fitting.size > 1 { return :several(Set.of(fitting)) }
  memory.add(row)
  before = copy book
  company = fitting.first() else book.add_company(row.company)
  for content in records {
    if not book.attached(company)
        .any((_, it) => it.content.noun() == content.noun() and is_described(row, it.content)) {
      _ = book.add_record(company, content, now)
      if content is :deal(_) { memory.add(spelled_out) }
    }
  }

  if book == before { :already_there } else { :added }
}

fn fate_of(outcome: Outcome) -> Fate {
  match outcome {
    :added(_) => :added
    :found | :remembered => :already_there
    :left_out(:fault(_)) => :bad
    :left_out(:several_fit(companies)) => :several(Set.of(companies))
  }
}

fn draw<T: Copy>(edit dice: random.Rng, choices: [T]) -> T { choices[dice.below(choices.size)] }

// With so few values, rows often name the same company or record.
fn draw_row(edit dice: random.Rng) -> PlainRow {
  PlainRow {
    company: Details {
      name: draw<Text>(edit dice, ["acme", "acme", "birch", "birch", "cedar", "dune", ""]),
      phone: draw<Text>(edit dice, ["", "", "111", "222"]),
      city: draw<Text>(edit dice, ["", "salem", "reno"]),
    },
    contact: Contact {
      name: draw<Text>(edit dice, ["", "ann", "bo"]),
      role: draw<Text>(edit dice, ["", "", "", "buyer"]),
      email: draw<Text>(edit dice, ["", "", "ann@x.example"]),
      phone: draw<Text>(edit dice, ["", "", "", "111"]),
    },
    deal: PlainDeal {
      title: draw<Text>(edit dice, ["", "roof", "roof", "ann"]),
      amount: draw<Amount?>(edit dice, [none, none, 0, 1200.50]),
      stage: draw<Stage?>(edit dice, [none, none, :lead, :won]),
      closes: draw(edit dice, [none, none, time.Date.of(2027, 3, 4)]),
    },
    note: draw<Text>(edit dice, ["", "", "roof", "call back"]),
  }
}

// Each sheet has its columns in a new order, and each cell is in one of two spellings.
fn write_sheet(edit dice: random.Rng, rows: [PlainRow]) -> Text {
  var order = List.filled_by(12, at => at)
  dice.shuffle(edit order)
  headings = "Name,Phone,City,Contact,Role,Email,Contact phone,Deal,Amount,Stage,Closing date,Note"
  var lines: List<Text> = [order.map(at => headings.split(',').list()[at]).join(",") + ",Fax"]
  for row in rows {
    (company, contact, deal, is_plain) = (row.company, row.contact, row.deal, dice.below(2) == 0)
    cells: List<Text> = [
      company.name,
      company.phone,
      company.city,
      contact.name,
      contact.role,
      contact.email,
      contact.phone,
      deal.title,
      deal.amount.map(it => if is_plain { it.text() } else { "${it.text().with_commas()}" })
        else "",
      deal.stage.map(it => if is_plain or it.is_open { "{it.label}" } else { "Closed won" })
        else "",
      deal.closes.map(it => if is_plain { "{it}" } else { "{it.month}/{it.day}/{it.year}" })
        else "",
      row.note,
    ]
    spelled = cells.map(cell => if is_plain { cell } else { " {cell.upper_ascii()} " })
    lines.push(order.map(at => "\"{spelled[at]}\"").join(",") + ",{dice.below(100)}")
  }

  lines.join("\n")
}

fn change_something(edit dice: random.Rng, edit book: Book) {
  if book.companies().is_empty() { return }
  (one, other) = (draw(edit dice, book.companies()), draw(edit dice, book.companies()))
  match dice.below(8) {
    0 => book.edit_field(one, :name, draw(edit dice, ["Acme", "Elm"]), now)
    1 => book.edit_field(one, :city, draw(edit dice, ["Reno", ""]), now)
    2 | 3 => if one != other {
      book.merge(one, other, [draw(edit dice, [Field.phone, :city])], now)
    }
    4 => if book.forwarding.merged_into(one).first() is some(leaving) {
      book.split(leaving, Map.of(questions_for(book, leaving), it => (it.id, :leaves)))
    }
    5 => {
      for id in book.attached(one).keys() { book.remove_record(id) }
      if book.can_remove_company(one) { book.remove_company(one) }
    }
    6 => if one != other and book.attached(one).keys().first() is some(id) {
      book.move_record(id, other)
    }
    else => book = read_backup(write_backup(book)) else panic("the backup was refused")
  }
}

test "imports between edits, deletions, moves, merges and splits agree with the model" (seed: u32) {
  var dice = random.new(seed), book = Book(), memory = Set<PlainRow>()
  var known = List<PlainRow>()
  for _ in 0..8 {
    for _ in 0..4 { known.push(draw_row(edit dice)) }
    rows = List.filled_by(8, _ => draw(edit dice, known))
    var expected = copy book
    fates = rows.map(row => take_row(edit expected, edit memory, row))
    sheet = read_sheet(write_sheet(edit dice, rows))
    readings = read_rows(sheet, sheet.usual_columns()) else panic("it has a company column")
    shown = preview(book, readings)
    expect shown.map(fate_of) == fates
    expect tally(shown).already_there == fates.count(fate => fate == :already_there)
    import_rows(edit book, readings, shown, now)

    // The model has a memory of its own. Apart from that and case, the books are the same.
    for fingerprint in book.imported { expected.remember_row(fingerprint) }
    expect write_backup(book).lower_ascii() == write_backup(expected).lower_ascii()
    expect book.imported.size == memory.size
    for _ in 0..3 { change_something(edit dice, edit book) }
  }
}
