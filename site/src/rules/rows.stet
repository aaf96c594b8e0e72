// The book as the page's lists show it, with their counts and totals.
import fields
import time
import unicode
import ./book { Book, Record }
import ./details { CompanyId }
import ./records { Dollars, RecordId, Stage }

pub data CompanyRow {
  key id: CompanyId,
  name: Text,
  // The other names that it has been entered under, so that a search for one still finds it.
  aliases: Text,
  city: Text,
  phone: Text,
  contacts: Int = 0,
  pipeline: Dollars = 0,
}

pub data ContactRow {
  key id: RecordId,
  owner: CompanyId,
  company: Text,
  name: Text,
  role: Text,
  email: Text,
  phone: Text,
}

pub data DealRow {
  key id: RecordId,
  owner: CompanyId,
  company: Text,
  title: Text,
  amount: Dollars,
  stage: Stage,
  closes: time.Date?,
}

pub data NoteRow { key id: RecordId, added: Moment, text: Text }

pub CompanyRow is fields.Fields
pub ContactRow is fields.Fields
pub DealRow is fields.Fields

pub fn company_rows(book: Book) -> List<CompanyRow> {
  claim every id: CompanyId {
    book.stands(id) == any row in result { row.id == id }
  }

  var rows = Map.of(book.companies(), id => (id, empty_row(book, id)))
  for _, record in book.records {
    invariant every id: CompanyId { rows.has(id) == book.stands(id) }
    invariant every id, listed in rows { listed.id == id }

    edit row = rows[book.owner(record)]
    if record.content is :contact(_) { row.contacts += 1 }
    if record.content is :deal(deal) and deal.stage.is_open { row.pipeline += deal.amount }
  }

  rows.values()
}

fn empty_row(book: Book, id: CompanyId) -> CompanyRow {
  CompanyRow {
    id,
    name: book.name(id),
    aliases: aliases(book, id).join(" · "),
    city: book.value(id, :city),
    phone: book.value(id, :phone),
  }
}

pub fn CompanyRow.other_names(self) -> List<Text> {
  if @aliases.is_empty() { [] } else { @aliases.split_text(" · ").map(name => "{name}") }
}

pub fn aliases(book: Book, company: CompanyId) -> List<Text> {
  entries = book.entries_of(company)
  var names = List<Text>()
  if entries.size == 1 { return names }
  for entry in entries {
    earlier = book.details_before_merges(entry).map(it => it.name)
    for name in [book.entered[entry].name] + earlier + [book.name(entry)] {
      if name != book.name(company) and not names.has(name) { names.push(name) }
    }
  }

  names
}

// The names that several companies go by, each as its `unicode.name_key`.
pub fn shared_names(companies: [CompanyRow]) -> Set<Text> {
  var seen = Set<Text>(), shared = Set<Text>()
  for company in companies {
    name = unicode.name_key(company.name)
    if seen.has(name) { shared.add(name) } else { seen.add(name) }
  }

  shared
}

pub fn contact_rows(book: Book) -> List<ContactRow> {
  claim every id, record in book.records {
    if record.content is :contact(_) {
      any row in result { row.id == id }
    }
  }

  claim every row in result {
    book.records.get(row.id) is some(record)
      and row.owner == book.owner(record)
      and record.content is :contact(it)
      and (row.name, row.role, row.email, row.phone) == (it.name, it.role, it.email, it.phone)
  }

  book.records.filter_map((id, record) => {
    :contact(it) = record.content else return none
    owner = book.owner(record)
    ContactRow {
      id,
      owner,
      company: book.name(owner),
      name: it.name,
      role: it.role,
      email: it.email,
      phone: it.phone,
    }
  })
}

pub fn deal_rows(book: Book) -> List<DealRow> {
  claim every id, record in book.records {
    if record.content is :deal(_) {
      any row in result { row.id == id }
    }
  }

  claim every row in result {
    book.records.get(row.id) is some(record)
      and row.owner == book.owner(record)
      and record.content is :deal(it)
      and (row.title, row.amount, row.stage, row.closes)
        == (it.title, it.amount, it.stage, it.closes)
  }

  book.records.filter_map((id, record) => {
    :deal(it) = record.content else return none
    owner = book.owner(record)
    DealRow {
      id,
      owner,
      company: book.name(owner),
      title: it.title,
      amount: it.amount,
      stage: it.stage,
      closes: it.closes,
    }
  })
}

// Returns the newest first.
pub fn note_rows(book: Book, company: CompanyId) -> List<NoteRow> {
  claim every id, record in book.records {
    if record.content is :note(_) and book.owner(record) == company {
      any row in result { row.id == id }
    }
  }

  claim every row in result {
    book.records.get(row.id) is some(record)
      and book.owner(record) == company
      and record.content == :note(row.text)
  }

  notes: List<NoteRow> = book.attached(company).filter_map((id, record) => {
    :note(text) = record.content else return none
    NoteRow { id, added: record.added, text }
  })

  notes.sorted_by(note => note.added).reversed()
}

pub fn open_total(deals: [DealRow]) -> Dollars {
  deals.filter(deal => deal.stage.is_open).sum(deal => deal.amount)
}

pub fn stage_total(deals: [DealRow], stage: Stage) -> Dollars {
  deals.filter(deal => deal.stage == stage).sum(deal => deal.amount)
}

// Returns a phrase such as "2 contacts, 1 deal and 3 notes".
pub fn describe_records(records: [Record]) -> Text {
  var pieces = List<Text>()
  for noun in ["contact", "deal", "note"] {
    count = records.count(record => record.content.noun() == noun)
    if count > 0 { pieces.push(count.with_noun(noun, "{noun}s")) }
  }

  last = pieces.pop() else return "no records"
  if pieces.is_empty() { last } else { "{pieces.join(", ")} and {last}" }
}
