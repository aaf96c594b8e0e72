// What one row of a sheet says, or why it can't be imported.
import codec
import sha256
import unicode
import ./cells { read_amount, read_date, read_stage }
import ./details { Details, Field }
import ./records { Contact, Content, Deal }
import ./sheet { Meaning, meaning_of }

// The values that aren't blank, each in one spelling, so that two are equal if they mean the same.
pub type Facts = List<(Meaning, Text)>

fn facts_from(values: [(Meaning, Text)]) -> Facts {
  values.map(((meaning, text)) => (meaning, unicode.name_key(text))).filter(it => it.1 != "")
}

pub fn company_facts(details: Details) -> Facts {
  facts_from(Field.all.map(field => (meaning_of(field), "{details.get(field)}")))
}

pub fn record_facts(content: Content) -> Facts {
  match content {
    :contact(it) => facts_from([
      (:contact, it.name),
      (:role, it.role),
      (:email, it.email),
      (:contact_phone, it.phone),
    ])
    :deal(it) => facts_from([
      (:deal, it.title),
      (:amount, it.amount.text()),
      (:stage, it.stage.name),
      (:closing_date, if it.closes is some(date) { "{date}" } else { "" }),
    ])
    :note(text) => facts_from([(:note, text)])
  }
}

// `filled` leaves out what stands in for a blank cell, such as $0, or an email as a name.
pub data Given { content: Content, filled: Facts }

pub data Listing {
  company: Details,
  records: List<Given>,
  fingerprint: Text,
  // The fingerprint that it would have with $0 and Lead in place of a blank amount and stage.
  full_fingerprint: Text,
}

pub type Fault =
  | no_company
  | nameless_contact
  | untitled_deal
  | bad_amount(Text)
  | bad_stage(Text)
  | bad_date(Text)

// A row's cells that are filled in and read.
type Cells = Map<Meaning, Text>

pub fn read_row(row: [Text], columns: [Meaning?]) -> Listing fails Fault {
  var cells: Cells = Map()
  for at, column in columns {
    if column is some(meaning) and row[at] != "" { cells[meaning] = row[at] }
  }

  if not cells.has(:company) { fail Fault.no_company }
  company = Details.from(field => cells.get(meaning_of(field)) else "")
  var contents = List<Content>()
  if read_contact(cells) is some(contact) { contents.push(:contact(contact)) }
  if read_deal(cells) is some(deal) { contents.push(:deal(deal)) }
  if cells.get(:note) is some(text) { contents.push(:note(text)) }
  records = contents.map(content => Given {
    content,
    filled: record_facts(content).filter(it => cells.has(it.0)),
  })

  full = records.flat_map(it => if it.content is :deal(_) {
    record_facts(it.content)
  } else {
    it.filled
  })

  Listing {
    company,
    records,
    fingerprint: fingerprint(company_facts(company) + records.flat_map(it => it.filled)),
    full_fingerprint: fingerprint(company_facts(company) + full),
  }
}

fn read_contact(cells: Cells) -> Contact? {
  if not [Meaning.contact, :role, :email, :contact_phone].any(it => cells.has(it)) { return none }
  Contact {
    name: cells.get(:contact) else cells.get(:email) else fail Fault.nameless_contact,
    role: cells.get(:role) else "",
    email: cells.get(:email) else "",
    phone: cells.get(:contact_phone) else "",
  }
}

fn read_deal(cells: Cells) -> Deal? {
  if not [Meaning.deal, :amount, :stage, :closing_date].any(it => cells.has(it)) { return none }
  var deal = Deal { title: cells.get(:deal) else fail Fault.untitled_deal, amount: 0 }
  if cells.get(:amount) is some(cell) {
    deal.amount = read_amount(cell) else fail Fault.bad_amount(cell)
  }

  if cells.get(:stage) is some(cell) {
    deal.stage = read_stage(cell) else fail Fault.bad_stage(cell)
  }

  if cells.get(:closing_date) is some(cell) {
    deal.closes = read_date(cell) else fail Fault.bad_date(cell)
  }

  deal
}

// Books keep these, so a change to how one is made would let old rows be imported again. Each size
// keeps a value from running into the next.
fn fingerprint(facts: Facts) -> Text {
  spelled = facts.map(((meaning, text)) => "{meaning.name} {text.size} {text}").join("\n")
  codec.base64(sha256.sha256(spelled))
}
