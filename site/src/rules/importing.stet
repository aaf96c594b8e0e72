// Takes a sheet's rows into the book. The preview is a real import into a copy.
import ./book { Book, Refusal }
import ./details { CompanyId }
import ./listing { Fault, Listing, read_row }
import ./lookup { Lookup }
import ./records { Content }
import ./sheet { Meaning, Sheet, column_problem }

pub type Reading = sound(Listing) | faulty(Fault)

// Returns a reading of each row, or none if there's a problem with the columns.
pub fn read_rows(sheet: Sheet, columns: [Meaning?]) -> List<Reading>? {
  claim if result is some(readings) { readings.size == sheet.rows.size }

  if column_problem(columns) is not none { return none }
  sheet.rows.map(row => {
    listing = read_row(row.cells, columns) catch fault { return Reading.faulty(fault) }
    Reading.sound(listing)
  })
}

pub data Addition { company: CompanyId, is_new: Bool, records: List<Content> }
pub type Obstacle = fault(Fault) | several_fit(List<CompanyId>)

// What becomes of a row. One that's `found` is already in the book though it was never imported.
pub type Outcome = added(Addition) | found | remembered | left_out(Obstacle)

pub fn preview(book: Book, rows: [Reading]) -> List<Outcome> {
  claim accounts_for(book, rows, result)

  var trial = copy book
  take_rows(edit trial, rows, Moment.epoch())
}

// It's refused if another tab has changed the book so that the preview is no longer true.
pub fn import_rows(edit book: Book, rows: [Reading], shown: [Outcome], now: Moment) {
  claim succeeds or identical(book, old book)
  claim keeps_everything(old book, book)
  claim if succeeds { accounts_for(old book, rows, shown) }
  claim if succeeds { adds_just(old book, book, shown) }
  claim if succeeds { remembers_just(old book, book, rows, shown) }

  var trial = copy book
  if take_rows(edit trial, rows, now) != shown { fail Refusal.outdated_preview }
  book = trial
}

fn take_rows(edit book: Book, rows: [Reading], now: Moment) -> List<Outcome> {
  claim keeps_everything(old book, book) and accounts_for(old book, rows, result)
  claim adds_just(old book, book, result) and remembers_just(old book, book, rows, result)

  var lookup = Lookup(book), outcomes = List<Outcome>()
  for at, row in rows {
    invariant keeps_everything(old book, book)
    invariant accounts_for(old book, rows[..at], outcomes)
    invariant book.entered.size
      == (old book).entered.size + outcomes.count(outcome => outcome.makes_company())
    invariant every noun: Str {
      count_in(book, noun)
        == count_in(old book, noun) + outcomes.sum(outcome => outcome.count_of(noun))
    }

    invariant remembers_just(old book, book, rows[..at], outcomes)

    outcomes.push(match row {
      :sound(listing) => take_row(edit book, edit lookup, listing, now)
      :faulty(fault) => :left_out(:fault(fault))
    })
  }

  outcomes
}

fn take_row(edit book: Book, edit lookup: Lookup, listing: Listing, now: Moment) -> Outcome {
  claim keeps_everything(old book, book)
  claim (result is :remembered)
    == ((old book).imported.has(listing.fingerprint)
      or (old book).imported.has(listing.full_fingerprint))
  claim result is not :left_out(:fault(_))
  claim every it: Text {
    book.imported.has(it) == ((old book).imported.has(it) or is_remembered_by(listing, result, it))
  }

  claim book.entered.size == (old book).entered.size + if result.makes_company() { 1 } else { 0 }
  claim every noun: Str {
    count_in(book, noun) == count_in(old book, noun) + result.count_of(noun)
  }

  if book.imported.has(listing.fingerprint) or book.imported.has(listing.full_fingerprint) {
    book.remember_row(listing.fingerprint)
    return :remembered
  }

  fitting = lookup.companies_fitting(listing.company)
  if fitting.size > 1 { return :left_out(:several_fit(fitting)) }
  book.remember_row(listing.fingerprint)
  is_new = fitting.is_empty()
  company = if is_new { book.add_company(listing.company) } else { fitting[0] }
  if is_new { lookup.add_details(company, listing.company) }
  records = listing.records.filter(it => not lookup.has_record(company, it)).map(it => it.content)

  // A blank amount or stage only means $0 or Lead if the deal is added. Otherwise it stood for what
  // the company's deal has, and filling it in has to make a new row.
  if records.any(content => content is :deal(_)) { book.remember_row(listing.full_fingerprint) }
  spec before = book
  for at, content in records {
    invariant every noun: Str {
      count_in(book, noun) == count_in(before, noun) + records[..at].count(it => it.noun() == noun)
    }

    _ = book.add_record(company, content, now) catch _ { panic("the company is in the book") }
    lookup.add_record(company, content)
  }

  if is_new or not records.is_empty() {
    :added(Addition { company, is_new, records })
  } else {
    :found
  }
}

// The preview's figures.
pub data Tally { companies: Int, contacts: Int, deals: Int, notes: Int, already_there: Int }

pub fn tally(outcomes: [Outcome]) -> Tally {
  Tally {
    companies: outcomes.count(outcome => outcome.makes_company()),
    contacts: outcomes.sum(outcome => outcome.count_of("contact")),
    deals: outcomes.sum(outcome => outcome.count_of("deal")),
    notes: outcomes.sum(outcome => outcome.count_of("note")),
    already_there: outcomes.count(outcome => outcome is :found | :remembered),
  }
}

fn Outcome.count_of(self, noun: Str) -> Int {
  if self is :added(it) { it.records.count(content => content.noun() == noun) } else { 0 }
}

fn Outcome.makes_company(self) -> Bool { self is :added(it) and it.is_new }

// An import changes and deletes nothing.
spec fn keeps_everything(before: Book, after: Book) -> Bool {
  (every id, details in before.entered { after.entered.get(id) == details })
    and (every id, record in before.records { after.records.get(id) == record })
    and identical(after.changes, before.changes)
    and identical(after.forwarding, before.forwarding)
    and identical(after.moves, before.moves)
    and identical(after.different, before.different)
}

// Each row has an outcome. A faulty one is left out, and one that was imported before adds nothing.
spec fn accounts_for(before: Book, rows: [Reading], outcomes: [Outcome]) -> Bool {
  outcomes.size == rows.size and every at in 0..rows.size {
    match rows[at] {
      :faulty(fault) => outcomes[at] == :left_out(:fault(fault))
      :sound(it) => (outcomes[at] is :remembered)
        == (before.imported.has(it.fingerprint)
          or before.imported.has(it.full_fingerprint)
          or is_taken(rows, outcomes, at, it.fingerprint)
          or is_taken(rows, outcomes, at, it.full_fingerprint))
    }
  }
}

// Whether one of the first `count` rows leaves this fingerprint in the book.
spec fn is_taken(rows: [Reading], outcomes: [Outcome], count: Int, fingerprint: Str) -> Bool {
  any at in 0..count {
    rows.get(at) is some(:sound(it))
      and outcomes.get(at) is some(outcome)
      and is_remembered_by(it, outcome, fingerprint)
  }
}

spec fn is_remembered_by(listing: Listing, outcome: Outcome, fingerprint: Str) -> Bool {
  adds_deal = outcome is :added(it) and it.records.any(content => content is :deal(_))
  (fingerprint == listing.fingerprint and outcome is not :left_out(_))
    or (fingerprint == listing.full_fingerprint and adds_deal)
}

spec fn remembers_just(before: Book, after: Book, rows: [Reading], outcomes: [Outcome]) -> Bool {
  every it: Text {
    after.imported.has(it) == (before.imported.has(it) or is_taken(rows, outcomes, rows.size, it))
  }
}

// The book grows by the preview's figures.
spec fn adds_just(before: Book, after: Book, outcomes: [Outcome]) -> Bool {
  shown = tally(outcomes)
  after.entered.size == before.entered.size + shown.companies
    and count_in(after, "contact") == count_in(before, "contact") + shown.contacts
    and count_in(after, "deal") == count_in(before, "deal") + shown.deals
    and count_in(after, "note") == count_in(before, "note") + shown.notes
}

spec fn count_in(book: Book, noun: Str) -> Int {
  book.records.values().count(record => record.content.noun() == noun)
}
