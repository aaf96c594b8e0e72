// Takes a sheet's rows into the book. The preview is a real import into a copy.
import ./book { Book, Refusal }
import ./details { CompanyId }
import ./listing { Fault, Listing, read_row }
import ./lookup { Lookup }
import ./records { Content }
import ./sheet { Meaning, Sheet, column_problem }

pub type Reading = sound(Listing) | faulty(Fault)

// Returns a reading of each row, or none if there's a problem with the columns.
pub fn read_rows(sheet: Sheet, columns: [Meaning?]) -> List<Reading>? {
  if column_problem(columns) is not none { return none }
  sheet.rows.map(row => {
    listing = read_row(row.cells, columns) catch fault { return Reading.faulty(fault) }
    Reading.sound(listing)
  })
}

pub data Addition { company: CompanyId, is_new: Bool, records: List<Content> }
pub type Obstacle = fault(Fault) | several_fit(List<CompanyId>)

// What becomes of a row. One that's `found` is already in the book though it was never imported.
pub type Outcome = added(Addition) | found | remembered | left_out(Obstacle)

pub fn preview(book: Book, rows: [Reading]) -> List<Outcome> {
  var trial = copy book
  take_rows(edit trial, rows, Moment.epoch())
}

// It's refused if another tab has changed the book so that the preview is no longer true.
pub fn import_rows(edit book: Book, rows: [Reading], shown: [Outcome], now: Moment) {
  var trial = copy book
  if take_rows(edit trial, rows, now) != shown { fail Refusal.outdated_preview }
  book = trial
}

fn take_rows(edit book: Book, rows: [Reading], now: Moment) -> List<Outcome> {
  var lookup = Lookup(book), outcomes = List<Outcome>()
  for row in rows {
    outcomes.push(match row {
      :sound(listing) => take_row(edit book, edit lookup, listing, now)
      :faulty(fault) => :left_out(:fault(fault))
    })
  }

  outcomes
}

fn take_row(edit book: Book, edit lookup: Lookup, listing: Listing, now: Moment) -> Outcome {
  if book.imported.has(listing.fingerprint) { return :remembered }
  fitting = lookup.companies_fitting(listing.company)
  if fitting.size > 1 { return :left_out(:several_fit(fitting)) }
  book.remember_row(listing.fingerprint)
  is_new = fitting.is_empty()
  company = if is_new { book.add_company(listing.company) } else { fitting[0] }
  if is_new { lookup.add_details(company, listing.company) }
  records = listing.records.filter(it => not lookup.has_record(company, it)).map(it => it.content)
  for content in records {
    _ = book.add_record(company, content, now) catch _ { panic("the company is in the book") }
    lookup.add_record(company, content)
  }

  if is_new or not records.is_empty() {
    :added(Addition { company, is_new, records })
  } else {
    :found
  }
}

// The preview's figures.
pub data Tally { companies: Int, contacts: Int, deals: Int, notes: Int, already_there: Int }

pub fn tally(outcomes: [Outcome]) -> Tally {
  Tally {
    companies: outcomes.count(outcome => outcome is :added(it) and it.is_new),
    contacts: outcomes.sum(outcome => outcome.count_of("contact")),
    deals: outcomes.sum(outcome => outcome.count_of("deal")),
    notes: outcomes.sum(outcome => outcome.count_of("note")),
    already_there: outcomes.count(outcome => outcome is :found | :remembered),
  }
}

fn Outcome.count_of(self, noun: Str) -> Int {
  if self is :added(it) { it.records.count(content => content.noun() == noun) } else { 0 }
}
