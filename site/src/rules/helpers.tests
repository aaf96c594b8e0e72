import ./book { Book }
import ./details { CompanyId, Details }

pub const now = Moment.epoch()

// A book in which Acme and Birch each have a phone number and a note.
pub fn two_companies() -> (Book, CompanyId, CompanyId) {
  var book = Book()
  acme = book.add_company(Details { name: "Acme", phone: "111" })
  birch = book.add_company(Details { name: "Birch", phone: "222" })
  _ = book.add_record(acme, :note("Acme's"), now)
  _ = book.add_record(birch, :note("Birch's"), now)
  (book, acme, birch)
}

pub fn notes_of(book: Book, company: CompanyId) -> List<Text> {
  book.attached(company)
    .filter_map((_, record) => if record.content is :note(text) { some(text) } else { none })
}

pub const sheet_a = """
  Company,Phone,City,Contact,Email,Deal,Amount,Stage,Closing date,Notes
  Acme,503 555 0100,Salem,Ann Lee,ann@acme.example,Fit-out,"$12,500.50",Proposal,3/4/2027,Met at the fair
  ACME ,,,Ann Lee,,Service plan,900,closed won,2027-01-05,
  Acme,503 555 0100,Salem,,sales@acme.example,,,,,
  Birch,,Reno,Bo Park,,Pilot,,,,
  """
