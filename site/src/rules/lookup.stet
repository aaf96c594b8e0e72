// Finds what a row of a sheet names, without going through the whole book for each row.
import unicode
import ./book { Book }
import ./details { CompanyId, Details }
import ./listing { Facts, Given, company_facts, record_facts }
import ./records { Content }

pub type Lookup {
  // Each set of details that a company can be found by, under the name in that set.
  details: Map<Text, List<(CompanyId, Facts)>> = Map(),
  records: Map<CompanyId, List<Facts>> = Map(),
}

pub fn Lookup.new(book: Book) -> Lookup {
  var lookup = Lookup {}
  for id, first in book.entered {
    lookup.add_details(book.survivor(id), first)
    if book.stands(id) { lookup.add_details(id, book.details(id)) }
  }

  for _, record in book.records { lookup.add_record(book.owner(record), record.content) }
  lookup
}

pub fn Lookup.add_details(edit self, company: CompanyId, details: Details) {
  @details.get_or_insert(unicode.name_key(details.name), []).push((company, company_facts(details)))
}

pub fn Lookup.add_record(edit self, company: CompanyId, content: Content) {
  @records.get_or_insert(company, []).push(record_facts(content))
}

// Returns each company once, however many of its sets of details fit.
pub fn Lookup.companies_fitting(self, details: Details) -> List<CompanyId> {
  filled = company_facts(details)
  var found = Set<CompanyId>()
  for (company, facts) in @details.get(unicode.name_key(details.name)) else return [] {
    if are_among(filled, facts) { found.add(company) }
  }

  found.into_list()
}

pub fn Lookup.has_record(self, company: CompanyId, given: Given) -> Bool {
  @records.get(company) is some(records) and records.any(facts => are_among(given.filled, facts))
}

fn are_among(filled: Facts, facts: Facts) -> Bool { filled.all(fact => facts.has(fact)) }
