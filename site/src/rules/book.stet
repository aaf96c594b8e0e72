// The customer book. Its fields can only be changed here and in its parts, so the claims on it hold
// whatever the page does.
import json { Json }
import ./details { CompanyId, Details }
import ./records { Content, RecordId }

pub data Record { home: CompanyId, added: Moment, content: Content }

// Why the book wouldn't make a change.
pub type Refusal = no_such_company | no_such_record | not_empty

pub type Book {
  // Each company as it was first entered.
  pub readonly entered: Map<CompanyId, Details> = Map(),
  pub readonly records: Map<RecordId, Record> = Map(),
  next_id: Int = 1,
}
  claim every id, _ in @entered { Int(id) < @next_id }
  claim every id, _ in @records { Int(id) < @next_id }
  claim every _, record in @records { @entered.has(record.home) }

pub Book is Json

pub fn Book.new() -> Book { Book {} }

pub fn Book.add_company(edit self, details: Details) -> CompanyId {
  claim not (old @entered).has(result) and @entered.get(result) == details

  id = CompanyId(@next_id)
  @next_id += 1
  @entered[id] = details
  id
}

pub fn Book.can_remove_company(self, id: CompanyId) -> Bool {
  @records.all((_, record) => record.home != id)
}

pub fn Book.remove_company(edit self, id: CompanyId) {
  claim identical(@records, old @records)

  if not @entered.has(id) { fail Refusal.no_such_company }
  if not @can_remove_company(id) { fail Refusal.not_empty }
  @entered.swap_remove(id)
}

pub fn Book.add_record(edit self, company: CompanyId, content: Content, now: Moment) -> RecordId {
  claim every id, record in old @records { @records.get(id) == record }
  claim if succeeds { @records.get(result)?.content == content }

  if not @entered.has(company) { fail Refusal.no_such_company }
  id = RecordId(@next_id)
  @next_id += 1
  @records[id] = Record { home: company, added: now, content }
  id
}

pub fn Book.rewrite_record(edit self, id: RecordId, content: Content) {
  if not @records.has(id) { fail Refusal.no_such_record }
  @records[id].content = content
}

pub fn Book.remove_record(edit self, id: RecordId) {
  claim every other, record in old @records { other == id or @records.get(other) == record }

  if not @records.has(id) { fail Refusal.no_such_record }
  @records.swap_remove(id)
}
