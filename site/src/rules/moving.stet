part of book

// Gives a record to another company, where it's filed like one that's added now.
pub fn Book.move_record(edit self, id: RecordId, company: CompanyId) {
  spec before = old self
  claim succeeds
    == (before.records.get(id) is some(record)
      and @entered.has(company)
      and before.owner(record) != @survivor(company))

  // It's with the chosen company and no other, and keeps its id, its date and all that's in it.
  claim if succeeds {
    @records.get(id) is some(moved)
      and moved == Record { ..before.records[id], filing: moved.filing }
      and every other: CompanyId { @attached(other).has(id) == (other == @survivor(company)) }
  }

  // Nothing is lost or copied, and nothing else changes.
  claim every other: RecordId {
    other == id or @records.get(other) == before.records.get(other)
  }

  claim identical(self, Book { ..before, records: @records })

  // A split of any merge that made that company will count it as newer.
  claim if succeeds {
    every absorbed: CompanyId {
      @records[id].filing.is_newer_than_merge(absorbed)
        == (@forwarding.is_merged(absorbed) and @survivor(absorbed) == @survivor(company))
    }
  }

  if not @records.has(id) { fail Refusal.no_such_record }
  home = @open(company) else fail Refusal.no_such_company
  if @owner(@records[id]) == home { fail Refusal.already_there }
  @records[id].filing = Filing.under(home, @forwarding)
}
