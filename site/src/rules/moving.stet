part of book

// Gives a record to another company, where it's filed like one that's added now.
pub fn Book.move_record(edit self, id: RecordId, company: CompanyId) {
  spec before = old self
  claim succeeds
    == (before.records.get(id) is some(record)
      and @entered.has(company)
      and before.owner(record) != @survivor(company))

  // It's with the chosen company and no other, and keeps its id, its date and all that's in it.
  claim if succeeds {
    @records.get(id) is some(moved)
      and moved == Record { ..before.records[id], filing: moved.filing }
      and every other: CompanyId { @attached(other).has(id) == (other == @survivor(company)) }
  }

  // Nothing is lost or copied, and nothing else changes.
  claim every other: RecordId {
    other == id or @records.get(other) == before.records.get(other)
  }

  claim identical(self, Book { ..before, records: @records, moves: @moves })

  // A split of any merge that made that company will count it as newer.
  claim if succeeds {
    every absorbed: CompanyId {
      @records[id].filing.is_newer_than_merge(absorbed)
        == (@forwarding.is_merged(absorbed) and @survivor(absorbed) == @survivor(company))
    }
  }

  if not @records.has(id) { fail Refusal.no_such_record }
  home = @open(company) else fail Refusal.no_such_company
  if @owner(@records[id]) == home { fail Refusal.already_there }
  from = copy @records[id].filing
  merges = @merges_of(from)
  if not merges.is_empty() { @moves.get_or_insert(id, []).push(Move { from, merges }) }
  @records[id].filing = Filing.under(home, @forwarding)
}

// The merges that a record is an original of, each by the company that it absorbed.
fn Book.merges_of(self, filing: Filing) -> List<CompanyId> {
  merges = @merges()
  var found = List<CompanyId>()
  for at, merge in merges {
    if @forwarding.is_within(filing.home, merge.kept)
        and not filing.is_newer_than_merge(merge.absorbed)
        and not merges[at + 1..].any(later => @brings(later, filing.home, merge.kept)) {
      found.push(merge.absorbed)
    }
  }

  found
}

// Whether this is the merge that made `entry` a part of `company`.
fn Book.brings(self, merge: Merge, entry: CompanyId, company: CompanyId) -> Bool {
  merge.kept == company and @forwarding.is_within(entry, merge.absorbed)
}

// Whether a split could take back a move of this record that's made now.
pub fn Book.is_an_original(self, id: RecordId) -> Bool {
  @moves.has(id) or (@records.get(id) is some(record) and not @merges_of(record.filing).is_empty())
}

pub fn Book.moves_of(self, id: RecordId) -> List<Move> { @moves.get(id) else [] }

// The filing that the split of `leaving` goes by. For an original of that merge, it's the one from
// before any moves.
pub fn Book.filing_for(self, id: RecordId, record: Record, leaving: CompanyId) -> Filing {
  moved_from(@moves_of(id), leaving) else record.filing
}

// Whether the split of `leaving` has to ask who gets a record.
pub fn Book.is_newer(self, id: RecordId, record: Record, leaving: CompanyId) -> Bool {
  record.filing.is_newer_than_merge(leaving) and moved_from(@moves_of(id), leaving) is none
}
