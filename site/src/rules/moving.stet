part of book

// Gives a record to another company, where it's filed like one that's added now.
pub fn Book.move_record(edit self, id: RecordId, company: CompanyId) {
  spec before = old self
  claim succeeds
    == (before.records.get(id) is some(record)
      and @entered.has(company)
      and before.owner(record) != @survivor(company))

  // It's with the chosen company and no other, and keeps its id, its date and all that's in it.
  claim if succeeds {
    @records.get(id) is some(moved)
      and moved == Record { ..before.records[id], filing: moved.filing }
      and every other: CompanyId { @attached(other).has(id) == (other == @survivor(company)) }
  }

  // Nothing is lost or copied, and nothing else changes.
  claim every other: RecordId {
    other == id
      or (@records.get(other) == before.records.get(other)
        and @moves.get(other) == before.moves.get(other))
  }

  claim identical(self, Book { ..before, records: @records, moves: @moves })

  // A split of any merge that made that company will count it as newer.
  claim if succeeds {
    every absorbed: CompanyId {
      @records[id].filing.is_newer_than_merge(absorbed)
        == (@forwarding.is_merged(absorbed) and @survivor(absorbed) == @survivor(company))
    }
  }

  claim if succeeds { keeps_origins(before, self, id) }
  claim if not before.is_an_original(id) { not @moves.has(id) }

  if not @records.has(id) { fail Refusal.no_such_record }
  home = @open(company) else fail Refusal.no_such_company
  if @owner(@records[id]) == home { fail Refusal.already_there }
  from = copy @records[id].filing
  merges = @merges_of(from)
  if not merges.is_empty() { @moves.get_or_insert(id, []).push(Move { from, merges }) }
  @records[id].filing = Filing.under(home, @forwarding)
}

// The split of any merge that the record is an original of will go by the same filing as before.
pub spec fn keeps_origins(before: Book, after: Book, id: RecordId) -> Bool {
  before.records.get(id) is some(record) and every at in 0..before.merges().size {
    absorbed = before.merges()[at].absorbed
    if moved_from(before.moves_of(id), absorbed) is not none
        or before.is_original_at(record.filing, before.merges(), at) {
      moved_from(after.moves_of(id), absorbed) == before.filing_for(id, record, absorbed)
    }
  }
}

// The merges that a record is an original of, each by the company that it absorbed.
fn Book.merges_of(self, filing: Filing) -> List<CompanyId> {
  claim every id: CompanyId {
    result.has(id) == any at in 0..@merges().size {
      @merges()[at].absorbed == id and @is_original_at(filing, @merges(), at)
    }
  }

  claim every id in result {
    @forwarding.is_merged(id)
      and @survivor(id) == @survivor(filing.home)
      and not filing.is_newer_than_merge(id)
  }

  merges = @merges()
  var found = List<CompanyId>()
  for at, merge in merges {
    proof has_the_same_survivor(@forwarding, filing.home, merge.kept)
    if @is_original_at(filing, merges, at) { found.push(merge.absorbed) }
  }

  found
}

// Whether either company had the record when `merges[at]` was made.
pub fn Book.is_original_at(self, filing: Filing, merges: [Merge], at: Size) -> Bool {
  merge = merges.get(at) else return false
  @forwarding.is_within(filing.home, merge.kept)
    and not filing.is_newer_than_merge(merge.absorbed)
    and not merges[at + 1..].any(later => @brings(later, filing.home, merge.kept))
}

// Whether this is the merge that made `entry` a part of `company`.
pub fn Book.brings(self, merge: Merge, entry: CompanyId, company: CompanyId) -> Bool {
  merge.kept == company and @forwarding.is_within(entry, merge.absorbed)
}

// Whether a split could take back a move of this record that's made now.
pub fn Book.is_an_original(self, id: RecordId) -> Bool {
  // In a company with no merges, only an earlier move can make it one.
  claim if @records.get(id) is some(record) and @forwarding.merged_into(@owner(record)).is_empty() {
    result == @moves.has(id)
  }

  @moves.has(id) or (@records.get(id) is some(record) and not @merges_of(record.filing).is_empty())
}

pub fn Book.moves_of(self, id: RecordId) -> List<Move> { @moves.get(id) else [] }

// The filing that the split of `leaving` goes by. For an original of that merge, it's the one from
// before any moves.
pub fn Book.filing_for(self, id: RecordId, record: Record, leaving: CompanyId) -> Filing {
  claim if @records.get(id) == record { @entered.has(result.home) and result.fits(@forwarding) }

  moved_from(@moves_of(id), leaving) else record.filing
}

// Whether the split of `leaving` has to ask who gets a record.
pub fn Book.is_newer(self, id: RecordId, record: Record, leaving: CompanyId) -> Bool {
  record.filing.is_newer_than_merge(leaving) and moved_from(@moves_of(id), leaving) is none
}
