part of book

// Merges `absorbed` into `kept`, which takes the other's values in the fields that are `taken`.
pub fn Book.merge(edit self, kept: CompanyId, absorbed: CompanyId, taken: [Field], now: Moment) {
  claim succeeds == (kept != absorbed and old @stands(kept) and old @stands(absorbed))
  claim if fails { identical(self, old self) }

  claim if succeeds {
    @merges() == old @merges() + [Merge { kept, absorbed, at: now, taken }]
  }

  // No contact, deal or note is lost or altered.
  claim identical(@records, old @records) and identical(@entered, old @entered)

  // Whatever led to the absorbed company leads to the kept one, and nothing else moves.
  claim if succeeds {
    every id: CompanyId {
      @survivor(id) == if old @survivor(id) == absorbed { kept } else { old @survivor(id) }
    }
  }

  claim if succeeds { @open(kept) == kept and @open(absorbed) == kept }
  claim if succeeds {
    every id, record in old @records {
      if old @owner(record) == kept or old @owner(record) == absorbed {
        @attached(kept).get(id) == record
      }
    }
  }

  claim if succeeds {
    every field: Field {
      @value(kept, field) == (old self).value(if taken.has(field) { absorbed } else { kept }, field)
    }
  }

  // Both companies' own values are still there for a split to give back.
  claim if succeeds {
    every company: CompanyId {
      every field: Field {
        own_source(@changes, absorbed, company, field) == source_after(old @changes, company, field)
      }
    }
  }

  if kept == absorbed or not @stands(kept) or not @stands(absorbed) { fail Refusal.not_separate }
  proof all_is_its_own(@changes, absorbed)
  @forwarding.join(kept, absorbed)
  @changes.push(:merged(Merge { kept, absorbed, at: now, taken }))
}

// The merges that haven't been split, oldest first.
pub fn Book.merges(self) -> List<Merge> {
  // Every hidden company is on the list, and every merge on the list is one that `split` accepts.
  claim every id: CompanyId {
    @forwarding.is_merged(id) == any it in result { it.absorbed == id }
  }

  claim every it in result { @forwarding.keeper(it.absorbed) == it.kept }

  merges_in(@changes)
}

fn merges_in(changes: [Change]) -> List<Merge> {
  changes.filter_map(change => if change is :merged(merge) { some(merge) } else { none })
}

// A company as it went into each merge in which it took another's values.
pub fn Book.details_before_merges(self, company: CompanyId) -> List<Details> {
  var found = List<Details>()
  for at, change in @changes {
    if change is :merged(it) and it.kept == company and not it.taken.is_empty() {
      found.push(Details.from(field => @value_after(@changes[..at], company, field)))
    }
  }

  found
}
