part of book

// The inductions and invariants behind the claims about field values. Each induction takes the
// latest change off the list.

// What Book claims of its changes, in a form that also holds of the earlier ones alone.
pub spec fn agree(changes: [Change], forwarding: Forwarding) -> Bool {
  every change in changes {
    match change {
      :merged(it) => forwarding.keeper(it.absorbed) == it.kept
      :edited(it) => it.filing.fits(forwarding)
    }
  }
}

// A company's value never comes from an entry that isn't part of it.
pub proof fn source_is_an_entry(
  changes: [Change],
  forwarding: Forwarding,
  company: CompanyId,
  field: Field,
) {
  require agree(changes, forwarding)
  claim if source_after(changes, company, field) is :entered(id) {
    forwarding.survivor(id) == forwarding.survivor(company)
  }

  latest = changes.last() else return
  earlier = changes[..changes.size - 1]
  source_is_an_entry(earlier, forwarding, company, field)
  if latest is :merged(it) { source_is_an_entry(earlier, forwarding, it.absorbed, field) }
}

proof fn nothing_has_changed(changes: [Change], company: CompanyId) {
  require every change in changes {
    match change {
      :merged(it) => it.kept != company
      :edited(it) => it.filing.home != company
    }
  }

  claim every field: Field { source_after(changes, company, field) == :entered(company) }

  if changes.size > 0 { nothing_has_changed(changes[..changes.size - 1], company) }
}

// Before a merge is made, there's nothing of it to leave out.
proof fn all_is_its_own(changes: [Change], absorbed: CompanyId) {
  require every change in changes {
    not change.absorbs(absorbed)
      and not (change is :edited(it) and it.filing.is_newer_than_merge(absorbed))
  }

  claim every company: CompanyId {
    every field: Field {
      own_source(changes, absorbed, company, field) == source_after(changes, company, field)
    }
  }

  if changes.size > 0 { all_is_its_own(changes[..changes.size - 1], absorbed) }
}

spec fn uncorrected(changes: [Change], filing: Filing, field: Field) -> [Change] {
  changes.filter(
    change => not (change is :edited(it) and it.field == field and it.filing == filing)
  )
}

// The edits that a correction drops don't reach another company.
proof fn a_correction_is_harmless(
  changes: [Change],
  forwarding: Forwarding,
  filing: Filing,
  field: Field,
) {
  require agree(changes, forwarding)

  spec rest = uncorrected(changes, filing, field)
  claim every company: CompanyId {
    every shown: Field {
      if forwarding.survivor(company) != forwarding.survivor(filing.home) or shown != field {
        source_after(rest, company, shown) == source_after(changes, company, shown)
      }
    }
  }

  claim every leaving: CompanyId {
    every company: CompanyId {
      every shown: Field {
        if forwarding.survivor(company) != forwarding.survivor(filing.home) {
          own_source(rest, leaving, company, shown) == own_source(changes, leaving, company, shown)
        }
      }
    }
  }

  latest = changes.last() else return
  earlier = changes[..changes.size - 1]
  a_correction_is_harmless(earlier, forwarding, filing, field)
  prove changes == earlier + [latest]
  prove rest == uncorrected(earlier, filing, field) + uncorrected([latest], filing, field)
  prove if latest is :merged(it) {
    forwarding.survivor(it.absorbed) == forwarding.survivor(it.kept)
  }
}

proof fn a_correction_repeats_no_id(changes: [Change], filing: Filing, field: Field, id: RecordId) {
  claim uncorrected(changes, filing, field).count(it => it.has_id(id))
    <= changes.count(it => it.has_id(id))

  latest = changes.last() else return
  earlier = changes[..changes.size - 1]
  prove changes == earlier + [latest]
  a_correction_repeats_no_id(earlier, filing, field, id)
}

proof fn a_correction_drops_no_merge(changes: [Change], filing: Filing, field: Field) {
  claim merges_in(uncorrected(changes, filing, field)) == merges_in(changes)

  latest = changes.last() else return
  earlier = changes[..changes.size - 1]
  prove changes == earlier + [latest]
  a_correction_drops_no_merge(earlier, filing, field)
}

// The merge is gone, the other merges are still there, and each edit is there as it's refiled.
spec fn Book.keeps_the_rest(
  self,
  before: [Change],
  after: [Change],
  leaving: CompanyId,
  answers: Answers,
) -> Bool {
  (every id: CompanyId {
    after.count(it => it.absorbs(id))
      == if id == leaving { 0 } else { before.count(it => it.absorbs(id)) }
  })
    and (every id: RecordId {
      after.count(it => it.has_id(id)) == before.count(it => it.has_id(id))
    })
    and (every change in before {
      if change is :edited(it) { after.has(:edited(@refile_edit(it, leaving, answers))) }
    })
    and (if before.last() is some(:edited(it)) {
      after.last() == :edited(@refile_edit(it, leaving, answers))
    })
    and every change in after {
      match change {
        :merged(it) => it.absorbed != leaving and @forwarding.keeper(it.absorbed) == it.kept
        :edited(it) => any earlier in before {
          earlier is :edited(was) and it == @refile_edit(was, leaving, answers)
        }
      }
    }
}

// A company that doesn't have `leaving` in it keeps every value.
spec fn Book.leaves_others_alone(
  self,
  before: [Change],
  after: [Change],
  leaving: CompanyId,
) -> Bool {
  every company: CompanyId {
    every field: Field {
      @forwarding.is_within(leaving, company)
        or source_after(after, company, field) == source_after(before, company, field)
    }
  }
}

// A merge changes none of the values of the company that it absorbs.
proof fn leaves_with_its_own(changes: [Change], forwarding: Forwarding, leaving: CompanyId) {
  require agree(changes, forwarding)
  claim every company: CompanyId {
    every field: Field {
      if forwarding.is_within(company, leaving) {
        own_source(changes, leaving, company, field) == source_after(changes, company, field)
      }
    }
  }

  latest = changes.last() else return
  leaves_with_its_own(changes[..changes.size - 1], forwarding, leaving)
  if latest is :merged(it) { is_within_the_keeper(forwarding, it.kept, leaving) }
}
