// A company's details are never overwritten. They're worked out from what was first entered and the
// changes since, so taking a merge off the list takes its values away too, even from under later
// edits and merges.
import ./details { CompanyId, Field }
import ./filing { Filing }
import ./records { RecordId }

// An edit has an id like a record's, since a split asks about both in the same way.
pub data Edit { id: RecordId, filing: Filing, at: Moment, field: Field, value: Text }

// `taken` lists the fields in which the absorbed company's value survived. A split that leaves one
// of those values blank takes its field off the list, and one that leaves a kept value blank may
// put its field on.
pub data Merge { kept: CompanyId, absorbed: CompanyId, at: Moment, taken: List<Field> }

pub type Change = edited(Edit) | merged(Merge)

pub fn Change.absorbs(self, company: CompanyId) -> Bool {
  self is :merged(it) and it.absorbed == company
}

pub fn Change.has_id(self, id: RecordId) -> Bool { self is :edited(it) and it.id == id }

// Where a field's value comes from: an edit, or what was first entered for some company.
pub type Source = typed(Text) | entered(CompanyId)

// The latest change to a company's field decides it.
pub spec fn source_after(changes: [Change], company: CompanyId, field: Field) -> Source {
  latest = changes.last() else return :entered(company)
  earlier = changes[..changes.size - 1]
  match latest {
    :edited(it) if it.filing.home == company and it.field == field => :typed(it.value)
    :merged(it) if it.kept == company and it.taken.has(field) =>
      source_after(earlier, it.absorbed, field)
    else => source_after(earlier, company, field)
  }
}

// Where the value would come from without the merge that absorbed `leaving`, and without the edits
// that were made under that merge. It's what a split has to give back.
pub spec fn own_source(
  changes: [Change],
  leaving: CompanyId,
  company: CompanyId,
  field: Field,
) -> Source {
  latest = changes.last() else return :entered(company)
  earlier = changes[..changes.size - 1]
  match latest {
    :edited(it)
      if it.filing.home == company
        and it.field == field
        and not it.filing.is_newer_than_merge(leaving) => :typed(it.value)
    :merged(it) if it.kept == company and it.taken.has(field) and it.absorbed != leaving =>
      own_source(earlier, leaving, it.absorbed, field)
    else => own_source(earlier, leaving, company, field)
  }
}

// Whether the merge that absorbed `company` picked its value of a field.
pub spec fn is_picked(changes: [Change], company: CompanyId, field: Field) -> Bool {
  latest = changes.last() else return false
  if latest is :merged(it) and it.absorbed == company { return it.taken.has(field) }
  is_picked(changes[..changes.size - 1], company, field)
}

// Where the value comes from that `company` brings to the merge that absorbed it.
pub spec fn offered_source(changes: [Change], company: CompanyId, field: Field) -> Source {
  latest = changes.last() else return :entered(company)
  earlier = changes[..changes.size - 1]
  if latest.absorbs(company) { return source_after(earlier, company, field) }
  offered_source(earlier, company, field)
}

// Where the value comes from that the kept company brings to the merge that absorbed `company`.
pub spec fn kept_source(changes: [Change], company: CompanyId, field: Field) -> Source {
  latest = changes.last() else return :entered(company)
  earlier = changes[..changes.size - 1]
  if latest is :merged(it) and it.absorbed == company {
    return source_after(earlier, it.kept, field)
  }

  kept_source(earlier, company, field)
}

pub fn find_source(changes: [Change], company: CompanyId, field: Field) -> Source {
  claim result == source_after(changes, company, field)

  var from = company
  for at, change in reverse changes {
    // Asking the earlier changes about `from` is the same as asking them all about `company`.
    invariant source_after(changes[..at], from, field) == source_after(changes, company, field)

    match change {
      :edited(it) => if it.filing.home == from and it.field == field { return :typed(it.value) }
      :merged(it) => if it.kept == from and it.taken.has(field) { from = it.absorbed }
    }
  }

  :entered(from)
}
