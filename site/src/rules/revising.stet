// Saving a form whose record may have changed since it was opened, as it can in another tab. `seen`
// is what the form began with, `typed` is what it has now, and `current` is what the book has.
import ./book { Book, Refusal }
import ./details { CompanyId, Details, Field }
import ./records { Contact, Content, Deal }

// The outcome has whatever either side changed, and is otherwise as it was.
spec fn keeps_both<T: Equal>(seen: T, typed: T, current: T, outcome: T) -> Bool {
  (typed == seen or outcome == typed)
    and (current == seen or outcome == current)
    and (outcome == typed or outcome == current)
}

pub spec fn keeps_each_field(
  seen: Content,
  typed: Content,
  current: Content,
  outcome: Content,
) -> Bool {
  match (seen, typed, current, outcome) {
    (:contact(was), :contact(ours), :contact(theirs), :contact(it)) => keeps_both(
      was.name, ours.name, theirs.name, it.name,
    )
      and keeps_both(was.role, ours.role, theirs.role, it.role)
      and keeps_both(was.email, ours.email, theirs.email, it.email)
      and keeps_both(was.phone, ours.phone, theirs.phone, it.phone)
    (:deal(was), :deal(ours), :deal(theirs), :deal(it)) => keeps_both(
      was.title, ours.title, theirs.title, it.title,
    )
      and keeps_both(was.amount, ours.amount, theirs.amount, it.amount)
      and keeps_both(was.stage, ours.stage, theirs.stage, it.stage)
      and keeps_both(was.closes, ours.closes, theirs.closes, it.closes)
    else => keeps_both(seen, typed, current, outcome)
  }
}

// Returns none if both sides have changed it, in different ways.
fn settle<T: Equal + Copy>(seen: T, typed: T, current: T) -> T? {
  if typed == seen { return current }
  if current == seen or current == typed { typed } else { none }
}

pub fn revise(seen: Content, typed: Content, current: Content) -> Content? {
  match (seen, typed, current) {
    (:contact(was), :contact(ours), :contact(theirs)) => Content.contact(Contact {
      name: try settle(was.name, ours.name, theirs.name),
      role: try settle(was.role, ours.role, theirs.role),
      email: try settle(was.email, ours.email, theirs.email),
      phone: try settle(was.phone, ours.phone, theirs.phone),
    })
    (:deal(was), :deal(ours), :deal(theirs)) => Content.deal(Deal {
      title: try settle(was.title, ours.title, theirs.title),
      amount: try settle(was.amount, ours.amount, theirs.amount),
      stage: try settle(was.stage, ours.stage, theirs.stage),
      closes: try settle(was.closes, ours.closes, theirs.closes),
    })
    else => settle(seen, typed, current)
  }
}

pub fn edit_details(edit book: Book, id: CompanyId, seen: Details, typed: Details, now: Moment) {
  spec before = old book
  spec company = before.survivor(id)
  claim if before.entered.has(id) and seen == before.details(company) { succeeds }
  claim if succeeds {
    every field: Field {
      was = before.value(company, field)
      keeps_both<Str>(seen.get(field), typed.get(field), was, book.value(company, field))
    }
  }

  changed = Field.all.filter(field => typed.get(field) != seen.get(field))
  current = book.details(book.open(id) else fail Refusal.no_such_company)
  if changed.any(field => settle(seen.get(field), typed.get(field), current.get(field)) is none) {
    fail Refusal.changed_meanwhile
  }

  for at, field in changed {
    invariant book.entered.has(id) and book.survivor(id) == company
    invariant every shown: Field {
      book.value(company, shown)
        == if changed[..at].has(shown) { typed.get(shown) } else { current.get(shown) }
    }

    book.edit_field(id, field, typed.get(field), now)
  }
}
