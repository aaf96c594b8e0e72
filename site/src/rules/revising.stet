// Saving a form whose record may have changed since it was opened, as it can in another tab. `seen`
// is what the form began with, `typed` is what it has now, and `current` is what the book has.
import ./book { Book, Refusal }
import ./details { CompanyId, Details, Field }
import ./records { Content }

// The outcome has whatever either side changed, and is otherwise as it was.
spec fn keeps_both<T: Equal>(seen: T, typed: T, current: T, outcome: T) -> Bool {
  (typed == seen or outcome == typed)
    and (current == seen or outcome == current)
    and (outcome == typed or outcome == current)
}

pub spec fn keeps_each_field(
  seen: Content,
  typed: Content,
  current: Content,
  outcome: Content,
) -> Bool {
  match (seen, typed, current, outcome) {
    (:contact(was), :contact(ours), :contact(theirs), :contact(it)) => keeps_both(
      was.name, ours.name, theirs.name, it.name,
    )
      and keeps_both(was.role, ours.role, theirs.role, it.role)
      and keeps_both(was.email, ours.email, theirs.email, it.email)
      and keeps_both(was.phone, ours.phone, theirs.phone, it.phone)
    (:deal(was), :deal(ours), :deal(theirs), :deal(it)) => keeps_both(
      was.title, ours.title, theirs.title, it.title,
    )
      and keeps_both(was.amount, ours.amount, theirs.amount, it.amount)
      and keeps_both(was.stage, ours.stage, theirs.stage, it.stage)
      and keeps_both(was.closes, ours.closes, theirs.closes, it.closes)
    else => keeps_both(seen, typed, current, outcome)
  }
}

pub fn edit_details(edit book: Book, id: CompanyId, seen: Details, typed: Details, now: Moment) {
  spec before = old book
  spec company = before.survivor(id)
  claim if succeeds {
    every field: Field {
      was = before.value(company, field)
      keeps_both<Str>(seen.get(field), typed.get(field), was, book.value(company, field))
    }
  }

  changed = Field.all.filter(field => typed.get(field) != seen.get(field))
  for field in changed { book.edit_field(id, field, typed.get(field), now) }
}
