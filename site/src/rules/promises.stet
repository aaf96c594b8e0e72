// What the book promises over weeks of use. The claims in book.stet are each about one change, and
// those here are about any number of changes in any order. The page doesn't run this file.
import ../matching/matches { Match }
import ../matching/suggestions { Suggestion, suggest }
import ./book {
  Answers, Book, gains_pick, gets_edit, keeps_origins, keeps_own_values, source_is_an_entry,
}
import ./changes { Edit, Merge, own_source, source_after }
import ./details { CompanyId, Details, Field }
import ./filing { Filing, Side, is_shared_within_its_company }
import ./forwarding { is_within_its_survivor, is_within_the_keeper }
import ./importing { Outcome, Reading, import_rows }
import ./records { Content, RecordId }
import ./split_plan { Question, carry_out, questions_for }

// There's a case for each method that changes a Book. An import is a run of these.
pub type Step =
  | add_company(Details)
  | edit_field(CompanyId, Field, Text, Moment)
  | remove_company(CompanyId)
  | add_record(CompanyId, Content, Moment)
  | rewrite_record(RecordId, seen: Content, typed: Content)
  | remove_record(RecordId)
  | move_record(RecordId, CompanyId)
  | mark_different(CompanyId, CompanyId)
  | mark_entries(CompanyId, CompanyId)
  | merge(CompanyId, CompanyId, List<Field>, Moment)
  | split(CompanyId, Answers)
  | remember_row(Text)

fn Step.moves(self, id: RecordId) -> Bool { self is :move_record(moved, _) and moved == id }

fn never_move(steps: [Step], id: RecordId) -> Bool { steps.all(step => not step.moves(id)) }

fn take_step(edit book: Book, step: Step) {
  // An old id never names a new record, and only a split or its own move refiles one.
  claim every id: RecordId {
    if (old book).has_issued(id) { book.has_issued(id) }
  }

  claim every id, record in book.records {
    if (old book).has_issued(id) {
      (old book).records.get(id) is some(earlier)
        and if step is :split(_, _) {
          (old book).moves.has(id)
            or (record.filing.narrows(earlier.filing) and not book.moves.has(id))
        } else {
          step.moves(id)
            or (record.filing == earlier.filing and book.moves.get(id) == (old book).moves.get(id))
        }
    }
  }

  claim if succeeds and step is :move_record(id, _) { keeps_origins(old book, book, id) }
  claim if succeeds and step is not :split(_, _) {
    book.merges()
      == if step is :merge(kept, absorbed, taken, at) {
        (old book).merges() + [Merge { kept, absorbed, at, taken }]
      } else {
        (old book).merges()
      }
  }

  claim if succeeds and step is :merge(kept, absorbed, _, _) {
    kept != absorbed and (old book).stands(kept) and (old book).stands(absorbed)
  }

  claim if step is not :split(_, _) {
    every id: CompanyId {
      every company: CompanyId {
        if (old book).forwarding.is_within(id, company) {
          book.forwarding.is_within(id, company)
        } else if book.forwarding.is_within(id, company) {
          not book.forwarding.is_merged(company)
        }
      }
    }
  }

  claim every it in (old book).imported { book.imported.has(it) }
  claim if step is not :split(_, _) {
    every change in (old book).changes {
      if change is :edited(it) and not it.filing.shared_with.is_empty() { book.changes.has(change) }
    }
  }

  // Only a split changes what's inside a merged company.
  claim if step is not :split(_, _) {
    every id: CompanyId {
      every merged, _ in (old book).forwarding.trails {
        book.forwarding.is_merged(merged)
          and book.forwarding.keeper(merged) == (old book).forwarding.keeper(merged)
          and book.forwarding.is_within(id, merged) == (old book).forwarding.is_within(id, merged)
      }
    }
  }

  claim if succeeds and step is not :split(_, _) {
    every id: CompanyId {
      was = (old book).survivor(id)
      book.survivor(id)
        == if step is :merge(kept, absorbed, _, _) and was == absorbed { kept } else { was }
    }
  }

  // Only a merge or a split changes the values that a split would give back.
  claim if succeeds and step is not :merge(_, _, _, _) and step is not :split(_, _) {
    keeps_own_values(old book, book)
  }

  match step {
    :add_company(details) => _ = book.add_company(details)
    :edit_field(id, field, value, at) => book.edit_field(id, field, value, at)
    :remove_company(id) => book.remove_company(id)
    :add_record(id, content, at) => _ = book.add_record(id, content, at)
    :rewrite_record(id, seen, typed) => book.rewrite_record(id, seen, typed)
    :remove_record(id) => book.remove_record(id)
    :move_record(id, company) => book.move_record(id, company)
    :mark_different(first, second) => book.mark_different(first, second)
    :mark_entries(one, other) => book.mark_entries(one, other)
    :merge(kept, absorbed, taken, at) => book.merge(kept, absorbed, taken, at)
    :split(leaving, answers) => book.split(leaving, answers)
    :remember_row(fingerprint) => book.remember_row(fingerprint)
  }
}

// Nothing but deleting a record takes it out of the book.
pub fn records_are_kept(edit book: Book, steps: [Step], id: RecordId) {
  require book.records.has(id) and every step in steps { step != :remove_record(id) }
  claim book.records.has(id)

  for step in steps { take_step(edit book, step) }
}

pub fn marks_are_kept(edit book: Book, first: CompanyId, second: CompanyId, steps: [Step]) {
  claim if succeeds {
    book.are_different(book.survivor(first), book.survivor(second))
  }

  book.mark_different(first, second)
  for step in steps {
    // The mark itself never changes. It's only read by way of the forwarding.
    invariant book.different.has((first, second))

    take_step(edit book, step)
  }
}

// Once two companies are marked, no entry of one is suggested with any entry of the other, wherever
// merges and splits take them, and whatever the matcher has found.
pub fn marked_entries_are_never_suggested(
  edit book: Book,
  one: CompanyId,
  other: CompanyId,
  steps: [Step],
  found: [Match],
) -> List<Suggestion> {
  claim if succeeds {
    every it in result {
      (first, second) = (book.survivor(one), book.survivor(other))
      (it.first, it.second) != (first, second) and (it.first, it.second) != (second, first)
    }
  }

  book.mark_different(book.survivor(one), book.survivor(other))
  for step in steps {
    invariant book.different.has((one, other))

    take_step(edit book, step)
  }

  suggest(book, found)
}

// A record that's added to a company with no merges is with that company whenever it stands by
// itself, however many merges and splits came in between, and whatever was answered, until it's
// moved.
pub fn originals_come_home(
  edit book: Book,
  company: CompanyId,
  content: Content,
  now: Moment,
  steps: [Step],
) -> RecordId {
  require book.stands(company) and book.forwarding.merged_into(company).is_empty()
  claim if succeeds
      and never_move(steps, result)
      and book.records.get(result) is some(record)
      and book.stands(company) {
    book.owner(record) == company
  }

  id = book.add_record(company, content, now)
  for step in steps {
    invariant book.has_issued(id)
    invariant if never_move(steps, id) and book.records.get(id) is some(record) {
      record.filing.home == company
        and not book.moves.has(id)
        and every other: CompanyId { not record.filing.is_newer_than_merge(other) }
    }

    take_step(edit book, step)
  }

  id
}

// Whatever is merged, split and answered, a record stays with an entry of the company that had it,
// unless it's moved, or has a move for a split to take back.
pub fn no_stranger_gets_a_record(edit book: Book, steps: [Step], id: RecordId) {
  require book.records.has(id)
  proved require not book.moves.has(id) and never_move(steps, id)
  claim if succeeds and book.records.get(id) is some(record) {
    (old book).survivor(record.filing.home) == (old book).owner((old book).records[id])
  }

  spec filing = book.records[id].filing
  prove every other in filing.shared_with {
    book.survivor(other) == book.survivor(filing.home)
  } by {
    is_shared_within_its_company(filing, book.forwarding, other)
  }

  for step in steps {
    invariant book.has_issued(id)
    invariant if book.records.get(id) is some(record) {
      record.filing.narrows(filing) and not book.moves.has(id)
    }

    take_step(edit book, step)
  }
}

// A record that has been through no merge stays with an entry of the company that it's moved to.
pub fn a_move_lasts(edit book: Book, id: RecordId, company: CompanyId, steps: [Step]) {
  require book.records.get(id) is some(record)
    and book.forwarding.merged_into(book.owner(record)).is_empty()
  require not book.moves.has(id) and never_move(steps, id)
  claim if succeeds and book.records.get(id) is some(record) {
    (old book).survivor(record.filing.home) == (old book).survivor(company)
  }

  book.move_record(id, company)
  no_stranger_gets_a_record(edit book, steps, id)
}

// After a merge, any further edits, moves and merges, and then its split, each record of its two
// companies is with the one that had it then, or with whatever that has been merged into since. So
// is any other company's record, unless it has been moved.
pub fn a_split_undoes_its_merge(
  edit book: Book,
  kept: CompanyId,
  absorbed: CompanyId,
  taken: [Field],
  now: Moment,
  steps: [Step],
  answers: Answers,
  id: RecordId,
) {
  require book.records.has(id) and every step in steps { step is not :split(_, _) }
  spec first_owner = (old book).owner((old book).records[id])
  spec is_original = first_owner == kept or first_owner == absorbed
  claim if succeeds { book.stands(absorbed) }
  claim if succeeds
      and (is_original or never_move(steps, id))
      and book.records.get(id) is some(record) {
    book.owner(record) == book.survivor(first_owner)
      and (book.owner(record) == absorbed) == (first_owner == absorbed)
  }

  spec filing = book.records[id].filing

  // No record can be newer than a merge that hasn't been made yet.
  prove book.forwarding.is_merged(absorbed) or not filing.is_newer_than_merge(absorbed)
  proof is_within_its_survivor(book.forwarding, filing.home, absorbed)
  spec at = book.merges().size
  book.merge(kept, absorbed, taken, now)
  proof is_within_its_survivor(book.forwarding, filing.home, kept)
  for step in steps {
    invariant book.has_issued(id) and book.forwarding.is_merged(absorbed)
    invariant if (is_original or never_move(steps, id)) and book.records.get(id) is some(record) {
      book.filing_for(id, record, absorbed) == filing
    }

    invariant at < book.merges().size
      and book.merges()[at].absorbed == absorbed
      and book.merges()[at].kept == kept
    invariant if is_original {
      book.survivor(filing.home) == book.survivor(kept)
        and book.is_original_at(filing, book.merges(), at)
    }

    invariant book.survivor(filing.home) == book.survivor(first_owner)
    invariant book.forwarding.is_within(filing.home, absorbed) == (first_owner == absorbed)
    invariant book.forwarding.is_within(first_owner, absorbed) == (first_owner == absorbed)

    spec earlier = book
    take_step(edit book, step)
    proof if is_original { stays_an_original(earlier, book, filing, at) }
  }

  book.split(absorbed, answers)

  // The record has its old filing, so it's enough to see where its home forwards to.
  prove if (is_original or never_move(steps, id)) and book.records.get(id) is some(record) {
    record.filing == filing
  }

  prove book.survivor(filing.home) == book.survivor(first_owner)
}

// No later merge can bring a record to a company that has it already.
proof fn stays_an_original(before: Book, after: Book, filing: Filing, at: Size) {
  require at < before.merges().size and before.is_original_at(filing, before.merges(), at)
  require after.merges() == before.merges()
    or (after.merges().last() is some(it)
      and after.merges() == before.merges() + [it]
      and it.kept != it.absorbed
      and before.stands(it.kept)
      and before.stands(it.absorbed))
  require every id: CompanyId {
    if before.forwarding.is_within(filing.home, id) { after.forwarding.is_within(filing.home, id) }
  }

  require every it in after.merges() {
    if after.forwarding.is_within(filing.home, it.absorbed) {
      before.forwarding.is_within(filing.home, it.absorbed)
    }
  }

  claim after.is_original_at(filing, after.merges(), at)

  if after.merges().last() is some(it) {
    is_within_its_survivor(before.forwarding, filing.home, it.kept)
  }
}

// Whichever merge is picked from the list, answering the dialog's questions is enough to split it.
pub fn any_merge_can_be_split(
  edit book: Book,
  merge: Merge,
  answers: Answers,
  marks_different: Bool,
) {
  require book.merges().has(merge)
  require every it in questions_for(book, merge.absorbed) { answers.has(it.id) }
  claim succeeds and book.stands(merge.absorbed)

  carry_out(edit book, merge.absorbed, answers, marks_different)
}

// After a merge, any further edits and merges, and then its split, each of the two companies has
// the value that it had before the merge. That's unless it has taken the field in a later merge, or
// its side is given a newer edit of the field, or it's the kept company, its value was blank, and
// the split has another merge pick the field for it. In those last two cases this returns none.
pub fn a_split_gives_values_back(
  edit book: Book,
  merge: Merge,
  steps: [Step],
  answers: Answers,
  company: CompanyId,
  field: Field,
) -> Text? {
  require company == merge.kept or company == merge.absorbed
  require every step in steps {
    step is not :split(_, _)
      and not (step is :merge(kept, _, taken, _) and kept == company and taken.has(field))
  }

  claim if succeeds and result is some(value) { value == (old book).value(company, field) }

  absorbed = merge.absorbed
  was_blank = book.value(company, field).is_empty()
  spec source = source_after(book.changes, company, field)
  proof source_is_an_entry(book.changes, book.forwarding, company, field)
  book.merge(merge.kept, absorbed, merge.taken, merge.at)
  for step in steps {
    invariant book.forwarding.is_merged(absorbed)
      and book.survivor(company) == book.survivor(absorbed)
    invariant book.forwarding.keeper(absorbed) == merge.kept
    invariant book.forwarding.is_within(company, absorbed) == (company == absorbed)
    invariant own_source(book.changes, absorbed, company, field) == source

    // The entry that the value comes from can't be deleted while it's part of a merge.
    invariant if source is :entered(id) {
      book.survivor(id) == book.survivor(absorbed)
        and book.entered.get(id) == (old book).entered.get(id)
    }

    take_step(edit book, step)
  }

  side: Side = if company == absorbed { :leaves } else { :stays }
  if book.changes.any(
    change => change is :edited(it)
      and it.filing.is_newer_than_merge(absorbed)
      and it.field == field
      and answers.get(it.id) == side
  ) {
    return none
  }

  spec before = book
  proof is_within_the_keeper(book.forwarding, merge.kept, absorbed)
  unpicked = copy book.changes
  book.split(absorbed, answers)
  if company == merge.kept and was_blank and gains_pick(unpicked, book.changes, company, field) {
    return none
  }

  prove not gets_edit(before.changes, absorbed, answers, company == absorbed, field)
  prove source_after(book.changes, company, field) == source
  book.value(company, field)
}

// After an edit of a merged company, and any further edits and merges, the split of each merge that
// made the company asks about that edit.
pub fn a_split_asks_about_every_edit(
  edit book: Book,
  leaving: CompanyId,
  field: Field,
  value: Str,
  now: Moment,
  steps: [Step],
) -> List<Question> {
  require book.forwarding.is_merged(leaving) and every step in steps { step is not :split(_, _) }
  claim if succeeds {
    any question in result {
      question.subject is :edited(it) and it.field == field and it.value == value and it.at == now
    }
  }

  book.edit_field(book.survivor(leaving), field, value, now)
  spec made = book.changes[book.changes.size - 1]
  for step in steps {
    invariant book.changes.has(made)

    take_step(edit book, step)
  }

  questions_for(book, leaving)
}

// An edit that's made just before a split shows on the side that it's given to.
pub fn an_edit_goes_where_it_is_told(
  edit book: Book,
  leaving: CompanyId,
  field: Field,
  value: Str,
  now: Moment,
  answers: Answers,
) -> Text? {
  claim if succeeds { result == value }

  staying = book.survivor(leaving)
  book.edit_field(staying, field, value, now)
  :edited(made) = copy book.changes[book.changes.size - 1] else return none
  spec before = book
  book.split(leaving, answers)

  // The edit is still the latest change, so it decides the value on its side.
  prove book.changes.last() is some(:edited(it))
    and it == Edit {
      ..made,
      filing: made.filing.after_split(leaving, answers.get(made.id), before.forwarding),
    }

  book.value(if answers.get(made.id) == :leaves { leaving } else { staying }, field)
}

// Once a row has been imported, a row that reads the same adds nothing to the book, wherever it is
// in a later sheet, and whatever has been edited, deleted, moved, merged, split or imported in
// between.
pub fn no_row_is_imported_twice(
  edit book: Book,
  first: [Reading],
  first_shown: [Outcome],
  steps: [Step],
  second: [Reading],
  second_shown: [Outcome],
  now: Moment,
) {
  claim if succeeds {
    every earlier in 0..first.size {
      every later in 0..second.size {
        if first[earlier] is :sound(one)
            and second[later] is :sound(other)
            and one.fingerprint == other.fingerprint
            and first_shown[earlier] is not :left_out(_) {
          second_shown[later] is :remembered
        }
      }
    }
  }

  import_rows(edit book, first, first_shown, now)
  spec remembered = book.imported
  for step in steps {
    invariant every it in remembered { book.imported.has(it) }

    take_step(edit book, step)
  }

  import_rows(edit book, second, second_shown, now)
}
