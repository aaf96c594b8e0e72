// The customer book. Its fields can only be changed here and in its parts, so the claims on it hold
// whatever the page does.
import json { Json }
import ./changes {
  Change, Edit, Merge, Source, find_source, is_picked, kept_source, offered_source, own_source,
  source_after,
}
import ./details { CompanyId, Details, Field }
import ./filing { Filing, Side, fits_after_split, is_shared_within_its_company }
import ./forwarding { Forwarding, follows_its_keeper, has_the_same_survivor, is_within_the_keeper }
import ./moves { Move, moved_from, moves_after_split, moves_fit_after_split }
import ./records { Content, RecordId }
import ./revising { keeps_each_field, revise }

part marking
part merging
part moving
part splitting
part value_lemmas

pub data Record { filing: Filing, added: Moment, content: Content }

// Why the book wouldn't make a change.
pub type Refusal =
  | no_such_company
  | no_such_record
  | already_there
  | not_empty
  | not_separate
  | not_merged
  | unanswered
  | changed_meanwhile
  | outdated_preview

pub type Book {
  // Each company as it was first entered.
  pub readonly entered: Map<CompanyId, Details> = Map(),
  pub readonly records: Map<RecordId, Record> = Map(),
  pub readonly changes: List<Change> = [],
  pub readonly forwarding: Forwarding = Forwarding(),
  pub readonly different: List<(CompanyId, CompanyId)> = [],
  // The moves that a split could take back, for each record that has any, oldest first.
  pub readonly moves: Map<RecordId, List<Move>> = Map(),
  // The fingerprint of each row of a sheet that has been imported.
  pub readonly imported: Set<Text> = Set(),
  next_id: Int = 1,
}
  claim every id, _ in @entered { Int(id) < @next_id }
  claim every id, _ in @records { Int(id) < @next_id }
  // A new company inherits no mark or edit, and an answer about an edit is about nothing else.
  claim every pair in @different { Int(pair.0) < @next_id and Int(pair.1) < @next_id }
  claim every change in @changes {
    if change is :edited(it) {
      Int(it.filing.home) < @next_id and Int(it.id) < @next_id and not @records.has(it.id)
    }
  }
  // allow(slow-guard): a company has few edits, and its row already goes through all the changes.
  claim every change in @changes {
    if change is :edited(it) { @changes.count(other => other.has_id(it.id)) <= 1 }
  }
  // Every record and every link leads to a company that's in the book.
  claim every _, record in @records { @entered.has(record.filing.home) }
  claim every id, _ in @forwarding.trails {
    @entered.has(id) and @entered.has(@forwarding.survivor(id))
  }
  claim every _, record in @records { record.filing.fits(@forwarding) }
  claim every change in @changes {
    if change is :edited(it) { it.filing.fits(@forwarding) }
  }
  claim every id, made in @moves {
    @records.has(id) and every move in made { move.fits(@forwarding) }
  }
  // The merges and the forwarding say the same, so a hidden company always has a merge to split.
  claim every change in @changes {
    if change is :merged(it) { @forwarding.keeper(it.absorbed) == it.kept }
  }
  // allow(slow-guard): the list of companies already goes through the changes for each of its rows.
  claim every id, _ in @forwarding.trails { @changes.count(change => change.absorbs(id)) == 1 }
  // The rest are about every change, including one that's added later. None takes a mark back.
  claim every method {
    every pair in old @different { @different.has(pair) }
  }
  claim every method { @next_id >= old @next_id }
  claim every method { succeeds or identical(self, old self) }
  claim every method except [remove_company] {
    every id, first in old @entered { @entered.get(id) == first }
  }
  claim every method except [remove_record] {
    every id, _ in old @records { @records.has(id) }
  }
  claim every method except [rewrite_record, remove_record] {
    every id, record in old @records { @records.get(id)?.content == record.content }
  }
  claim every method except [move_record, split] {
    every id, record in @records {
      if Int(id) < old @next_id { (old @records).get(id)?.filing == record.filing }
    }
  }
  claim every method except [mark_different, mark_entries] { identical(@different, old @different) }
  claim every method except [remember_row] { identical(@imported, old @imported) }
  claim every method except [move_record, remove_record, split] { identical(@moves, old @moves) }
  claim every method except [merge, split] { identical(@forwarding, old @forwarding) }
  // Only a split may touch an edit that a split would ask about.
  claim every method except [split] {
    every change in old @changes {
      if change is :edited(it) and not it.filing.shared_with.is_empty() { @changes.has(change) }
    }
  }
  claim every method except [edit_field, merge, split] { identical(@changes, old @changes) }

pub Book is Json

pub fn Book.new() -> Book { Book {} }

// An id is never given out twice, even after its record has been deleted.
pub spec fn Book.has_issued(self, id: RecordId) -> Bool { Int(id) < @next_id }

// Every change that's saved goes through this. That includes Undo, Restore and Start over, which
// put another book in this one's place, and so get past the claims on its methods.
pub fn apply<R: Owned, E>(edit book: Book, make_change: pure fn(edit Book) -> R fails E) -> R
    fails E {
  // A link, a form or a half-written note never comes to mean something that's added later.
  claim if succeeds {
    every id: RecordId {
      if (old book).has_issued(id) { book.has_issued(id) }
    }
  }

  next_id = copy book.next_id
  answer = make_change(edit book)
  book.next_id = max(book.next_id, next_id)
  answer
}

// No amount of use gets near this. The counter never goes back, so a backup mustn't use it up.
pub fn Book.has_ids_to_spare(self) -> Bool { @next_id < Int.max_value() / 2 }

pub fn Book.survivor(self, id: CompanyId) -> CompanyId { @forwarding.survivor(id) }

// Whether a company is in the book, and hasn't been merged into another.
pub fn Book.stands(self, id: CompanyId) -> Bool {
  @entered.has(id) and not @forwarding.is_merged(id)
}

pub fn Book.companies(self) -> List<CompanyId> {
  claim every id: CompanyId { result.has(id) == @stands(id) }

  @entered.keys().filter(id => @stands(id))
}

// Returns the company that a link to `id` opens.
pub fn Book.open(self, id: CompanyId) -> CompanyId? {
  claim if result is some(opened) {
    opened == @survivor(id) and @stands(opened)
  } else {
    not @entered.has(id)
  }

  if @entered.has(id) { @survivor(id) } else { none }
}

pub fn Book.owner(self, record: Record) -> CompanyId { @survivor(record.filing.home) }

pub fn Book.attached(self, company: CompanyId) -> Map<RecordId, Record> {
  claim every id, record in result { @records.get(id) == record and @owner(record) == company }

  @records.filter((_, record) => @owner(record) == company)
}

// No record is ever stranded where nobody can see it.
pub proof fn every_record_shows(book: Book) {
  claim every id, record in book.records {
    book.stands(book.owner(record)) and book.attached(book.owner(record)).get(id) == record
  }
}

// For a company that has been merged into another, this is the value that it went in with.
pub fn Book.value(self, company: CompanyId, field: Field) -> Text {
  @value_after(@changes, company, field)
}

fn Book.value_after(self, changes: [Change], company: CompanyId, field: Field) -> Text {
  match find_source(changes, company, field) {
    :typed(value) => value
    :entered(id) => @entered.get(id)?.get(field) else ""
  }
}

pub fn Book.name(self, company: CompanyId) -> Text { @value(company, :name) }

pub fn Book.details(self, company: CompanyId) -> Details {
  claim every field: Field { result.get(field) == @value(company, field) }

  Details.from(field => @value(company, field))
}

pub fn Book.add_company(edit self, details: Details) -> CompanyId {
  claim not (old @entered).has(result) and @entered.get(result) == details
  claim @stands(result) and every field: Field { @value(result, field) == details.get(field) }

  proof nothing_has_changed(@changes, CompanyId(@next_id))
  id = CompanyId(@next_id)
  @next_id += 1
  @entered[id] = details
  id
}

pub fn Book.edit_field(edit self, company: CompanyId, field: Field, value: Str, now: Moment) {
  claim succeeds == @entered.has(company)
  claim identical(@records, old @records) and identical(@forwarding, old @forwarding)
  claim if succeeds { @value(@survivor(company), field) == value }

  // It's the only value that anyone sees change.
  claim every other: CompanyId {
    every shown: Field {
      if @stands(other) and (other != @survivor(company) or shown != field) {
        source_after(@changes, other, shown) == source_after(old @changes, other, shown)
      }
    }
  }

  // It erases nothing that a split would give back.
  claim keeps_own_values(old self, self)
  claim @merges() == old @merges()

  home = @open(company) else fail Refusal.no_such_company
  filing = Filing.under(home, @forwarding)

  // A correction takes the place of the edit that it corrects. In a merged company, the two may be
  // about different customers, so both are kept.
  if filing.shared_with.is_empty() {
    @changes.retain(
      change => not (change is :edited(it) and it.field == field and it.filing == filing)
    )
    prove @changes == uncorrected(old @changes, filing, field)
    proof a_correction_is_harmless(old @changes, @forwarding, filing, field)
    proof a_correction_drops_no_merge(old @changes, filing, field)
    prove every id: RecordId {
      @changes.count(it => it.has_id(id)) <= (old @changes).count(it => it.has_id(id))
    } by {
      a_correction_repeats_no_id(old @changes, filing, field, id)
    }
  }

  prove @changes.count(it => it.has_id(RecordId(@next_id))) == 0
  @changes.push(:edited(Edit { id: RecordId(@next_id), filing, at: now, field, value }))
  @next_id += 1
}

pub spec fn keeps_own_values(before: Book, after: Book) -> Bool {
  every leaving: CompanyId {
    every entry: CompanyId {
      every field: Field {
        if before.forwarding.is_merged(leaving)
            and before.survivor(entry) == before.survivor(leaving) {
          own_source(after.changes, leaving, entry, field)
            == own_source(before.changes, leaving, entry, field)
        }
      }
    }
  }
}

pub fn Book.edits(self) -> List<Edit> {
  claim every id: RecordId {
    result.count(it => it.id == id) == @changes.count(it => it.has_id(id))
  }

  @changes.filter_map(change => if change is :edited(it) { some(it) } else { none })
}

// A company that has records, or is part of a merge, has to stay.
pub fn Book.can_remove_company(self, id: CompanyId) -> Bool {
  @records.all((_, record) => record.filing.home != id)
    and @forwarding.trails.all((merged, _) => merged != id and @survivor(merged) != id)
}

pub fn Book.remove_company(edit self, id: CompanyId) {
  claim identical(@records, old @records)
  claim succeeds
    == (old @stands(id)
      and (every _, record in @records { @owner(record) != id })
      and every merged, _ in @forwarding.trails { @survivor(merged) != id })
  claim fails or not @entered.has(id)
  claim every other: CompanyId {
    other == id or @entered.get(other) == (old @entered).get(other)
  }

  if not @entered.has(id) { fail Refusal.no_such_company }
  if not @can_remove_company(id) { fail Refusal.not_empty }
  @entered.swap_remove(id)
}

pub fn Book.add_record(edit self, company: CompanyId, content: Content, now: Moment) -> RecordId {
  claim succeeds == @entered.has(company)
  claim every id, record in old @records { @records.get(id) == record }
  claim if succeeds {
    @records[result].content == content and @owner(@records[result]) == @survivor(company)
  }

  // A split of any merge that made this company will ask about the record.
  claim if succeeds {
    every id: CompanyId {
      @records[result].filing.is_newer_than_merge(id)
        == (@forwarding.is_merged(id) and @survivor(id) == @survivor(company))
    }
  }

  home = @open(company) else fail Refusal.no_such_company
  id = RecordId(@next_id)
  @next_id += 1
  @records[id] = Record { filing: Filing.under(home, @forwarding), added: now, content }
  id
}

pub fn Book.rewrite_record(edit self, id: RecordId, seen: Content, typed: Content) {
  // It erases no change that the person hasn't seen, and is only refused if it would have to.
  claim every content: Content {
    if (old @records).get(id) is some(record) {
      keeps_each_field(seen, typed, record.content, content)
        == (succeeds and @records.get(id) == Record { ..record, content })
    } else {
      fails
    }
  }

  claim every other: RecordId {
    other == id or @records.get(other) == (old @records).get(other)
  }

  if not @records.has(id) { fail Refusal.no_such_record }
  revised = revise(seen, typed, @records[id].content) else fail Refusal.changed_meanwhile
  @records[id].content = revised
}

pub fn Book.remove_record(edit self, id: RecordId) {
  claim succeeds == (old @records).has(id) and not @records.has(id)
  claim every other, record in old @records { other == id or @records.get(other) == record }
  claim every other: RecordId { other == id or @moves.get(other) == (old @moves).get(other) }

  if not @records.has(id) { fail Refusal.no_such_record }
  @records.swap_remove(id)
  @moves.swap_remove(id)
}

pub fn Book.remember_row(edit self, fingerprint: Str) {
  claim every it: Text {
    @imported.has(it) == (it == fingerprint or (old @imported).has(it))
  }

  claim identical(self, Book { ..old self, imported: @imported })

  @imported.add(fingerprint)
}
