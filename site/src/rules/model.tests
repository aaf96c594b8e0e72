// Compares the book with a plain model, which really moves records at a merge and keeps lists of
// what to move back. It finds values by overwriting them, oldest first. The book does none of that.
import random
import ../matching/matches { Match }
import ../matching/suggestions { suggest }
import ./book { Answers, Book, Refusal }
import ./details { CompanyId, Details, Field }
import ./helpers { now }
import ./records { RecordId }
import ./split_plan { carry_out, preview, questions_for }
import ./transfer { read_backup, write_backup }

// With only five companies, random steps often merge a merged one.
type Pick = Int where 0 <= it < 5

type Step =
  | add_note(Pick)
  | delete_note(Pick)
  | move_note(Pick, to: Pick)
  | edit_field(Pick, is_phone: Bool)
  | clear_phone(Pick)
  | mark(Pick, Pick)
  | merge(Pick, Pick, coin_flips: u8)
  | split(Pick, coin_flips: u8, marks_different: Bool)

type PlainMerge {
  kept: CompanyId,
  brought: List<RecordId>,
  originals: List<RecordId>,
  newer: List<RecordId> = [],
  // The stand-ins of the originals that have been moved.
  missing: List<RecordId> = [],
}

// A value that's typed into a company's field, or that a merge copied there or left there.
type Origin = typed(RecordId, Text) | copied_from(CompanyId) | kept_over(CompanyId)
type Write { company: CompanyId, field: Field, origin: Origin }

type Model {
  // Edits have owners too, and move as the notes do.
  owners: Map<RecordId, CompanyId> = Map(),
  notes: List<RecordId> = [],
  // A note that's moved leaves a stand-in, which goes wherever the note would have gone.
  stand_ins: List<(RecordId, RecordId)> = [],
  writes: List<Write> = [],
  merges: Map<CompanyId, PlainMerge> = Map(),
  marks: Set<(CompanyId, CompanyId)> = Set(),
  entered: Map<CompanyId, Details> = Map(),
}

fn Model.survivor(self, id: CompanyId) -> CompanyId {
  if @merges.get(id) is some(merge) { @survivor(merge.kept) } else { id }
}

fn Model.value(self, company: CompanyId, field: Field) -> Text {
  @value_after(@writes, company, field)
}

// The value just after the merge that absorbed `other`.
fn Model.merged_value(self, other: CompanyId, field: Field) -> Text {
  at = @writes.find_where(it => it.field == field and it.is_merge_of(other))
    else panic("a merge writes every field")
  @value_after(@writes[..at + 1], @writes[at].company, field)
}

fn Write.is_merge_of(self, other: CompanyId) -> Bool {
  @origin == :copied_from(other) or @origin == :kept_over(other)
}

fn Model.value_after(self, writes: [Write], company: CompanyId, field: Field) -> Text {
  var values = Map<CompanyId, Text>()
  for id, first in @entered { values[id] = first.get(field) }
  for write in writes.filter(it => it.field == field) {
    values[write.company] = match write.origin {
      :typed(_, text) => text
      :copied_from(other) => values[other]
      :kept_over(_) => values[write.company]
    }
  }

  values[company]
}

fn Model.details(self, company: CompanyId) -> Details {
  Details.from(field => @value(company, field))
}

fn Model.add(edit self, record: RecordId, company: CompanyId) {
  @owners[record] = company
  for absorbed in @merges.keys() {
    if @survivor(absorbed) == company { @merges[absorbed].newer.push(record) }
  }
}

fn PlainMerge.retain(edit self, is_kept: fn(RecordId) -> Bool) {
  @brought.retain(is_kept)
  @originals.retain(is_kept)
  @newer.retain(is_kept)
  @missing.retain(is_kept)
}

fn Model.unfile(edit self, record: RecordId) {
  @owners.swap_remove(record)
  for absorbed in @merges.keys() { @merges[absorbed].retain(id => id != record) }
}

fn Model.forget(edit self, record: RecordId) {
  @unfile(record)
  for stand_in in @stand_ins_of(record) { @unfile(stand_in) }
  @notes.retain(id => id != record)
}

// Returns the oldest first.
fn Model.stand_ins_of(self, note: RecordId) -> List<RecordId> {
  @stand_ins.filter(it => it.1 == note).map(it => it.0)
}

fn Model.put_in_place_of(edit self, record: RecordId, other: RecordId) {
  @unfile(record)
  @owners[record] = @owners[other]
  for absorbed in @merges.keys() {
    edit merge = @merges[absorbed]
    if merge.brought.has(other) { merge.brought.push(record) }
    if merge.originals.has(other) { merge.originals.push(record) }
    if merge.newer.has(other) { merge.newer.push(record) }
  }

  @unfile(other)
}

fn Model.move(edit self, note: RecordId, company: CompanyId) {
  stand_in = RecordId(-1 - @stand_ins.size)
  @stand_ins.push((stand_in, note))
  @put_in_place_of(stand_in, note)
  for absorbed in @merges.keys() {
    if @merges[absorbed].originals.has(stand_in) { @merges[absorbed].missing.push(stand_in) }
  }

  @add(note, company)
}

fn Model.bring_back_originals(edit self, leaving: CompanyId) {
  for note in copy @notes {
    stand_ins = @stand_ins_of(note)
    at = stand_ins.find_where(it => @merges[leaving].missing.has(it)) else continue
    @put_in_place_of(note, stand_ins[at])
    for later in stand_ins[at + 1..] { @unfile(later) }
  }
}

fn Model.edit_field(edit self, id: RecordId, company: CompanyId, field: Field, text: Str) {
  @add(id, company)
  @writes.push(Write { company, field, origin: :typed(id, text) })
}

fn Model.mark(edit self, first: CompanyId, second: CompanyId) {
  for one in @entered.keys() {
    for other in @entered.keys() {
      if @survivor(one) == first and @survivor(other) == second { @marks.add((one, other)) }
    }
  }
}

fn Model.merge(edit self, kept: CompanyId, absorbed: CompanyId, taken: [Field]) {
  brought = @owners.keys().filter(record => @owners[record] == absorbed)
  for record in brought { @owners[record] = kept }
  originals = @owners.keys().filter(record => @owners[record] == kept)
  @merges[absorbed] = PlainMerge { kept, brought, originals }
  for field in Field.all {
    origin: Origin = if taken.has(field) { :copied_from(absorbed) } else { :kept_over(absorbed) }
    @writes.push(Write { company: kept, field, origin })
  }
}

fn Model.split(edit self, leaving: CompanyId, answers: Answers) {
  before = copy self
  merge = @merges.swap_remove(leaving) else panic("only a merged company is split")
  sent = answers.keys()
    .filter(record => answers[record] == :leaves)
    .flat_map(record => [record] + @stand_ins_of(record))
    .filter(record => merge.newer.has(record))
  moving = merge.brought + sent
  for record in moving { @owners[record] = leaving }
  for absorbed in @merges.keys() {
    goes = @survivor(absorbed) == leaving
    @merges[absorbed].retain(record => moving.has(record) == goes)
  }

  @writes.retain(write => not write.is_merge_of(leaving))
  for edit write in @writes {
    if write.origin is :typed(id, _) and sent.has(id) { write.company = leaving }
  }

  // A merge whose value has turned blank goes over to its other company, oldest first.
  for at, write in copy @writes {
    (:copied_from(other) | :kept_over(other)) = write.origin else continue
    if @merged_value(other, write.field) != "" or before.merged_value(other, write.field) == "" {
      continue
    }

    if write.origin is :copied_from(_) {
      @writes[at].origin = :kept_over(other)
    } else if @value(other, write.field) != "" {
      @writes[at].origin = :copied_from(other)
    }
  }
}

fn is_heads(coin_flips: u8, at: Size) -> Bool { (coin_flips >> (at % 8)) & 1 == 1 }

// `text` is different at each step, so a value can't be right by chance.
fn take_step(edit book: Book, edit model: Model, step: Step, text: Str) {
  ids = model.entered.keys()
  match step {
    :add_note(pick) => {
      id = book.add_record(ids[pick], :note(text), now)
      model.notes.push(id)
      model.add(id, model.survivor(ids[pick]))
    }
    :delete_note(pick) => {
      id = model.notes.get(pick) else return
      book.remove_record(id)
      model.forget(id)
    }
    :move_note(pick, to) => {
      id = copy (model.notes.get(pick) else return)
      if model.owners[id] == model.survivor(ids[to]) {
        expect book.move_record(id, ids[to]) fails Refusal.already_there
        return
      }

      book.move_record(id, ids[to])
      model.move(id, model.survivor(ids[to]))
    }
    :edit_field(pick, is_phone) => {
      field: Field = if is_phone { :phone } else { :city }
      book.edit_field(ids[pick], field, text, now)
      made = book.edits().last() else panic("the edit wasn't recorded")
      model.edit_field(made.id, model.survivor(ids[pick]), field, text)
    }
    :clear_phone(pick) => take_step(edit book, edit model, :edit_field(pick, true), "")
    :mark(one, other) => {
      (first, second) = (model.survivor(ids[one]), model.survivor(ids[other]))
      if first == second { return }
      book.mark_different(first, second)
      model.mark(first, second)
    }
    :merge(one, other, coin_flips) => {
      (kept, absorbed) = (model.survivor(ids[one]), model.survivor(ids[other]))
      if kept == absorbed { return }
      taken = Field.all.filter(field => is_heads(coin_flips, Int(field)))
      book.merge(kept, absorbed, taken, now)
      model.merge(kept, absorbed, taken)
    }
    :split(pick, coin_flips, marks_different) =>
      split_both(edit book, edit model, ids[pick], coin_flips, marks_different)
  }
}

fn split_both(
  edit book: Book,
  edit model: Model,
  leaving: CompanyId,
  coin_flips: u8,
  marks_different: Bool,
) {
  if not model.merges.has(leaving) { return }
  model.bring_back_originals(leaving)
  newer = model.merges[leaving].newer.filter(id => Int(id) > 0).sorted_by(id => Int(id))
  expect book.newer_records(leaving).keys().sorted_by(id => Int(id))
    == newer.filter(id => model.notes.has(id))
  expect questions_for(book, leaving).map(question => question.id) == newer
  var answers: Answers = Map()
  for i, id in newer {
    answers[id] = if is_heads(coin_flips, i) { :leaves } else { :stays }
  }

  staying = model.survivor(leaving)
  if marks_different {
    for other in [model.merges[leaving].kept, staying] { model.marks.add((other, leaving)) }
  }

  model.split(leaving, answers)
  expect preview(book, leaving, answers, :stays)?.details == model.details(staying)
  expect preview(book, leaving, answers, :leaves)?.details == model.details(leaving)
  carry_out(edit book, leaving, answers, marks_different)
}

fn compare(book: Book, model: Model) {
  expect Set.of(book.records.keys()) == Set.of(model.notes)
  for id, record in book.records { expect book.owner(record) == model.owners[id] }
  expect Set.of(book.merges().map(merge => merge.absorbed)) == Set.of(model.merges.keys())
  ids = model.entered.keys()
  for id in ids {
    expect book.open(id) == model.survivor(id)
    expect book.details(id) == model.details(id)

    // No company goes by the name of one that isn't part of it.
    named = ids.filter(other => book.entered[other].name == book.name(id))
    expect model.survivor(named[0]) == model.survivor(id)
  }

  var marked = Set<(CompanyId, CompanyId)>()
  for (one, other) in model.marks { marked.add((model.survivor(one), model.survivor(other))) }
  for first in ids {
    for second in ids {
      (one, other) = (model.survivor(first), model.survivor(second))
      is_settled = one == other or marked.has((one, other)) or marked.has((other, one))
      expect suggest(book, [Match { first, second, reasons: [] }]).is_empty() == is_settled
    }
  }
}

fn run(steps: [Step], coin_flips: u8) {
  var book = Book(), model = Model {}
  for at, name in ["A", "B", "C", "D", "E"] {
    blanks: List<Field> = if is_heads(coin_flips, at) { [:website] } else { [:phone, :street] }
    first = Details.from(field => if blanks.has(field) { "" } else { "{name}'s {field.name}" })
    model.entered[book.add_company(first)] = first
  }

  for at, step in steps {
    take_step(edit book, edit model, step, "Step {at}")
    compare(book, model)
  }

  expect read_backup(write_backup(book)) == book
}

test "any run of notes, moves, edits, marks, merges and splits agrees with the model" (
  steps: List<Step>,
  coin_flips: u8,
) {
  run(steps, coin_flips)
}

// Generated lists are mostly too short to split a merge from under several others.
test "a long run agrees with the model" (seed: u32) {
  var dice = random.new(seed)
  steps = List.filled_by(80, _ => {
    (one, other, coin_flips) = (dice.below(5), dice.below(5), u8(dice.below(256)))
    match dice.below(27) {
      0..=2 => Step.add_note(one)
      3 => Step.delete_note(one)
      4..=9 => Step.edit_field(one, other > 0)
      10 => Step.mark(one, other)
      11..=15 => Step.merge(one, other, coin_flips)
      16 => Step.clear_phone(one)
      17..=22 => Step.move_note(one, other)
      else => Step.split(one, coin_flips, other == 0)
    }
  })

  run(steps, u8(dice.below(256)))
}

// The run above seldom moves one note several times between the merges that it's an original of.
test "a long run of moves, merges and splits agrees with the model" (seed: u32) {
  set_time_limit(120s)
  var dice = random.new(seed)
  steps = List.filled_by(150, at => {
    (one, other) = (dice.below(5), dice.below(5))
    match dice.below(8) {
      _ if at < 5 => Step.add_note(one)
      0 | 1 => Step.move_note(one, other)
      2..=4 => Step.merge(one, other, 0)
      else => Step.split(one, u8(dice.below(256)), false)
    }
  })

  run(steps, 0)
}
