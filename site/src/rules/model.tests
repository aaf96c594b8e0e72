// Compares the book with a plain model, which really moves records at a merge and keeps lists of
// what to move back. The book does neither.
import ./book { Answers, Book }
import ./details { CompanyId, Details }
import ./helpers { now }
import ./records { RecordId }

// With only five companies, random steps often merge a merged one.
type Pick = Int where 0 <= it < 5
type Step = add_note(Pick) | merge(Pick, Pick, takes_name: Bool) | split(Pick, coin_flips: u8)

type PlainMerge { kept: CompanyId, brought: List<RecordId>, newer: List<RecordId> = [] }
type Model { owners: Map<RecordId, CompanyId> = Map(), merges: Map<CompanyId, PlainMerge> = Map() }

fn Model.survivor(self, id: CompanyId) -> CompanyId {
  if @merges.get(id) is some(merge) { @survivor(merge.kept) } else { id }
}

fn Model.add(edit self, record: RecordId, company: CompanyId) {
  @owners[record] = company
  for absorbed in @merges.keys() {
    if @survivor(absorbed) == company { @merges[absorbed].newer.push(record) }
  }
}

fn Model.merge(edit self, kept: CompanyId, absorbed: CompanyId) {
  brought = @owners.keys().filter(record => @owners[record] == absorbed)
  for record in brought { @owners[record] = kept }
  @merges[absorbed] = PlainMerge { kept, brought }
}

fn Model.split(edit self, leaving: CompanyId, answers: Answers) {
  merge = @merges.swap_remove(leaving) else panic("only a merged company is split")
  moving = merge.brought + merge.newer.filter(record => answers[record] == :leaves)
  for record in moving { @owners[record] = leaving }
  for absorbed in @merges.keys() {
    goes = @survivor(absorbed) == leaving
    @merges[absorbed].brought.retain(record => moving.has(record) == goes)
    @merges[absorbed].newer.retain(record => moving.has(record) == goes)
  }
}

test "any run of notes, merges and splits agrees with the model" (steps: List<Step>) {
  var book = Book(), model = Model {}
  ids = ["A", "B", "C", "D", "E"].map(name => book.add_company(Details { name }))
  for step in steps {
    match step {
      :add_note(pick) =>
        model.add(book.add_record(ids[pick], :note(""), now), model.survivor(ids[pick]))
      :merge(one, other, takes_name) => {
        (kept, absorbed) = (model.survivor(ids[one]), model.survivor(ids[other]))
        if kept == absorbed { continue }
        book.merge(kept, absorbed, if takes_name { [:name] } else { [] }, now)
        model.merge(kept, absorbed)
      }
      :split(pick, coin_flips) => {
        newer = copy (model.merges.get(ids[pick]) else continue).newer
        expect book.newer_records(ids[pick]).keys() == newer
        var answers: Answers = Map()
        for i, id in newer {
          answers[id] = if (coin_flips >> (i % 8)) & 1 == 1 { :leaves } else { :stays }
        }

        book.split(ids[pick], answers)
        model.split(ids[pick], answers)
      }
    }

    expect book.records.values().map(record => book.owner(record)) == model.owners.values()
    expect Set.of(book.merges().map(merge => merge.absorbed)) == Set.of(model.merges.keys())
    for id in ids {
      expect book.open(id) == model.survivor(id)

      // No company goes by the name of one that isn't part of it.
      named = ids.filter(other => book.entered[other].name == book.name(id))
      expect model.survivor(named[0]) == model.survivor(id)
    }
  }
}
