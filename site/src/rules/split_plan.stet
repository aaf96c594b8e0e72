// What the split dialog asks, what it shows of the outcome, and what its button does.
import ./book { Answers, Book, Refusal }
import ./changes { Edit }
import ./details { CompanyId, Details }
import ./filing { Side }
import ./moves { moved_from }
import ./records { Content, RecordId }
import ./rows { describe_records }

pub type Subject = record(Content) | edited(Edit)
pub data Question { key id: RecordId, at: Moment, subject: Subject }

// Returns everything that's newer than the merge, in the order that it was added.
pub fn questions_for(book: Book, leaving: CompanyId) -> List<Question> {
  claim every id, record in book.records {
    if book.is_newer(id, record, leaving) {
      any it in result { it.id == id }
    }
  }

  claim every newer in book.newer_edits(leaving) {
    any it in result { it.id == newer.id and it.subject == :edited(newer) }
  }

  claim every at in 1..result.size { Int(result[at - 1].id) <= Int(result[at].id) }

  // Nothing older is asked about, and each question shows what its answer will move.
  claim every it in result {
    match it.subject {
      :record(content) => book.records.get(it.id) is some(record)
        and record.content == content
        and book.is_newer(it.id, record, leaving)
      :edited(newer) => newer.id == it.id and book.newer_edits(leaving).has(newer)
    }
  }

  // Each question has an answer of its own.
  claim every id: RecordId { result.count(it => it.id == id) <= 1 }

  var questions = book.newer_records(leaving)
    .map((id, it) => Question { id, at: it.added, subject: :record(it.content) })
  prove every id: RecordId {
    questions.count(it => it.id == id) <= if book.records.has(id) { 1 } else { 0 }
  }

  prove every id: RecordId {
    book.changes.count(it => it.has_id(id)) <= if book.records.has(id) { 0 } else { 1 }
  }

  questions += book.newer_edits(leaving)
    .map(it => Question { id: it.id, at: it.at, subject: :edited(it) })
  prove every id: RecordId { questions.count(it => it.id == id) <= 1 }
  questions.sorted_by(question => Int(question.id))
}

// An original that's been moved to `owner`, and the side that gets it back.
pub data Return { key id: RecordId, content: Content, owner: CompanyId, side: Side }

pub fn returns_for(book: Book, leaving: CompanyId) -> List<Return> {
  // No split takes a record from another company without saying so.
  claim every id, record in book.records {
    if book.filing_for(id, record, leaving) != record.filing {
      any it in result { it.id == id }
    }
  }

  claim every it in result {
    book.records.get(it.id) is some(record)
      and (it.content, it.owner) == (record.content, book.owner(record))
      and moved_from(book.moves_of(it.id), leaving) is some(from)
      and (it.side == :leaves) == book.forwarding.is_within(from.home, leaving)
  }

  book.moves.filter_map((id, made) => {
    from = try moved_from(made, leaving)
    record = book.records[id]
    side: Side = if book.forwarding.is_within(from.home, leaving) { :leaves } else { :stays }
    Return { id, content: record.content, owner: book.owner(record), side }
  })
}

pub data Preview { details: Details, records: Text }

// What one side is sure to have, given the answers so far. It comes from a real split of a copy, in
// which the other side gets whatever is unanswered. It's none if there's no such merge.
pub fn preview(book: Book, leaving: CompanyId, answers: Answers, side: Side) -> Preview? {
  other: Side = if side == :stays { :leaves } else { :stays }
  completed = Map.of(questions_for(book, leaving), it => (it.id, answers.get(it.id) else other))
  var trial = copy book
  trial.split(leaving, completed) catch _ { return none }
  id = if side == :stays { book.survivor(leaving) } else { leaving }
  Preview { details: trial.details(id), records: describe_records(trial.attached(id).values()) }
}

pub fn carry_out(edit book: Book, leaving: CompanyId, answers: Answers, marks_different: Bool) {
  spec before = old book
  claim succeeds == (before.forwarding.is_merged(leaving) and before.is_answered(leaving, answers))
  claim if succeeds { book.stands(leaving) }

  // The button does what the split does: originals go home, and the rest go where they're told.
  claim if succeeds {
    every id, record in before.records {
      home = before.filing_for(id, record, leaving).home
      goes = if before.is_newer(id, record, leaving) {
        answers.get(id) == :leaves
      } else {
        before.forwarding.is_within(home, leaving)
      }

      book.records.get(id) is some(after)
        and after.content == record.content
        and book.owner(after) == if goes { leaving } else { before.survivor(home) }
    }
  }

  // If it's asked to, it marks the company that leaves against the one that it was merged into and
  // the one that stays. Nobody has compared any other pair.
  claim every one: CompanyId {
    every other: CompanyId {
      is_compared = other == leaving
        and (one == before.forwarding.keeper(leaving) or one == before.survivor(leaving))
      book.different.has((one, other))
        == (before.different.has((one, other)) or (succeeds and marks_different and is_compared))
    }
  }

  keeper = book.forwarding.keeper(leaving) else fail Refusal.not_merged
  staying = book.survivor(leaving)
  book.split(leaving, answers)
  if marks_different {
    book.mark_entries(staying, leaving)
    book.mark_entries(keeper, leaving)
  }
}
