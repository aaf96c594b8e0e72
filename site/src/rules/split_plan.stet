// What the split dialog asks, and what it shows of the outcome.
import ./book { Answers, Book }
import ./changes { Edit }
import ./details { CompanyId, Details }
import ./filing { Side }
import ./records { Content, RecordId }
import ./rows { describe_records }

pub type Subject = record(Content) | edited(Edit)
pub data Question { key id: RecordId, at: Moment, subject: Subject }

// Returns everything that's newer than the merge, in the order that it was added.
pub fn questions_for(book: Book, leaving: CompanyId) -> List<Question> {
  var questions = book.newer_records(leaving)
    .map((id, it) => Question { id, at: it.added, subject: :record(it.content) })
  questions += book.newer_edits(leaving)
    .map(it => Question { id: it.id, at: it.at, subject: :edited(it) })
  questions.sorted_by(question => Int(question.id))
}

pub data Preview { details: Details, records: Text }

// What one side is sure to have, given the answers so far. It comes from a real split of a copy, in
// which the other side gets whatever is unanswered. It's none if there's no such merge.
pub fn preview(book: Book, leaving: CompanyId, answers: Answers, side: Side) -> Preview? {
  other: Side = if side == :stays { :leaves } else { :stays }
  completed = Map.of(questions_for(book, leaving), it => (it.id, answers.get(it.id) else other))
  var trial = copy book
  trial.split(leaving, completed) catch _ { return none }
  id = if side == :stays { book.survivor(leaving) } else { leaving }
  Preview { details: trial.details(id), records: describe_records(trial.attached(id).values()) }
}
