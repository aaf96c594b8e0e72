// The book that this browser has saved, and everything that the page works out from it.
import storage
import widgets/toasts
import ./matching/matches
import ./matching/suggestions { entries_to_compare, suggest }
import ./rules/book { Book, Refusal, apply }
import ./rules/rows
import ./sample { sample_book }

var opened_at = Clock.now()

// The `unsent` area outlasts a crash of the browser.
live saved =
  storage.slot("book", sample_book(@opened_at), area: :unsent, on.outside_change: offer_undo.stop())

pub live is_untouched_sample = @saved.found is none
pub live is_unsaved = @saved.has_failed
pub live book = @saved.value
pub live companies = rows.company_rows(@book)
pub live contacts = rows.contact_rows(@book)
pub live deals = rows.deal_rows(@book)

// These are separate steps so that a change that leaves the entries alone doesn't redo the rest.
live entries = entries_to_compare(@book)
live forwarding = @book.forwarding
pub live survey = matches.Survey(@entries, @forwarding)
live found = matches.find_matches(@survey)
pub live suggestions = suggest(@book, @found)
pub live suspects = Set.of(@suggestions.flat_map(pair => [pair.first, pair.second]))

task warn_if_unreadable {
  run while @saved.is_unreadable

  toasts.show(
    "The saved book couldn’t be read, so this is the sample. You can download it, or restore a backup, from “Import and backup”.",
    kind: :error,
    duration: 0s,
  )
}

// The slot moves text that it can't read to another key when it next saves.
pub fn unreadable_book() -> Text? {
  Storage.get(:unsent, if @saved.is_unreadable { "book" } else { "book.unread" })
}

table explain(refusal: Refusal) -> Str {
  :no_such_company   => "That company is no longer in the book."
  :no_such_record    => "That record is no longer in the book."
  :already_there     => "That record is already with that company."
  :not_empty         => "A company can only be deleted when it has no records and no merges."
  :not_separate      => "One of those companies has since been merged or deleted."
  :not_merged        => "That merge has already been split."
  :unanswered        => "Something else has just been added. Choose who gets it."
  :changed_meanwhile => "This has been changed since you opened it. Copy what you need, and open it again."
  :outdated_preview  => "The book has just changed, so nothing was imported. Check the preview again."
}

fn save<R: Owned, E>(make_change: pure fn(edit Book) -> R fails E) -> R fails E {
  @saved.change(it => apply(edit it, make_change))
}

const only_in_this_tab = "This change is only in this tab. Download a backup before you close it."

// Saves a change, says that it's `done`, and offers to undo it. If the book refuses, as it may once
// another tab has changed it, this says why and returns none.
pub fn change<R: Owned>(
  done: Str,
  make_change: pure fn(edit Book) -> R fails Refusal,
) -> ignorable R? {
  (before, answer) = save(it => (copy it, make_change(edit it))) catch refusal {
    toasts.show(explain(refusal), kind: :warning)
    return none
  }

  offer_undo(if @is_unsaved { only_in_this_tab } else { done }, before, @book)
  some(answer)
}

// Only the latest change can be undone, since going back past another would erase that one too.
action offer_undo(done: Text, before: Book, after: Book) {
  restart if running

  if not await toasts.show_with_button(done, "Undo") { return }
  is_undone = save(it => {
    if it != after { return false }
    it = before
    true
  })

  toasts.show(
    if is_undone { "Undone." } else { "That can’t be undone, since the book has changed." }
  )
}
