// The whole book as a file.
import json { Json }
import ./book { Book }

// Every field of a Book has a default, so without this wrapper any JSON object would read as an
// empty book.
data Backup { customer_book: Book }
Backup is Json { is_saved = true }

pub fn write_backup(book: Book) -> Text { json.encode(Backup { customer_book: book }) }

// A saved book that can't be read, in the form of a backup, so that it can be mended and restored.
pub fn wrap_as_backup(saved: Str) -> Text { `{"customer_book":` + saved + "}" }

// Returns none unless it's a backup, and keeps the claims on Book.
pub fn read_backup(text: Str) -> Book? {
  book = (try json.try_decode<Backup>(text)).customer_book
  if book.has_ids_to_spare() { book } else { none }
}
