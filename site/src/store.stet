// The book that this browser has saved, and everything that the page works out from it.
import storage
import ./rules/rows
import ./sample { sample_book }

var opened_at = Clock.now()

// The `unsent` area outlasts a crash of the browser.
live saved = storage.slot("book", sample_book(@opened_at), area: :unsent)

pub live book = @saved.value
pub live companies = rows.company_rows(@book)
pub live contacts = rows.contact_rows(@book)
pub live deals = rows.deal_rows(@book)
