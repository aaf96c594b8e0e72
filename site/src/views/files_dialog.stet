// Opens a spreadsheet to import, and backs up or replaces the whole book.
import browser
import router
import uploads { FileButton }
import widgets/dialog
import ../rules/book { Book }
import ../rules/sheet { read_sheet }
import ../rules/transfer { read_backup, wrap_as_backup, write_backup }
import ../sample { sample_book }
import ../store
import ./dialogs

pub view FilesDialog() {
  var problem = ""
  var unreadable = store.unreadable_book()

  action import_sheet(file: File) {
    skip if running

    text = await Files.read_text(file) else {
      @problem = "That file couldn’t be read as UTF-8 text."
      return
    }

    dialogs.open(:import_sheet(read_sheet(text))) catch bad {
      @problem = "That file couldn’t be imported. {bad.reason}"
    }
  }

  action restore(file: File) {
    skip if running

    text = await Files.read_text(file) else ""
    if read_backup(text) is some(backup) {
      await replace_book(backup, "the backup")
    } else {
      @problem = "That file isn’t a backup of a customer book."
    }
  }

  <dialog.Dialog aria-label="Import and backup" on.close={dialogs.close()}>
    <h2>"Import and backup"</h2>
    if not @problem.is_empty() { <p class="alert danger" role="alert">{@problem}</p> }
    <ul class="list file-jobs">
      <li>
        <div>
          "Import companies, contacts, deals and notes"
          <small>"From a CSV file with columns such as Company, Contact, Deal and Note."</small>
        </div>
        <FileButton
          accept=".csv"
          multiple={false}
          on.files={for file in value { import_sheet(file) }}
        >
          "Import…"
        </FileButton>
      </li>
      <li>
        <div>"Back up"<small>"The book is only saved in this browser."</small></div>
        <button on.click={Files.download(File([write_backup(store.book)], "customer-book.json"))}>
          "Download"
        </button>
        <FileButton accept=".json" multiple={false} on.files={for file in value { restore(file) }}>
          "Restore…"
        </FileButton>
      </li>
      if @unreadable is some(saved) { <UnreadableBook saved={saved}/> }
      <li>
        <div>"Start over"<small>"This replaces the whole book."</small></div>
        <button on.click={await replace_book(sample_book(Clock.now()), "the sample")}>
          "Sample"
        </button>
        <button on.click={await replace_book(Book(), "an empty one")}>"Empty book"</button>
      </li>
    </ul>
    <footer><button on.click={dialogs.close()}>"Close"</button></footer>
  </dialog.Dialog>
}

view UnreadableBook(saved: Str) {
  <li>
    <div>
      "Unreadable book"<small>"It has been kept, so that it can be mended and restored."</small>
    </div>
    <button
      aria-label="Download the unreadable book"
      on.click={Files.download(File([wrap_as_backup(saved)], "unreadable-book.json"))}
    >
      "Download"
    </button>
  </li>
}

fn replace_book(take replacement: Book, take name: Text) {
  detail = "Everything that’s in it now will be gone, unless you’ve downloaded a backup."
  if not await dialog.confirm(
    "Replace this book with {name}?",
    detail: detail,
    accept: "Replace",
    is_destructive: true,
  ) {
    return
  }

  store.change("Replaced the book with {name}", book => book = copy replacement)
  router.push("/")
  dialogs.close()
}
