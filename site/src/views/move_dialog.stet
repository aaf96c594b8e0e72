// Asks which company gets a contact, deal or note, and moves it there.
import unicode { name_key }
import widgets/dialog
import ../rules/details { CompanyId, Field }
import ../rules/records { Content, RecordId }
import ../rules/rows { describe_records }
import ../store
import ./dialogs
import ./parts { CompanySearch, dotted }

// `content` is what the record had when this opened, so it can be named after it's been deleted.
pub view MoveDialog(id: RecordId, content: Content) {
  var chosen: CompanyId? = none
  live owner = store.book.records.get(id).map(record => store.book.owner(record))
  live target = if @chosen is some(chosen) { store.book.open(chosen) } else { none }

  <dialog.Dialog aria-label="Move to another company" class="move" on.close={dialogs.close()}>
    <h2>"Move this {content.noun()} to another company"</h2>
    <div class="named"><p class="sample">{content.title()}</p></div>
    if @owner is not some(owner) {
      <p class="alert warning" role="alert">"This {content.noun()} is no longer in the book."</p>
    } else if @target is some(target) and target != owner {
      <div class="outcome named">
        <Candidate id={target}/>
        <button class="small" on.click={@chosen = none}>"Choose another"</button>
      </div>
      if store.book.is_an_original(id) {
        <p class="muted">
          "This {content.noun()} has been through a merge. "
          "If you ever split that merge, it will go back to its original company."
        </p>
      }
    } else {
      if @chosen is not none {
        <p class="alert warning" role="alert">
          if @target is none {
            "The company that you chose is no longer in the book."
          } else {
            "This {content.noun()} is already with the company that you chose."
          }
        </p>
      }
      if store.companies.size == 1 {
        <p>"There’s no other company to move it to."</p>
      } else {
        <CompanySearch except={owner} on.pick={@chosen = value}>
          view row(other) { <div class="named"><Candidate id={other.id}/></div> }
        </CompanySearch>
      }
    }
    <footer>
      <button on.click={dialogs.close()}>"Cancel"</button>
      if @owner is some(owner) and @target is some(target) and target != owner {
        <button class="primary" autofocus on.click={move(id, content, target)}>"Move"</button>
      }
    </footer>
  </dialog.Dialog>
}

// The names that several companies go by.
live shared_names = rows.shared_names(store.companies)

// Two companies can have the very same details, and even the same records, but not the same link.
view Candidate(id: CompanyId) {
  live shown = store.book.details(id)

  <div>
    <span class="candidate">{@shown.name}</span>
    <small>{dotted(Field.all.filter(it => it != :name).map(it => "{@shown.get(it)}"))}</small>
    if @shared_names.has(name_key(@shown.name)) {
      <small>"No. {Int(id)}, with {describe_records(store.book.attached(id).values())}"</small>
    }
  </div>
}

fn move(id: RecordId, content: Content, company: CompanyId) {
  done = "Moved the {content.noun()} to {store.book.name(company)}"
  if store.change(done, book => book.move_record(id, company)) is not none { dialogs.close() }
}
