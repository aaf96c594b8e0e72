// Adds, edits and deletes contacts, deals and notes.
import icons { Icon }
import unicode { trim }
import widgets/dialog
import ../rules/details { CompanyId }
import ../rules/records { Amount, Contact, Content, Deal, RecordId, Stage }
import ../store
import ./dialogs { FormDialog }

pub type Target = add_to(CompanyId) | rewrite(RecordId, seen: Content)

pub view RecordForm(target: Target, content: Content) {
  title = "{if target is :add_to(_) { "New" } else { "Edit" }} {content.noun()}"

  match content {
    :contact(contact) => <ContactForm title={title} target={target} contact={contact}/>
    :deal(deal) => <DealForm title={title} target={target} deal={deal}/>
    :note(text) => <NoteForm title={title} target={target} text={text}/>
  }
}

view ContactForm(title: Str, target: Target, contact: Contact) {
  var typed = contact

  // A sheet can give a contact an email that the browser would refuse.
  live is_new_email = trim(@typed.email) != trim(contact.email)
  live draft = Contact {
    name: trim(@typed.name),
    role: trim(@typed.role),
    email: if @is_new_email { trim(@typed.email) } else { contact.email },
    phone: trim(@typed.phone),
  }

  <FormDialog
    title={title}
    submit="Save"
    can_submit={not @draft.name.is_empty()}
    is_checked={@is_new_email}
    on.submit={save(target, :contact(@draft))}
  >
    <label>"Name" <input value={edit @typed.name} autofocus autocomplete="off"/></label>
    <label>"Role" <input value={edit @typed.role} autocomplete="off"/></label>
    <label>"Email" <input type="email" value={edit @typed.email} autocomplete="off"/></label>
    <label>"Phone" <input type="tel" value={edit @typed.phone} autocomplete="off"/></label>
  </FormDialog>
}

view DealForm(title: Str, target: Target, deal: Deal) {
  var typed = deal
  var amount: Amount? = if target is :add_to(_) { none } else { deal.amount }
  live draft = @amount.map(amount => Deal { ..@typed, title: trim(@typed.title), amount })

  <FormDialog
    title={title}
    submit="Save"
    can_submit={not trim(@typed.title).is_empty()}
    on.submit={if @draft is some(draft) { save(target, :deal(draft)) }}
  >
    <div class="fields">
      <label>"Title" <input value={edit @typed.title} autofocus autocomplete="off"/></label>
      <label>"Amount in dollars" <input inputmode="decimal" required value={edit @amount}/></label>
      <label>
        "Stage"
        <select value={edit @typed.stage}>
          for stage in Stage.all { <option value={stage.name}>{stage.label}</option> }
        </select>
      </label>
      <label>"Closing date" <input type="date" value={edit @typed.closes}/></label>
    </div>
  </FormDialog>
}

view NoteForm(title: Str, target: Target, text: Str) {
  var typed: Text = text

  <FormDialog
    title={title}
    submit="Save"
    can_submit={not trim(@typed).is_empty()}
    on.submit={save(target, :note(trim(@typed)))}
  >
    <textarea aria-label="Note" value={edit @typed} autofocus></textarea>
  </FormDialog>
}

// If the book refuses, the form stays open with what was typed.
pub fn save(target: Target, content: Content) -> ignorable Bool {
  now = Clock.now()
  saved = store.change("Saved the {content.noun()}", book => match target {
    :add_to(company) => _ = book.add_record(company, content, now)
    :rewrite(id, seen) => book.rewrite_record(id, seen, content)
  })

  if saved is not none { dialogs.close() }
  saved is not none
}

pub view RecordButtons(id: RecordId, on.delete) {
  content = (store.book.records.get(id) else return).content

  <div class="record-buttons">
    <button
      class="ghost icon small"
      aria-label="Edit {content.title()}"
      data-tip="Edit"
      on.click={dialogs.open(:record(:rewrite(id, content), content))}
    >
      <Icon name={icons.pencil}/>
    </button>
    <button
      class="ghost icon small"
      aria-label="Move {content.title()}"
      data-tip="Move"
      on.click={dialogs.open(:move(id, content))}
    >
      <Icon name={icons.arrow_right_left}/>
    </button>
    <button
      class="ghost icon small"
      aria-label="Delete {content.title()}"
      data-tip="Delete"
      on.click={if await delete(id, content) { await on.delete() }}
    >
      <Icon name={icons.trash_2}/>
    </button>
  </div>
}

// This asks first, since a double click would otherwise take the next row too, and Undo only goes
// back one step.
fn delete(id: RecordId, take content: Content) -> Bool {
  question = "Delete this {content.noun()}?"
  is_sure =
    await dialog.confirm(question, detail: content.title(), accept: "Delete", is_destructive: true)
  is_sure
    and store.change("Deleted the {content.noun()}", book => book.remove_record(id)) is not none
}
