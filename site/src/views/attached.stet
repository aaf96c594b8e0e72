// A company's contacts, deals and notes.
import avatar { Avatar }
import icons { Icon }
import locale
import unicode
import widgets/tabs
import ../rules/details { CompanyId }
import ../rules/records { Contact, Content, Deal, RecordId }
import ../rules/rows { ContactRow, DealRow, NoteRow, note_rows }
import ../store
import ./dialogs
import ./parts { StageBadge, When, dotted, money }
import ./record_forms { RecordButtons }

type Tab = contacts | deals | notes

// The tab stays as it is while someone goes from one company to the next.
var tab = Tab.contacts

// A half-written note waits here while its writer looks at something else.
var drafts = Map<CompanyId, Text>()
pub live has_draft = @drafts.any((id, text) => store.book.entered.has(id) and not text.is_blank())

pub view Attached(company: CompanyId) {
  live contacts = store.contacts.filter(contact => contact.owner == company)
  live deals = store.deals.filter(deal => deal.owner == company)
  live notes = note_rows(store.book, company)

  <section>
    <tabs.Tabs
      id="attached"
      aria-label="Records"
      items={Tab.all}
      selected={@tab}
      on.select={@tab = value}
    >
      view label(item) {
        match item {
          :contacts => "Contacts ({@contacts.size})"
          :deals => "Deals ({@deals.size})"
          :notes => "Notes ({@notes.size})"
        }
      }
    </tabs.Tabs>
    <tabs.Panel id="attached" class="attached">
      match @tab {
        :contacts => {
          <Contacts contacts={@contacts}/>
          <AddButton company={company} blank={:contact(Contact { name: "" })}/>
        }
        :deals => {
          <Deals deals={@deals}/>
          <AddButton company={company} blank={:deal(Deal { title: "", amount: 0 })}/>
        }
        :notes => {
          <NewNote company={company}/>
          <Notes notes={@notes}/>
        }
      }
    </tabs.Panel>
  </section>
}

view Contacts(contacts: [ContactRow]) {
  if contacts.is_empty() { <p class="muted">"No contacts yet."</p> }
  <ul class="list">
    for contact in contacts {
      <li>
        <Avatar name={contact.name}/>
        <div>
          <a href="/contacts/{Int(contact.id)}">{contact.name}</a>
          <small>{dotted([contact.role, contact.email, origin(contact.id)])}</small>
        </div>
        <RecordButtons id={contact.id}/>
      </li>
    }
  </ul>
}

view Deals(deals: [DealRow]) {
  if deals.is_empty() { <p class="muted">"No deals yet."</p> }
  <ul class="list">
    for deal in deals {
      <li>
        <div>
          <a href="/deals/{Int(deal.id)}">{deal.title}</a>
          <small>
            {dotted([deal.closes.map(day => locale.date(day)) else "", origin(deal.id)])}
          </small>
        </div>
        <StageBadge stage={deal.stage}/>
        <span class="number amount">{money(deal.amount)}</span>
        <RecordButtons id={deal.id}/>
      </li>
    }
  </ul>
}

view Notes(notes: [NoteRow]) {
  <ul class="list">
    for note in notes {
      <li>
        <div>
          <p class="note">{note.text}</p>
          <small>
            <When at={note.added}/>
            if not origin(note.id).is_empty() { " · {origin(note.id)}" }
          </small>
        </div>
        <RecordButtons id={note.id}/>
      </li>
    }
  </ul>
}

view AddButton(company: CompanyId, blank: Content) {
  <button class="small" on.click={dialogs.open(:record(:add_to(company), blank))}>
    <Icon name={icons.plus}/>"Add {blank.noun()}"
  </button>
}

view NewNote(company: CompanyId) {
  // The note may have been begun on a company that has since been merged into this one.
  live begun_on = store.book.entries_of(company).first_where(id => @drafts.has(id)) else company
  live typed: Text = @drafts.get(@begun_on) else ""
  live text: Text = unicode.trim(@typed)

  <form
    class="new-note"
    on.submit={
      if record_forms.save(:add_to(company), :note(@text)) { @drafts.swap_remove(@begun_on) }
    }
  >
    <textarea
      aria-label="New note"
      placeholder="Write a note…"
      value={@typed}
      on.input={
        if value.is_empty() { @drafts.swap_remove(@begun_on) } else { @drafts[@begun_on] = value }
      }
    ></textarea>
    <button disabled={@text.is_empty()}>"Add note"</button>
  </form>
}

// Says which entry a record came from, if a merge brought it here.
fn origin(id: RecordId) -> Text {
  home = (store.book.records.get(id) else return "").filing.home
  if store.book.stands(home) { "" } else { "from {store.book.name(home)}" }
}
