// The list of contacts, and one contact in the detail pane.
import avatar { Avatar }
import icons { Icon }
import router
import extra/data_table
import ../app { Frame }
import ../rules/rows { ContactRow }
import ../store
import ./parts { Blank, CompanyLink, ListAndDetail, Missing, PhoneLink, dotted, opened_number }
import ./record_forms { RecordButtons }

view Contacts(children: view()) in Frame {
  live columns = [
    data_table.column("name", "Contact", cell_class: "wrap", also_shows: [
      "role", "email", "phone",
    ]),
    data_table.column("company", "Company", width: 180, cell_class: "wrap"),
  ]
  live table = data_table.table(
    store.contacts,
    row => "{Int(row.id)}",
    @columns,
    default_sort: "name",
    is_paged: false,
  )

  <ListAndDetail back="/contacts">
    view list() {
      <header><h1>"Contacts " <small>"{store.contacts.size}"</small></h1></header>
      <data_table.Search table={@table} label="Search contacts"/>
      <data_table.Table table={@table} label="Contacts" cards={false} empty="No contacts yet.">
        view cell(row, field) {
          if field == "name" { <NameCell row={row}/> } else { {row.company} }
        }
      </data_table.Table>
    }
    children()
  </ListAndDetail>
}

view NameCell(row: ContactRow) {
  <div class="named">
    <Avatar name={row.name}/>
    <div>
      <a
        class="row-link"
        href="/contacts/{Int(row.id)}"
        aria-current={if opened_number() == Int(row.id) { "page" }}
      >
        {row.name}
      </a>
      <small>{row.role}</small>
    </div>
  </div>
}

view NoContact() at "/contacts" in Contacts {
  <title>"Contacts · Customer Book"</title>
  <div class="empty">
    <Icon name={icons.users}/>
    <h2>"Choose a contact"</h2>
    <p>"To add someone new, open their company."</p>
  </div>
}

view ContactScreen(number: Int) at "/contacts/{number}" in Contacts {
  if store.contacts.first_where(row => Int(row.id) == number) is some(contact) {
    <Contact contact={contact}/>
  } else {
    <Missing noun="contact"/>
  }
}

view Contact(contact: ContactRow) {
  <title>"{contact.name} · Customer Book"</title>
  <header>
    <Avatar name={contact.name} class="large"/>
    <hgroup><h2>{contact.name}</h2><p>{dotted([contact.role, contact.company])}</p></hgroup>
    <RecordButtons id={contact.id} on.delete={router.replace("/contacts")}/>
  </header>
  <dl class="facts roomy">
    <div>
      <dt>"Email"</dt>
      <dd>
        if contact.email.is_empty() {
          <Blank/>
        } else {
          <a href="mailto:{contact.email}">{contact.email}</a>
        }
      </dd>
    </div>
    <div><dt>"Phone"</dt><dd><PhoneLink number={contact.phone}/></dd></div>
  </dl>
  <div class="card"><CompanyLink id={contact.owner}/></div>
}
