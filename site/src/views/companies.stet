// The list of companies, and what's beside it before one is opened.
import avatar { Avatar }
import icons { Icon }
import extra/data_table
import ../app { Frame }
import ../rules/details { CompanyId }
import ../rules/rows { CompanyRow, open_total }
import ../store
import ./company
import ./deals { Pipeline }
import ./dialogs
import ./duplicates { TopDuplicates }
import ./parts { Blank, ListAndDetail, dotted, money, opened_number }

pub view Companies(children: view()) in Frame {
  live columns = [
    data_table.column("name", "Company", cell_class: "wrap", also_shows: [
      "aliases", "city", "phone",
    ]),
    data_table.column("pipeline", "Open deals", width: 120),
  ]
  live table = data_table.table(
    store.companies,
    row => "{Int(row.id)}",
    @columns,
    default_sort: "name",
    is_paged: false,
  )
  live opened = if opened_number() is some(number) {
    store.book.open(CompanyId(number))
  } else {
    none
  }

  <ListAndDetail back="/">
    view list() {
      <header>
        <h1>"Companies " <small>"{store.companies.size}"</small></h1>
        <button on.click={dialogs.open(:new_company)}>
          <Icon name={icons.plus}/>"New company"
        </button>
      </header>
      <data_table.Search table={@table} label="Search companies"/>
      <data_table.Table table={@table} label="Companies" cards={false} empty="No companies yet.">
        view cell(row, field) {
          if field == "name" {
            <NameCell row={row} is_open={@opened == row.id}/>
          } else if row.pipeline == 0 {
            <Blank/>
          } else {
            {money(row.pipeline)}
          }
        }
      </data_table.Table>
    }
    children()
  </ListAndDetail>
}

view NameCell(row: CompanyRow, is_open: Bool) {
  <div class="named">
    <Avatar name={row.name} class="square"/>
    <div>
      <a class="row-link" href="/companies/{Int(row.id)}" aria-current={if is_open { "page" }}>
        {row.name}
      </a>
      if store.suspects.has(row.id) { " " <span class="badge warning flag">"Duplicate?"</span> }
      <small>{dotted([row.city, row.contacts.with_noun("contact", "contacts")])}</small>
    </div>
  </div>
}

view Overview() at "/" in Companies {
  <title>"Customer Book"</title>
  <header>
    <hgroup>
      <h2>"One customer, one entry"</h2>
      <p>
        "Merge the companies that were entered twice. Nothing is lost, and any merge can be split later."
      </p>
    </hgroup>
  </header>
  <dl class="stats">
    <div><dt>"Companies"</dt><dd>"{store.companies.size}"</dd></div>
    <div><dt>"Contacts"</dt><dd>"{store.contacts.size}"</dd></div>
    <div><dt>"Open deals"</dt><dd>{money(open_total(store.deals))}</dd></div>
  </dl>
  <TopDuplicates/>
  if not store.deals.is_empty() { <Pipeline/> }
  if store.companies.is_empty() {
    <div class="empty">
      <Icon name={icons.book_open}/>
      <p>"The book is empty. Add a company, or bring in a spreadsheet of them."</p>
      <button class="primary" on.click={dialogs.open(:files)}>"Import companies"</button>
    </div>
  } else if store.is_untouched_sample {
    <p class="muted">
      "This is a sample, with "
      <a href="/merges">"a mistaken merge"</a>
      " to try splitting. When you’re ready, "
      <button class="link" on.click={dialogs.open(:files)}>"start your own book"</button>
      "."
    </p>
  }
}
