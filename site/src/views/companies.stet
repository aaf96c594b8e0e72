// The list of companies, and what's beside it before one is opened.
import avatar { Avatar }
import router
import extra/data_table
import ../app { Frame }
import ../rules/details { CompanyId }
import ../rules/records { Stage }
import ../rules/rows { CompanyRow, open_total, stage_total }
import ../store
import ./company
import ./parts { Blank, ListAndDetail, dotted, money }

pub view Companies(children: view()) in Frame {
  live columns = [
    data_table.column("name", "Company", cell_class: "wrap", also_shows: [
      "aliases", "city", "phone",
    ]),
    data_table.column("pipeline", "Open deals", width: 120),
  ]
  live table = data_table.table(
    store.companies,
    row => "{Int(row.id)}",
    @columns,
    default_sort: "name",
    is_paged: false,
  )
  live opened = opened_company()

  <ListAndDetail is_open={not router.segments().is_empty()} back="/">
    view list() {
      <header>
        <h1>"Companies " <small>"{store.companies.size}"</small></h1>
      </header>
      <data_table.Search table={@table} label="Search companies"/>
      <data_table.Table table={@table} label="Companies" cards={false} empty="No companies yet.">
        view cell(row, field) {
          if field == "name" {
            <NameCell row={row} is_open={@opened == row.id}/>
          } else if row.pipeline == 0 {
            <Blank/>
          } else {
            {money(row.pipeline)}
          }
        }
      </data_table.Table>
    }
    children()
  </ListAndDetail>
}

fn opened_company() -> CompanyId? {
  number = try (try router.segments().get(1)).to_int()
  store.book.open(CompanyId(number))
}

view NameCell(row: CompanyRow, is_open: Bool) {
  <div class="named">
    <Avatar name={row.name} class="square"/>
    <div>
      <a class="row-link" href="/companies/{Int(row.id)}" aria-current={if is_open { "page" }}>
        {row.name}
      </a>
      <small>{dotted([row.city, row.contacts.with_noun("contact", "contacts")])}</small>
    </div>
  </div>
}

view Overview() at "/" in Companies {
  <title>"Customer Book"</title>
  <header>
    <hgroup>
      <h2>"One customer, one entry"</h2>
      <p>
        "Merge the companies that were entered twice. Nothing is lost, and any merge can be split later."
      </p>
    </hgroup>
  </header>
  <dl class="stats">
    <div><dt>"Companies"</dt><dd>"{store.companies.size}"</dd></div>
    <div><dt>"Contacts"</dt><dd>"{store.contacts.size}"</dd></div>
    <div><dt>"Open deals"</dt><dd>{money(open_total(store.deals))}</dd></div>
  </dl>
  <Pipeline/>
}

view Pipeline() {
  live largest = Stage.all.map(stage => stage_total(store.deals, stage).units).max() else 0

  <section>
    <h3>"Deals by stage"</h3>
    <dl class="pipeline">
      for stage in Stage.all {
        total = stage_total(store.deals, stage)
        <div class="stage-{stage.name}">
          <dt>{stage.label}</dt>
          <dd class="track"><div style.width="{total.units * 100 / max(@largest, 1)}%"></div></dd>
          <dd class="number">{money(total)}</dd>
        </div>
      }
    </dl>
  </section>
}
