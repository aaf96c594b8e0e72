// The list of deals, and one deal in the detail pane.
import locale
import router
import extra/data_table { FilterOption }
import ../app { Frame }
import ../rules/records { Stage }
import ../rules/rows { DealRow, open_total, stage_total }
import ../store
import ./parts { Blank, CompanyLink, ListAndDetail, Missing, StageBadge, money, opened_number }
import ./record_forms { RecordButtons }

view Deals(children: view()) in Frame {
  live stages = Stage.all.map(stage => FilterOption { value: stage.name, label: stage.label })
  live columns = [
    data_table.column("title", "Deal", cell_class: "wrap", also_shows: ["company"]),
    data_table.column("stage", "Stage", options: @stages, width: 96),
    data_table.column("amount", "Amount", width: 112),
  ]
  live table = data_table.table(
    store.deals,
    row => "{Int(row.id)}",
    @columns,
    default_sort: "-amount",
    is_paged: false,
  )

  <ListAndDetail back="/deals">
    view list() {
      <header>
        <h1>"Deals " <small>"{store.deals.size}"</small></h1>
        <data_table.Filter table={@table} field="stage"/>
      </header>
      <data_table.Search table={@table} label="Search deals"/>
      <data_table.Table table={@table} label="Deals" cards={false} empty="No deals yet.">
        view cell(row, field) {
          match field {
            "title" => <TitleCell row={row}/>
            "stage" => <StageBadge stage={row.stage}/>
            else => "{money(row.amount)}"
          }
        }
      </data_table.Table>
    }
    children()
  </ListAndDetail>
}

view TitleCell(row: DealRow) {
  <div class="named">
    <div>
      <a
        class="row-link"
        href="/deals/{Int(row.id)}"
        aria-current={if opened_number() == Int(row.id) { "page" }}
      >
        {row.title}
      </a>
      <small>{row.company}</small>
    </div>
  </div>
}

view NoDeal() at "/deals" in Deals {
  <title>"Deals · Customer Book"</title>
  <header>
    <hgroup>
      <h2>"{money(open_total(store.deals))} in open deals"</h2>
      <p>"Choose a deal to see it. To add one, open its company."</p>
    </hgroup>
  </header>
  <Pipeline/>
}

view DealScreen(number: Int) at "/deals/{number}" in Deals {
  if store.deals.first_where(row => Int(row.id) == number) is some(deal) {
    <Deal deal={deal}/>
  } else {
    <Missing noun="deal"/>
  }
}

view Deal(deal: DealRow) {
  <title>"{deal.title} · Customer Book"</title>
  <header>
    <hgroup><h2>{deal.title}</h2><p>{deal.company}</p></hgroup>
    <RecordButtons id={deal.id} on.delete={router.replace("/deals")}/>
  </header>
  <div class="segmented stages" role="group" aria-label="Move to stage">
    for stage in Stage.all {
      <button aria-pressed={stage == deal.stage} on.click={move(deal, stage)}>{stage.label}</button>
    }
  </div>
  <dl class="facts">
    <div><dt>"Amount"</dt><dd class="figure">{money(deal.amount)}</dd></div>
    <div><dt>"Stage"</dt><dd><StageBadge stage={deal.stage}/></dd></div>
    <div>
      <dt>"Closing date"</dt>
      <dd>
        if deal.closes is some(day) { {locale.date(day)} } else { <Blank/> }
      </dd>
    </div>
  </dl>
  <div class="card"><CompanyLink id={deal.owner}/></div>
}

fn move(row: DealRow, stage: Stage) {
  if stage == row.stage { return }
  seen = records.Deal { title: row.title, amount: row.amount, stage: row.stage, closes: row.closes }
  moved = records.Deal { ..seen, stage }
  id = row.id
  store.change("Moved to {stage.label}", book => book.rewrite_record(id, :deal(seen), :deal(moved)))
}

pub view Pipeline() {
  live largest = Stage.all.map(stage => stage_total(store.deals, stage).units).max() else 0

  <section>
    <h3>"Deals by stage"</h3>
    <dl class="pipeline">
      for stage in Stage.all {
        total = stage_total(store.deals, stage)
        <div class="stage-{stage.name}">
          <dt>{stage.label}</dt>
          <dd class="track"><div style.width="{percent(total.units, @largest)}%"></div></dd>
          <dd class="number">{money(total)}</dd>
        </div>
      }
    </dl>
  </section>
}

fn percent(share: Int, whole: Int) -> Int { Int(i128(share) * 100 / max(whole, 1)) }
