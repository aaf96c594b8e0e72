// The merges that are in force, any of which can be split.
import fields
import icons { Icon }
import extra/data_table
import ../app { Frame }
import ../rules/changes { Merge }
import ../rules/details { CompanyId }
import ../rules/rows { aliases }
import ../rules/split_plan { questions_for }
import ../store
import ./dialogs
import ./parts { When }

data MergeRow { absorbed: CompanyId, name: Text, survivor: Text, at: Moment, newer: Int }
pub MergeRow is fields.Fields

fn MergeRow.new(merge: Merge) -> MergeRow {
  MergeRow {
    absorbed: merge.absorbed,
    name: store.book.name(merge.absorbed),
    survivor: store.book.name(store.book.survivor(merge.absorbed)),
    at: merge.at,
    newer: questions_for(store.book, merge.absorbed).size,
  }
}

view Merges() at "/merges" in Frame {
  live columns = [
    data_table.column("name", "Entry", cell_class: "wrap"),
    data_table.column("survivor", "Now part of", cell_class: "wrap"),
    data_table.column("at", "Merged"),
    data_table.column("newer", "Added since", width: 130),
    data_table.actions_column("Actions", width: 130),
  ]
  live rows = store.book.merges().map(merge => MergeRow(merge))
  live table = data_table.table(@rows, row => "{Int(row.absorbed)}", @columns, default_sort: "-at")

  <title>"Merges · Customer Book"</title>
  <main class="flow">
    <header>
      <hgroup>
        <h1>"Merges"</h1>
        <p>"Any of these can be split, however much has happened since."</p>
      </hgroup>
      <data_table.Search table={@table} label="Search merges"/>
    </header>
    <data_table.Table table={@table} label="Merges" empty="No companies are merged.">
      view cell(row, field) {
        match field {
          "survivor" => <a href="/companies/{Int(store.book.survivor(row.absorbed))}">
            {row.survivor}
          </a>
          "at" => <When at={row.at}/>
          "actions" => <SplitButton absorbed={row.absorbed}/>
          else => "{@table.cell_text(row, field)}"
        }
      }
    </data_table.Table>
    if @table.page_count > 1 { <data_table.Footer table={@table}/> }
  </main>
}

// The merges that made a company, for its own page.
pub view MergeNotices(company: CompanyId) {
  live other_names = aliases(store.book, company).join(" · ")

  for merge in store.book.merges()
      if store.book.survivor(merge.absorbed) == company
      key merge.absorbed {
    <div class="notice merged named">
      <Icon name={icons.merge}/>
      <div>
        <strong>{store.book.name(merge.absorbed)}</strong>
        " was merged in "
        <When at={merge.at}/>
        if merge.taken.has(:name) and not @other_names.is_empty() {
          <small>"Also entered as {@other_names}"</small>
        }
      </div>
      <SplitButton absorbed={merge.absorbed}/>
    </div>
  }
}

view SplitButton(absorbed: CompanyId) {
  <button
    class="small"
    aria-label="Split off {store.book.name(absorbed)}"
    on.click={dialogs.open(:split(absorbed))}
  >
    <Icon name={icons.split}/>"Split…"
  </button>
}
