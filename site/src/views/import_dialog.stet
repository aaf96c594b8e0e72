// Shows what importing a sheet would do, and lets the person say what each column is.
import fields
import locale
import extra/data_table
import ../rules/details { CompanyId, Details, Field }
import ../rules/importing {
  Obstacle, Outcome, Reading, Tally, import_rows, preview, read_rows, tally,
}
import ../rules/listing { Fault }
import ../rules/rows { describe_records }
import ../rules/sheet { ColumnProblem, Columns, Meaning, Sheet, column_problem }
import ../store
import ./dialogs { FormDialog }
import ./parts { dotted }

pub view ImportDialog(sheet: Sheet) {
  var columns = sheet.usual_columns()
  live problem = column_problem(@columns)
  live rows = read_rows(sheet, @columns) else []
  live outcomes = preview(store.book, @rows)

  <FormDialog
    title="Import a sheet"
    submit="Import"
    can_submit={@outcomes.any(outcome => outcome is :added(_) | :found)}
    is_wide={true}
    on.submit={import_sheet(@rows, @outcomes)}
  >
    <p class="muted">"Nothing changes until you import it."</p>
    // A long table would otherwise take the focus, and scroll this out of sight.
    <div class="outcome" role="status" tabindex="-1" autofocus>
      if @problem is none {
        <Summary outcomes={@outcomes}/>
      } else {
        "The sheet can’t be imported with these columns."
      }
    </div>
    <h3>"Columns"</h3>
    <ColumnTable sheet={sheet} columns={edit @columns}/>
    if @outcomes.any(outcome => outcome is :left_out(_)) {
      <h3>"Rows that are left out"</h3>
      <LeftOutTable sheet={sheet} rows={@rows} outcomes={@outcomes}/>
    }
    view beside_buttons() {
      if @problem is some(problem) {
        <span class="danger column-problem" role="alert">{explain_columns(problem)}</span>
      }
    }
  </FormDialog>
}

fn explain_columns(problem: ColumnProblem) -> Text {
  match problem {
    :no_company => "One column has to be read as “{Meaning.company.label}”."
    :read_twice(meaning) => "Only one column can be read as “{meaning.label}”."
  }
}

view Summary(outcomes: [Outcome]) {
  counts = tally(outcomes)
  already_there = counts.already_there.with_noun("row is", "rows are")
  left_out = outcomes.count(outcome => outcome is :left_out(_)).with_noun("is", "are")
  added = describe_additions(counts)

  <strong>
    if added.is_empty() { "There’s nothing to add." } else { "This adds {added}." }
  </strong>
  <div>"{already_there} already in the book, and {left_out} left out."</div>
  if added.is_empty() and outcomes.has(:found) {
    <div>
      "Import it anyway, and the book will remember its rows, so that they aren’t added later."
    </div>
  }
}

// Returns a phrase such as "2 companies and 1 note", which is empty if there's nothing to add.
fn describe_additions(counts: Tally) -> Text {
  kinds = [
    (counts.companies, "company", "companies"),
    (counts.contacts, "contact", "contacts"),
    (counts.deals, "deal", "deals"),
    (counts.notes, "note", "notes"),
  ]
  locale.list(kinds.filter(it => it.0 > 0).map(((count, one, many)) => count.with_noun(one, many)))
}

data ColumnRow { at: Size, heading: Text, sample: Text }
ColumnRow is fields.Fields

view ColumnTable(sheet: Sheet, edit columns: Columns) {
  live listed = List.filled_by(sheet.headings.size, at => ColumnRow {
    at,
    heading: if sheet.headings[at].is_empty() { "Column {at + 1}" } else { sheet.headings[at] },
    sample: sheet.sample(at),
  })

  live headers = [
    data_table.column("heading", "Column and sample", sortable: false, cell_class: "wrap"),
    data_table.column("meaning", "Read as", width: 170, has_data: false),
  ]
  live table = data_table.table(@listed, row => "{row.at}", @headers)

  <data_table.Table table={@table} label="Columns" cards={false} class="sheet-columns">
    view cell(row, field) {
      if field == "heading" {
        <div class="named"><div>{row.heading}<small class="sample">{row.sample}</small></div></div>
      } else {
        <select aria-label="Read {row.heading} as" value={edit @columns[row.at]}>
          <option value="">"Left out"</option>
          for meaning in Meaning.all { <option value={meaning.name}>{meaning.label}</option> }
        </select>
      }
    }
  </data_table.Table>
  if @table.page_count > 1 {
    <data_table.Footer table={@table} label="Pages of columns"/>
  }
}

data LeftOutRow { at: Size, number: Int }
LeftOutRow is fields.Fields

view LeftOutTable(sheet: Sheet, rows: [Reading], outcomes: [Outcome]) {
  live listed = List
    .filled_by(outcomes.size, at => LeftOutRow { at, number: sheet.rows[at].number })
    .filter(row => outcomes[row.at] is :left_out(_))
  live headers = [
    data_table.column("number", "Row", sortable: false, width: 64),
    data_table.column("reason", "Why", cell_class: "wrap", has_data: false),
  ]
  live table = data_table.table(@listed, row => "{row.at}", @headers)

  <data_table.Table table={@table} label="Rows that are left out" cards={false} class="left-out">
    view cell(row, field) {
      if field == "number" {
        "{row.number}"
      } else if outcomes.get(row.at) is some(:left_out(obstacle)) {
        match obstacle {
          :fault(fault) => "{explain_fault(fault)}"
          :several_fit(companies) => {
            "It fits {companies.size} companies:"
            <ul>
              for id in companies key id {
                <li><Candidate id={id} sheet={sheet} rows={rows} outcomes={outcomes}/></li>
              }
            </ul>
          }
        }
      }
    }
  </data_table.Table>
  if @table.page_count > 1 { <data_table.Footer table={@table} label="Pages of rows"/> }
}

fn explain_fault(fault: Fault) -> Text {
  match fault {
    :no_company => "It has no company name."
    :nameless_contact => "Its contact has neither a name nor an email."
    :untitled_deal => "Its deal has no title."
    :bad_amount(cell) => "“{cell}” isn’t an amount from $0 to $100 billion, written like $1,200.50."
    :bad_stage(cell) => "“{cell}” isn’t a stage, such as Lead, Qualified, Proposal, Won or Lost."
    :bad_date(cell) => "“{cell}” isn’t a date, written like 2027-03-04 or, month first, 3/4/2027."
  }
}

// Two companies can have the very same details, so each also has its row or a link. That opens a
// new tab, so that the preview is kept.
view Candidate(id: CompanyId, sheet: Sheet, rows: [Reading], outcomes: [Outcome]) {
  if store.book.stands(id) {
    <a href="/companies/{Int(id)}" target="_blank">{spell_out(store.book.details(id))}</a>
    " ({describe_records(store.book.attached(id).values())})"
  } else if outcomes.find_where(outcome => outcome is :added(it) and it.company == id) is some(at)
      and rows[at] is :sound(listing) {
    "{spell_out(listing.company)} (new, from row {sheet.rows[at].number})"
  }
}

fn spell_out(details: Details) -> Text { dotted(Field.all.map(field => "{details.get(field)}")) }

// If the book refuses, the dialog stays open, and shows what the import would do now.
fn import_sheet(rows: [Reading], shown: [Outcome]) {
  (now, added) = (Clock.now(), describe_additions(tally(shown)))
  done: Text = if added.is_empty() { "Remembered the sheet’s rows" } else { "Imported {added}" }
  if store.change(done, book => import_rows(edit book, rows, shown, now)) is not none {
    dialogs.close()
  }
}
