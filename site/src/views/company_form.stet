// Adds a company, or edits one.
import router
import unicode
import ../matching/matches { matches_for }
import ../rules/details { CompanyId, Details, Field }
import ../rules/revising { edit_details }
import ../store
import ./dialogs { FormDialog }

pub view CompanyForm(id: CompanyId?) {
  var original = if id is some(company) { store.book.details(company) } else { Details {} }
  var typed: List<Text> = Field.all.map(field => "{@original.get(field)}")
  live draft = Details.from(field => unicode.trim(@typed[Int(field)]))

  <FormDialog
    title={if id is none { "New company" } else { "Edit company" }}
    submit="Save"
    can_submit={not @draft.name.is_empty()}
    on.submit={if id is some(company) { save(company, @original, @draft) } else { add(@draft) }}
  >
    <div class="fields">
      for at, field in Field.all key field {
        <label>
          {field.label}
          <input value={edit @typed[at]} autofocus={field == :name} autocomplete="off"/>
        </label>
      }
    </div>
    if id is none { <LookAlike draft={@draft}/> }
  </FormDialog>
}

// Catches a duplicate before it's made. Its link opens a new tab, so that the form is kept.
view LookAlike(draft: Details) {
  live found = matches_for(draft, store.survey.profiles)

  best = @found.first() else return
  company = store.book.survivor(best.first)

  <p class="alert warning look-alike" role="status">
    <span>
      "This looks like "
      <a href="/companies/{Int(company)}" target="_blank">{store.book.name(company)}</a>
      " ({best.reasons.map(reason => reason.label.lower_ascii()).join(", ")})."
    </span>
  </p>
}

fn add(draft: Details) {
  id = store.change("Added {draft.name}", book => book.add_company(draft)) else return
  dialogs.close()
  router.push("/companies/{Int(id)}")
}

fn save(id: CompanyId, original: Details, draft: Details) {
  if draft == original { return dialogs.close() }
  now = Clock.now()
  saved =
    store.change("Saved {draft.name}", book => edit_details(edit book, id, original, draft, now))
  if saved is not none { dialogs.close() }
}
