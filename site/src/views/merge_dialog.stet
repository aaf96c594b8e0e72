// Picks the surviving value of each field, and merges two companies.
import avatar { Avatar }
import icons { Icon }
import router
import widgets/dialog
import ../rules/details { CompanyId, Details, Field }
import ../rules/rows { describe_records }
import ../store
import ./dialogs { FormDialog }
import ./parts { CompanySearch, opened_number }

pub view MergeDialog(kept: CompanyId, absorbed: CompanyId) {
  // At first, the other company only fills in what the kept one leaves blank.
  var taken = store.book.details(kept).gaps_filled_by(store.book.details(absorbed))
  live ours = store.book.details(kept)
  live theirs = store.book.details(absorbed)
  live name = if @taken.has(:name) { @theirs.name } else { @ours.name }
  live are_separate = store.book.stands(kept) and store.book.stands(absorbed)

  fn pick(field: Field, is_taken: Bool) {
    @taken.retain(other => other != field)
    if is_taken { @taken.push(field) }
  }

  <FormDialog
    title="Merge two companies"
    submit="Merge companies"
    can_submit={@are_separate}
    is_wide={true}
    on.submit={merge(kept, absorbed, @taken, @name)}
  >
    if not @are_separate {
      <p class="alert warning">"One of these companies has just been merged or deleted."</p>
    } else {
      <p class="muted">"Where they differ, pick the value to keep."</p>
      if store.book.are_different(kept, absorbed) {
        <p class="alert warning">"These two were marked as different."</p>
      }
      <div class="picker">
        <div class="picker-row"><span></span><Heading id={kept}/><Heading id={absorbed}/></div>
        for field in Field.all {
          <FieldPicker
            field={field}
            ours={@ours.get(field)}
            theirs={@theirs.get(field)}
            is_taken={@taken.has(field)}
            on.pick={pick(field, value)}
          />
        }
      </div>
      <Outcome kept={kept} absorbed={absorbed} name={@name}/>
    }
  </FormDialog>
}

view Heading(id: CompanyId) {
  <div class="named">
    <Avatar name={store.book.name(id)} class="square wide-only"/>
    <div>
      <strong>{store.book.name(id)}</strong>
      <small>{describe_records(store.book.attached(id).values())}</small>
    </div>
  </div>
}

view FieldPicker(field: Field, ours: Str, theirs: Str, is_taken: Bool, on.pick: Bool) {
  if ours.is_empty() and theirs.is_empty() { return }
  <div class="picker-row pick-{field.name}" role="group" aria-label={field.label}>
    <span class="muted">{field.label}</span>
    if ours == theirs {
      <p class="agreed"><Icon name={icons.check}/>{ours}<small>"in both"</small></p>
    } else {
      <Choice field={field} text={ours} is_picked={not is_taken} on.pick={on.pick(false)}/>
      <Choice field={field} text={theirs} is_picked={is_taken} on.pick={on.pick(true)}/>
    }
  </div>
}

view Choice(field: Field, text: Str, is_picked: Bool, on.pick) {
  <label class="choice">
    <input type="radio" name="keep-{field.name}" checked={is_picked} on.change={on.pick()}/>
    if text.is_empty() { <em>"Leave blank"</em> } else { <span>{text}</span> }
  </label>
}

view Outcome(kept: CompanyId, absorbed: CompanyId, name: Str) {
  live records = store.book.attached(kept).values() + store.book.attached(absorbed).values()

  <div class="outcome named">
    <Avatar name={name} class="square"/>
    <div>
      <p><strong>{name}</strong>" will have {describe_records(@records)}."</p>
      <small>"Links to either company will open it, and you can split the two again later."</small>
    </div>
  </div>
}

fn merge(kept: CompanyId, absorbed: CompanyId, taken: [Field], name: Str) {
  now = Clock.now()
  if store.change("Merged into {name}", book => book.merge(kept, absorbed, taken, now)) is none {
    return
  }

  dialogs.close()
  if opened_number() == Int(absorbed) { router.replace("/companies/{Int(kept)}") }
}

// Finds the other company, for a merge that the page hasn't suggested.
pub view PartnerPicker(id: CompanyId) {
  <dialog.Dialog aria-label="Merge with another company" on.close={dialogs.close()}>
    <h2>"Merge {store.book.name(id)} with…"</h2>
    <CompanySearch except={id} on.pick={dialogs.open(:merge(id, value))}>
      view row(other) {
        <span>
          {other.name} " " <small class="muted">{other.city}</small>
        </span>
      }
    </CompanySearch>
    <footer><button on.click={dialogs.close()}>"Cancel"</button></footer>
  </dialog.Dialog>
}
