// One company, in the detail pane.
import avatar { Avatar }
import browser
import icons { Icon }
import router
import widgets/menus
import widgets/toasts
import ../rules/details { CompanyId, Field }
import ../rules/rows { open_total, stage_total }
import ../store
import ./attached { Attached }
import ./companies { Companies }
import ./dialogs
import ./duplicates { DuplicateNotices }
import ./merges { MergeNotices }
import ./parts { FieldValue, Missing, dotted, money }

view CompanyScreen(number: Int) at "/companies/{number}" in Companies {
  linked = CompanyId(number)

  if store.book.open(linked) is some(id) {
    if id != linked {
      <p class="alert forwarded" role="status">
        <Icon name={icons.corner_down_right}/>
        "This link was to {store.book.name(linked)}, which has been merged into this company."
      </p>
    }
    <Company key={id} id={id}/>
  } else {
    <Missing noun="company"/>
  }
}

view Company(id: CompanyId) {
  live shown = store.book.details(id)
  live deals = store.deals.filter(deal => deal.owner == id)

  <title>"{@shown.name} · Customer Book"</title>
  <header>
    <Avatar name={@shown.name} class="square large"/>
    <hgroup>
      <h2>{@shown.name}</h2>
      <p>{dotted([@shown.industry, @shown.city])}</p>
    </hgroup>
    <Actions id={id}/>
  </header>
  <div class="notices">
    <DuplicateNotices company={id}/>
    <MergeNotices company={id}/>
  </div>
  <dl class="facts">
    for field in Field.all if field != :name {
      <div>
        <dt>{field.label}</dt><dd><FieldValue field={field} value={@shown.get(field)}/></dd>
      </div>
    }
    <div><dt>"Open deals"</dt><dd class="figure">{money(open_total(@deals))}</dd></div>
    <div><dt>"Won"</dt><dd class="figure">{money(stage_total(@deals, :won))}</dd></div>
  </dl>
  <Attached company={id}/>
}

view Actions(id: CompanyId) {
  <div class="row">
    <button on.click={dialogs.open(:edit_company(id))}><Icon name={icons.pencil}/>"Edit"</button>
    <menus.Menu aria-label="More" class="icon">
      view label() { <Icon name={icons.ellipsis}/> }
      <menus.MenuItem on.click={dialogs.open(:find_partner(id))}>"Merge with…"</menus.MenuItem>
      <menus.MenuItem on.click={copy_link(id)}>"Copy link"</menus.MenuItem>
      <menus.MenuItem on.click={delete(id)}>"Delete company"</menus.MenuItem>
    </menus.Menu>
  </div>
}

action copy_link(id: CompanyId) {
  skip if running

  is_copied = await Clipboard.write("{window.origin}/companies/{Int(id)}")
  toasts.show(if is_copied { "Link copied." } else { "This browser wouldn’t copy the link." })
}

fn delete(id: CompanyId) {
  deleted = store.change("Deleted {store.book.name(id)}", book => book.remove_company(id))
  if deleted is not none { router.push("/") }
}
