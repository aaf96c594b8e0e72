// The page's frame. Each screen is in views/, and says there what its address is.
import browser
import calls { CallError }
import icons { Icon }
import router
import widgets/dialog
import widgets/toasts
import widgets/tooltips
import ./rules/book { Book }
import ./store
import ./views/attached
import ./views/commands
import ./views/companies
import ./views/contacts
import ./views/deals
import ./views/dialogs
import ./views/duplicates
import ./views/merges

// Whichever handler does it, a record is only deleted once the person has said yes.
claim before Book.remove_record(_, _) { dialog.confirm returned true }

// No handler saves the book by another way.
claim never uses Storage.set except [store.save]

// All of this outlasts a move within the page, at which `router.ask_before_leaving` would ask too.
task ask_before_closing {
  run while dialogs.has_entries or attached.has_draft or store.is_unsaved

  window.on_beforeunload(closing => closing.prevent_default())
}

pub view Frame(children: view()) {
  <div class="shell side" on.keydown={commands.press(event)}>
    <header>
      <a class="brand" href="/"><Icon name={icons.book_user}/>"Customer Book"</a>
      <nav>
        <SectionLink section="companies" href="/">
          <Icon name={icons.building_2}/>"Companies"
        </SectionLink>
        <SectionLink section="contacts" href="/contacts">
          <Icon name={icons.users}/>"Contacts"
        </SectionLink>
        <SectionLink section="deals" href="/deals">
          <Icon name={icons.handshake}/>"Deals"
        </SectionLink>
        <SectionLink section="duplicates" href="/duplicates">
          <Icon name={icons.equal_approximately}/>"Duplicates"
          if not store.suggestions.is_empty() {
            <span class="badge warning count">"{store.suggestions.size}"</span>
          }
        </SectionLink>
        <SectionLink section="merges" href="/merges">
          <Icon name={icons.merge}/>"Merges"
        </SectionLink>
      </nav>
      <div class="row tools">
        <button class="ghost" aria-label="Search everything" on.click={dialogs.open(:search)}>
          <Icon name={icons.search}/><span class="wide-only">"Search everything"</span>
        </button>
        <button class="ghost" aria-label="Import and backup" on.click={dialogs.open(:files)}>
          <Icon name={icons.archive}/><span class="wide-only">"Import and backup"</span>
        </button>
      </div>
    </header>
    children()
    <dialogs.OpenDialog/>
    <dialog.ConfirmDialog/>
    <toasts.ToastList/>
    <tooltips.Tooltips/>
  </div>
}

view SectionLink(section: Str, href: Href, children: view()) {
  is_current = (router.segments().first() else "companies") == section

  <a href={href} aria-current={if is_current { "page" }}>
    children()
  </a>
}

view NotFound(_error: CallError) at else in Frame {
  <title>"Not found · Customer Book"</title>
  <main class="flow">
    <div class="empty"><h1>"There’s no such page"</h1><a href="/">"Go to the companies"</a></div>
  </main>
}
