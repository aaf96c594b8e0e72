// Small pieces that several screens share.
import avatar { Avatar }
import icons { Icon }
import locale
import router
import extra/panes { Pane, Panes }
import widgets/combobox
import widgets/relative_time { RelativeTime }
import ../rules/details { CompanyId, Field }
import ../rules/records { Dollars, Stage }
import ../rules/rows { CompanyRow }
import ../rules/searching { Findable, search }
import ../store

pub fn money(amount: Dollars) -> Text {
  locale.money(amount, "USD", decimals: if amount.units % 100 == 0 { 0 } else { 2 })
}

// Joins the pieces of a subtitle, leaving out those that are blank.
pub fn dotted(pieces: [Text]) -> Text { pieces.filter(piece => not piece.is_empty()).join(" · ") }

const list_and_detail = [
  Pane { label: "List", size: 480, least: 320 },
  Pane { label: "Details", least: 400 },
]

const narrow_window = "(max-width: 1100px)"

var is_narrow = Window.matches_media(narrow_window)

task follow_width {
  loop {
    await Window.wait_for(["resize"])
    @is_narrow = Window.matches_media(narrow_window)
  }
}

// The number in an address such as /deals/12.
pub fn opened_number() -> Int? { (try router.segments().get(1)).to_int() }

// A list beside the item that's open. A narrow window has room for just one of them.
pub view ListAndDetail(back: Href, list: view(), children: view()) {
  <main class="browser">
    if not @is_narrow {
      <Panes panes={list_and_detail}>
        view pane(index) {
          if index == 0 {
            <section class="list-pane">list()</section>
          } else {
            <article class="detail-pane">children()</article>
          }
        }
      </Panes>
    } else if opened_number() is not none {
      <article class="detail-pane">
        <a class="back" href={back}><Icon name={icons.arrow_left}/>"Back to the list"</a>
        children()
      </article>
    } else {
      <section class="list-pane">list()</section>
    }
  </main>
}

pub view CompanyLink(id: CompanyId) {
  live shown = store.book.details(id)

  <div class="named">
    <Avatar name={@shown.name} class="square"/>
    <div>
      <a href="/companies/{Int(id)}">{@shown.name}</a>
      <small>{dotted([@shown.industry, @shown.city])}</small>
    </div>
  </div>
}

// Finds a listed company by any of its names.
pub view CompanySearch(except: CompanyId, on.pick: CompanyId, row: view(CompanyRow)) {
  var typed = ""
  live others = store.companies.filter(it => it.id != except).map(it => Findable {
    item: it,
    text: "{it.name} {it.aliases}",
    name: it.name,
    aliases: it.other_names(),
  })

  live found = search(@others, @typed)

  <combobox.Combobox
    aria-label="Other company"
    class="dialog-search"
    placeholder="Type a name"
    mode={:always_open}
    text={@typed}
    options={@found.shown.map(it => it.item)}
    on.input={@typed = value}
    on.pick={on.pick(value.id)}
    row={row}
    autofocus
  />
  <MoreMatches count={@found.more}/>
}

pub view MoreMatches(count: Int) {
  if count == 0 { return }
  <p class="muted more" role="status">
    "{count.with_noun("more match isn’t", "more matches aren’t")} shown. Type more of the name."
  </p>
}

pub view StageBadge(stage: Stage) {
  <span class="badge stage stage-{stage.name}">{stage.label}</span>
}

// RelativeTime only has the date as its title, which needs a mouse.
pub view When(at: Moment) {
  <RelativeTime at={at} is_past={true}/>
  <span class="muted">" ({locale.date_time(at)})"</span>
}

pub view Blank() { <span class="muted">"—"</span> }

pub view PhoneLink(number: Str) {
  if number.is_empty() {
    <Blank/>
  } else if Href.tel(number) is some(href) {
    <a href={href}>{number}</a>
  } else {
    {number}
  }
}

pub view FieldValue(field: Field, value: Str) {
  address = if value.contains("://") { "{value}" } else { "https://{value}" }

  if value.is_empty() {
    <Blank/>
  } else if field == :phone {
    <PhoneLink number={value}/>
  } else if field == :website and value.has('.') and safe_href(address) is some(href) {
    <a href={href} target="_blank" rel="noreferrer">{value}</a>
  } else {
    {value}
  }
}

pub view Missing(noun: Str) {
  <title>"Not found · Customer Book"</title>
  <div class="empty">
    <Icon name={icons.search_x}/>
    <h2>"This {noun} isn’t in the book"</h2>
    <p>"It may have been deleted, or the link may be to a book in another browser."</p>
  </div>
}
