// The suggested duplicates, each with its reasons.
import icons { Icon }
import ../app { Frame }
import ../matching/matches { Confidence, Match, Reason }
import ../matching/sharing { most_sharing }
import ../matching/suggestions { Suggestion }
import ../rules/details { CompanyId, Details, Field }
import ../rules/rows { describe_records }
import ../store
import ./dialogs
import ./parts { Blank, CompanyLink }

const page_size = 20
const compared_fields: List<Field> = [:phone, :street, :website]

view Duplicates() at "/duplicates" in Frame {
  var limit = page_size

  <title>"Duplicates · Customer Book"</title>
  <main class="flow">
    <header>
      <hgroup>
        <h1>"Duplicates"</h1>
        <p>"Companies that look like the same customer, with the likeliest first."</p>
      </hgroup>
    </header>
    if store.suggestions.is_empty() {
      <div class="empty">
        <Icon name={icons.sparkles}/>
        <h2>"Nothing to review"</h2>
        <p>"A pair will show up here when two names, phones or addresses look alike."</p>
      </div>
    }
    <div class="stack" tabindex="-1">
      for pair in store.suggestions[..min(@limit, store.suggestions.size)]
          key (pair.first, pair.second) {
        <Pair pair={pair}/>
      }
    </div>
    if store.suggestions.size > @limit {
      <button on.click={@limit += page_size}>"Show more"</button>
    }
    <PassedOver/>
    <MarkedPairs/>
  </main>
}

view Pair(pair: Suggestion) {
  <article
    class="card pair"
    aria-label="{store.book.name(pair.first)} and {store.book.name(pair.second)}"
  >
    <div class="row">
      <ConfidenceBadge level={pair.evidence.confidence()}/>
      <div class="row end">
        <button class="ghost" on.click={mark_different(pair.first, pair.second)}>
          "They’re different"
        </button>
        <button on.click={dialogs.open(:merge(pair.first, pair.second))}>
          <Icon name={icons.merge}/>"Merge…"
        </button>
      </div>
    </div>
    <div class="sides">
      <Entry company={pair.first} entry={pair.evidence.compared.0} reasons={pair.evidence.reasons}/>
      <Entry
        company={pair.second}
        entry={pair.evidence.compared.1}
        reasons={pair.evidence.reasons}
      />
    </div>
    <ul class="reasons">
      for reason in pair.evidence.reasons {
        <li><mark>{reason.label}</mark> " " <span class="muted">{reason.explanation}</span></li>
      }
    </ul>
  </article>
}

// `entry` is what matched, which may be one side of a merge that made `company`.
view Entry(company: CompanyId, entry: Details, reasons: [Reason]) {
  <div class="side-card">
    <CompanyLink id={company}/>
    <dl>
      if entry != store.book.details(company) {
        <dt>"Entered as"</dt><dd class="entered-as">{entry.name}</dd>
      }
      for field in compared_fields {
        text = entry.get(field)
        <dt>{field.label}</dt>
        <dd>
          if text.is_empty() {
            <Blank/>
          } else if reasons.any(reason => reason.field == field) {
            <mark>{text}</mark>
          } else {
            {text}
          }
        </dd>
      }
      <dt>"Has"</dt>
      <dd>{describe_records(store.book.attached(company).values())}</dd>
    </dl>
  </div>
}

view ConfidenceBadge(level: Confidence) {
  <span class="badge confidence" class.success={level == :strong} class.warning={level == :likely}>
    {level.label}
  </span>
}

// The pause keeps a double click from marking the next pair too, as it moves up under the pointer.
action mark_different(first: CompanyId, second: CompanyId) {
  skip if running

  done = "{store.book.name(first)} and {store.book.name(second)} won’t be suggested again"
  store.change(done, book => book.mark_different(first, second))
  await sleep(500ms)
}

view PassedOver() {
  var shows_all = false
  live values = store.survey.passed_over.map((it, typed) => "{it.0.label}: {typed}")
  live shown = if @shows_all { @values.size } else { min(@values.size, page_size) }

  if @values.is_empty() { return }
  <section class="passed-over">
    <h2>"Passed over"</h2>
    <p class="muted">
      "More than {most_sharing} companies share each of these, so it’s no reason to suggest a pair."
    </p>
    <ul class="list">
      for at, value in @values[..@shown] key at { <li>{value}</li> }
    </ul>
    if @shown < @values.size {
      <button on.click={@shows_all = true}>"Show all {@values.size.with_commas()}"</button>
    }
  </section>
}

view MarkedPairs() {
  live pairs = store.book.different_pairs()

  if @pairs.is_empty() { return }
  <section>
    <h2>"Marked as different"</h2>
    <p class="muted">
      "These are never suggested. To merge a pair anyway, open one and choose “Merge with…”."
    </p>
    <ul class="list marked">
      for pair in @pairs key pair {
        <li>
          <span>
            <a href="/companies/{Int(pair.0)}">{store.book.name(pair.0)}</a>
            " isn’t "
            <a href="/companies/{Int(pair.1)}">{store.book.name(pair.1)}</a>
          </span>
        </li>
      }
    </ul>
  </section>
}

const most_notices = 3

// A company's likeliest duplicates, for its own page.
pub view DuplicateNotices(company: CompanyId) {
  live pairs = store.suggestions.filter(pair => pair.involves(company))

  for pair in @pairs[..min(@pairs.size, most_notices)] key pair.other_than(company) {
    other = store.book.name(pair.other_than(company))
    <div class="notice suspect named">
      <Icon name={icons.equal_approximately}/>
      <div>
        <p>"May be the same as " <strong>{other}</strong></p><small>{summary(pair.evidence)}</small>
      </div>
      <div class="row">
        <button
          class="ghost small"
          aria-label="Different from {other}"
          on.click={mark_different(pair.first, pair.second)}
        >
          "Different"
        </button>
        <button
          class="small"
          aria-label="Merge with {other}"
          on.click={dialogs.open(:merge(pair.first, pair.second))}
        >
          "Merge…"
        </button>
      </div>
    </div>
  }
}

// The whole book's likeliest duplicates, for the first screen.
pub view TopDuplicates() {
  if store.suggestions.is_empty() { return }
  <section class="top-duplicates">
    <div class="row">
      <h3>{store.suggestions.size.with_noun("possible duplicate", "possible duplicates")}</h3>
      <a class="button primary end" href="/duplicates">"Review"</a>
    </div>
    <ul class="list">
      for pair in store.suggestions[..min(store.suggestions.size, most_notices)]
          key (pair.first, pair.second) {
        <li>
          <div>
            "{store.book.name(pair.first)} ≈ {store.book.name(pair.second)}"
            <small>{summary(pair.evidence)}</small>
          </div>
        </li>
      }
    </ul>
  </section>
}

fn summary(evidence: Match) -> Text { evidence.reasons.map(reason => reason.label).join(" · ") }
