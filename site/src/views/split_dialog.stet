// Separates a company from the one that it was merged into, and asks who gets the newer records.
import avatar { Avatar }
import ../rules/book { Answers }
import ../rules/details { CompanyId, Details, Field }
import ../rules/filing { Side }
import ../rules/split_plan {
  Preview, Question, Return, Subject, carry_out, preview, questions_for, returns_for,
}
import ../store
import ./dialogs { FormDialog }
import ./parts { When, dotted, money }

pub view SplitDialog(leaving: CompanyId) {
  var answers: Answers = Map()
  var marks_different = true
  live questions = questions_for(store.book, leaving)
  live unanswered = @questions.count(question => not @answers.has(question.id))
  live is_merged = store.book.forwarding.is_merged(leaving)
  live labels = side_labels(leaving)

  <FormDialog
    title="Split a merge"
    submit="Split companies"
    can_submit={@is_merged and @unanswered == 0}
    is_wide={true}
    on.submit={split(leaving, @answers, @marks_different)}
  >
    if not @is_merged {
      <p class="alert warning">"These companies are no longer merged."</p>
    } else {
      <p class="muted">"Each company gets back its own details and its original records."</p>
      <div class="sides">
        for side in Side.all {
          if preview(store.book, leaving, @answers, side) is some(outcome) {
            <SideCard outcome={outcome}/>
          }
        }
      </div>
      <Returns returns={returns_for(store.book, leaving)} labels={@labels}/>
      if @questions.is_empty() {
        <p>"Nothing has been added since the merge, so there’s nothing to decide."</p>
      } else {
        <h3>
          "Who gets what’s new since the merge? "
          if @unanswered > 0 { <span class="badge warning">"{@unanswered} to decide"</span> }
        </h3>
        <div class="picker questions">
          for question in @questions {
            <Prompt
              question={question}
              labels={@labels}
              answer={@answers.get(question.id)}
              on.answer={@answers[question.id] = value}
            />
          }
          if @questions.size > 1 {
            <AllToOne
              labels={@labels}
              on.answer={
                @answers = Map.of(@questions, it => (it.id, value))
                dialogs.note_entry()
              }
            />
          }
        </div>
      }
    }
    view beside_buttons() {
      <label>
        <input type="checkbox" checked={edit @marks_different}/>
        "Never suggest these two as duplicates again"
      </label>
    }
  </FormDialog>
}

// What to call each side, which stays put while the answers change. Two companies that were merged
// by mistake are likely to have much the same name, so their cities are shown too.
fn side_labels(leaving: CompanyId) -> List<Details> {
  var labels: List<Details> =
    Side.all.filter_map(side => preview(store.book, leaving, Map(), side)?.details)
  if labels is [first, second] and first.name == second.name {
    labels[0].name += " (first)"
    labels[1].name += " (second)"
  }

  labels
}

const listed_fields: List<Field> = [:phone, :street, :website, :salesperson]

view SideCard(outcome: Preview) {
  shown = outcome.details

  <div class="side-card">
    <div class="named">
      <Avatar name={shown.name} class="square"/>
      <div><strong>{shown.name}</strong><small>{dotted([shown.industry, shown.city])}</small></div>
    </div>
    <dl>
      for field in listed_fields if not shown.get(field).is_empty() {
        <dt>{field.label}</dt>
        <dd>{shown.get(field)}</dd>
      }
      <dt>"Gets"</dt>
      <dd class="gets">{outcome.records}</dd>
    </dl>
  </div>
}

// These change another company's page, so they mustn't come as a surprise.
view Returns(returns: [Return], labels: [Details]) {
  if returns.is_empty() { return }
  <h3>"Moved since the merge, and going back"</h3>
  <ul class="list returns">
    for it in returns {
      (title, kind) = describe(:record(it.content))
      (from, to) = (store.book.name(it.owner), labels[Int(it.side)].name)
      <li><div>{title}<small>"{kind} · Now at {from}, and goes back to {to}"</small></div></li>
    }
  </ul>
}

view Prompt(question: Question, labels: [Details], answer: Side?, on.answer: Side) {
  (title, kind) = describe(question.subject)

  <div class="picker-row" role="group" aria-label={title}>
    <div class="named">
      <div>{title}<small>"{kind} · "<When at={question.at}/></small></div>
    </div>
    for at, label in labels key at {
      side = Side.all[at]
      <label class="choice">
        <input
          type="radio"
          name="owner-{Int(question.id)}"
          checked={answer == side}
          on.change={on.answer(side)}
        />
        <span>{label.name}<small>{label.city}</small></span>
      </label>
    }
  </div>
}

view AllToOne(labels: [Details], on.answer: Side) {
  <div class="picker-row">
    <span></span>
    for at, label in labels key at {
      side = Side.all[at]
      <button
        type="button"
        class="small"
        aria-label="Give all to {label.name}"
        on.click={on.answer(side)}
      >
        "Give all"
      </button>
    }
  </div>
}

// Returns a title, and a word or two about what kind of thing it is.
fn describe(subject: Subject) -> (Text, Text) {
  match subject {
    :record(:contact(contact)) => (contact.name, dotted(["Contact", contact.role]))
    :record(:deal(deal)) => (deal.title, "Deal · {money(deal.amount)}")
    :record(:note(text)) => (text, "Note")
    :edited(it) if it.value.is_empty() => ("{it.field.label} cleared", "Edit")
    :edited(it) => ("{it.field.label}: {it.value}", "Edit")
  }
}

fn split(leaving: CompanyId, answers: Answers, marks_different: Bool) {
  done = store.change("Split off {store.book.name(leaving)}", book => {
    carry_out(edit book, leaving, answers, marks_different)
  })

  if done is not none { dialogs.close() }
}
