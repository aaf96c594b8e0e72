// The keyboard's shortcuts, and the palette that jumps to any company, contact or deal.
import router
import widgets/combobox
import widgets/dialog
import widgets/shortcuts { Command }
import ../rules/searching { Findable, search }
import ../store
import ./dialogs
import ./parts { MoreMatches, dotted }

type Action = search | new_company | go(Href)

live fixed: List<Command<Action>> = [
  Command { id: :search, label: "Search everything", keys: "mod+k" },
  Command { id: :new_company, label: "New company", keys: "n" },
  Command { id: :go("/"), label: "Go to companies", keys: "g c" },
  Command { id: :go("/duplicates"), label: "Go to duplicates", keys: "g d" },
  Command { id: :go("/merges"), label: "Go to merges", keys: "g m" },
]

var listener = shortcuts.Listener()

pub fn press(key: KeyEvent) {
  if @listener.press(key, @fixed) is some(chosen) { run(chosen) }
}

fn run(chosen: Action) {
  match chosen {
    :search => dialogs.open(:search)
    :new_company => dialogs.open(:new_company)
    :go(address) => router.push(address)
  }
}

fn jump(
  address: Href,
  name: Text,
  details: [Text],
  aliases: [Text] = [],
) -> Findable<Command<Action>> {
  label = dotted([name] + details)
  Findable { item: Command { id: :go(address), label }, text: label, name, aliases }
}

// This isn't `shortcuts.Palette`, which would draw a row for every record in the book.
pub view SearchPalette() {
  var typed = ""
  live commands = @fixed
      .filter(it => it.id is not :search)
      .map(it => Findable { item: it, text: it.label })
    + store.companies.map(
      it => jump(
        "/companies/{Int(it.id)}",
        it.name,
        [it.aliases, it.city],
        aliases: it.other_names(),
      )
    )
    + store.contacts.map(it => jump("/contacts/{Int(it.id)}", it.name, [it.company]))
    + store.deals.map(it => jump("/deals/{Int(it.id)}", it.title, [it.company]))
  live found = search(@commands, @typed)

  <dialog.Dialog aria-label="Search everything" on.close={dialogs.close()}>
    <combobox.Combobox
      aria-label="Find"
      class="dialog-search"
      placeholder="Find a company, contact or deal"
      mode={:always_open}
      text={@typed}
      options={@found.shown.map(it => it.item)}
      on.input={@typed = value}
      on.pick={
        dialogs.close()
        run(value.id)
      }
    >
      view row(command) {
        <span>{command.label}</span>
        if not command.keys.is_empty() { <shortcuts.KeyCaps keys={command.keys}/> }
      }
    </combobox.Combobox>
    <MoreMatches count={@found.more}/>
  </dialog.Dialog>
}
