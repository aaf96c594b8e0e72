// The keyboard's shortcuts, and the palette that jumps to any company, contact or deal.
import router
import widgets/shortcuts { Command }
import ../store
import ./dialogs
import ./parts { dotted }

type Action = search | new_company | go(Href)

live fixed: List<Command<Action>> = [
  Command { id: :search, label: "Search everything", keys: "mod+k" },
  Command { id: :new_company, label: "New company", keys: "n" },
  Command { id: :go("/"), label: "Go to companies", keys: "g c" },
  Command { id: :go("/duplicates"), label: "Go to duplicates", keys: "g d" },
  Command { id: :go("/merges"), label: "Go to merges", keys: "g m" },
]

var listener = shortcuts.Listener()

pub fn press(key: KeyEvent) {
  if @listener.press(key, @fixed) is some(chosen) { run(chosen) }
}

fn run(chosen: Action) {
  match chosen {
    :search => dialogs.open(:search)
    :new_company => dialogs.open(:new_company)
    :go(address) => router.push(address)
  }
}

fn jump(address: Href, label: [Text]) -> Command<Action> {
  Command { id: :go(address), label: dotted(label) }
}

pub view SearchPalette() {
  live commands = @fixed.filter(command => command.id is not :search)
    + store.companies.map(it => jump("/companies/{Int(it.id)}", [it.name, it.aliases, it.city]))
    + store.contacts.map(it => jump("/contacts/{Int(it.id)}", [it.name, it.company]))
    + store.deals.map(it => jump("/deals/{Int(it.id)}", [it.title, it.company]))

  <shortcuts.Palette commands={@commands} on.run={run(value)} on.close={dialogs.close()}/>
}
