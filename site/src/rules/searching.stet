// Which matches a search shows, and in what order.
import text_search
import unicode { name_key }

// A combobox draws every option that it's given.
const most_shown = 50

// It's found by any part of its `text`. A command has no name, and a merged company has `aliases`.
pub data Findable<T> { item: T, text: Text, name: Text = "", aliases: List<Text> = [] }

// `more` counts the matches that aren't shown.
pub data Found<T> { shown: List<Findable<T>>, more: Int }

pub fn search<T: Copy + Equal + Owned>(all: [Findable<T>], typed: Str) -> Found<T> {
  // Whatever has the very name that's typed comes first, however much else matches.
  claim if (any it in all { name_key(it.name) == name_key(typed) }) {
    result.shown.first() is some(first) and name_key(first.name) == name_key(typed)
  }

  // No match is left out in silence, or while there's room for it.
  claim result.shown.size + result.more == all.count(it => it.matches(typed))
  claim result.more == 0 or result.shown.size == 50
  claim every it in result.shown { all.has(it) and it.matches(typed) }

  (key, query) = (name_key(typed), unicode.trim(typed))
  named = all.filter(it => name_key(it.name) == key)
  others = all.filter(it => name_key(it.name) != key and text_search.contains(it.text, query))
  found = named + others.sorted_by(it => not it.aliases.any(alias => name_key(alias) == key))
  shown = found[..min(found.size, most_shown)]
  Found { shown, more: found.size - shown.size }
}

spec fn Findable.matches(self, typed: Str) -> Bool {
  name_key(@name) == name_key(typed) or text_search.contains(@text, unicode.trim(typed))
}
