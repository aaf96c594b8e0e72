fn named(name: Str, aliases: [Text] = []) -> Findable<Int> {
  Findable { item: 0, text: "{name} {aliases.join(" ")}", name, aliases }
}

fn names_found(all: [Findable<Int>], typed: Str) -> List<Text> {
  search(all, typed).shown.map(it => it.name)
}

test "the very name comes first, then a company that was entered under it, then the rest in order" {
  all = [
    named("Écoles"),
    named("Lycée", aliases: ["ÉCOLE"]),
    named("Ecole"),
    named("École"),
    named("Oak"),
  ]
  expect names_found(all, each("école", " ÉCOLE\u{a0}")) == ["École", "Lycée", "Écoles", "Ecole"]
  expect names_found(all, " ") == all.map(it => it.name)
}

test "fifty matches are shown, and the rest are counted" {
  (count, more) = each((0, 0), (50, 0), (51, 1), (120, 70))
  found = search(List.filled(count, named("Unknown")), each("", "know", "unknown"))
  expect found.shown.size == count - more and found.more == more
}
