fn matches_in(entries: [Details]) -> List<Match> {
  find_matches(profiles_of(List.filled_by(entries.size, at => (CompanyId(at), entries[at]))))
}

test "a match gives every reason, and the strongest comes first" {
  found = matches_in([
    Details { name: "Juniper" },
    Details { name: "Juniper Dental" },
    Details {
      name: "Acme Inc",
      phone: "503 555 0142",
      street: "1 Oak St",
      website: "acme.example",
    },
    Details {
      name: "ACME",
      phone: "555-0142",
      street: "1 Oak Street",
      website: "www.acme.example",
    },
  ])
  expect found.map(it => it.confidence()) == [:strong, :possible]
  expect found[0].reasons == [:same_name, :same_phone, :same_address, :same_website]
  expect found[1].reasons == [:shortened_name]
}

test "blanks, a shared building or initials aren't enough by themselves" {
  expect matches_in([
    Details { name: "Alder Bakery", street: "1 Oak St #1" },
    Details { name: "Birch", street: "1 Oak St #2" },
    Details { name: "AB" },
    Details { name: "Cedar" },
  ]).is_empty()
}

test "comparing by keys finds all that comparing every pair does" {
  var entries = List<Details>()
  for name in [
    "Kestrel Freight", "Cestrel Freight", "Kestrel Freigt", "Freight Kestrel", "Kestrel", "KF", "?",
  ] {
    entries.push(Details { name })
    for phone in ["555-0142", "+1 503 555 0142"] { entries.push(Details { name, phone }) }
    for street in ["1 Oak St #1", "1 Oak Street #2"] { entries.push(Details { name, street }) }
    entries.push(Details { name, website: "kestrel.example" })
  }

  profiles = List.filled_by(entries.size, at => Profile(CompanyId(at), entries[at]))
  var expected = List<Match>()
  for at, second in profiles {
    expected += profiles[..at].filter_map(first => compare(first, second))
  }

  expect Set.of(matches_in(entries)) == Set.of(expected)
}
