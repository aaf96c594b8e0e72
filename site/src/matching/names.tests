fn compare(first: Str, second: Str) -> Likeness? { Name(first).likeness(Name(second)) }

expect compare("Acme, Inc.", "The ACME Corporation") == :same
expect compare("Okafor Bros. Mfg", "Okafor Brothers Manufacturing Co., Ltd.") == :same
expect compare("Salt & Pine Café", "Salt and Pine Cafe") == :same
expect compare("North Wind", "Northwind") == :same
expect compare("株式会社 山田", "株式会社山田") == :same
expect compare("Hale & Marsh", "Marsh and Hale LLP") == :reordered
expect compare("Kestrel Freight", "Kestral Frieght") == :misspelled
expect compare("Katherine's", "Catherines") == :misspelled
expect compare("Juniper", "Juniper Dental Group") == :shortened
expect compare("C.R.M. Inc", "Cascade Ridge Medical") == :initials

expect compare("Acme", "Acne") is none
expect compare("Studio 54", "Studio 55") is none
expect compare("Summit Dental", "Summit Roofing") is none
expect compare("Alder Inc", "Birch Inc") is none
expect compare("???", "!!!") is none

// One slip is allowed from six letters, and two from twelve.
expect compare("Alder", "Aldor") is none
expect compare("Walder", "Waldor") == :misspelled
expect compare("Bridgewater", "Bridgewotar") is none
expect compare("Bridgewaters", "Bridgewotars") == :misspelled
expect compare("Bridgewaters", "Bridgawotars") is none

test "the order of two names makes no difference" (first: Text, second: Text) {
  expect compare(first, second) == compare(second, first)
}
