import ./helpers { now, two_companies }

test "a mark holds in both directions, and follows a company into a merge and out again" {
  var (book, acme, birch) = two_companies()
  cedar = book.add_company(Details { name: "Cedar" })
  book.mark_different(acme, birch)
  expect book.are_different(birch, acme) and not book.are_different(acme, cedar)
  book.merge(cedar, birch, [], now)
  expect book.different_pairs() == [(acme, cedar)]
  book.split(birch, Map())
  expect book.different_pairs() == [(acme, birch)]
}

test "a mark on a merged company stays with both halves after a split" {
  var (book, acme, birch) = two_companies()
  cedar = book.add_company(Details { name: "Cedar" })
  book.merge(acme, birch, [], now)
  book.mark_different(acme, cedar)
  expect book.different_pairs() == [(acme, cedar)]
  book.split(birch, Map())
  expect book.different_pairs() == [(acme, cedar), (birch, cedar)]
}

test "a mark outlasts a merge of the pair itself" {
  var (book, acme, birch) = two_companies()
  book.mark_different(acme, birch)
  book.merge(birch, acme, [], now)
  expect book.different_pairs().is_empty()
  book.split(acme, Map())
  expect book.are_different(acme, birch)
}

test "a mark on two merged companies covers each entry of both, and no pair within either" {
  var (book, acme, birch) = two_companies()
  cedar = book.add_company(Details { name: "Cedar" })
  dune = book.add_company(Details { name: "Dune" })
  book.merge(acme, birch, [], now)
  book.merge(cedar, dune, [], now)
  book.mark_different(acme, cedar)
  book.split(birch, Map())
  book.split(dune, Map())
  expect book.different_pairs() == [(acme, cedar), (acme, dune), (birch, cedar), (birch, dune)]
}
