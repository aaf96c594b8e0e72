const acme = CompanyId(1)
const birch = CompanyId(2)
const cedar = CompanyId(3)

// Birch is merged into Acme, and then Acme into Cedar.
fn chain() -> Forwarding {
  var forwarding = Forwarding()
  forwarding.join(acme, birch)
  forwarding.join(cedar, acme)
  forwarding
}

fn survivors(forwarding: Forwarding) -> List<CompanyId> {
  [acme, birch, cedar].map(id => forwarding.survivor(id))
}

test "a company forwards through every later merge" {
  expect survivors(chain()) == [cedar, cedar, cedar]
}

test "cutting the earlier merge leaves the later one" {
  var forwarding = chain()
  forwarding.cut(birch)
  expect survivors(forwarding) == [cedar, birch, cedar]
}

test "cutting the later merge leaves the earlier one" {
  var forwarding = chain()
  forwarding.cut(acme)
  expect survivors(forwarding) == [acme, acme, cedar]
}
