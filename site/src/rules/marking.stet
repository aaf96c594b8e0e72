part of book

// Records that two companies aren't the same customer. Every entry that's been merged into either
// is marked too, since a split could otherwise bring back the very names that the person compared.
pub fn Book.mark_different(edit self, first: CompanyId, second: CompanyId) {
  claim succeeds == (first != second and old @stands(first) and old @stands(second))
  claim if succeeds { @different.has((first, second)) }
  claim every pair in old @different { @different.has(pair) }
  claim identical(self, Book { ..old self, different: @different })

  // Every entry of one is marked against every entry of the other, and nothing else is.
  claim if succeeds {
    every one: CompanyId {
      every other: CompanyId {
        if @survivor(one) == first and @survivor(other) == second { @different.has((one, other)) }
      }
    }
  }

  claim every pair in @different {
    (old @different).has(pair)
      or (succeeds and @survivor(pair.0) == first and @survivor(pair.1) == second)
  }

  if first == second or not @stands(first) or not @stands(second) { fail Refusal.not_separate }
  (firsts, seconds) = (@entries_of(first), @entries_of(second))
  pairs = pair_up(firsts, seconds)
  prove every pair in pairs { @entered.has(pair.0) and @entered.has(pair.1) }
  prove every one: CompanyId {
    every other: CompanyId {
      if @survivor(one) == first and @survivor(other) == second { pairs.has((one, other)) }
    }
  }

  @different += pairs.filter(pair => not @different.has(pair))
  prove every pair in pairs { @different.has(pair) }
}

// Marks just these two entries, and none that's been merged with either.
pub fn Book.mark_entries(edit self, one: CompanyId, other: CompanyId) {
  claim succeeds == (@entered.has(one) and @entered.has(other) and one != other)
  claim identical(self, Book { ..old self, different: @different })
  claim every pair: (CompanyId, CompanyId) {
    @different.has(pair) == ((old @different).has(pair) or (succeeds and pair == (one, other)))
  }

  if not @entered.has(one) or not @entered.has(other) { fail Refusal.no_such_company }
  if one == other { fail Refusal.not_separate }
  if not @different.has((one, other)) { @different.push((one, other)) }
}

fn pair_up(firsts: [CompanyId], seconds: [CompanyId]) -> List<(CompanyId, CompanyId)> {
  claim every one in firsts {
    every other in seconds { result.has((one, other)) }
  }

  claim every pair in result { firsts.has(pair.0) and seconds.has(pair.1) }

  firsts.flat_map(one => seconds.map(other => (one, other)))
}

// A company, and then those that have been merged into it.
pub fn Book.entries_of(self, company: CompanyId) -> List<CompanyId> {
  claim every id: CompanyId {
    result.has(id) == (id == company or @survivor(id) == company)
  }

  [company] + @forwarding.merged_into(company)
}

// A mark follows its two companies into whatever they're merged with later.
pub fn Book.are_different(self, first: CompanyId, second: CompanyId) -> Bool {
  @different.any(((one, other)) => {
    today = (@survivor(one), @survivor(other))
    today == (first, second) or today == (second, first)
  })
}

// The marked pairs as they stand today, each once.
pub fn Book.different_pairs(self) -> List<(CompanyId, CompanyId)> {
  claim every pair in result {
    pair.0 != pair.1 and @stands(pair.0) and @stands(pair.1) and @are_different(pair.0, pair.1)
  }

  var pairs = List<(CompanyId, CompanyId)>()
  for (one, other) in @different {
    first = @open(one) else continue
    second = @open(other) else continue
    if first != second and not pairs.has((first, second)) and not pairs.has((second, first)) {
      pairs.push((first, second))
    }
  }

  pairs
}
