// Whose a record or an edit is, and who else might have a claim to it.
import ./details { CompanyId }
import ./forwarding { Forwarding, follows_its_keeper }

// `home` is the company that it was added to, and a merge leaves that as it is. `shared_with` has
// the companies that were merged into `home` at the time. If one of those is split off, somebody
// has to say which side gets it. No clock comes into this, so a wrong one can't confuse a split.
pub data Filing { home: CompanyId, shared_with: List<CompanyId> = [] }

// The two sides of a split.
pub type Side = stays | leaves

// The filing of something that's added to `home` now.
pub fn Filing.under(home: CompanyId, forwarding: Forwarding) -> Filing {
  claim result.home == home
  claim every id: CompanyId {
    result.is_newer_than_merge(id) == (forwarding.is_merged(id) and forwarding.survivor(id) == home)
  }

  claim if not forwarding.is_merged(home) { result.fits(forwarding) }

  Filing { home, shared_with: forwarding.merged_into(home) }
}

pub fn Filing.is_newer_than_merge(self, absorbed: CompanyId) -> Bool { @shared_with.has(absorbed) }

// It's only shared with companies that could be split off from its home. Each was absorbed by the
// home itself, or by another of them.
pub fn Filing.fits(self, forwarding: Forwarding) -> Bool {
  @shared_with.all(id => forwarding.is_merged(id) and not forwarding.is_within(@home, id))
    and @shared_with.all(
      id => forwarding.keeper(id) is some(it) and (it == @home or @shared_with.has(it))
    )
}

pub proof fn is_shared_within_its_company(filing: Filing, forwarding: Forwarding, id: CompanyId) {
  require filing.fits(forwarding) and filing.is_newer_than_merge(id)
  claim forwarding.survivor(id) == forwarding.survivor(filing.home)
  claim forwarding.is_within(id, filing.home)
  decreases forwarding.trails[id].size

  if forwarding.keeper(id) is some(keeper) and keeper != filing.home {
    is_shared_within_its_company(filing, forwarding, keeper)
  }
}

// Whether it only names companies that `earlier` did.
pub spec fn Filing.narrows(self, earlier: Filing) -> Bool {
  (@home == earlier.home or earlier.shared_with.has(@home))
    and every id in @shared_with { earlier.shared_with.has(id) }
}

// The filing once `leaving` has been split off. `before` is the forwarding from before the split,
// and `answer` only counts for something that's newer than the merge.
pub fn Filing.after_split(self, leaving: CompanyId, answer: Side?, before: Forwarding) -> Filing {
  claim if not @is_newer_than_merge(leaving) { result == self }
  claim result.home
    == if @is_newer_than_merge(leaving) and answer == :leaves { leaving } else { @home }
  claim every id in result.shared_with { id != leaving and @shared_with.has(id) }

  // A later split asks about it again only if that's the split of a merge on the side that it's on.
  claim if @is_newer_than_merge(leaving) {
    every id in @shared_with {
      result.is_newer_than_merge(id)
        == (id != leaving and before.is_within(id, leaving) == (answer == :leaves))
    }
  }

  if not @is_newer_than_merge(leaving) { return self }
  goes = answer == :leaves
  Filing {
    home: if goes { leaving } else { @home },
    shared_with: @shared_with.filter(id => id != leaving and before.is_within(id, leaving) == goes),
  }
}

pub proof fn fits_after_split(
  filing: Filing,
  leaving: CompanyId,
  answer: Side?,
  before: Forwarding,
  after: Forwarding,
) {
  require filing.fits(before)
  require every id: CompanyId { id == leaving or after.keeper(id) == before.keeper(id) }
  require every id: CompanyId {
    after.is_merged(id) == (id != leaving and before.is_merged(id))
  }

  require every id: CompanyId {
    every company: CompanyId {
      if after.is_within(id, company) { before.is_within(id, company) }
    }
  }

  claim filing.after_split(leaving, answer, before).fits(after)

  refiled = filing.after_split(leaving, answer, before)
  prove every id in refiled.shared_with {
    after.keeper(id) is some(it) and (it == refiled.home or refiled.shared_with.has(it))
  } by {
    follows_its_keeper(before, id, leaving)
  }
}
