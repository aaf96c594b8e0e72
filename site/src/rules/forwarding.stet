// Where each merged company has gone. A merge deletes nothing: the company that's absorbed stays in
// the book and forwards to the one that's kept, so its links and its records follow by themselves.
import json { Json }
import ./details { CompanyId }

// If Birch is merged into Acme, and later Acme into Cedar, then Birch's trail is [Acme, Cedar]. The
// whole trail is kept so that either merge can be split without undoing the other.
pub type Forwarding { pub readonly trails: Map<CompanyId, List<CompanyId>> = Map() }
  // A trail goes through merged companies, and ends at one that stands by itself.
  claim every _, trail in @trails {
    trail.size > 0 and every i in 0..trail.size { @trails.has(trail[i]) == (i < trail.size - 1) }
  }
  // A company goes wherever the one that absorbed it goes.
  claim every _, trail in @trails {
    if @trails.get(trail[0]) is some(onward) { trail[1..] == onward }
  }

pub Forwarding is Json

pub fn Forwarding.new() -> Forwarding { Forwarding {} }

pub fn Forwarding.is_merged(self, id: CompanyId) -> Bool { @trails.has(id) }

// Returns the company that absorbed `id`, which may have been merged into another since.
pub fn Forwarding.keeper(self, id: CompanyId) -> CompanyId? { (try @trails.get(id))[0] }

// Returns the company that `id` is part of today, which is itself unless it has been merged.
pub fn Forwarding.survivor(self, id: CompanyId) -> CompanyId {
  claim not @is_merged(result)
  claim if not @is_merged(id) { result == id }

  trail = @trails.get(id) else return id
  trail[trail.size - 1]
}

// Returns every company that has ended up in `company`, which has to stand by itself.
pub fn Forwarding.merged_into(self, company: CompanyId) -> List<CompanyId> {
  claim every id: CompanyId {
    result.has(id) == (@is_merged(id) and @survivor(id) == company)
  }

  @trails.keys().filter(id => @survivor(id) == company)
}

// Whether `id` is `company`, or was merged into it, directly or by way of others.
pub fn Forwarding.is_within(self, id: CompanyId, company: CompanyId) -> Bool {
  id == company or (@trails.get(id) is some(trail) and trail.has(company))
}

// A merged company is within whatever its keeper is within.
pub proof fn follows_its_keeper(forwarding: Forwarding, id: CompanyId, company: CompanyId) {
  claim if forwarding.keeper(id) is some(keeper) {
    forwarding.is_within(id, company) == (id == company or forwarding.is_within(keeper, company))
  }
}

// Whatever is within a merged company is within its keeper too, and so there are no circles.
pub proof fn is_within_the_keeper(forwarding: Forwarding, id: CompanyId, company: CompanyId) {
  claim if forwarding.is_within(id, company) and forwarding.keeper(company) is some(keeper) {
    forwarding.is_within(id, keeper) and forwarding.depth(id) > forwarding.depth(keeper)
  }

  decreases forwarding.depth(id)

  if id != company and forwarding.keeper(id) is some(next) {
    is_within_the_keeper(forwarding, next, company)
  }
}

pub proof fn has_the_same_survivor(forwarding: Forwarding, id: CompanyId, company: CompanyId) {
  claim if forwarding.is_within(id, company) {
    forwarding.survivor(id) == forwarding.survivor(company)
  }

  decreases forwarding.depth(id)

  if id != company and forwarding.keeper(id) is some(next) {
    has_the_same_survivor(forwarding, next, company)
  }
}

// How many merges lie between an entry and its survivor.
pub spec fn Forwarding.depth(self, id: CompanyId) -> Int { @trails.get(id)?.size else 0 }

// Of the companies that stand by themselves, an entry is only within its survivor.
pub proof fn is_within_its_survivor(forwarding: Forwarding, id: CompanyId, company: CompanyId) {
  claim forwarding.is_merged(company)
    or forwarding.is_within(id, company) == (forwarding.survivor(id) == company)
}

// Forwards `absorbed`, and everything that had been merged into it, to `kept`.
pub fn Forwarding.join(edit self, kept: CompanyId, absorbed: CompanyId) {
  proved require kept != absorbed and not @is_merged(kept) and not @is_merged(absorbed)
  claim every id: CompanyId { @is_merged(id) == (id == absorbed or old @is_merged(id)) }
  claim every id: CompanyId {
    @keeper(id) == if id == absorbed { some(kept) } else { old @keeper(id) }
  }

  claim every id: CompanyId {
    @survivor(id) == if old @survivor(id) == absorbed { kept } else { old @survivor(id) }
  }

  claim every id: CompanyId {
    every company: CompanyId {
      company == kept or @is_within(id, company) == old @is_within(id, company)
    }
  }

  claim every id: CompanyId {
    if old @is_within(id, kept) { @is_within(id, kept) }
  }

  var trails = Map<CompanyId, List<CompanyId>>()
  for id, trail in @trails {
    invariant every done: CompanyId {
      trails.has(done) == (@trails.has(done) and not _rest.has(done))
    }

    invariant every done, longer in trails {
      longer == if @survivor(done) == absorbed { @trails[done] + [kept] } else { @trails[done] }
    }

    trails[id] = if @survivor(id) == absorbed { trail + [kept] } else { trail }
  }

  trails[absorbed] = [kept]
  @trails = trails
}

// Makes `leaving` stand by itself again, with everything that had been merged into it.
pub fn Forwarding.cut(edit self, leaving: CompanyId) {
  claim every id: CompanyId { @is_merged(id) == (id != leaving and old @is_merged(id)) }
  claim every id: CompanyId { id == leaving or @keeper(id) == old @keeper(id) }
  claim every id: CompanyId {
    @survivor(id) == if old @is_within(id, leaving) { leaving } else { old @survivor(id) }
  }

  claim every id: CompanyId {
    every company: CompanyId {
      if @is_within(id, company) { old @is_within(id, company) }
    }
  }

  var trails = Map<CompanyId, List<CompanyId>>()
  for id, trail in @trails {
    invariant every done: CompanyId {
      trails.has(done) == (done != leaving and @trails.has(done) and not _rest.has(done))
    }

    invariant every done, shorter in trails { shorter == as_far_as(@trails[done], leaving) }

    if id != leaving { trails[id] = as_far_as(trail, leaving) }
  }

  @trails = trails
}

fn as_far_as(trail: [CompanyId], stop: CompanyId) -> List<CompanyId> {
  at = trail.find(stop) else return trail
  trail[..at + 1]
}
