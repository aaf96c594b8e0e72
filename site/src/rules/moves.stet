// A split returns every original record to its original company, even one that's been moved since
// the merge. So a move keeps where it was from, for as long as such a merge is in force.
import ./details { CompanyId }
import ./filing { Filing, Side, fits_after_split }
import ./forwarding { Forwarding }

// `merges` are those that the record was an original of, each by the company that it absorbed.
pub data Move { from: Filing, merges: List<CompanyId> }

// It only names merges that made the company that it's from, and that the record isn't newer than.
pub fn Move.fits(self, forwarding: Forwarding) -> Bool {
  @from.fits(forwarding) and @merges.all(id => {
    forwarding.is_merged(id)
      and forwarding.survivor(id) == forwarding.survivor(@from.home)
      and not @from.is_newer_than_merge(id)
  })
}

// Where a record was before it was moved, if it's an original of the merge that absorbed `leaving`.
pub fn moved_from(moves: [Move], leaving: CompanyId) -> Filing? {
  moves.first_where(move => move.merges.has(leaving))?.from
}

// A record's moves once `leaving` has been split off. If that takes a move back, the later ones go
// with it.
pub fn moves_after_split(
  moves: [Move],
  leaving: CompanyId,
  answer: Side?,
  before: Forwarding,
) -> List<Move> {
  standing = moves.find_where(move => move.merges.has(leaving)) else moves.size
  moves[..standing]
    .map(move => move.after_split(leaving, answer, before))
    .filter(move => not move.merges.is_empty())
}

// A merge that ends up on the other side has no more to do with the record.
fn Move.after_split(self, leaving: CompanyId, answer: Side?, before: Forwarding) -> Move {
  from = @from.after_split(leaving, answer, before)
  goes = before.is_within(from.home, leaving)
  Move {
    from,
    merges: @merges.filter(id => id != leaving and before.is_within(id, leaving) == goes),
  }
}

pub proof fn moves_fit_after_split(
  moves: [Move],
  leaving: CompanyId,
  answer: Side?,
  before: Forwarding,
  after: Forwarding,
) {
  require every move in moves { move.fits(before) }
  require every id: CompanyId { id == leaving or after.keeper(id) == before.keeper(id) }
  require every id: CompanyId {
    after.is_merged(id) == (id != leaving and before.is_merged(id))
      and after.survivor(id)
        == if before.is_within(id, leaving) { leaving } else { before.survivor(id) }
  }

  require every id: CompanyId {
    every company: CompanyId {
      if after.is_within(id, company) { before.is_within(id, company) }
    }
  }

  claim every move in moves_after_split(moves, leaving, answer, before) { move.fits(after) }

  prove every move in moves { move.after_split(leaving, answer, before).fits(after) } by {
    fits_after_split(move.from, leaving, answer, before, after)
  }
}
