part of book

// Who gets each record and edit that's newer than the merge.
pub type Answers = Map<RecordId, Side>

// Undoes the merge that absorbed `leaving`. Any other merges stay, whether earlier or later.
pub fn Book.split(edit self, leaving: CompanyId, answers: Answers) {
  spec before = old self
  claim succeeds == (before.forwarding.is_merged(leaving) and before.is_answered(leaving, answers))
  claim if fails { identical(self, before) }

  // Nothing is lost, added or rewritten.
  claim identical(@entered, before.entered)
  claim every id: RecordId { @records.get(id)?.content == before.records.get(id)?.content }

  // The company takes its links with it, and those of any that were merged into it.
  claim if succeeds {
    every id: CompanyId {
      @survivor(id)
        == if before.forwarding.is_within(id, leaving) { leaving } else { before.survivor(id) }
    }
  }

  // An older record keeps its home, or gets it back, whatever the answers say. A newer one goes
  // where it's told.
  claim if succeeds {
    every id, record in before.records {
      if not before.is_newer(id, record, leaving) {
        @records.get(id) == Record { ..record, filing: before.filing_for(id, record, leaving) }
      } else {
        answers.has(id)
          and @owner(@records[id])
            == if answers[id] == :leaves { leaving } else { before.owner(record) }
      }
    }
  }

  claim every id, _ in @moves { before.moves.has(id) }

  // No edit is lost, and one that's newer goes where it's told too.
  claim if succeeds {
    every change in before.changes {
      if change is :edited(it) {
        @changes.has(:edited(Edit {
          ..it,
          filing: it.filing.after_split(leaving, answers.get(it.id), before.forwarding),
        }))
      }
    }
  }

  claim if succeeds {
    before.gives_values_back(before.changes, @changes, leaving, answers)
  }

  // No other merge's pick turns into a blank that hides the kept company's value.
  claim every company: CompanyId {
    every field: Field {
      if is_picked(@changes, company, field) and @offers_blank(@changes, company, field) {
        before.offers_blank(before.changes, company, field)
      }
    }
  }

  // No value that a remaining merge had kept or picked turns blank while either company has one.
  claim every company: CompanyId {
    every field: Field {
      if @forwarding.is_merged(company) and @ends_blank(@changes, company, field) {
        before.ends_blank(before.changes, company, field)
          or (@offers_blank(@changes, company, field) and @keeps_blank(@changes, company, field))
      }
    }
  }

  claim if succeeds { before.settles_picks(before.changes, @changes, leaving) }

  if not @forwarding.is_merged(leaving) { fail Refusal.not_merged }
  if not @is_answered(leaving, answers) { fail Refusal.unanswered }
  (records, moves) = (@refile_records(leaving, answers), @refile_moves(leaving, answers))
  @changes = @refile_changes(leaving, answers)
  @records = records
  @moves = moves
  @forwarding.cut(leaving)

  // The rest is proof that each filing fits the new forwarding.
  prove every id, record in @records { record.filing.fits(@forwarding) } by {
    fits_after_split(
      before.filing_for(id, before.records[id], leaving),
      leaving,
      answers.get(id),
      before.forwarding,
      @forwarding,
    )
  }

  prove every id, made in @moves {
    every move in made { move.fits(@forwarding) }
  } by {
    moves_fit_after_split(
      before.moves[id],
      leaving,
      before.answer_about(id, leaving, answers),
      before.forwarding,
      @forwarding,
    )
  }

  prove every change in before.changes {
    if change is :edited(it) {
      it.filing.after_split(leaving, answers.get(it.id), before.forwarding).fits(@forwarding)
    }
  } by {
    if change is :edited(it) {
      fits_after_split(it.filing, leaving, answers.get(it.id), before.forwarding, @forwarding)
    }
  }
}

// A field gets its own value back, unless its side is given a newer edit of it. If that value is
// blank, a company that took in the pair later may have dropped its pick instead, and one that had
// `leaving` in it may have been given a pick.
spec fn Book.gives_values_back(
  self,
  before: [Change],
  after: [Change],
  leaving: CompanyId,
  answers: Answers,
) -> Bool {
  every company: CompanyId {
    every field: Field {
      own = own_source(before, leaving, company, field)
      is_settled = @forwarding.keeper(leaving) is some(keeper)
        and @forwarding.is_within(keeper, company)
        and (keeper != company or gains_pick(@changes, after, company, field))
      source_after(after, company, field) == own
        or gets_edit(@changes, leaving, answers, @forwarding.is_within(company, leaving), field)
        or (is_settled and @is_blank(own, field))
    }
  }
}

// Whether a merge into `company` picks a field in `after` that it didn't pick in `before`.
pub fn gains_pick(before: [Change], after: [Change], company: CompanyId, field: Field) -> Bool {
  after.any(
    change => change is :merged(it)
      and it.kept == company
      and it.taken.has(field)
      and before.any(
        earlier => earlier is :merged(was)
          and was.absorbed == it.absorbed
          and not was.taken.has(field)
      )
  )
}

// Every other merge keeps its choices, apart from those that weren't blank and now would be. There
// it takes the absorbed company's value just if there is one.
spec fn Book.settles_picks(self, before: [Change], after: [Change], leaving: CompanyId) -> Bool {
  every company: CompanyId {
    every field: Field {
      was_picked = is_picked(before, company, field)
      is_blanked = not @ends_blank(before, company, field)
        and if was_picked {
          @offers_blank(after, company, field)
        } else {
          @keeps_blank(after, company, field)
        }

      is_picked(after, company, field)
        == (company != leaving
          and if is_blanked { not @offers_blank(after, company, field) } else { was_picked })
    }
  }
}

spec fn Book.offers_blank(self, changes: [Change], company: CompanyId, field: Field) -> Bool {
  @is_blank(offered_source(changes, company, field), field)
}

spec fn Book.keeps_blank(self, changes: [Change], company: CompanyId, field: Field) -> Bool {
  @is_blank(kept_source(changes, company, field), field)
}

// Whether the value that survives the merge that absorbed `company` is blank.
spec fn Book.ends_blank(self, changes: [Change], company: CompanyId, field: Field) -> Bool {
  if is_picked(changes, company, field) {
    @offers_blank(changes, company, field)
  } else {
    @keeps_blank(changes, company, field)
  }
}

spec fn Book.is_blank(self, source: Source, field: Field) -> Bool {
  match source {
    :typed(value) => value.is_empty()
    :entered(id) => not (@entered.get(id) is some(first) and not first.get(field).is_empty())
  }
}

// Whether the answers give a newer edit of `field` to the side that leaves, or else to the other.
pub spec fn gets_edit(
  changes: [Change],
  leaving: CompanyId,
  answers: Answers,
  is_leaving: Bool,
  field: Field,
) -> Bool {
  any change in changes {
    change is :edited(it)
      and it.field == field
      and it.filing.is_newer_than_merge(leaving)
      and (answers.get(it.id) == :leaves) == is_leaving
  }
}

// The records that were added or moved in while `leaving` was part of their company.
pub fn Book.newer_records(self, leaving: CompanyId) -> Map<RecordId, Record> {
  @records.filter((id, record) => @is_newer(id, record, leaving))
}

pub fn Book.newer_edits(self, leaving: CompanyId) -> List<Edit> {
  claim every it: Edit {
    result.has(it) == (@changes.has(:edited(it)) and it.filing.is_newer_than_merge(leaving))
  }

  claim every id: RecordId {
    result.count(it => it.id == id) <= @changes.count(it => it.has_id(id))
  }

  @edits().filter(it => it.filing.is_newer_than_merge(leaving))
}

pub fn Book.is_answered(self, leaving: CompanyId, answers: Answers) -> Bool {
  @records.all((id, record) => answers.has(id) or not @is_newer(id, record, leaving))
    and @newer_edits(leaving).all(it => answers.has(it.id))
}

fn Book.refile_records(self, leaving: CompanyId, answers: Answers) -> Map<RecordId, Record> {
  claim every id: RecordId { result.has(id) == @records.has(id) }
  claim every id, record in result {
    record == @refile(id, @records[id], leaving, answers.get(id))
  }

  var refiled = Map<RecordId, Record>()
  for id, record in @records { refiled[id] = @refile(id, record, leaving, answers.get(id)) }
  refiled
}

fn Book.refile(self, id: RecordId, record: Record, leaving: CompanyId, answer: Side?) -> Record {
  filing = @filing_for(id, record, leaving).after_split(leaving, answer, @forwarding)
  Record { ..record, filing }
}

fn Book.refile_moves(self, leaving: CompanyId, answers: Answers) -> Map<RecordId, List<Move>> {
  claim every id, made in result {
    @moves.has(id)
      and made
        == moves_after_split(@moves[id], leaving, @answer_about(id, leaving, answers), @forwarding)
  }

  var refiled = Map<RecordId, List<Move>>()
  for id, made in @moves {
    standing = moves_after_split(made, leaving, @answer_about(id, leaving, answers), @forwarding)
    if not standing.is_empty() { refiled[id] = standing }
  }

  refiled
}

// An answer also holds for where the record was moved from, so that a later split doesn't undo it.
fn Book.answer_about(self, id: RecordId, leaving: CompanyId, answers: Answers) -> Side? {
  if @is_newer(id, try @records.get(id), leaving) { answers.get(id) } else { none }
}

// Drops the merge itself, which gives each side its own values back. A later merge may have kept or
// picked one of the values that go, so those are settled too, oldest first.
fn Book.refile_changes(self, leaving: CompanyId, answers: Answers) -> List<Change> {
  proved require @forwarding.is_merged(leaving)
  claim @gives_values_back(@changes, result, leaving, answers)
  claim @settles_picks(@changes, result, leaving)
  claim @keeps_the_rest(@changes, result, leaving, answers)

  var refiled = List<Change>()
  for at, change in @changes {
    invariant @gives_values_back(@changes[..at], refiled, leaving, answers)
    invariant @settles_picks(@changes[..at], refiled, leaving)
    invariant @keeps_the_rest(@changes[..at], refiled, leaving, answers)
    invariant @leaves_others_alone(@changes[..at], refiled, leaving)

    match change {
      :edited(it) => {
        proof if it.filing.is_newer_than_merge(leaving) {
          is_shared_within_its_company(it.filing, @forwarding, leaving)
        }

        refiled.push(:edited(@refile_edit(it, leaving, answers)))
      }
      :merged(it) => if it.absorbed != leaving {
        // Both its companies end up on one side, and if it took in `leaving`, it's a later merge.
        proof follows_its_keeper(@forwarding, it.absorbed, leaving)
        proof follows_its_keeper(@forwarding, leaving, it.absorbed)
        proof is_within_the_keeper(@forwarding, leaving, it.absorbed)
        proof is_within_the_keeper(@forwarding, @forwarding.trails[leaving][0], it.absorbed)
        proof leaves_with_its_own(@changes[..at], @forwarding, leaving)
        refiled.push(:merged(@settle(it, leaving, @changes[..at], refiled)))
      }
    }
  }

  refiled
}

fn Book.refile_edit(self, it: Edit, leaving: CompanyId, answers: Answers) -> Edit {
  Edit { ..it, filing: it.filing.after_split(leaving, answers.get(it.id), @forwarding) }
}

// A merge whose value the split leaves blank goes over to its other company. `before` has the
// changes that are older than the merge, and `after` has what the split makes of them.
fn Book.settle(self, merge: Merge, leaving: CompanyId, before: [Change], after: [Change]) -> Merge {
  proved require @leaves_others_alone(before, after, leaving)
  proved require @forwarding.keeper(merge.absorbed) == merge.kept
  claim result == Merge { ..merge, taken: result.taken }
  claim every field: Field {
    from = if merge.taken.has(field) { merge.absorbed } else { merge.kept }
    is_blanked = @is_blank(source_after(after, from, field), field)
      and not @is_blank(source_after(before, from, field), field)
    result.taken.has(field)
      == if is_blanked {
        not @is_blank(source_after(after, merge.absorbed, field), field)
      } else {
        merge.taken.has(field)
      }
  }

  // A value is slow to find, and no other merge's can have changed.
  proof is_within_the_keeper(@forwarding, leaving, merge.absorbed)
  if not @forwarding.is_within(leaving, merge.kept) { return merge }
  taken = Field.all.filter(field => {
    from = if merge.taken.has(field) { merge.absorbed } else { merge.kept }
    if @value_after(after, from, field).is_empty()
        and not @value_after(before, from, field).is_empty() {
      not @value_after(after, merge.absorbed, field).is_empty()
    } else {
      merge.taken.has(field)
    }
  })

  Merge { ..merge, taken }
}
