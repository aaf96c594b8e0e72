// The matcher proposes pairs, and this decides which of them a person sees.
import ../rules/book { Book }
import ../rules/details { CompanyId, Details, Field }
import ./matches { Match }

// Two companies as they stand today. The `evidence` may be about an entry that has since been
// merged into one of them.
pub data Suggestion { first: CompanyId, second: CompanyId, evidence: Match }

pub fn Suggestion.involves(self, company: CompanyId) -> Bool {
  company == @first or company == @second
}

pub fn Suggestion.other_than(self, company: CompanyId) -> CompanyId {
  if company == @first { @second } else { @first }
}

// Both sides of a merge are also compared as they went into it, since a name or a number that lost
// can still give a third entry away.
pub fn entries_to_compare(book: Book) -> List<(CompanyId, Details)> {
  claim every id, _ in book.entered {
    any entry in result {
      entry.0 == id and every field: Field { entry.1.get(field) == book.value(id, field) }
    }
  }

  book.entered.keys().flat_map(id => {
    [(id, book.details(id))] + book.details_before_merges(id).map(earlier => (id, earlier))
  })
}

// Each pair of companies is suggested once, for the first of its matches.
pub fn suggest(book: Book, found: [Match]) -> List<Suggestion> {
  claim every it in result { is_open_question(book, it.first, it.second) }

  // Nobody is asked about a pair that they've marked, under any name that it has taken since.
  claim every it in result {
    every pair in book.different {
      (one, other) = (book.survivor(pair.0), book.survivor(pair.1))
      (it.first, it.second) != (one, other) and (it.first, it.second) != (other, one)
    }
  }

  // The reasons that are given for a pair are about that pair.
  claim every it in result {
    found.has(it.evidence)
      and it.first == book.survivor(it.evidence.first)
      and it.second == book.survivor(it.evidence.second)
  }

  // Nothing else is held back.
  claim every it in found { is_covered(book, result, it) }

  var suggestions = List<Suggestion>(), seen = Set<(CompanyId, CompanyId)>()
  for at, evidence in found {
    invariant every pair in seen { has_pair(suggestions, pair.0, pair.1) }
    invariant every it in found[..at] { is_covered(book, suggestions, it) }

    (first, second) = (book.survivor(evidence.first), book.survivor(evidence.second))
    is_repeat = seen.has((first, second)) or seen.has((second, first))
    if is_repeat or not is_open_question(book, first, second) { continue }
    seen.add((first, second))
    suggestions.push(Suggestion { first, second, evidence })
  }

  suggestions
}

fn is_open_question(book: Book, first: CompanyId, second: CompanyId) -> Bool {
  first != second
    and book.stands(first)
    and book.stands(second)
    and not book.are_different(first, second)
}

spec fn has_pair(suggestions: [Suggestion], first: CompanyId, second: CompanyId) -> Bool {
  any it in suggestions {
    (it.first, it.second) == (first, second) or (it.first, it.second) == (second, first)
  }
}

// This shares no helper with `suggest`, so one that held too much back couldn't excuse itself.
spec fn is_covered(book: Book, suggestions: [Suggestion], found: Match) -> Bool {
  (first, second) = (book.survivor(found.first), book.survivor(found.second))
  is_marked = any pair in book.different {
    today = (book.survivor(pair.0), book.survivor(pair.1))
    today == (first, second) or today == (second, first)
  }

  are_separate = first != second and book.entered.has(first) and book.entered.has(second)
  is_marked or not are_separate or has_pair(suggestions, first, second)
}
