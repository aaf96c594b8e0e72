// Finds which entries have a value in common. A value that a crowd shares says nothing about any
// two of them, and there could be too many of its pairs for a browser to hold.
import ../rules/details { CompanyId }

pub const most_sharing = 50

// A value, and the position of the entry that has it. It's filed under its `keys`, and any value
// that shares it is filed under one of those that are `sought`.
pub data Held<T> { entry: Size, value: T, keys: List<Text>, sought: List<Text> }

pub fn held<T>(entry: Size, take value: T, keys: [Text]) -> Held<T> {
  Held { entry, value, keys, sought: keys }
}

pub type Sieve {
  // The listed company that each entry is part of.
  companies: List<CompanyId>,
  // For each entry, the earlier ones of other companies that it has something in common with.
  pub readonly candidates: List<Set<Size>>,
}

pub fn Sieve.new(companies: [CompanyId]) -> Sieve {
  Sieve { companies, candidates: List.filled(companies.size, Set<Size>()) }
}

// Returns the values that too many companies share, and pairs up the entries that share the others.
pub fn Sieve.sift<T: Owned>(
  edit self,
  take values: List<Held<T>>,
  is_shared: fn(T, T) -> Bool,
) -> List<Held<T>> {
  var by_key = Map<Text, List<Size>>()
  for at, it in values {
    for key in it.keys { by_key.get_or_insert(key, []).push(at) }
  }

  var is_common = List<Bool>(), common = List<Held<T>>()
  for it in values {
    sharers = @sharers(it, values, by_key, is_shared)
    is_common.push(sharers is none)
    for other in sharers else continue {
      if @companies[other] != @companies[it.entry] {
        @candidates[max(it.entry, other)].add(min(it.entry, other))
      }
    }
  }

  for at, it in take values {
    if is_common[at] { common.push(it) }
  }

  common
}

// Returns none as soon as there are too many, so that a crowd takes little time.
fn Sieve.sharers<T>(
  self,
  it: Held<T>,
  values: [Held<T>],
  by_key: Map<Text, List<Size>>,
  is_shared: fn(T, T) -> Bool,
) -> List<Size>? {
  var entries = List<Size>(), companies = Set<CompanyId>()
  for key in it.sought {
    for at in by_key.get(key) else continue {
      other = values[at]
      if not is_shared(it.value, other.value) { continue }
      companies.add(@companies[other.entry])
      if companies.size > most_sharing { return none }
      entries.push(other.entry)
    }
  }

  entries
}
