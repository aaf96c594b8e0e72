// Finds the entries that look like the same customer, and says why.
import ../rules/details { CompanyId, Details, Field }
import ./addresses { Address, plain_website }
import ./names { Name }
import ./phones { Phone, read_phones }

pub table Reason  | field: Field | weight: Int | label: Str         | explanation: Str {
  same_name       | :name        | 60          | "Same name"        | "The names match, apart from punctuation, abbreviations and endings like Inc."
  reordered_name  | :name        | 50          | "Same words"       | "The names have the same words in another order."
  misspelled_name | :name        | 45          | "Similar spelling" | "The names are only a typo or two apart."
  shortened_name  | :name        | 30          | "Shortened name"   | "One name is the beginning of the other."
  initials        | :name        | 25          | "Initials"         | "One name is the initials of the other."
  same_phone      | :phone       | 45          | "Same phone"       | "The numbers match, apart from formatting, extensions and codes that were left off."
  same_address    | :street      | 30          | "Same address"     | "The addresses match, apart from abbreviations and parts that were left off."
  same_building   | :street      | 10          | "Same building"    | "The street address matches, but the suite doesn’t."
  same_website    | :website     | 45          | "Same website"     | "Both lead to the same site."
}

// The weight of a pair's reasons has to add up to `least`.
pub table Confidence | least: Int | label: Str {
  strong             | 90         | "Strong match"
  likely             | 55         | "Likely match"
  possible           | 30         | "Possible match"
}

pub data Match {
  first: CompanyId,
  second: CompanyId,
  reasons: List<Reason>,
  // The values that the reasons are about, which may have lost in a merge.
  compared: (Details, Details) = (Details {}, Details {}),
}

pub fn Match.weight(self) -> Int { @reasons.sum(reason => reason.weight) }

pub fn Match.confidence(self) -> Confidence {
  Confidence.all.first_where(level => @weight() >= level.least) else :possible
}

// An entry, made ready to be compared many times.
pub type Profile {
  id: CompanyId,
  entry: Details,
  name: Name,
  phones: List<Phone>,
  address: Address?,
  website: Text?,
}

fn Profile.new(id: CompanyId, entry: Details) -> Profile {
  Profile {
    id,
    entry,
    name: Name(entry.name),
    phones: read_phones(entry.phone),
    address: Address.read(entry.street, entry.city),
    website: plain_website(entry.website),
  }
}

pub fn profiles_of(entries: [(CompanyId, Details)]) -> List<Profile> {
  entries.map(((id, entry)) => Profile(id, entry))
}

fn Profile.keys(self) -> List<Text> {
  var keys = @name.keys()
  for phone in @phones {
    // An entry that had one key twice would be compared with itself.
    if not keys.has(phone.key()) { keys.push(phone.key()) }
  }

  if @address is some(address) { keys.push(address.key()) }
  if @website is some(website) { keys.push("website {website}") }
  keys
}

table name_reason(likeness: names.Likeness) -> Reason {
  :same       => :same_name
  :reordered  => :reordered_name
  :misspelled => :misspelled_name
  :shortened  => :shortened_name
  :initials   => :initials
}

fn compare(first: Profile, second: Profile) -> Match? {
  var reasons = List<Reason>()
  if first.name.likeness(second.name) is some(likeness) { reasons.push(name_reason(likeness)) }
  if first.phones.any(one => second.phones.any(other => one.matches(other))) {
    reasons.push(:same_phone)
  }

  if first.address is some(one)
      and second.address is some(other)
      and one.nearness(other) is some(nearness) {
    reasons.push(if nearness == :same_address { :same_address } else { :same_building })
  }

  if first.website is not none and first.website == second.website { reasons.push(:same_website) }
  found = Match { first: first.id, second: second.id, reasons }
  if found.weight() >= Confidence.possible.least {
    Match { ..found, compared: (first.entry, second.entry) }
  } else {
    none
  }
}

// Returns the strongest first. To stay quick in a large book, it only compares entries that share a
// key.
pub fn find_matches(profiles: [Profile]) -> List<Match> {
  var by_key = Map<Text, List<Int>>(), found = List<Match>()
  for at, profile in profiles {
    var candidates = Set<Int>()
    for key in profile.keys() {
      edit earlier = by_key.get_or_insert(key, [])
      for other in earlier { candidates.add(other) }
      earlier.push(at)
    }

    for other in candidates { found.push(compare(profiles[other], profile) else continue) }
  }

  found.sort_by(it => (-it.weight(), Int(it.first), Int(it.second)))
  found
}

// The matches of a company that hasn't been added yet, strongest first. It's the `second` of each,
// under an id that no company has.
pub fn matches_for(draft: Details, profiles: [Profile]) -> List<Match> {
  newcomer = Profile(CompanyId(0), draft)
  profiles.filter_map(profile => compare(profile, newcomer)).sorted_by(it => -it.weight())
}
