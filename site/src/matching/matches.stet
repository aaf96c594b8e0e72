// Finds the entries that look like the same customer, and says why.
import ../rules/details { CompanyId, Details, Field }
import ../rules/forwarding { Forwarding }
import ./addresses { Address, plain_website }
import ./names { Name }
import ./phones { Phone, read_phones }
import ./sharing { Held, Sieve, held }

pub table Reason  | field: Field | weight: Int | label: Str         | explanation: Str {
  same_name       | :name        | 60          | "Same name"        | "The names match, apart from punctuation, abbreviations and endings like Inc."
  reordered_name  | :name        | 50          | "Same words"       | "The names have the same words in another order."
  misspelled_name | :name        | 45          | "Similar spelling" | "The names are only a typo or two apart."
  shortened_name  | :name        | 30          | "Shortened name"   | "One name is the beginning of the other."
  initials        | :name        | 25          | "Initials"         | "One name is the initials of the other."
  same_phone      | :phone       | 45          | "Same phone"       | "The numbers match, apart from formatting, extensions and codes that were left off."
  same_address    | :street      | 30          | "Same address"     | "The addresses match, apart from abbreviations and parts that were left off."
  same_building   | :street      | 10          | "Same building"    | "The street address matches, but the suite doesn’t."
  same_website    | :website     | 45          | "Same website"     | "Both lead to the same site."
}

// The weight of a pair's reasons has to add up to `least`.
pub table Confidence | least: Int | label: Str {
  strong             | 90         | "Strong match"
  likely             | 55         | "Likely match"
  possible           | 30         | "Possible match"
}

pub data Match {
  first: CompanyId,
  second: CompanyId,
  reasons: List<Reason>,
  // The values that the reasons are about, which may have lost in a merge.
  compared: (Details, Details) = (Details {}, Details {}),
}

pub fn Match.weight(self) -> Int { @reasons.sum(reason => reason.weight) }

pub fn Match.confidence(self) -> Confidence {
  Confidence.all.first_where(level => @weight() >= level.least) else :possible
}

// An entry, made ready to be compared many times.
pub type Profile {
  id: CompanyId,
  entry: Details,
  name: Name,
  // So many other names resemble this one that only the same name or the same words count.
  is_vague: Bool = false,
  phones: List<Phone>,
  address: Address?,
  website: Text?,
}

fn Profile.new(id: CompanyId, entry: Details) -> Profile {
  Profile {
    id,
    entry,
    name: Name(entry.name),
    phones: read_phones(entry.phone),
    address: Address.read(entry.street, entry.city),
    website: plain_website(entry.website),
  }
}

pub table Kind | label: Str {
  name         | "Name"
  resemblance  | "Names like"
  phone        | "Phone"
  street       | "Street"
  website      | "Website"
}

// The entries, without the values that too many companies share.
pub type Survey {
  pub readonly profiles: List<Profile>,
  // Each of those values, as it was first typed.
  pub readonly passed_over: Map<(Kind, Text), Text> = Map(),
  sieve: Sieve,
}

pub fn Survey.new(entries: [(CompanyId, Details)], forwarding: Forwarding) -> Survey {
  var survey = Survey {
    profiles: entries.map(((id, entry)) => Profile(id, entry)),
    sieve: Sieve(entries.map(it => forwarding.survivor(it.0))),
  }

  survey.sift_names()
  survey.sift_phones()

  // The second round is for the suites of any building that the first passes over.
  for _ in 0..2 { survey.sift_streets() }
  survey.sift_websites()
  survey
}

fn Survey.sift_names(edit self) {
  names = gather(@profiles, (at, it) => [held(at, it.name, it.name.keys())])
  for it in @sieve.sift(names, (_, _) => true) {
    @pass_over(:name, it.keys[0], copy @profiles[it.entry].entry.name)
    @profiles[it.entry].name = Name("")
  }

  others = gather(@profiles, (at, it) => {
    [Held { entry: at, value: it.name, keys: it.name.loose_keys(), sought: it.name.sought_keys() }]
  })

  for it in @sieve.sift(others, (name, other) => name.resembles(other)) {
    @pass_over(:resemblance, it.value.keys()[0], copy @profiles[it.entry].entry.name)
    @profiles[it.entry].is_vague = true
  }
}

const most_separate_phones = 5

fn Survey.sift_phones(edit self) {
  phones = gather(@profiles, (at, it) => it.phones.map(phone => held(at, phone, [phone.key()])))
  for it in @sieve.sift(phones, (phone, other) => phone.matches(other)) {
    @pass_over(:phone, it.value.digits, it.value.typed)
    @profiles[it.entry].phones.retain(phone => phone != it.value)
  }

  // Each number can bring its own pairs, so a long list of them also counts as one value.
  lists = gather(@profiles, (at, it) => {
    keys = it.phones.map(phone => phone.key())
    sought: List<Text> = if keys.size > most_separate_phones { keys } else { [] }
    [Held { entry: at, value: it.entry.phone, keys, sought }]
  })

  for it in @sieve.sift(lists, (_, _) => true) {
    @pass_over(:phone, it.value, it.value)
    @profiles[it.entry].phones = []
  }
}

fn Survey.sift_streets(edit self) {
  addresses = gather(@profiles, (at, it) => {
    address = it.address else return []
    [held(at, address, [address.key()])]
  })

  for it in @sieve.sift(addresses, (_, _) => true) {
    typed = copy @profiles[it.entry].entry.street
    left = it.value.unit_alone()
    @pass_over(:street, it.keys[0], if left is none { typed } else { it.value.street })
    @profiles[it.entry].address = left
  }
}

fn Survey.sift_websites(edit self) {
  sites = gather(@profiles, (at, it) => {
    site = it.website else return []
    [held(at, site, [site])]
  })

  for it in @sieve.sift(sites, (_, _) => true) {
    @pass_over(:website, it.value, copy @profiles[it.entry].entry.website)
    @profiles[it.entry].website = none
  }
}

fn gather<T: Owned>(
  profiles: [Profile],
  values_of: fn(Size, Profile) -> List<Held<T>>,
) -> List<Held<T>> {
  var values = List<Held<T>>()
  for at, profile in profiles { values.append(values_of(at, profile)) }
  values
}

fn Survey.pass_over(edit self, kind: Kind, key: Text, typed: Text) {
  _ = @passed_over.get_or_insert((kind, key), typed)
}

table name_reason(likeness: names.Likeness) -> Reason {
  :same       => :same_name
  :reordered  => :reordered_name
  :misspelled => :misspelled_name
  :shortened  => :shortened_name
  :initials   => :initials
}

fn compare(first: Profile, second: Profile) -> Match? {
  var reasons = List<Reason>()
  if first.name.likeness(second.name) is some(likeness)
      and not (likeness is :misspelled | :shortened and (first.is_vague or second.is_vague)) {
    reasons.push(name_reason(likeness))
  }

  if first.phones.any(one => second.phones.any(other => one.matches(other))) {
    reasons.push(:same_phone)
  }

  if first.address is some(one)
      and second.address is some(other)
      and one.nearness(other) is some(nearness) {
    reasons.push(if nearness == :same_address { :same_address } else { :same_building })
  }

  if first.website is not none and first.website == second.website { reasons.push(:same_website) }
  found = Match { first: first.id, second: second.id, reasons }
  if found.weight() >= Confidence.possible.least {
    Match { ..found, compared: (first.entry, second.entry) }
  } else {
    none
  }
}

// Returns the strongest first. To stay quick in a large book, it only compares entries that have
// something in common.
pub fn find_matches(survey: Survey) -> List<Match> {
  var found = List<Match>()
  for at, profile in survey.profiles {
    for other in survey.sieve.candidates[at] {
      found.push(compare(survey.profiles[other], profile) else continue)
    }
  }

  found.sort_by(it => (-it.weight(), Int(it.first), Int(it.second)))
  found
}

// The matches of a company that hasn't been added yet, strongest first. It's the `second` of each,
// under an id that no company has.
pub fn matches_for(draft: Details, profiles: [Profile]) -> List<Match> {
  newcomer = Profile(CompanyId(0), draft)
  profiles.filter_map(profile => compare(profile, newcomer)).sorted_by(it => -it.weight())
}
