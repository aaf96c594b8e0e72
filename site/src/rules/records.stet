// The contacts, deals and notes that are attached to companies.
import json { Json }
import time

pub type RecordId = distinct Int
pub RecordId is Json

pub type Dollars = Decimal(2)

// The upper limit keeps the total of a whole book far from overflowing.
pub type Amount = Dollars where 0 <= it <= 100_000_000_000, "Enter from $0 to $100 billion."

pub table Stage | label: Str  | is_open: Bool {
  lead          | "Lead"      | true
  qualified     | "Qualified" | true
  proposal      | "Proposal"  | true
  won           | "Won"       | false
  lost          | "Lost"      | false
}

pub data Contact { name: Text, role: Text = "", email: Text = "", phone: Text = "" }
pub data Deal { title: Text, amount: Amount, stage: Stage = :lead, closes: time.Date? = none }
pub type Content = contact(Contact) | deal(Deal) | note(Text)

pub fn Content.noun(self) -> Str {
  match self {
    :contact(_) => "contact"
    :deal(_) => "deal"
    :note(_) => "note"
  }
}

pub fn Content.title(self) -> Str {
  match self {
    :contact(contact) => contact.name
    :deal(deal) => deal.title
    :note(text) => text
  }
}
