// What the book knows about a company itself, apart from the records that are attached to it.
import json { Json }

pub type CompanyId = distinct Int
pub CompanyId is Json

pub table Field | label: Str {
  name          | "Name"
  phone         | "Phone"
  street        | "Street"
  city          | "City"
  website       | "Website"
  industry      | "Industry"
  salesperson   | "Salesperson"
}

pub data Details {
  name: Text = "",
  phone: Text = "",
  street: Text = "",
  city: Text = "",
  website: Text = "",
  industry: Text = "",
  salesperson: Text = "",
}

// Builds the details by asking for each field's value.
pub fn Details.from(value_of: fn(Field) -> Text) -> Details {
  Details {
    name: value_of(:name),
    phone: value_of(:phone),
    street: value_of(:street),
    city: value_of(:city),
    website: value_of(:website),
    industry: value_of(:industry),
    salesperson: value_of(:salesperson),
  }
}

pub fn Details.get(self, field: Field) -> Str {
  match field {
    :name => @name
    :phone => @phone
    :street => @street
    :city => @city
    :website => @website
    :industry => @industry
    :salesperson => @salesperson
  }
}

pub fn Details.gaps_filled_by(self, other: Details) -> List<Field> {
  Field.all.filter(field => @get(field).is_empty() and not other.get(field).is_empty())
}

test "each field reads back what it was built from" (field: Field) {
  expect Details.from(it => it.label).get(field) == field.label
}
