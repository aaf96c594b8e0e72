fn compare(first: Str, second: Str, cities: (Str, Str) = ("Salem", "Salem")) -> Nearness? {
  (try Address.read(first, cities.0)).nearness(try Address.read(second, cities.1))
}

expect compare("12 North Third Street", "12 N. 3rd St.") == :same_address
expect compare("12 Oak Ave, Suite #4", "Ste 4, 12 Oak Avenue") == :same_address
expect compare("12 Oak Ave, 2nd floor", "12 Oak Ave") == :same_address
expect compare("12 Oak Ave #4", "12 Oak Ave, Suite 5") == :same_building
expect compare("12 Oak Ave", "14 Oak Ave") is none
expect compare("n/a", "n/a") is none
expect compare("#", "#") is none

expect compare("12 Oak Ave", "12 Oak Ave", cities: ("Salem, OR", "salem, Oregon")) == :same_address
expect compare("12 Oak Ave", "12 Oak Ave", cities: ("Salem", "")) == :same_address
expect compare("12 Oak Ave", "12 Oak Ave", cities: ("Salem", "Bend")) is none

expect plain_website(" HTTPS://www.Acme.example/") == "acme.example"
expect plain_website("social.example/acme") == "social.example/acme"
expect plain_website("none") is none

expect compare("2nd Floor, 12 Oak Ave", each("12 Oak Ave", "12 Oak Ave, 2nd floor"))
  == :same_address

expect compare("2nd Floor, 12 Oak Ave", "2nd Floor, 14 Oak Ave") is none

test "wherever its floor and its suite are written, an address is in its own building alone" {
  units = each(
    "Suite 4",
    "#4",
    "Apt. 4B",
    "Floor 2",
    "2nd floor",
    "Second Fl",
    "2nd Floor, Suite 4",
    "Suite 4, Floor 2",
  )
  street = each("12 Oak Ave", "12 West 3rd")
  written = each("{units}, {street}", "{street}, {units}")
  expect compare(written, each(street, "{street}, {units}")) == :same_address
  expect compare(written, "{street}, Suite 9") == :same_building
  expect compare(written, written.replace("12", "14")) is none
}
