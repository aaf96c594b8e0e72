test "an amount may have a dollar sign, commas between thousands, and cents" {
  (cell, cents) = each(
    ("0", 0),
    ("900", 900_00),
    ("$12,500.50", 12_500_50),
    ("12500.5", 12_500_50),
    ("$ 1,234,567", 1_234_567_00),
    (".05", 5),
    ("$100,000,000,000.00", 100_000_000_000_00),
  )
  expect read_amount(cell)?.units == cents
}

expect read_amount(each("1.200,50", "1.200", "1,20", "0,500", "1234,567", "1,,000", ",100")) is none
expect read_amount(each("-5", "$-5", "-$5", "(5)", "+5", "100000000000.01", "1e3", "1.5e")) is none
expect read_amount(each("$", ".", "5.", "$$5", "5$", "€5", "5k", "1 000", "1.2.3")) is none
expect read_amount("9".repeat(40)) is none

test "any amount is read as the page shows it, and as a plain number" (amount: Amount) {
  expect read_amount("${amount.text().with_commas()}") == amount
  expect read_amount(amount.text().without_trailing_zeros()) == amount
}

test "a stage is one of the five in any case, Closed won or Closed lost" (stage: Stage) {
  expect read_stage(stage.label) == stage and read_stage(stage.label.upper_ascii()) == stage
  expect read_stage("closed WON") == :won and read_stage("Closed lost") == :lost
  expect read_stage(each("Maybe", "Closed", "Closed lead")) is none
}

expect read_date(each("2027-03-04", "3/4/2027", "03/04/2027")) == time.Date.of(2027, 3, 4)
expect read_date(each("13/1/2027", "2/29/2027", "2027-02-30", "0/4/2027", "/4/2027")) is none
expect read_date(each("3/4/27", "2027/3/4", "3-4-2027", "3/4", "3/4/2027 9:00", "46085")) is none
expect read_date(each("0000-03-04", "3/4/0000", "3/4/12027")) is none

test "any date is read in both forms" (date: time.Date) {
  expected = if date.year == 0 { none } else { some(date) }
  expect read_date("{date}") == expected
  expect read_date("{date.month}/{date.day}/{date.year.zero_pad(4)}") == expected
}
