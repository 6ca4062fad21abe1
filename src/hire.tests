fn date(text: Str) -> Date { Date.parse(text) else panic("that's a date") }

fn march_hire(returned_on: Date? = none) -> Hire {
  Hire { hired_on: date("2027-03-01"), daily_rent: 1.25, minimum_days: 30, returned_on }
}

test "rent runs from the day of hire up to the day of acceptance" {
  expect march_hire().rent(date("2027-02-20")) == 0
  expect march_hire().rent(date("2027-03-01")) == 0
  expect march_hire().rent(date("2028-03-01")) == 457.50  // That year has a leap day.

  returned = march_hire(date("2027-04-10"))
  expect returned.rent(date("2027-04-09")) == 48.75
  expect returned.rent(date(each("2027-04-10", "2027-04-11", "9999-12-31"))) == 50.00
}

test "a box may go back once it has paid for its minimum" {
  expect march_hire().minimum_days_left(date("2027-03-30")) == 1
  expect march_hire().minimum_days_left(date("2027-03-31")) == 0
  expect march_hire().days_charged(date("2027-03-31")) == 30
}
