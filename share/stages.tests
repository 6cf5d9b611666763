fn day(text: Str) -> Date { Date.parse(text) else panic("not a date") }

test "nights are counted from the day of the delivery, across a leap day" {
  expect nights_between(day("2028-02-25"), day("2028-02-25")) == 0
  expect nights_between(day("2028-02-25"), day("2028-03-03")) == 7
}

test "a window's dates are just the days on which its stage is open" {
  (stage, delivered_on) = (each(Stage.week, Stage.month, Stage.three_months), day("2027-12-20"))
  window = stage.window(delivered_on)
  for today in day("2027-12-01").through(day("2028-04-30")) {
    night = nights_between(delivered_on, today)
    expect (open_stage(night) == stage) == (window.first_day <= today <= window.last_day)
    expect stage.has_ended(night) == (today > window.last_day)
  }
}

expect Stage.three_months.window(day("2027-01-01"))
  == Window { first_day: day("2027-04-01"), last_day: day("2027-04-11") }
