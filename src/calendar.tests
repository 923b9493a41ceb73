pub fn day(text: Str) -> Day {
  (time.Date.parse(text) else panic("that's a date")).day_number()
}

test "working days are Monday to Friday" (any_day: Day) {
  expect Calendar {}.counts(:working_days, any_day) == (date_of(any_day).weekday() <= 5)
}

test "a limit in working days skips weekends and holidays, and one in calendar days doesn't" {
  var calendar = Calendar {}
  thursday = day("2027-03-25")
  calendar.set_holiday(day("2027-03-26"), "Good Friday", thursday)
  calendar.set_holiday(day("2027-03-27"), "A Saturday", thursday)
  expect calendar.nth_day_after(:working_days, thursday, 1) == day("2027-03-29")
  expect calendar.nth_day_after(:working_days, thursday, 6) == day("2027-04-05")
  expect calendar.nth_day_after(:calendar_days, thursday, 2) == day("2027-03-27")
  expect calendar.count_days(:working_days, thursday, day("2027-04-04")) == 5
  expect calendar.count_days(:working_days, thursday, day("2027-03-01")) == 0
}

test "the day changes at local midnight, in summer time too" {
  var calendar = Calendar {}
  calendar.set_time_zone("America/New_York")
  for (moment, expected) in [
    ("2027-03-02T04:59:59Z", "2027-03-01"),
    ("2027-03-02T05:00:00Z", "2027-03-02"),
    ("2027-07-02T04:00:00Z", "2027-07-02"),
  ] {
    expect calendar.day_at(time.parse(moment) else panic("that's a time")) == day(expected)
  }
}
