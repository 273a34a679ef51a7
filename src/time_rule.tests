fn covers(rule: Str, at: Str) -> Bool {
  parsed = TimeRule.parse(rule) else panic("a bad rule")
  parsed.covers(LocalTime.parse(at) else panic("a bad time"))
}

// 2027-01-08 is a Friday.
test "a night rule covers both ends of its own day" {
  night = "fri@22:00-06:00"
  expect covers(night, "2027-01-08T00:00:00Z")
  expect covers(night, "2027-01-08T05:59:59Z")
  expect not covers(night, "2027-01-08T06:00:00Z")
  expect not covers(night, "2027-01-08T21:59:59Z")
  expect covers(night, "2027-01-08T22:00:00Z")
  expect covers(night, "2027-01-08T23:59:59Z")
  expect not covers(night, "2027-01-09T00:00:00Z")
}

test "a rule may end at midnight, written either way" {
  evening = each("fri@18:00-24:00", "fri@18:00-00:00")
  expect covers(evening, "2027-01-08T23:59:59Z")
  expect not covers(evening, "2027-01-08T00:00:00Z")
}

expect LocalTime.parse("2027-01-08T00:30:00+14:00")?.text() == "fri@00:30"
expect LocalTime.parse("2027-01-08T23:30:00.999-11:30")?.text() == "fri@23:30"
expect LocalTime.parse("1969-12-31T23:59:59Z")?.text() == "wed@23:59"
expect LocalTime.parse("9999-12-31T23:59:59Z")?.text() == "fri@23:59"
expect LocalTime.parse("2016-12-31T23:59:60Z")?.text() == "sat@23:59"
expect LocalTime.parse(each("", "2027-02-30T12:00:00Z", "2027-01-08T12:00:00", "12:00")) is none

test "local time is the day and clock as written" (date: time.Date, minute: Minute) {
  offset = each("Z", "+05:45", "-08:00")
  if date.year is 0 | 9999 { return }  // An offset could take these out of RFC 3339's range.
  expect LocalTime.parse("{date}T{clock_text(minute)}:30{offset}")
    == LocalTime { day: Weekday.all[date.weekday() - 1], minute }
}

expect TimeRule.parse("mon-wed,sat@08:00-18:30")?.text() == "mon,tue,wed,sat@08:00-18:30"
expect TimeRule.parse("fri-mon,sun@22:00-06:00")?.text() == "mon,fri,sat,sun@22:00-06:00"

expect TimeRule.parse(each("daily@00:00-24:00", "tue-mon@00:00-24:00"))?.text()
  == "daily@00:00-24:00"

test "an unclear rule is refused" {
  expect TimeRule.parse("{each("", "monday", "mon-", "mon,", "mon-tue-wed")}@08:00-18:00") is none
  hours = each("", "08:00", "8:00-9:00", "08:00-08:00", "24:00-06:00", "08:60-10:00", "08:00-24:01")
  expect TimeRule.parse("daily@{hours}") is none
}
