fn utc(text: Str) -> Moment { time.parse(text) else panic("not a timestamp") }

fn reading(date: Str, time_of_day: Str) -> Moment {
  moment_of(time.Date.parse(date) else never, time.TimeOfDay.parse(time_of_day) else never)
}

test "the station is three hours behind UTC in summer, and four in winter" {
  expect reading("2027-01-15", "22:30") == utc("2027-01-16T01:30:00Z")
  expect reading("2026-07-15", "22:30") == utc("2026-07-16T02:30:00Z")
  expect "{today(utc("2027-01-16T02:59:00Z"))}" == "2027-01-15"
  expect "{today(utc("2027-01-16T03:00:00Z"))}" == "2027-01-16"
}

test "a time that the clock shows twice is taken to be the first" {
  expect reading("2026-04-04", "23:30") == utc("2026-04-05T02:30:00Z")
}
