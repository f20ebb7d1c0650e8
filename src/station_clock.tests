import ../share/samples { utc }

fn reading(date: Str, time_of_day: Str) -> Moment {
  moment_of(time.Date.parse(date) else never, time.TimeOfDay.parse(time_of_day) else never)
}

test "the station is three hours behind UTC in summer, and four in winter" {
  expect reading("2027-01-15", "22:30") == utc("2027-01-16T01:30:00Z")
  expect reading("2026-07-15", "22:30") == utc("2026-07-16T02:30:00Z")
  expect "{today(utc("2027-01-16T02:59:00Z"))}" == "2027-01-15"
  expect "{today(utc("2027-01-16T03:00:00Z"))}" == "2027-01-16"
}

test "a time that the clock shows twice is taken to be the first" {
  expect reading("2026-04-04", "23:30") == utc("2026-04-05T02:30:00Z")
}

test "a time that the clock skipped is taken at its earlier reading" {
  expect reading("2026-09-06", "00:30") == utc("2026-09-06T03:30:00Z")
}

test "the clock runs on from an alarm at a time that it repeated or skipped" {
  (day, alarm, later) = each(("2026-04-04", "23:55", "00:04"), ("2026-09-06", "00:30", "00:39"))
  (date, sounded) = (time.Date.parse(day) else never, time.TimeOfDay.parse(alarm) else never)
  details = Details { date, time: sounded, kind: :rescue, place: "" }
  expect reading_after(details, 9) == time.TimeOfDay.parse(later)
}

// The rules about the future call has_passed too, so their proofs would share its mistakes.
test "what has happened is never refused, and what hasn't is, even as the clocks change" {
  night = utc(each("2026-04-05T00:00:00Z", "2026-09-06T00:00:00Z", "2027-01-01T00:00:00Z"))
  for quarter in 0..32 {
    alarm_time = night + 15m * quarter
    shown = station_zone().to_local(alarm_time)
    details = Details { date: shown.date, time: shown.time, kind: :rescue, place: "" }

    // The second time that the clock shows an hour, the alarm is taken to be an hour older.
    is_repeated = utc("2026-04-05T03:00:00Z") <= alarm_time < utc("2026-04-05T04:00:00Z")
    taken = if is_repeated { alarm_time - 1h } else { alarm_time }
    for minutes in [0, 1, 90, 1440] {
      expect has_passed(details, minutes, taken + 1m * minutes)
      expect not has_passed(details, minutes, taken + 1m * minutes - 1ms)
    }
  }
}
