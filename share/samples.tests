// Builds values for the server's tests and the page's.
import time
import ./callout { Day, Details }
import ./crew { Lack, Minutes }
import ./qualifications { Period, Skill }
import ./summary { Summary, Verdict }

pub fn utc(text: Str) -> Moment { time.parse(text) else panic("not a timestamp") }

pub fn day(text: Str) -> Day { time.Date.parse(text) else panic("not a date") }

// The id is the first day's number, so two periods that a test puts in one history differ.
pub fn period(skill: Skill, from: Str, until: Str? = none) -> Period {
  id = day(from).day_number() * 2 + Int(skill)
  Period { id, skill, from: day(from), until: until.map(text => day(text)) }
}

// `when` is written as in "2027-02-10 14:30".
pub fn alarm(when: Str, place: Str = "") -> Details {
  Details {
    date: time.Date.parse(when[..10]) else panic("not a date"),
    time: time.TimeOfDay.parse(when[11..]) else panic("not a time"),
    kind: :building_fire,
    place,
  }
}

// A callout on Monday 1 March 2027.
pub fn summary_at(clock: Str, minute: Minutes?, lack: Lack = :driver) -> Summary {
  details = Details {
    date: time.Date.of(2027, 3, 1) else never,
    time: time.TimeOfDay.parse(clock) else panic("not a time"),
    kind: :rescue,
    place: "",
  }

  Summary { id: clock, details, verdict: Verdict { minute, lack, turnout: 4 } }
}
