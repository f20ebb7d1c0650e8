// The clock on the station's wall, which keeps the time of mainland Chile.
import time
import tzdata
import zone { LocalTime, Zone }
import ../share/callout { Details }

fn station_zone() -> Zone {
  tzdata.load("America/Santiago") else panic("the zone database has Santiago")
}

pub fn today(now: Moment) -> time.Date { station_zone().to_local(now).date }

// Whether it has been at least `minutes` since this callout's alarm.
pub fn has_passed(details: Details, minutes: Int, now: Moment) -> Bool {
  moment_of(details.date, details.time) + 1m * minutes <= now
}

// What the clock showed this long after a callout's alarm. If the alarm's own reading is one that
// the clock repeated or skipped, it's taken to have run on from there without a change.
pub fn reading_after(details: Details, minutes: Int) -> time.TimeOfDay {
  match station_zone().to_moment(LocalTime { date: details.date, time: details.time }) {
    :unique(alarm) => station_zone().to_local(alarm + 1m * minutes).time
    :ambiguous(_, _) | :skipped(_, _) => details.time.plus(1m * minutes)
  }
}

// When the clocks change, a reading can stand for two instants. This takes the earlier one, so that
// nothing that has really happened is refused for being in the future.
fn moment_of(date: time.Date, time_of_day: time.TimeOfDay) -> Moment {
  match station_zone().to_moment(LocalTime { date, time: time_of_day }) {
    :unique(moment) | :ambiguous(moment, _) | :skipped(moment, _) => moment
  }
}
