// The clock on the station's wall, which keeps the time of mainland Chile.
import time
import tzdata
import zone { LocalTime, Zone }
import ../share/callout { Details }

fn station_zone() -> Zone {
  tzdata.load("America/Santiago") else panic("the zone database has Santiago")
}

pub fn today(now: Moment) -> time.Date { station_zone().to_local(now).date }

// Whether it has been at least `minutes` since this callout's alarm.
pub fn has_passed(details: Details, minutes: Int, now: Moment) -> Bool {
  moment_of(details.date, details.time) + 1m * minutes <= now
}

// When the clocks change, a reading can stand for two instants. This takes the earlier one, so that
// nothing that has really happened is refused for being in the future.
fn moment_of(date: time.Date, time_of_day: time.TimeOfDay) -> Moment {
  match station_zone().to_moment(LocalTime { date, time: time_of_day }) {
    :unique(moment) | :ambiguous(moment, _) | :skipped(moment, _) => moment
  }
}
