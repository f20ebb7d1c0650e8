// How the app's own terms are put to a reader, on every screen.
import locale
import messages { translate }
import time
import ../../share/callout { Details, Kind }
import ../../share/summary { Verdict }

pub fn kind_name(kind: Kind) -> Text {
  match kind {
    :building_fire => translate("Building fire")
    :vehicle_fire => translate("Vehicle fire")
    :wildfire => translate("Grass or forest fire")
    :rescue => translate("Rescue")
    :road_accident => translate("Road accident")
    :gas_or_chemicals => translate("Gas or chemicals")
    :other => translate("Other emergency")
  }
}

// Firefighters read the clock in 24 hours, whatever their language.
pub fn clock(time_of_day: time.TimeOfDay) -> Text {
  "{time_of_day.hour.zero_pad(2)}:{time_of_day.minute.zero_pad(2)}"
}

// As in "Wed, Feb 10, 2027 · 14:30".
pub fn when(details: Details) -> Text {
  "{locale.date(details.date, :short_weekday)}, {locale.date(details.date)} · {clock(details.time)}"
}

// As in "Building fire: Av. Prat 120".
pub fn what(details: Details) -> Text {
  kind = kind_name(details.kind)
  if details.place.is_blank() { kind } else { "{kind}: {details.place}" }
}

// As in "Ana, Bo, and Cy".
pub fn names(take people: List<Text>) -> Text {
  locale.sort_by(edit people, name => name)
  locale.list(people)
}

pub fn minutes(count: Int) -> Text { "{count} min" }

pub fn headline(verdict: Verdict) -> Text {
  if verdict.minute is some(minute) { say(:complete(minute)) } else { translate("No full crew") }
}

table Say                | text: Literal? {
  complete(minutes: Int) | `{minutes, plural, =0 {Full crew at once} one {Full crew in # minute} other {Full crew in # minutes}}`
}

Say is translated
