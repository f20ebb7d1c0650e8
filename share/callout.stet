// What the captain writes down about a callout.
import time

// The dispatch codes differ from one city's brigade to the next, so these go by name.
pub type Kind =
  | building_fire
  | vehicle_fire
  | wildfire
  | rescue
  | road_accident
  | gas_or_chemicals
  | other

pub type Place = Text where it.char_count() <= 120, "Keep the place to 120 characters."

// Chile's first fire company was founded in 1851, so an earlier year is a slip of the finger.
pub type Day = time.Date where it.year >= 1851, "Check the year."

pub type AlarmTime = time.TimeOfDay
  where it.second == 0 and it.ms == 0, "Give the time to the minute."

// The date and the time are those on the station's clock when the alarm sounded.
pub data Details { date: Day, time: AlarmTime, kind: Kind, place: Place }
