// Who may drive the truck or lead its crew, and when.
import time
import ./callout { Day }

pub type Skill = driver | leader

// What one person could do on one day.
pub data Qualifications { can_drive: Bool = false, can_lead: Bool = false }

pub fn Qualifications.plus(self, other: Qualifications) -> Qualifications {
  Qualifications { can_drive: @can_drive or other.can_drive, can_lead: @can_lead or other.can_lead }
}

// An arrival is out of date while the qualifications that it was saved with differ from those that
// the captain's record now gives for its day.
pub fn is_outdated(saved: Qualifications, recorded: Qualifications) -> Bool { saved != recorded }

// A stretch of days on which someone held a skill. It includes `from` and `until`, and goes on for
// good if it has no `until`. The id only tells the rows of a form apart.
pub data Period { key id: Int, skill: Skill, from: Day, until: Day? }
  where until is not some(last) or from <= last, "A qualification can't end before it begins."

// Everything that the captain has recorded for one person. Periods may overlap, in any order.
pub data History { periods: List<Period> = [] }

pub fn Period.covers(self, day: time.Date) -> Bool {
  claim result == not (day < @from or (@until is some(last) and last < day))

  @from <= day and day <= (@until else day)
}

pub fn History.held_on(self, day: time.Date) -> Qualifications {
  claim result.can_drive
    == any period in @periods { period.skill is :driver and period.covers(day) }
  claim result.can_lead == any period in @periods { period.skill is :leader and period.covers(day) }

  Qualifications { can_drive: @holds(:driver, day), can_lead: @holds(:leader, day) }
}

pub fn History.holds(self, skill: Skill, day: time.Date) -> Bool {
  @periods.any(period => period.skill == skill and period.covers(day))
}
