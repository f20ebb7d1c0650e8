// What the charts and the log need to know about a callout.
import ./callout { Details }
import ./crew { Lack, Minutes }

// `minute` is none if there was never a full crew. `turnout` counts everyone who came.
pub data Verdict { minute: Minutes?, lack: Lack, turnout: Size }

// What an attendance list adds. `awaited` counts those listed who have no arrival, and `outdated`
// the arrivals whose qualifications differ from the record. `best_case` is the first minute with a
// full crew if all of those turned out for the best, or none if there's none.
pub data Outlook { awaited: Size, outdated: Size, best_case: Minutes? }

// One that was recorded by mistake is in the log, and left off the chart. It has no outlook, and
// nor does one that has no list.
pub data Summary {
  key id: Text,
  details: Details,
  verdict: Verdict,
  is_mistake: Bool = false,
  outlook: Outlook? = none,
}

// A callout that's marked is neither.
pub type Status = confirmed | provisional

pub fn status_of(outlook: Outlook?) -> Status {
  if outlook?.awaited == 0 and outlook?.outdated == 0 { :confirmed } else { :provisional }
}

// Whether the callout had no crew for certain.
pub fn is_certain(outlook: Outlook?) -> Bool { outlook is some(known) and known.best_case is none }
