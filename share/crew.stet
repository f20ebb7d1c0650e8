// When a full crew could have left, and who it was waiting for. Everything here works on one
// callout's arrivals, in any order, and knows each person by their position in that list.
import ./qualifications { Qualifications }

const minutes_in_a_day = 1440

pub type Minutes = Int where 0 <= it <= 1440, "Enter whole minutes, from 0 to 1,440."

// One person, who reached the station this long after the alarm.
pub data Arrival { minutes: Minutes, qualifications: Qualifications }

// Who takes each of the truck's four places.
pub data Crew { driver: Size, leader: Size, third: Size, fourth: Size }

pub data Departure { minute: Minutes, crew: Crew }

// The kind of person that a crew is short of.
pub type Lack =
  | driver
  | leader
  | driver_and_leader
  | driver_or_leader  // One person can do both, and nobody else can do either.
  | others
  | nobody

// `lack` is what was missing just before the departure, or at the end if there wasn't one.
pub data Outcome { departure: Departure?, lack: Lack }

// ## What the words mean
// Only the claims use these, so a slip in the code below can't change them.

spec fn is_there(arrivals: [Arrival], person: Int, minute: Int) -> Bool {
  0 <= person < arrivals.size and arrivals[person].minutes <= minute
}

spec fn is_driver(arrivals: [Arrival], person: Int, minute: Int) -> Bool {
  is_there(arrivals, person, minute) and arrivals[person].qualifications.can_drive
}

spec fn is_leader(arrivals: [Arrival], person: Int, minute: Int) -> Bool {
  is_there(arrivals, person, minute) and arrivals[person].qualifications.can_lead
}

spec fn is_pair(arrivals: [Arrival], driver: Int, leader: Int, minute: Int) -> Bool {
  driver != leader and is_driver(arrivals, driver, minute) and is_leader(arrivals, leader, minute)
}

// Four different people, who are all at the station by `minute`.
pub spec fn is_crew(arrivals: [Arrival], crew: Crew, minute: Int) -> Bool {
  is_pair(arrivals, crew.driver, crew.leader, minute)
    and is_there(arrivals, crew.third, minute)
    and is_there(arrivals, crew.fourth, minute)
    and crew.third != crew.driver
    and crew.third != crew.leader
    and crew.fourth != crew.driver
    and crew.fourth != crew.leader
    and crew.third != crew.fourth
}

spec fn has_crew(arrivals: [Arrival], minute: Int) -> Bool {
  any crew: Crew { is_crew(arrivals, crew, minute) }
}

spec fn is_short_of(arrivals: [Arrival], lack: Lack, minute: Int) -> Bool {
  has_driver = any person: Int { is_driver(arrivals, person, minute) }
  has_leader = any person: Int { is_leader(arrivals, person, minute) }
  has_pair = any driver: Int {
    any leader: Int { is_pair(arrivals, driver, leader, minute) }
  }

  match lack {
    :driver => not has_driver and has_leader
    :leader => has_driver and not has_leader
    :driver_and_leader => not has_driver and not has_leader
    :driver_or_leader => has_driver and has_leader and not has_pair
    :others => has_pair and not has_crew(arrivals, minute)
    :nobody => has_crew(arrivals, minute)
  }
}

// Whether `first` is the first minute that had a crew, or none if no minute did.
pub spec fn is_first_minute(arrivals: [Arrival], first: Minutes?) -> Bool {
  every minute: Int {
    has_crew(arrivals, minute) == (first is some(found) and found <= minute)
  }
}

// The same, and `lack` is what was missing just before that minute, or at the end.
pub spec fn is_outcome(arrivals: [Arrival], first: Minutes?, lack: Lack) -> Bool {
  is_first_minute(arrivals, first) and match first {
    some(0) => lack is :nobody
    some(minute) => is_short_of(arrivals, lack, minute - 1)
    none => is_short_of(arrivals, lack, minutes_in_a_day)
  }
}

// ## Working it out

pub fn outcome(arrivals: [Arrival]) -> Outcome {
  claim if result.departure is some(found) { is_crew(arrivals, found.crew, found.minute) }
  claim is_outcome(arrivals, result.departure?.minute, result.lack)

  // A callout that was late, or never had a crew, is never shown as one that waited for nobody.
  claim (result.lack is :nobody) == (result.departure?.minute == 0)

  departure = first_departure(arrivals)
  last_wait = if departure is some(first) { max(first.minute - 1, 0) } else { minutes_in_a_day }
  Outcome { departure, lack: lack_at(arrivals, last_wait) }
}

// A crew can only become complete when someone arrives, so those are the minutes to try.
fn first_departure(arrivals: [Arrival]) -> Departure? {
  claim if result is some(found) { is_crew(arrivals, found.crew, found.minute) }
  claim every minute: Int {
    if has_crew(arrivals, minute) { result is some(found) and found.minute <= minute }
  }

  var earliest: Departure? = none
  for tried, arrival in arrivals {
    invariant if earliest is some(found) { is_crew(arrivals, found.crew, found.minute) }
    invariant every i in 0..tried {
      if has_crew(arrivals, arrivals[i].minutes) {
        earliest is some(found) and found.minute <= arrivals[i].minutes
      }
    }

    if earliest is some(best) and best.minute <= arrival.minutes { continue }
    crew = crew_at(arrivals, arrival.minutes) else continue
    earliest = Departure { minute: arrival.minutes, crew }
  }

  prove every minute: Int {
    if has_crew(arrivals, minute) { earliest is some(found) and found.minute <= minute }
  } by {
    completes_on_an_arrival(arrivals, minute)
  }

  earliest
}

proof fn completes_on_an_arrival(arrivals: [Arrival], minute: Int) {
  claim every crew: Crew {
    if is_crew(arrivals, crew, minute) {
      any last in 0..arrivals.size {
        arrivals[last].minutes <= minute and is_crew(arrivals, crew, arrivals[last].minutes)
      }
    }
  }
}

fn lack_at(arrivals: [Arrival], minute: Int) -> Lack {
  claim is_short_of(arrivals, result, minute)

  has_driver = first_driver(arrivals, minute) is not none
  has_leader = first_leader(arrivals, minute) is not none
  if not has_driver {
    return if has_leader { :driver } else { :driver_and_leader }
  }

  if not has_leader { return :leader }
  if pair_at(arrivals, minute) is none { return :driver_or_leader }
  if crew_at(arrivals, minute) is none { :others } else { :nobody }
}

fn crew_at(arrivals: [Arrival], minute: Int) -> Crew? {
  claim if result is some(crew) {
    is_crew(arrivals, crew, minute)
  } else {
    not has_crew(arrivals, minute)
  }

  (driver, leader) = try pair_at(arrivals, minute)
  third = try first_present(arrivals, minute, (i, _) => i != driver and i != leader)
  fourth = try first_present(arrivals, minute, (i, _) => i != driver and i != leader and i != third)
  Crew { driver, leader, third, fourth }
}

// Returns a driver and a leader who aren't the same person.
fn pair_at(arrivals: [Arrival], minute: Int) -> (Size, Size)? {
  claim if result is some((driver, leader)) {
    is_pair(arrivals, driver, leader, minute)
  } else {
    every driver: Int {
      every leader: Int { not is_pair(arrivals, driver, leader, minute) }
    }
  }

  driver = try first_driver(arrivals, minute)
  if first_leader(arrivals, minute, except: driver) is some(leader) { return (driver, leader) }

  // If the first driver is also the only leader, they have to lead while someone else drives.
  if not arrivals[driver].qualifications.can_lead { return none }
  (try first_driver(arrivals, minute, except: driver), driver)
}

fn first_driver(arrivals: [Arrival], minute: Int, except: Size? = none) -> Size? {
  first_present(arrivals, minute, (i, held) => held.can_drive and except != i)
}

fn first_leader(arrivals: [Arrival], minute: Int, except: Size? = none) -> Size? {
  first_present(arrivals, minute, (i, held) => held.can_lead and except != i)
}

fn first_present(
  arrivals: [Arrival],
  minute: Int,
  fits: fn(Size, Qualifications) -> Bool,
) -> Size? {
  for i, arrival in arrivals {
    if arrival.minutes <= minute and fits(i, arrival.qualifications) { return i }
  }

  none
}

// ## Lemmas for the best case

pub proof fn has_one_first_minute(arrivals: [Arrival], first: Minutes?, other: Minutes?) {
  claim if is_first_minute(arrivals, first) and is_first_minute(arrivals, other) { first == other }

  if is_first_minute(arrivals, first) and is_first_minute(arrivals, other) {
    prove first is not some(minute) or has_crew(arrivals, minute)
    prove other is not some(minute) or has_crew(arrivals, minute)
  }
}

// Having no crew is later than any minute.
pub spec fn is_no_later(minute: Minutes?, other: Minutes?) -> Bool {
  limit = other else return true
  minute is some(found) and found <= limit
}

// `more` has each of `people` at their own one of `places`, no later, and with all of their
// qualifications.
pub spec fn are_among(people: [Arrival], more: [Arrival], places: [Int]) -> Bool {
  places.size == people.size and every i, place in places {
    0 <= place < more.size
      and more[place].minutes <= people[i].minutes
      and (more[place].qualifications.can_drive or not people[i].qualifications.can_drive)
      and (more[place].qualifications.can_lead or not people[i].qualifications.can_lead)
      and every j in 0..i { places[j] != place }
  }
}

// More people, or earlier or better qualified ones, never make a crew later.
pub proof fn more_is_no_later(
  people: [Arrival],
  more: [Arrival],
  places: [Int],
  first: Minutes?,
  first_with_more: Minutes?,
) {
  require are_among(people, more, places), more.size <= Size.max_items()
  require is_first_minute(people, first), is_first_minute(more, first_with_more)
  claim is_no_later(first_with_more, first)

  if first is some(minute) {
    prove has_crew(people, minute)
    prove every four: Crew {
      if is_crew(people, four, minute) { has_crew(more, minute) }
    } by {
      if is_crew(people, four, minute) {
        moved = Crew {
          driver: places[four.driver],
          leader: places[four.leader],
          third: places[four.third],
          fourth: places[four.fourth],
        }

        prove is_crew(more, moved, minute)
      }
    }
  }
}
