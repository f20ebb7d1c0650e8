// Who came to a callout, and what that meant for the truck.
import ./access
import ./access { Viewer }
import ./account
import ../share/crew { Arrival, Crew, Outcome }
import ../share/summary { Verdict }
import ./state { State }

pub type Seat = driver | leader | other

// `seat` is their place in the first full crew, if they had one.
pub data Attendee { key id: Text, name: Text, arrival: Arrival, seat: Seat? }

pub data Attendance { verdict: Verdict, attendees: List<Attendee> }

pub fn verdict(db: State, viewer: Viewer, callout_id: Str) -> Verdict {
  arrivals = access.arrivals(db, viewer, callout_id).map(((_, arrival)) => arrival)
  verdict_from(crew.outcome(arrivals), arrivals.size)
}

// Lists people as they arrived, which also gives the seats to those who came first.
pub fn in_full(db: State, viewer: Viewer, callout_id: Str) -> Attendance {
  in_order = access.arrivals(db, viewer, callout_id).sorted_by(((_, arrival)) => arrival.minutes)
  outcome = crew.outcome(in_order.map(((_, arrival)) => arrival))
  var attendees = List<Attendee>()
  for position, (id, arrival) in in_order {
    seat = if outcome.departure is some(departure) {
      seat_in(departure.crew, position)
    } else {
      none
    }

    attendees.push(Attendee { id, name: account.name_of(db, id), arrival, seat })
  }

  Attendance { verdict: verdict_from(outcome, attendees.size), attendees }
}

fn verdict_from(outcome: Outcome, turnout: Size) -> Verdict {
  Verdict { minute: outcome.departure?.minute, lack: outcome.lack, turnout }
}

fn seat_in(riders: Crew, position: Size) -> Seat? {
  if position == riders.driver { return :driver }
  if position == riders.leader { return :leader }
  if position == riders.third or position == riders.fourth { :other } else { none }
}
