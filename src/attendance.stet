// Who came to a callout, and what that meant for the truck.
import server/store
import ./access
import ./access { Viewer }
import ../share/crew { Arrival, Crew, Minutes, Outcome }
import ../share/summary { Verdict }
import ./state { State, UserName }

pub type Seat = driver | leader | other

// `seat` is their place in the first full crew, if they had one.
pub data Attendee { key id: Text, name: Text, arrival: Arrival, seat: Seat? }

pub data Attendance { verdict: Verdict, attendees: List<Attendee> }

// ## What the claims mean

// Whether this is the right minute, lack and turnout for the arrivals that the callout has saved.
pub spec fn is_verdict_of(db: State, callout_id: Str, verdict: Verdict) -> Bool {
  is_verdict_for(db.saved_arrivals(callout_id), verdict)
}

spec fn is_verdict_for(came: [(Text, Arrival)], verdict: Verdict) -> Bool {
  crew.is_outcome(came.map(((_, arrival)) => arrival), verdict.minute, verdict.lack)
    and verdict.turnout == came.size
}

// Whether this shows everyone who came, under their own name, with the right verdict and seats.
pub spec fn is_attendance_of(db: State, callout_id: Str, shown: Attendance) -> Bool {
  came = shown.attendees.map(it => (it.id, it.arrival))
  db.has_just_these_arrivals(callout_id, came)
    and is_verdict_for(came, shown.verdict)
    and are_seated(shown.attendees, shown.verdict.minute)
    and every attendee in shown.attendees { attendee.name == (db.names.row(attendee.id) else "") }
}

// A crew has a driver, a leader and two others, who were all there by its minute. With no crew,
// nobody has a seat.
spec fn are_seated(attendees: [Attendee], first: Minutes?) -> Bool {
  minute = first else return every attendee in attendees { attendee.seat is none }
  count_in(attendees, :driver) == 1
    and count_in(attendees, :leader) == 1
    and count_in(attendees, :other) == 2
    and every attendee in attendees {
      Attendee { arrival, seat, .. } = attendee
      (seat is none or arrival.minutes <= minute)
        and (seat != :driver or arrival.qualifications.can_drive)
        and (seat != :leader or arrival.qualifications.can_lead)
    }
}

spec fn count_in(attendees: [Attendee], seat: Seat) -> Int {
  attendees.count(it => it.seat == seat)
}

// ## Working it out

pub fn verdict(db: State, viewer: Viewer, callout_id: Str) -> Verdict {
  claim is_verdict_of(db, callout_id, result)

  arrivals = access.arrivals(db, viewer, callout_id).map(((_, arrival)) => arrival)
  verdict_from(crew.outcome(arrivals), arrivals.size)
}

// Lists people as they arrived, which also gives the seats to those who came first.
pub fn in_full(db: State, viewer: Viewer, callout_id: Str) -> Attendance {
  claim is_attendance_of(db, callout_id, result)

  in_order = access.arrivals(db, viewer, callout_id).sorted_by(((_, arrival)) => arrival.minutes)
  prove db.has_just_these_arrivals(callout_id, in_order)
  seat_crew(in_order, db.names)
}

// This takes just the names, so that privacy.stet's proof needn't look inside it.
fn seat_crew(in_order: [(Text, Arrival)], names: store.Table<Text, UserName>) -> Attendance {
  claim identical(result.attendees.map(it => (it.id, it.arrival)), in_order)
  claim is_verdict_for(in_order, result.verdict)
  claim are_seated(result.attendees, result.verdict.minute)
  claim every attendee in result.attendees { attendee.name == (names.row(attendee.id) else "") }

  outcome = crew.outcome(in_order.map(((_, arrival)) => arrival))
  var attendees = List<Attendee>()
  for position, (id, arrival) in in_order {
    invariant identical(attendees.map(it => (it.id, it.arrival)), in_order[..position])
    invariant every i, attendee in attendees {
      attendee.name == (names.row(attendee.id) else "")
        and attendee.seat == seat_in(outcome.departure?.crew, i)
    }

    invariant if outcome.departure?.crew is some(four) {
      count_in(attendees, :driver) == Int(four.driver < position)
        and count_in(attendees, :leader) == Int(four.leader < position)
        and count_in(attendees, :other) == Int(four.third < position) + Int(four.fourth < position)
    }

    seat = seat_in(outcome.departure?.crew, position)
    attendees.push(Attendee { id, name: names.get(id) else "", arrival, seat })
  }

  Attendance { verdict: verdict_from(outcome, attendees.size), attendees }
}

fn verdict_from(outcome: Outcome, turnout: Size) -> Verdict {
  Verdict { minute: outcome.departure?.minute, lack: outcome.lack, turnout }
}

fn seat_in(first_crew: Crew?, position: Size) -> Seat? {
  riders = try first_crew
  if position == riders.driver { return :driver }
  if position == riders.leader { return :leader }
  if position == riders.third or position == riders.fourth { :other } else { none }
}
