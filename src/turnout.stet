// Who reported arriving at a callout, and what that meant for the truck.
import json { Json }
import server/store
import ./access
import ./access { Viewer }
import ../share/crew { Arrival, Crew, Minutes, Outcome }
import ../share/summary { Verdict }
import ./state { State, UserName }

pub type Seat = driver | leader | other

// `seat` is their place in the first full crew, if they had one.
pub data Responder { key id: Text, name: Text, arrival: Arrival, seat: Seat? }

pub data Turnout { verdict: Verdict, responders: List<Responder> }

// A page that's already open would be refused if the field's name changed in the reply.
pub Turnout is Json { responders as "attendees" }

// ## What the claims mean

// Whether this is the right minute, lack and turnout for the arrivals that the callout has saved.
pub spec fn is_verdict_of(db: State, callout_id: Str, verdict: Verdict) -> Bool {
  is_verdict_for(db.saved_arrivals(callout_id), verdict)
}

spec fn is_verdict_for(came: [(Text, Arrival)], verdict: Verdict) -> Bool {
  crew.is_outcome(came.map(((_, arrival)) => arrival), verdict.minute, verdict.lack)
    and verdict.turnout == came.size
}

// Whether this shows everyone who came, under their own name, with the right verdict and seats.
pub spec fn is_turnout_of(db: State, callout_id: Str, shown: Turnout) -> Bool {
  came = shown.responders.map(it => (it.id, it.arrival))
  db.has_just_these_arrivals(callout_id, came)
    and is_verdict_for(came, shown.verdict)
    and are_seated(shown.responders, shown.verdict.minute)
    and every responder in shown.responders {
      responder.name == (db.names.row(responder.id) else "")
    }
}

// A crew has a driver, a leader and two others, who were all there by its minute. With no crew,
// nobody has a seat.
spec fn are_seated(responders: [Responder], first: Minutes?) -> Bool {
  minute = first else return every responder in responders { responder.seat is none }
  count_in(responders, :driver) == 1
    and count_in(responders, :leader) == 1
    and count_in(responders, :other) == 2
    and every responder in responders {
      Responder { arrival, seat, .. } = responder
      (seat is none or arrival.minutes <= minute)
        and (seat != :driver or arrival.qualifications.can_drive)
        and (seat != :leader or arrival.qualifications.can_lead)
    }
}

spec fn count_in(responders: [Responder], seat: Seat) -> Int {
  responders.count(it => it.seat == seat)
}

// ## Working it out

pub fn verdict(db: State, viewer: Viewer, callout_id: Str) -> Verdict {
  claim is_verdict_of(db, callout_id, result)

  arrivals = access.arrivals(db, viewer, callout_id).map(((_, arrival)) => arrival)
  verdict_from(crew.outcome(arrivals), arrivals.size)
}

// Lists people as they arrived, which also gives the seats to those who came first.
pub fn in_full(db: State, viewer: Viewer, callout_id: Str) -> Turnout {
  claim is_turnout_of(db, callout_id, result)

  in_order = access.arrivals(db, viewer, callout_id).sorted_by(((_, arrival)) => arrival.minutes)
  prove db.has_just_these_arrivals(callout_id, in_order)
  seat_crew(in_order, db.names)
}

// This takes just the names, so that privacy.stet's proof needn't look inside it.
fn seat_crew(in_order: [(Text, Arrival)], names: store.Table<Text, UserName>) -> Turnout {
  claim identical(result.responders.map(it => (it.id, it.arrival)), in_order)
  claim is_verdict_for(in_order, result.verdict)
  claim are_seated(result.responders, result.verdict.minute)
  claim every responder in result.responders { responder.name == (names.row(responder.id) else "") }

  outcome = crew.outcome(in_order.map(((_, arrival)) => arrival))
  var responders = List<Responder>()
  for position, (id, arrival) in in_order {
    invariant identical(responders.map(it => (it.id, it.arrival)), in_order[..position])
    invariant every i, responder in responders {
      responder.name == (names.row(responder.id) else "")
        and responder.seat == seat_in(outcome.departure?.crew, i)
    }

    invariant if outcome.departure?.crew is some(four) {
      count_in(responders, :driver) == Int(four.driver < position)
        and count_in(responders, :leader) == Int(four.leader < position)
        and count_in(responders, :other) == Int(four.third < position) + Int(four.fourth < position)
    }

    seat = seat_in(outcome.departure?.crew, position)
    responders.push(Responder { id, name: names.get(id) else "", arrival, seat })
  }

  Turnout { verdict: verdict_from(outcome, responders.size), responders: responders }
}

fn verdict_from(outcome: Outcome, turnout: Size) -> Verdict {
  Verdict { minute: outcome.departure?.minute, lack: outcome.lack, turnout }
}

fn seat_in(first_crew: Crew?, position: Size) -> Seat? {
  riders = try first_crew
  if position == riders.driver { return :driver }
  if position == riders.leader { return :leader }
  if position == riders.third or position == riders.fourth { :other } else { none }
}
