// What happened at one callout: the verdict, the four who could have left, and everyone's arrival.
import messages { translate }
import time
import ../../share/qualifications { Qualifications }
import ../../share/summary { Outlook }
import ../../src/turnout { Turnout, Responder, Seat }
import ./causes { CauseMark, cause_of, explain }
import ./status_views { OutlookNote }
import ./words

pub view VerdictCard(turnout: Turnout, outlook: Outlook?, ready_at: time.TimeOfDay?) {
  live verdict = turnout.verdict
  live cause = cause_of(@verdict)

  <section class="card stack verdict cause-{@cause.name}">
    <hgroup>
      <h2>{words.headline(@verdict)}</h2>
      <p><CauseMark cause={@cause}/>{explain(@cause)}</p>
    </hgroup>
    if ready_at is some(reading) {
      <p>{say(:could_leave(words.clock(reading)))}</p>
      <ol class="seats">
        for seat in Seat.all key seat {
          for rider in turnout.responders if rider.seat == seat {
            <li><small>{seat_name(seat)}</small><strong>{rider.name}</strong></li>
          }
        }
      </ol>
    } else if @verdict.turnout > 0 {
      <p>{say(:turnout(@verdict.turnout))}</p>
    }
    <OutlookNote outlook={outlook}/>
  </section>
}

// This takes the verdict's place.
pub view MistakeCard() {
  <section class="card stack verdict mistake">
    <hgroup>
      <h2>{translate("Recorded by mistake")}</h2>
      <p>{translate("It's left out of the chart and its figures.")}</p>
    </hgroup>
  </section>
}

fn seat_name(seat: Seat) -> Text {
  match seat {
    :driver => translate("Driver")
    :leader => translate("Leader")
    :other => translate("Firefighter")
  }
}

// A bar for each person, as long as they took, and a line where the crew was complete.
pub view Timeline(turnout: Turnout) {
  live longest = max(turnout.responders.last()?.arrival.minutes else 0, 1)

  <ol class="timeline">
    for responder in turnout.responders {
      <li class.rides={responder.seat is not none}>
        <div class="who">
          <span class="name">{responder.name}</span>
          <Badges held={responder.arrival.qualifications}/>
        </div>
        <div class="track">
          <div class="bar" style.width="{responder.arrival.minutes * 100 / @longest}%"></div>
          if turnout.verdict.minute is some(minute) {
            <div class="complete" style.left="{minute * 100 / @longest}%"></div>
          }
        </div>
        <span class="number">{words.minutes(responder.arrival.minutes)}</span>
      </li>
    }
  </ol>
  if turnout.verdict.minute is not none {
    <p class="muted">
      {translate(
        "The dashed line is when the crew was complete, and the strong bars are its four people."
      )}
    </p>
  }
}

view Badges(held: Qualifications) {
  if held.can_drive {
    <span class="badge skill cause-driver">{translate("Driver")}</span>
  }
  if held.can_lead {
    <span class="badge skill cause-leader">{translate("Leader")}</span>
  }
}

table Say                 | text: Literal? {
  could_leave(time: Text) | `It could have left at {time}, with:`
  turnout(count: Int)     | `{count, plural, one {# person has} other {# people have}} reported arriving. A crew is four.`
}

Say is translated
