// Whom it would help most to train. Each callout is played again as if one volunteer had held one
// more qualification. Nothing is saved.
import server/backend { Now, Staff }
import server/http { Request }
import ../share/crew { Arrival, Minutes }
import ../share/qualifications { Skill }
import ./access
import ./access { Viewer }
import ./account
import ./callouts { Span }
import ./state { database, State }
import ./station_clock

// `completed` counts the callouts with no crew that would have had one. `sooner` counts those whose
// crew would have been ready earlier, by `minutes` in all.
pub data Gain { completed: Int = 0, sooner: Int = 0, minutes: Int = 0 }

pub data Suggestion { id: Text, name: Text, skill: Skill, gain: Gain }

const suggestion_count = 5

// Gives the best first, and leaves out people who have since qualified or left.
export query suggestions(
  captain: Staff,
  request: Request,
  now: Now,
  span: Span,
) -> List<Suggestion> {
  viewer = access.as_captain(captain)
  roster_ids = access.roster_ids(database.members(), viewer)
  database.read(request, db => {
    today = station_clock.today(now)
    var found = List<Suggestion>()
    for (id, skill), gain in gains(db, viewer, span, now) {
      if roster_ids.has(id) and not access.history(db, viewer, id).holds(skill, today) {
        found.push(Suggestion { id, name: account.name_of(db, id), skill, gain })
      }
    }

    found.sort_by(it => (-it.gain.completed, -it.gain.minutes, it.name[..]))
    found.truncate(suggestion_count)
    found
  })
}

// By user id and skill. Only those that would have made a difference are there.
fn gains(db: State, viewer: Viewer, span: Span, now: Moment) -> Map<(Text, Skill), Gain> {
  var totals = Map<(Text, Skill), Gain>()
  for (callout_id, _) in callouts.within(db, viewer, span, now) {
    came = access.arrivals(db, viewer, callout_id)
    arrivals = came.map(((_, arrival)) => arrival)
    actual = crew.outcome(arrivals).departure?.minute
    for position, (id, arrival) in came {
      if actual is some(minute) and arrival.minutes >= minute { continue }
      for skill in Skill.all {
        trained = minute_if_trained(arrivals, position, skill) else continue
        if trained != actual {
          totals.get_or_insert((id, skill), Gain {}).add(actual, trained)
        }
      }
    }
  }

  totals
}

fn minute_if_trained(actual: [Arrival], position: Size, skill: Skill) -> Minutes? {
  var arrivals: List<Arrival> = copy actual
  match skill {
    :driver => arrivals[position].qualifications.can_drive = true
    :leader => arrivals[position].qualifications.can_lead = true
  }

  crew.outcome(arrivals).departure?.minute
}

fn Gain.add(edit self, actual: Minutes?, trained: Minutes) {
  if actual is some(minute) {
    @sooner += 1
    @minutes += minute - trained
  } else {
    @completed += 1
  }
}
