// Whether a callout's result is confirmed, and how far a provisional one could still move.
import messages { translate }
import ../../share/summary { Outlook, Status, is_certain, status_of }

pub fn status_name(status: Status) -> Text {
  match status {
    :confirmed => translate("Confirmed")
    :provisional => translate("Provisional")
  }
}

pub view StatusBadge(status: Status) {
  <span class="badge" class.success={status is :confirmed}>{status_name(status)}</span>
}

// This goes beside the verdict.
pub view OutlookNote(outlook: Outlook?) {
  <div class="outlook">
    <p>
      <StatusBadge status={status_of(outlook)}/>
      for sentence in reasons(outlook) { " " <span>{sentence}</span> }
    </p>
    if outlook is some(known) and status_of(outlook) is :provisional {
      <p>
        <strong>
          if known.best_case is some(minute) {
            {say(:best_case(minute))}
          } else {
            {translate("Best case: no full crew.")}
          }
        </strong>
        for sentence in suppositions(known) { " " <span class="muted">{sentence}</span> }
      </p>
    }
    if is_certain(outlook) {
      <p><strong>{translate("It had no crew, for certain.")}</strong></p>
    }
  </div>
}

fn reasons(outlook: Outlook?) -> List<Text> {
  known = outlook else return [translate("There's no attendance list yet.")]
  awaited = if known.awaited == 0 {
    translate("Nobody on the attendance list is awaited.")
  } else {
    say(:awaited(known.awaited))
  }

  if known.outdated == 0 { [awaited] } else { [awaited, say(:outdated(known.outdated))] }
}

// What the best case supposes.
fn suppositions(outlook: Outlook) -> List<Text> {
  var sentences = List<Text>()
  if outlook.awaited > 0 {
    sentences.push(translate("That's if everyone awaited was already at the station."))
  }

  if outlook.outdated > 0 {
    sentences.push(
      translate(
        "An arrival is out of date while its qualifications differ from the captain's record. In the best case, it has all that either gives."
      )
    )
  }

  sentences
}

table Say                 | text: Literal? {
  awaited(count: Int)     | `{count, plural, one {# person on the attendance list is} other {# people on the attendance list are}} awaited.`
  outdated(count: Int)    | `{count, plural, one {# arrival is} other {# arrivals are}} out of date.`
  best_case(minutes: Int) | `Best case: a full crew in {minutes, plural, one {# minute} other {# minutes}}.`
}

Say is translated
