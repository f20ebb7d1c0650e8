// Whether a callout's result is confirmed, and how far a provisional one could still move.
import messages { translate }
import ../../share/summary { Outlook, Status, is_certain, status_of }

pub fn status_name(status: Status) -> Text {
  match status {
    :confirmed => translate("Confirmed")
    :provisional => translate("Provisional")
  }
}

pub view StatusBadge(status: Status) {
  <span class="badge" class.success={status is :confirmed}>{status_name(status)}</span>
}

// This goes beside the verdict.
pub view OutlookNote(outlook: Outlook?) {
  <div class="outlook">
    <p><StatusBadge status={status_of(outlook)}/> " " <span>{reason(outlook)}</span></p>
    if outlook is some(known) and known.awaited > 0 {
      <p>
        <strong>
          if known.best_case is some(minute) {
            {say(:best_case(minute))}
          } else {
            {translate("Best case: no full crew.")}
          }
        </strong>
        " "
        <span class="muted">
          {translate("That's if everyone awaited was already at the station.")}
        </span>
      </p>
    }
    if is_certain(outlook) {
      <p><strong>{translate("It had no crew, for certain.")}</strong></p>
    }
  </div>
}

fn reason(outlook: Outlook?) -> Text {
  count = outlook?.awaited else return translate("There's no attendance list yet.")
  if count == 0 {
    translate("Nobody on the attendance list is awaited.")
  } else {
    say(:awaited(count))
  }
}

table Say                 | text: Literal? {
  awaited(count: Int)     | `{count, plural, one {# person on the attendance list is} other {# people on the attendance list are}} awaited.`
  best_case(minutes: Int) | `Best case: a full crew in {minutes, plural, one {# minute} other {# minutes}}.`
}

Say is translated
