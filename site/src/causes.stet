// What a callout's color stands for. Each cause also has a shape, for those who can't tell the
// colors apart, and style.css gives it both.
import messages { translate }
import ../../share/summary { Verdict }

// The kinds that a crew can lack, and one more for a callout that has no arrivals to go by.
pub type Cause =
  | driver
  | leader
  | driver_and_leader
  | driver_or_leader
  | others
  | nobody
  | no_arrivals

pub fn cause_of(verdict: Verdict) -> Cause {
  claim result.name == if verdict.turnout == 0 { "no_arrivals" } else { verdict.lack.name }

  if verdict.turnout == 0 { return :no_arrivals }
  match verdict.lack {
    :driver => :driver
    :leader => :leader
    :driver_and_leader => :driver_and_leader
    :driver_or_leader => :driver_or_leader
    :others => :others
    :nobody => :nobody
  }
}

pub fn cause_name(cause: Cause) -> Text {
  match cause {
    :driver => translate("A driver")
    :leader => translate("A leader")
    :driver_and_leader => translate("A driver and a leader")
    :driver_or_leader => translate("A second driver or leader")
    :others => translate("More hands")
    :nobody => translate("No wait")
    :no_arrivals => translate("No arrivals reported")
  }
}

// A sentence on who the truck was waiting for.
pub fn explain(cause: Cause) -> Text {
  match cause {
    :driver => translate("The truck was waiting for a driver.")
    :leader => translate("The truck was waiting for a leader.")
    :driver_and_leader => translate("The truck was waiting for both a driver and a leader.")
    :driver_or_leader => translate(
      "The truck was waiting for a second driver or leader, since one person can't do both."
    )
    :others => translate("The truck had a driver and a leader, and was waiting for more hands.")
    :nobody => translate("A full crew was already at the station.")
    :no_arrivals => translate("Nobody has reported arriving.")
  }
}

pub view CauseMark(cause: Cause) {
  <span class="mark cause-{cause.name}" aria-hidden="true"></span>
}

pub view CauseLabel(cause: Cause) {
  <span class="cause-label"><CauseMark cause={cause}/>{cause_name(cause)}</span>
}
