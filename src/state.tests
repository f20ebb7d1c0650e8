// These tests break each rule in `State.rules` on purpose. The mutations never do, so nothing else
// would notice if a rule were weakened or removed.

import ../share/qualifications { Qualifications }
import ../share/samples { alarm, period }

// The edits are made at noon on 1 March 2027, by the station's clock.
const noon = Moment.from_ms(1_803_913_200_000)

fn callout_at(when: Str, is_mistake: Bool = false) -> Private<Callout> {
  Private(company, Callout { details: alarm(when), recorded: noon, is_mistake })
}

fn arrived(owner: Str, minutes: Int, can_drive: Bool = false) -> Private<Answer> {
  arrival = Arrival { minutes, qualifications: Qualifications { can_drive } }
  Private(owner, Answer { arrival })
}

fn stayed_home(owner: Str) -> Private<Answer> { Private(owner, Answer { arrival: none }) }

// Ana arrived at the fire as a driver, though her record no longer says so. Bo has been a driver
// since the day after the fire. The crash was ten minutes ago. The double was recorded by mistake,
// and Bo didn't go to it or to the drill.
fn sample_state() -> State {
  var sample = State {}
  sample.callouts.insert("fire", callout_at("2027-02-10 14:30"))
  sample.callouts.insert("crash", callout_at("2027-03-01 11:50"))
  sample.answers.insert(("fire", "ana"), arrived("ana", 5, can_drive: true))
  sample.callouts.insert("double", callout_at("2027-02-10 14:32", is_mistake: true))
  sample.callouts.insert("drill", callout_at("2027-02-12 10:00"))
  for id in ["double", "drill"] { sample.answers.insert((id, "bo"), stayed_home("bo")) }
  history = History { periods: [period(:driver, "2027-02-11")] }
  sample.records.insert("bo", ServiceRecord { history })
  sample
}

// Returns whether the rules let `user_id` make this edit to the sample.
fn is_allowed(user_id: Str, role: Role = :volunteer, make_edit: fn(edit State)) -> Bool {
  before = sample_state()
  var after = copy before, tx = saved_state.fake_tx(user_id, noon, role.rank())
  make_edit(edit after)
  saved_state.run_rules(before, after, edit tx)
  tx.broken_rule is none
}

test "only a captain can set someone else's name" {
  expect is_allowed("ann", current => current.names.put("ann", "Ann"))
  expect not is_allowed("bo", current => current.names.put("ann", "Ann"))
  expect is_allowed("bo", :captain, current => current.names.put("ann", "Ann"))
}

test "only a captain says who is qualified" {
  driving = ServiceRecord { history: History { periods: [period(:driver, "2020-01-01")] } }
  expect is_allowed("cap", :captain, current => current.records.put("bo", driving))
  expect not is_allowed("bo", it => it.records.put("bo", driving))
}

test "only a captain records, corrects or deletes a callout" {
  (id, callout) = (each("fire", "new"), callout_at("2027-02-11 08:00"))
  expect is_allowed("cap", :captain, current => current.callouts.put(id, callout))
  expect not is_allowed("bo", current => current.callouts.put(id, callout))
  expect not is_allowed("bo", current => current.callouts.remove("crash"))
}

test "a callout has already happened" {
  id = each("fire", "new")
  expect is_allowed("cap", :captain, it => it.callouts.put(id, callout_at("2027-03-01 12:00")))
  expect not is_allowed("cap", :captain, it => it.callouts.put(id, callout_at("2027-03-01 12:01")))
}

test "nobody answers for anyone else, not even a captain" {
  role = each(Role.volunteer, Role.captain)
  expect is_allowed("bo", role, it => it.answers.put(("fire", "bo"), arrived("bo", 3)))
  expect is_allowed("ana", role, it => it.answers.remove(("fire", "ana")))
  expect not is_allowed("bo", role, it => it.answers.put(("fire", "cy"), arrived("cy", 3)))
  expect not is_allowed("bo", role, it => it.answers.put(("fire", "bo"), arrived("cy", 3)))
  expect not is_allowed("bo", role, it => it.answers.put(("fire", "ana"), arrived("ana", 3)))
  expect not is_allowed("bo", role, it => it.answers.remove(("fire", "ana")))
}

test "only someone in the company answers" {
  expect not is_allowed("mal", :waiting, it => it.answers.put(("fire", "mal"), arrived("mal", 3)))
}

test "an arrival gets the qualifications of the callout's day, or keeps those that it has" {
  driving = arrived("bo", 3, can_drive: true)
  expect is_allowed("bo", it => it.answers.put(("crash", "bo"), driving))
  expect not is_allowed("bo", it => it.answers.put(("fire", "bo"), driving))
  expect not is_allowed("bo", it => it.answers.put(("crash", "bo"), arrived("bo", 3)))

  kept_or_accepted = arrived("ana", 5, can_drive: each(true, false))
  expect is_allowed("ana", it => it.answers.put(("fire", "ana"), kept_or_accepted))
}

test "correcting an arrival's minutes keeps its qualifications" {
  expect is_allowed(
    "ana",
    it => it.answers.put(("fire", "ana"), arrived("ana", 6, can_drive: true)),
  )
  expect not is_allowed("ana", it => it.answers.put(("fire", "ana"), arrived("ana", 6)))
}

test "an arrival has already happened" {
  expect is_allowed("cy", it => it.answers.put(("crash", "cy"), arrived("cy", 10)))
  expect not is_allowed("cy", it => it.answers.put(("crash", "cy"), arrived("cy", 11)))
}

test "only a captain marks a callout, or takes the mark off" {
  (id, callout) = each(
    ("crash", callout_at("2027-03-01 11:50", is_mistake: true)),
    ("double", callout_at("2027-02-10 14:32")),
  )

  expect is_allowed("cap", :captain, it => it.callouts.put(id, callout))
  expect not is_allowed("bo", it => it.callouts.put(id, callout))
}

test "a callout that has an arrival isn't marked" {
  drill = callout_at("2027-02-12 10:00", is_mistake: true)
  fire = callout_at("2027-02-10 14:30", is_mistake: true)
  expect is_allowed("cap", :captain, it => it.callouts.put("drill", drill))
  expect not is_allowed("cap", :captain, it => it.callouts.put("fire", fire))
}

test "a marked callout takes no new answer" {
  answer = each(arrived("cy", 3), stayed_home("cy"))
  expect is_allowed("cy", it => it.answers.put(("drill", "cy"), answer))
  expect not is_allowed("cy", it => it.answers.put(("double", "cy"), answer))
  expect not is_allowed("bo", it => it.answers.put(("double", "bo"), arrived("bo", 3)))
  expect is_allowed("bo", it => it.answers.remove(("double", "bo")))
}

fn listing_bo(when: Str, is_mistake: Bool = false) -> Private<Callout> {
  listed = Set<Text>.of(["bo"])
  Private(company, Callout { details: alarm(when), recorded: noon, is_mistake, listed })
}

test "only a captain changes a list" {
  drill = listing_bo("2027-02-12 10:00")
  expect is_allowed("cap", :captain, it => it.callouts.put("drill", drill))
  expect not is_allowed("bo", it => it.callouts.put("drill", drill))
}

test "a marked callout keeps its list, as the mark goes on or comes off too" {
  (id, callout) = each(
    ("double", listing_bo("2027-02-10 14:32", is_mistake: true)),
    ("double", listing_bo("2027-02-10 14:32")),
    ("drill", listing_bo("2027-02-12 10:00", is_mistake: true)),
  )

  expect not is_allowed("cap", :captain, it => it.callouts.put(id, callout))
}

test "an answer's callout exists, and stays" {
  absent = Private("bo", Answer { arrival: none })
  expect not is_allowed("bo", it => it.answers.put(("flood", "bo"), absent))
  expect is_allowed("cap", :captain, it => it.callouts.remove("crash"))
  expect not is_allowed("cap", :captain, it => it.callouts.remove("fire"))
}
