// These tests break each rule in `State.rules` on purpose. The mutations never do, so nothing else
// would notice if a rule were weakened or removed.

import ../share/qualifications { period }
import ./callouts { alarm }

// The edits are made at noon on 1 March 2027, by the station's clock.
const noon = Moment.from_ms(1_803_913_200_000)

fn callout_at(when: Str) -> Private<Callout> {
  Private(company, Callout { details: alarm(when), recorded: noon })
}

// Returns whether the rules let `user_id` make this edit, starting from a State with one callout.
fn is_allowed(user_id: Str, role: Int = 0, make_edit: fn(edit State)) -> Bool {
  var before = State {}
  before.callouts.insert("fire", callout_at("2027-02-10 14:30"))
  var after = copy before, tx = saved_state.fake_tx(user_id, noon, role)
  make_edit(edit after)
  saved_state.run_rules(before, after, edit tx)
  tx.broken_rule is none
}

test "only a captain can set someone else's name" {
  expect is_allowed("ann", current => current.names.put("ann", "Ann"))
  expect not is_allowed("bo", current => current.names.put("ann", "Ann"))
  expect is_allowed("bo", Role.captain.rank(), current => current.names.put("ann", "Ann"))
}

test "only a captain says who is qualified" {
  driving = ServiceRecord { history: History { periods: [period(:driver, "2020-01-01")] } }
  expect is_allowed("cap", Role.captain.rank(), current => current.records.put("bo", driving))
  expect not is_allowed("bo", Role.volunteer.rank(), it => it.records.put("bo", driving))
}

test "only a captain records, corrects or deletes a callout" {
  (id, callout) = (each("fire", "new"), callout_at("2027-02-11 08:00"))
  expect is_allowed("cap", Role.captain.rank(), current => current.callouts.put(id, callout))
  expect not is_allowed("bo", current => current.callouts.put(id, callout))
  expect not is_allowed("bo", current => current.callouts.remove("fire"))
}

test "a callout has already happened" {
  (id, rank) = (each("fire", "new"), Role.captain.rank())
  expect is_allowed("cap", rank, it => it.callouts.put(id, callout_at("2027-03-01 12:00")))
  expect not is_allowed("cap", rank, it => it.callouts.put(id, callout_at("2027-03-01 12:01")))
}
