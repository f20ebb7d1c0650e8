import calls { Edit, Seen }
import server/access_test { Customer }
import server/scenarios { TestClient, anonymous }
import server/two_worlds
import ../share/samples { alarm }
import ./account
import ./answers { OwnAnswer }
import ./callouts { Entry }
import ./lists { Sheet }
import ./main { play }
import ./people
import ./test_accounts { id_of, invited, joined, signed_in }
import ./test_calls {
  accept_record_as, disable, question, recorded, report_as, say_absent_as, set_mark, sheet,
  withdraw_as,
}

// This fails if a user can see or change what's another's, or use what's only for a captain. It
// finds each export by itself, and the list says what the company shares on purpose.
test "each route keeps users apart" with scenarios {
  set_time_limit(5m)
  access_test.run(play, set_up_users, [
    :shared("/_calls/account/join"),
    :shared("/_calls/reset/*"),
    :shared("/_calls/callouts/*"),
    :shared("/_calls/roster/*"),
    :shared("/_calls/answers/*"),
  ])
}

// The test above lets a `:shared` route send anything. This one plays a scene twice, changing only
// a secret, and fails if any route then sends an outsider something different.
test "only a captain can tell what a member's email address is" with scenarios {
  set_time_limit(5m)
  two_worlds.run(play, worlds => {
    (captain, (bo, _)) = (signed_in("captain"), invited("bo"))
    _ = worlds.secretly_either(
      owner: captain,
      outsiders: [bo, anonymous()],
      () => captain.post_call(Server.people.invite("Ann", "ann@example.com")),
      () => captain.post_call(Server.people.invite("Ann", "amy@example.com")),
    )

    try_each_write(bo, recorded("2027-02-10 14:30"))
  })
}

test "only a captain can tell that someone said they didn't go" with scenarios {
  set_time_limit(5m)
  two_worlds.run(play, worlds => {
    ((ana, _), (bo, _), id) = (invited("Ana"), invited("Bo"), recorded("2027-02-10 14:30"))
    saying_absent = Server.answers.say_absent(question(ana, id))
    _ = worlds.secretly(
      owner: ana,
      outsiders: [bo, joined("Mal"), anonymous()],
      () => ana.post_call(saying_absent),
    )

    try_each_write(bo, id)
  })
}

test "a list doesn't tell a volunteer that someone on it said they didn't go" with scenarios {
  set_time_limit(5m)
  two_worlds.run(play, worlds => {
    ((ana, ana_id), (bo, _), id) = (invited("Ana"), invited("Bo"), recorded("2027-02-10 14:30"))
    signed_in("captain").send(Server.lists.save(sheet(id), Set.of([ana_id])))
    saying_absent = Server.answers.say_absent(question(ana, id))
    _ = worlds.secretly(
      owner: ana,
      outsiders: [bo, joined("Mal"), anonymous()],
      () => ana.post_call(saying_absent),
    )

    try_each_write(bo, id)
  })
}

test "only a captain can tell which of two like volunteers is listed" with scenarios {
  set_time_limit(5m)
  two_worlds.run(play, worlds => {
    ((_, ana_id), (bo, _), (_, cy_id)) = (invited("Ana"), invited("Bo"), invited("Cy"))
    (captain, id) = (signed_in("captain"), recorded("2027-02-10 14:30"))
    seen = sheet(id)
    _ = worlds.secretly_either(
      owner: captain,
      outsiders: [bo, joined("Mal"), anonymous()],
      () => captain.post_call(Server.lists.save(seen, Set.of([ana_id]))),
      () => captain.post_call(Server.lists.save(seen, Set.of([cy_id]))),
    )

    try_each_write(bo, id)
  })
}

test "marking a callout and taking the mark off don't tell a volunteer who didn't go"
    with scenarios {
  set_time_limit(5m)
  is_left_marked = each(true, false)
  two_worlds.run(play, worlds => {
    ((ana, _), (bo, _), id) = (invited("Ana"), invited("Bo"), recorded("2027-02-10 14:30"))
    saying_absent = Server.answers.say_absent(question(ana, id))
    _ = worlds.secretly(
      owner: ana,
      outsiders: [bo, joined("Mal"), anonymous()],
      () => ana.post_call(saying_absent),
    )

    try_each_write(bo, id)
    set_mark(id, true)
    seen = question(bo, id)
    _ = bo.post_call(Server.answers.report(seen, 4))
    _ = bo.post_call(Server.answers.say_absent(seen))
    _ = bo.post_call(Server.answers.withdraw(seen))
    _ = bo.post_call(Server.answers.accept_record(Seen.of(bo.send(Server.answers.one(id)))))
    try_captains_writes(bo, seen.value.entry)
    if not is_left_marked { set_mark(id, false) }
  })
}

test "someone who is waiting can't tell that a callout was answered, or by whom" with scenarios {
  set_time_limit(5m)
  two_worlds.run(play, worlds => {
    ((ana, _), mal, id) = (invited("Ana"), joined("Mal"), recorded("2027-02-10 14:30"))
    unanswered = ana.send(Server.answers.one(id))
    seen = Seen.of(unanswered.question)
    _ = worlds.secretly(
      owner: ana,
      outsiders: [mal, anonymous()],
      () => ana.post_call(Server.answers.report(seen, 7)),
    )

    try_strangers_writes(mal, unanswered)
  })
}

test "trying a name doesn't tell an outsider who is in the company" with scenarios {
  set_time_limit(5m)
  two_worlds.run(play, worlds => {
    ((bo, _), mal, id) = (invited("Bo"), joined("Mal"), recorded("2027-02-10 14:30"))
    _ = worlds.secretly(
      owner: bo,
      outsiders: [mal, anonymous()],
      () => bo.post_call(Server.account.rename(Edit.of("Bo", "Ana"))),
    )

    _ = mal.post_call(Server.account.rename(Edit.of("Mal", "Ana")))
    expect joined("Ana").send(Server.account.me()).name == "Ana"
    try_strangers_writes(mal, bo.send(Server.answers.one(id)))
  })
}

// two_worlds can't make up these calls' arguments, so an outsider sends them in the scene.
fn try_each_write(volunteer: TestClient, id: Str) {
  report_as(volunteer, id, 4)
  accept_record_as(volunteer, id)
  say_absent_as(volunteer, id)
  withdraw_as(volunteer, id)
  try_captains_writes(volunteer, question(volunteer, id).value.entry)
}

fn try_strangers_writes(stranger: TestClient, shown: OwnAnswer) {
  seen = Seen.of(shown.question)
  _ = stranger.post_call(Server.answers.report(seen, 4))
  _ = stranger.post_call(Server.answers.say_absent(seen))
  _ = stranger.post_call(Server.answers.withdraw(seen))
  _ = stranger.post_call(Server.answers.accept_record(Seen.of(shown)))
  try_captains_writes(stranger, seen.value.entry)
}

fn try_captains_writes(outsider: TestClient, entry: Entry) {
  other = alarm("2027-02-11 09:00")
  _ = outsider.post_call(Server.callouts.record(other))
  _ = outsider.post_call(Server.callouts.correct(entry.id, Edit.of(entry.details, other)))
  _ = outsider.post_call(Server.callouts.set_mistake(Seen.of(entry), true))
  _ = outsider.post_call(Server.callouts.delete(Seen.of(entry)))
  unlisted = Seen.of(Sheet { entry, listed: none })
  _ = outsider.post_call(Server.lists.save(unlisted, Set()))
  _ = outsider.post_call(Server.lists.remove(unlisted))
}

// This lists what someone who is waiting may use, so that a route that's added later is refused
// too.
const only_for_the_company = """
  /_calls/* except /_calls/account/* /_calls/reset/* /_calls/session /_calls/sign_out
  """

// This is called for each of two users, on one server. If the test can't make an export work, it
// prints a line to add here, and a release waits for that.
fn set_up_users(name: Str) -> Customer {
  (captain, (volunteer, _)) = (signed_in("captain"), invited(name))
  (stranger, signed_out) = (joined("new-{name}"), joined("old-{name}"))
  expect signed_out.post("/_calls/sign_out", "").status() == 204
  (leaver, leaver_id) = invited("left-{name}", :captain)
  disable(leaver_id)
  _ = captain.send(Server.callouts.record(alarm("2027-02-{name.size + 10} 14:30", name)))
  captain.send(Server.people.invite("typo-{name}", "typo-{name}@example.com"))
  captain.send(Server.people.withdraw(id_of(captain, "typo-{name}")))
  Customer {
    people: [volunteer],
    staff: [copy captain],  // They may see every user's data.
    staff_only: [
      "/_calls/people/*", "/_calls/training/*", "/_calls/roll_call/*", "/_calls/lists/*",
      "/_calls/roster/set_qualifications", "/_calls/callouts/record", "/_calls/callouts/correct",
      "/_calls/callouts/set_mistake", "/_calls/callouts/delete",
    ],
    refused: [
      (signed_out, "/_calls/account/me"),
      (stranger, only_for_the_company),
      (leaver, only_for_the_company),
    ],
  }
}
