// What people do in a scene without opening the page. Each call first fetches what an up-to-date
// screen would show.
import calls { Edit, Seen }
import server/scenarios { TestClient }
import ../share/crew { Minutes }
import ../share/qualifications { History, Period }
import ../share/samples { alarm }
import ./answers { Question }
import ./callouts
import ./lists { Sheet }
import ./people
import ./roster
import ./test_accounts { signed_in }

// Has the captain record a callout, and returns its id.
pub fn recorded(when: Str, place: Str = "") -> Text {
  signed_in("captain").send(Server.callouts.record(alarm(when, place)))
}

// Has the captain mark a callout as recorded by mistake, or take the mark off.
pub fn set_mark(id: Str, is_mistake: Bool) {
  captain = signed_in("captain")
  seen = Seen.of(captain.send(Server.callouts.one(id)).entry)
  captain.send(Server.callouts.set_mistake(seen, is_mistake))
}

// Has the captain replace what's recorded for someone.
pub fn qualify(id: Str, periods: List<Period>) {
  captain = signed_in("captain")
  everyone = captain.send(Server.roster.everyone()).volunteers
  was = (everyone.first_where(it => it.id == id) else panic("not listed")).history
  _ = captain.send(Server.roster.set_qualifications(id, Edit.of(was, History { periods })))
}

// Has the captain disable someone's account.
pub fn disable(id: Str) {
  signed_in("captain").send(Server.people.set_disabled(id, true))
}

// A callout and its list, as the captain would open them.
pub fn sheet(id: Str) -> Seen<Sheet> {
  Seen.of(signed_in("captain").send(Server.lists.of_callout(id)).sheet)
}

// A callout and this volunteer's reply, as they would see them.
pub fn question(volunteer: TestClient, id: Str) -> Seen<Question> {
  Seen.of(volunteer.send(Server.answers.one(id)).question)
}

pub fn report_as(volunteer: TestClient, id: Str, minutes: Minutes) {
  volunteer.send(Server.answers.report(question(volunteer, id), minutes))
}

pub fn say_absent_as(volunteer: TestClient, id: Str) {
  volunteer.send(Server.answers.say_absent(question(volunteer, id)))
}

pub fn withdraw_as(volunteer: TestClient, id: Str) {
  volunteer.send(Server.answers.withdraw(question(volunteer, id)))
}

pub fn accept_record_as(volunteer: TestClient, id: Str) {
  volunteer.send(Server.answers.accept_record(Seen.of(volunteer.send(Server.answers.one(id)))))
}
