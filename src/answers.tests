import calls { Edit }
import tasks
import server/scenarios { TestClient, wait }
import ../share/qualifications { period }
import ./account { joined, signed_in }
import ./callouts { alarm, recorded }
import ./main { play }
import ./people { invited }
import ./roster { qualify }

pub fn question(volunteer: TestClient, id: Str) -> Seen<Question> {
  Seen.of(volunteer.send(Server.answers.one(id)).question)
}

pub fn report_as(volunteer: TestClient, id: Str, minutes: Minutes) {
  volunteer.send(Server.answers.report(question(volunteer, id), minutes))
}

fn reply_of(volunteer: TestClient, id: Str) -> Reply { question(volunteer, id).value.reply }

fn drove(volunteer: TestClient, id: Str) -> Bool {
  volunteer.send(Server.answers.one(id)).saved?.can_drive == true
}

test "a volunteer's answers don't touch anyone else's" with scenarios {
  play(() => {
    ((ana, _), captain, id) = (invited("Ana"), signed_in("captain"), recorded("2027-02-10 14:30"))
    report_as(ana, id, 7)
    expect captain.send(Server.answers.withdraw(question(ana, id))) fails _
    report_as(captain, id, 3)
    captain.send(Server.answers.say_absent(question(captain, id)))
    expect reply_of(captain, id) is :absent
    captain.send(Server.answers.withdraw(question(captain, id)))
    expect reply_of(captain, id) is :unanswered and reply_of(ana, id) == :arrived(7)

    stranger = joined("Mal")
    expect stranger.send(Server.answers.report(question(captain, id), 1)) fails e
      and e.kind is :forbidden
  })
}

test "a late report gets the qualifications of the callout's day, and not today's" with scenarios {
  play(() => {
    ((ana, ana_id), (bo, bo_id), id) = (invited("Ana"), invited("Bo"), recorded("2027-02-10 23:30"))
    qualify(ana_id, [period(:driver, "2020-01-01", "2027-02-10")])
    qualify(bo_id, [period(:driver, "2027-02-11")])
    report_as(ana, id, 45)
    report_as(bo, id, 45)
    expect drove(ana, id) and not drove(bo, id)
  })
}

test "an arrival keeps its qualifications until its volunteer accepts a new record" with scenarios {
  play(() => {
    ((ana, ana_id), id) = (invited("Ana"), recorded("2027-02-10 14:30"))
    qualify(ana_id, [period(:driver, "2020-01-01")])
    report_as(ana, id, 4)
    qualify(ana_id, [])
    report_as(ana, id, 5)
    accepting = Server.answers.accept_record(Seen.of(ana.send(Server.answers.one(id))))
    expect signed_in("captain").send(accepting) fails _
    expect drove(ana, id)

    ana.send(accepting)
    expect not drove(ana, id) and reply_of(ana, id) == :arrived(5)
  })
}

test "nobody reports an arrival that hasn't happened yet" with scenarios {
  play(() => {
    ((ana, _), id) = (invited("Ana"), recorded("2027-03-01 05:50"))
    expect report_as(ana, id, 12) fails e and e.message.contains("hasn't been that long")
    wait(2m)
    report_as(ana, id, 12)
  })
}

test "an old screen can't undo a newer answer, or answer a corrected alarm" with scenarios {
  play(() => {
    ((ana, _), id) = (invited("Ana"), recorded("2027-02-10 14:30"))
    before_reporting = question(ana, id)
    report_as(ana, id, 7)
    expect ana.send(Server.answers.say_absent(before_reporting)) fails e
      and e.code == "changed_elsewhere"

    before_correcting = question(ana, id)
    change = Edit.of(alarm("2027-02-10 14:30"), alarm("2027-02-10 14:25"))
    _ = signed_in("captain").send(Server.callouts.correct(id, change))
    expect ana.send(Server.answers.report(before_correcting, 8)) fails e
      and e.code == "changed_elsewhere"
  })
}

test "if a report races a deletion, just one of them happens" with scenarios {
  play(() => {
    simulate(only: [], () => {
      ((ana, _), captain, id) = (invited("Ana"), signed_in("captain"), recorded("2027-02-10 14:30"))
      seen = question(ana, id)
      replies = tasks.map_index(2, i => if i == 0 {
        ana.post_call(Server.answers.report(seen, 7))
      } else {
        captain.post_call(Server.callouts.delete(Seen.of(seen.value.entry)))
      })

      expect replies.count(reply => reply.status() == 200) == 1
      expect ana.send(Server.callouts.list()).is_empty() == (replies[1].status() == 200)
    })
  })
}

test "a report is saved, even if the server crashes or its disk fails" with scenarios {
  play(() => {
    ((ana, _), id) = (invited("Ana"), recorded("2027-02-10 14:30"))
    reporting = Server.answers.report(question(ana, id), 7)
    same_call = ana.with_header("idempotency-key", "first-report")
    _ = simulate(() => same_call.post_call(reporting))
    same_call.send(reporting)
    expect reply_of(ana, id) == :arrived(7)
  })
}
