import calls { Edit }
import sim
import tasks
import test_tabs { BrowserTab, css, in_row }
import server/scenarios { TestClient, kill, move_clock, start, wait }
import ../share/samples { alarm, period }
import ./main { play }
import ./people
import ./test_accounts { invited, joined, signed_in }
import ./test_calls {
  disable, qualify, question, recorded, report_as, say_absent_as, set_mark, withdraw_as,
}
import ./test_company { new_company }
import ./test_screens { minutes_field, reloaded }

fn reply_of(volunteer: TestClient, id: Str) -> Reply { question(volunteer, id).value.reply }

fn drove(volunteer: TestClient, id: Str) -> Bool {
  volunteer.send(Server.answers.one(id)).saved?.can_drive == true
}

test "a volunteer's answers don't touch anyone else's" with scenarios {
  play(() => {
    ((ana, _), captain, id) = (invited("Ana"), signed_in("captain"), recorded("2027-02-10 14:30"))
    report_as(ana, id, 7)
    expect captain.send(Server.answers.withdraw(question(ana, id))) fails _
    report_as(captain, id, 3)
    say_absent_as(captain, id)
    expect reply_of(captain, id) is :absent
    withdraw_as(captain, id)
    expect reply_of(captain, id) is :unanswered and reply_of(ana, id) == :arrived(7)

    stranger = joined("Mal")
    expect stranger.send(Server.answers.report(question(captain, id), 1)) fails e
      and e.kind is :forbidden
  })
}

test "a captain can't take over or remove a volunteer's account, and disabling it keeps their arrival"
    with scenarios {
  play(() => {
    ((ana, ana_id), captain) = (invited("Ana"), signed_in("captain"))
    id = recorded("2027-02-10 14:30")
    report_as(ana, id, 7)
    expect captain.send(Server.people.invite("Eve", "ana@example.com")) fails e
      and e.kind is :invalid
    expect captain.send(Server.people.withdraw(ana_id)) fails e and e.kind is :invalid
    expect reply_of(ana, id) == :arrived(7)

    disable(ana_id)
    responders = captain.send(Server.callouts.one(id)).turnout.responders
    expect responders.map(it => "{it.name} {it.arrival.minutes}") == ["Ana 7"]
  })
}

test "a late report gets the qualifications of the callout's day, and not today's" with scenarios {
  play(() => {
    company = new_company("Ana Cy")
    qualify(company.ids["Ana"], [period(:driver, "2020-01-01", "2027-02-10")])
    qualify(company.ids["Cy"], [period(:driver, "2027-02-11")])
    id = company.attends("2027-02-10 23:30", "Ana:45 Cy:45")
    expect drove(company.clients["Ana"], id) and not drove(company.clients["Cy"], id)
  })
}

test "an arrival keeps its qualifications until its volunteer accepts a new record" with scenarios {
  play(() => {
    company = new_company("Ana")
    (ana, id) = (company.clients["Ana"], company.attends("2027-02-10 14:30", "Ana:4"))
    qualify(company.ids["Ana"], [])
    report_as(ana, id, 5)
    accepting = Server.answers.accept_record(Seen.of(ana.send(Server.answers.one(id))))
    expect signed_in("captain").send(accepting) fails _
    expect drove(ana, id)

    ana.send(accepting)
    expect not drove(ana, id) and reply_of(ana, id) == :arrived(5)
  })
}

test "nobody reports an arrival that hasn't happened yet" with scenarios {
  play(() => {
    ((ana, _), id) = (invited("Ana"), recorded("2027-03-01 05:50"))
    expect report_as(ana, id, 12) fails e and e.message.contains("hasn't been that long")
    wait(2m)
    report_as(ana, id, 12)
  })
}

test "an old screen can't undo a newer answer, or answer a corrected alarm" with scenarios {
  play(() => {
    ((ana, _), id) = (invited("Ana"), recorded("2027-02-10 14:30"))
    before_reporting = question(ana, id)
    report_as(ana, id, 7)
    expect ana.send(Server.answers.say_absent(before_reporting)) fails e
      and e.code == "changed_elsewhere"

    before_correcting = question(ana, id)
    change = Edit.of(alarm("2027-02-10 14:30"), alarm("2027-02-10 14:25"))
    _ = signed_in("captain").send(Server.callouts.correct(id, change))
    expect ana.send(Server.answers.report(before_correcting, 8)) fails e
      and e.code == "changed_elsewhere"
  })
}

// Each seed gives the calls another order. Without one, a run this long gets only a few.
test "if a report races a deletion, just one of them happens" (_seed: sim.Seed) with scenarios {
  play(() => {
    ((ana, _), captain, id) = (invited("Ana"), signed_in("captain"), recorded("2027-02-10 14:30"))
    seen = question(ana, id)
    simulate(only: [], () => {
      replies = tasks.map_index(2, i => if i == 0 {
        ana.post_call(Server.answers.report(seen, 7))
      } else {
        captain.post_call(Server.callouts.delete(Seen.of(seen.value.entry)))
      })

      expect replies.count(reply => reply.status() == 200) == 1
      expect ana.send(Server.callouts.list()).is_empty() == (replies[1].status() == 200)
    })
  })
}

test "a report is saved, even if the server crashes or its disk fails" with scenarios {
  set_time_limit(120s)
  play(() => {
    ((ana, _), id) = (invited("Ana"), recorded("2027-02-10 14:30"))
    reporting = Server.answers.report(question(ana, id), 7)
    same_call = ana.with_header("idempotency-key", "first-report")
    _ = simulate(() => same_call.post_call(reporting))
    same_call.send(reporting)
    expect reply_of(ana, id) == :arrived(7)
  })
}

// ## Through the page

test "a volunteer works through the callouts that wait for them" with scenarios, test_tabs {
  play(() => {
    (ana, _) = invited("Ana")
    (_, _) = (recorded("2027-02-10 14:30", "Plaza"), recorded("2027-02-12 09:00", "Port"))
    report_as(signed_in("captain"), recorded("2027-02-11 09:00", "Market"), 3)
    tab = ana.open_tab("/")
    expect tab.is_visible("3 callouts need your answer.") and tab.texts(css("nav .count")) == ["3"]

    tab.click("Answer now")
    tab.type(in_row("Building fire: Plaza", minutes_field), "6")
    tab.click(in_row("Building fire: Plaza", "Report"))
    tab.click(in_row("Building fire: Port", "I didn't go"))
    expect tab.texts(css("#unanswered h3")) == ["Building fire: Market"]
    expect tab.texts(css("#latest .own-reply")) == ["You didn't go.", "You took 6 minutes."]
    expect tab.texts(css("nav .count")) == ["1"]
  })
}

test "a callout is asked about for 30 days from when it's recorded, and can be answered later"
    with scenarios {
  play(() => {
    (_, id) = (invited("Ana"), recorded("2025-02-10 14:30"))
    wait(719h)
    expect signed_in("Ana").send(Server.answers.count_to_do()) == 1
    wait(2h)
    ana = signed_in("Ana")
    expect ana.send(Server.answers.count_to_do()) == 0
    report_as(ana, id, 5)
  })
}

test "a volunteer accepts a corrected record for just the days that it covers"
    with scenarios, test_tabs {
  play(() => {
    company = new_company("Cy")
    cy = company.clients["Cy"]
    ids = ["2027-02-09 10:00", "2027-02-10 10:00", "2027-02-11 10:00"].map(when => recorded(when))
    for id in ids { report_as(cy, id, 5) }
    qualify(company.ids["Cy"], [period(:driver, "2027-02-10")])

    tab = cy.open_tab("/answers")
    expect tab.count(css("#outdated li")) == 2 and tab.texts(css("nav .count")) == ["2"]
    expect not tab.has_text(css("main"), "You're up to date.")
    tab.click("Update them all")
    expect tab.has_text(css("main"), "You're up to date.")
    expect tab.count(css("#outdated li")) == 0 and tab.count(css("#latest li")) == 3
    expect ids.map(id => drove(cy, id)) == [false, true, true]
  })
}

// Those days of November 2026 at 10:00, as the page writes them, latest first.
fn november_alarms(first: Int, last: Int) -> List<Text> {
  List.filled_by(last - first + 1, i => "Nov {last - i}, 2026 · 10:00")
}

fn days_under(tab: BrowserTab, section: Str) -> List<Text> {
  tab.texts(css("{section} hgroup p")).map(when => Text(when["Sun, ".size..]))
}

test "the latest twelve answers are shown, apart from one that's out of date"
    with scenarios, test_tabs {
  play(() => {
    company = new_company()
    for day in 1..=14 {
      _ = company.attends("2026-11-{day.zero_pad(2)} 10:00", "Cy:{day}")
    }

    tab = company.clients["Cy"].open_tab("/answers")
    expect days_under(tab, "#latest") == november_alarms(3, 14)
      and days_under(tab, "#outdated") == []
    expect tab.texts(css(".own-reply")) == List.filled_by(12, i => "You took {14 - i} minutes.")

    qualify(company.ids["Cy"], [period(:leader, "2026-11-14")])
    expect days_under(reloaded(tab), "#outdated") == november_alarms(14, 14)
    expect days_under(tab, "#latest") == november_alarms(2, 13)
    expect tab.texts(css("section h2"))
      == ["Your qualifications were corrected", "Your latest answers"]
    expect tab.count(css("#outdated .alert")) == 1 and tab.count(css("#latest .alert")) == 0
  })
}

// The ids of the callouts that wait for someone's answer. They sign in again, as after a long wait.
fn asked_of(name: Str) -> List<Text> {
  volunteer = signed_in(name)
  ids = volunteer.send(Server.answers.mine()).unanswered.map(it => copy it.question.entry.id)
  expect volunteer.send(Server.answers.count_to_do()) == ids.size
  ids
}

test "a callout with a list asks only those listed who haven't answered" with scenarios {
  play(() => {
    (company, id) = (new_company("Ana Bo Cy Dan Lia"), recorded("2027-03-01 05:00"))
    company.reports(id, "Cy:2 Dan:3 Bo:5")
    expect asked_of("Ana") == [id] and asked_of("Lia") == [id]

    company.lists(id, "Ana Bo Cy Dan")
    kill()
    start([])
    expect asked_of("Ana") == [id] and asked_of("Lia") == [] and asked_of("Cy") == []
    company.says_absent(id, "Ana")
    expect asked_of("Ana") == []

    company.removes_list(id)
    expect asked_of("Lia") == [id]
  })
}

test "a list goes on asking after 30 days, unless its callout is marked" with scenarios {
  play(() => {
    company = new_company("Ana Bo Cy Dan Gus")
    ids = [1, 2, 3].map(hour => recorded("2027-03-01 0{hour}:00"))
    company.lists(ids[0], "")
    company.lists(ids[2], "Ana Bo Cy Dan")
    expect asked_of("Cy") == [ids[2], ids[1]]
    move_clock(24h * 31)
    expect asked_of("Cy") == [ids[2]] and asked_of("Gus") == []

    set_mark(ids[2], true)
    expect asked_of("Bo") == []
    set_mark(ids[2], false)
    expect asked_of("Bo") == [ids[2]]
  })
}

test "someone who arrived unlisted is still asked to accept a corrected record" with scenarios {
  play(() => {
    (company, id) = (new_company(), recorded("2027-03-01 05:00"))
    company.lists(id, "")
    company.reports(id, "Ana:4")
    qualify(company.ids["Ana"], [])
    expect company.clients["Ana"].send(Server.answers.mine()).outdated.size == 1
  })
}
