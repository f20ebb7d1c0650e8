// A callout that's marked "Recorded by mistake", on each screen.
import calls { Seen }
import test_tabs { BrowserTab, css }
import server/scenarios { kill, start, wait }
import ./callouts
import ./main { play }
import ./test_accounts { signed_in }
import ./test_calls { question, recorded, set_mark }
import ./test_company { Company, new_company }
import ./test_screens { minutes_field, most_often_in, reloaded }

const mark = "Mark as recorded by mistake"

const has_arrival =
  "Someone has reported arriving at this callout, so it can't be marked as a mistake."

const takes_no_answers = "This callout was recorded by mistake, so it takes no new answers."

// Records one alarm twice, and returns both ids. Cy says that he didn't go to the second.
fn record_twice(company: Company) -> (Text, Text) {
  real = company.attends("2026-12-01 14:30", "Dan:2 Cy:3 Bo:5 Ana:8")
  double = recorded("2026-12-01 14:32")
  company.says_absent(double, "Cy")
  (real, double)
}

fn headline(tab: BrowserTab) -> List<Text> { tab.texts(css(".verdict h2")) }

test "a marked callout's page and its row in the log say so in place of a verdict"
    with scenarios, test_tabs {
  play(() => {
    company = new_company()
    (_, double) = record_twice(company)
    captains = company.captain.open_tab("/callouts/{double}")
    captains.click(mark)
    expect headline(captains) == ["Recorded by mistake"]

    tab = company.clients["Dan"].open_tab("/callouts")
    expect tab.texts(css("tbody td:nth-child(n+3)"))
      == ["0", "Recorded by mistake", "–", "–", "4", "8 min", "A driver", "Provisional"]
    tab.click("Tue, Dec 1, 2026 · 14:32")
    expect headline(tab) == ["Recorded by mistake"] and tab.is_visible(takes_no_answers)
    expect not tab.has_text(css("main"), "No full crew") and not tab.has_text(css("main"), "Cy")
    expect tab.count(css("main button")) == 0
  })
}

test "the log's search and filter go by a verdict only if the callout isn't marked"
    with scenarios, test_tabs {
  play(() => {
    (_, double) = record_twice(new_company())
    _ = recorded("2026-12-02 09:00")
    set_mark(double, true)
    tab = signed_in("captain").open_tab("/callouts")
    if each(true, false) {
      tab.type("Search", "No arrivals")
      wait(1s)
    } else {
      tab.click("Filter by Waiting for")
      tab.click(css("label", text: "No arrivals reported 1"))
    }

    expect tab.texts(css("tbody a")) == ["Wed, Dec 2, 2026 · 09:00"]
  })
}

test "an arrival keeps a callout from being marked, even a leaver's" with scenarios, test_tabs {
  play(() => {
    company = new_company()
    (real, _) = record_twice(company)
    tab = company.captain.open_tab("/callouts/{real}")
    tab.click(mark)
    expect tab.has_text(css("body"), has_arrival) and headline(tab) == ["Full crew in 8 minutes"]

    for name in ["Bo", "Cy", "Dan"] { company.withdraws(real, name) }
    company.disables("Ana")
    expect set_mark(real, true) fails e and e.message == has_arrival
  })
}

test "a volunteer can't mark a callout, or take the mark off" with scenarios, test_tabs {
  play(() => {
    company = new_company()
    (_, double) = record_twice(company)
    is_marked = each(true, false)
    set_mark(double, is_marked)
    tab = company.clients["Dan"].open_tab("/callouts/{double}")
    expect not tab.is_visible(mark) and not tab.is_visible("Take the mark off")

    seen = Seen.of(question(company.clients["Dan"], double).value.entry)
    expect company.clients["Dan"].send(Server.callouts.set_mistake(seen, not is_marked)) fails e
      and e.kind is :forbidden
    expect company.clients["Dan"].send(Server.callouts.one(double)).is_mistake == is_marked
  })
}

test "an answer from a screen that was opened before the mark is refused, with the reason"
    with scenarios, test_tabs {
  play(() => {
    company = new_company()
    (_, double) = record_twice(company)
    tab = company.clients["Dan"].open_tab(each("/callouts/{double}", "/answers"))
    tab.type(minutes_field, "4")
    set_mark(double, true)
    tab.click(each("Report", "I didn't go"))
    expect tab.has_text(css("body"), takes_no_answers)
    wait(3s)
    expect tab.has_text(css("body"), takes_no_answers)
    expect question(company.clients["Dan"], double).value.reply is :unanswered
  })
}

test "a marked callout keeps its answers, and its date and time" with scenarios {
  play(() => {
    company = new_company()
    (_, double) = record_twice(company)
    set_mark(double, true)
    seen = Seen.of(company.captain.send(Server.callouts.one(double)).entry)
    expect company.captain.send(Server.callouts.delete(seen)) fails e
      and e.message.contains("so it stays")
    expect recorded("2026-12-01 14:32") fails e and e.message.contains("There's already a callout")
    expect company.reports(double, "Cy:4") fails e and e.message == takes_no_answers
    expect question(company.clients["Cy"], double).value.reply is :absent
  })
}

test "a correction keeps the mark, and taking it off brings back the reminder and the roll call"
    with scenarios, test_tabs {
  play(() => {
    company = new_company()
    (_, double) = record_twice(company)
    set_mark(double, true)
    tab = company.captain.open_tab("/callouts/{double}")
    tab.click("Edit")
    tab.type("Time of the alarm", "14:33")
    tab.click("Save")
    expect tab.is_visible("Tue, Dec 1, 2026 · 14:33") and headline(tab) == ["Recorded by mistake"]
    answers = company.clients["Dan"].open_tab("/answers")
    expect answers.count(css("#unanswered li")) == 0 and answers.count(css("nav .count")) == 0

    tab.click("Take the mark off")
    expect headline(tab) == ["No full crew"]
    expect tab.texts(css(".roll-call dt"))[1] == "Didn't go (1)"
    expect tab.texts(css(".roll-call dd"))[1] == "Cy"
    answers.reload()
    expect answers.texts(css("#unanswered hgroup p")) == ["Tue, Dec 1, 2026 · 14:33"]
  })
}

test "an arrival that beats the mark stays, and once all is withdrawn the callout can be deleted"
    with scenarios, test_tabs {
  play(() => {
    company = new_company()
    (_, double) = record_twice(company)
    tab = company.captain.open_tab("/callouts/{double}")
    company.reports(double, "Dan:4")
    tab.click(mark)
    expect tab.has_text(css("body"), has_arrival)
    expect question(company.clients["Dan"], double).value.reply == :arrived(4)

    company.withdraws(double, "Dan")
    tab.click(mark)
    expect headline(tab) == ["Recorded by mistake"] and not tab.is_visible("Delete")

    cys = company.clients["Cy"].open_tab("/answers")
    expect cys.texts(css("#latest li:first-child button")) == ["Withdraw"]
    expect cys.has_text(css("#latest li:first-child"), takes_no_answers)
    cys.click(css("#latest li:first-child button"))
    expect cys.texts(css(".own-reply")) == ["You took 3 minutes."]
    expect cys.count(css("#unanswered li")) == 0

    tab.reload()
    tab.click("Delete")
    tab.click(css("dialog button", text: "Delete"))
    expect tab.texts(css("tbody a")) == ["Tue, Dec 1, 2026 · 14:30"]
  })
}

// ## The chart

fn left_out(tab: BrowserTab) -> List<Text> { tab.texts(css(".left-out")) }

const one_left_out = "1 entry is left out, since it was recorded by mistake."

test "a marked callout is left off everyone's chart, which says so, until the mark is taken off"
    with scenarios, test_tabs {
  play(() => {
    company = new_company()
    (real, double) = record_twice(company)
    tab = each(company.clients["Dan"], company.captain).open_tab("/")
    expect tab.texts(css(".stats dd"))[..5]
      == ["2", "0 confirmed", "8 min", "1 50%", "0 for certain"]
    expect left_out(tab) == []
    unmarked = tab.screen()

    set_mark(double, true)
    if each(false, true) {
      kill()
      start([])
    }

    tab.reload()
    expect tab.texts(css(".stats dd"))
      == ["1", "0 confirmed", "8 min", "0 0%", "0 for certain", "A driver 1 of 1"]
    expect tab.attribute(css("a.dot"), "href") == "/callouts/{real}"
    expect tab.texts(css(".legend strong")) == ["1"]
    expect tab.texts(css(".blocks small")) == ["1 of 1 had a crew"]
    expect left_out(tab) == [one_left_out]
    expect company.clients["Dan"].open_tab("/", browser: "phone").count(css(".reminder")) == 0

    set_mark(double, false)
    tab.reload()
    expect tab.screen() == unmarked
  })
}

test "marking unanswered callouts puts the main shortage back as it was" with scenarios, test_tabs {
  play(() => {
    company = new_company()
    for day in 1..=2 { _ = company.attends("2027-02-0{day} 10:00", "Dan:2") }
    tab = company.clients["Cy"].open_tab("/")
    expect most_often_in(tab) == ["A driver", "A leader", "2 of 2"]

    unanswered = [3, 4, 5].map(day => recorded("2027-02-0{day} 10:00"))
    expect most_often_in(reloaded(tab)) == ["No arrivals reported", "3 of 5"]

    for id in unanswered { set_mark(id, true) }
    expect most_often_in(reloaded(tab)) == ["A driver", "A leader", "2 of 2"]
    expect left_out(tab) == ["3 entries are left out, since they were recorded by mistake."]
  })
}

test "only the period's entries are said to be left out, even if that's all of them"
    with scenarios, test_tabs {
  play(() => {
    for when in ["2026-11-30 23:59", "2026-12-01 00:00"] { set_mark(recorded(when), true) }
    tab = signed_in("captain").open_tab("/")
    expect left_out(tab) == ["2 entries are left out, since they were recorded by mistake."]
    tab.click("3 months")
    expect left_out(tab) == [one_left_out] and tab.count(css(".stats")) == 0
  })
}

test "the mark, its refusals and the figures are in Spanish too" with scenarios, test_tabs {
  play(() => {
    (real, double) = record_twice(new_company())
    tab = signed_in("captain").open_tab("/account")
    tab.click("Español")
    tab.visit("/callouts/{real}")
    tab.click("Marcar como registrado por error")
    expect tab.has_text(css("body"), "Alguien informó su llegada a este llamado")

    tab.visit("/callouts/{double}")
    tab.click("Marcar como registrado por error")
    expect headline(tab) == ["Registrado por error"] and tab.is_visible("Quitar la marca")
    expect tab.is_visible(
      "Este llamado se registró por error, así que no admite respuestas nuevas."
    )

    tab.visit("/")
    expect left_out(tab) == ["1 llamado queda fuera, porque se registró por error."]
    expect most_often_in(tab) == ["Conductor", "1 de 1"]
  })
}
