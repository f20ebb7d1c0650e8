// Confirmed, provisional, the best case and "for certain", on a callout's page and in the log.
import calls { Edit }
import test_tabs { BrowserTab, css }
import server/scenarios { kill, start }
import ../share/samples { alarm, period }
import ./callouts
import ./main { play }
import ./people
import ./test_accounts { id_of }
import ./test_calls { qualify, recorded, set_mark }
import ./test_company { Company, new_company }
import ./test_screens {
  asked_in, certain, counts_in, none_awaited, reloaded, result_in, three_at_best,
}

const today = "2027-03-01 05:00"

fn page_of(company: Company, id: Str) -> BrowserTab {
  company.clients["Cy"].open_tab("/callouts/{id}")
}

const one_awaited = "1 person on the attendance list is awaited."

const two_awaited = "2 people on the attendance list are awaited."

const five_at_best = "Best case: a full crew in 5 minutes."

test "a callout is confirmed just while everyone listed has an arrival" with scenarios, test_tabs {
  play(() => {
    (company, id) = (new_company("Ana Bo Cy Dan Lia"), recorded(today))
    company.reports(id, "Cy:2 Dan:3 Bo:5")
    tab = page_of(company, id)
    expect result_in(tab) == ["No full crew", "Provisional", "There's no attendance list yet."]

    company.lists(id, "Ana Bo Cy Dan")
    if each(false, true) {
      kill()
      start([])
    }

    expect result_in(reloaded(tab)) == ["No full crew", "Provisional", one_awaited, five_at_best]
    expect tab.is_visible("The truck was waiting for a driver.")
    expect not tab.received_text().contains(company.ids["Ana"])

    before = tab.screen()
    company.says_absent(id, "Ana")
    tab.reload()
    expect tab.screen() == before

    company.reports(id, "Ana:8")
    expect result_in(reloaded(tab)) == ["Full crew in 8 minutes", "Confirmed", none_awaited]
    company.reports(id, "Lia:1")
    expect result_in(reloaded(tab)) == ["Full crew in 5 minutes", "Confirmed", none_awaited]

    company.withdraws(id, "Dan")
    expect result_in(reloaded(tab))
      == ["Full crew in 8 minutes", "Provisional", one_awaited, five_at_best]
  })
}

test "the best case goes by the record for the callout's day, and gives nobody two places"
    with scenarios, test_tabs {
  play(() => {
    (company, id) = (new_company("Ana Bo Cy Dan Gus Lia"), recorded("2026-12-01 14:30"))
    company.reports(id, "Cy:2 Dan:3")
    company.lists(id, "Cy Dan Gus Lia")
    tab = page_of(company, id)
    hopeless: List<Text> = [
      "No full crew",
      "Provisional",
      two_awaited,
      "Best case: no full crew.",
      certain,
    ]
    expect result_in(reloaded(tab)) == hopeless
    verdict = tab.texts(css(".verdict hgroup"))

    qualify(company.ids["Gus"], [period(:leader, "2026-12-02")])
    expect result_in(reloaded(tab)) == hopeless

    moving = Edit.of(alarm("2026-12-01 14:30"), alarm("2026-12-02 14:30"))
    _ = company.captain.send(Server.callouts.correct(id, moving))
    expect result_in(reloaded(tab))[1..]
      == ["Provisional", two_awaited, "Best case: a full crew in 3 minutes."]
    expect tab.texts(css(".verdict hgroup")) == verdict
  })
}

test "a best case counts both those awaited and an arrival that's out of date"
    with scenarios, test_tabs {
  play(() => {
    (company, id) = (new_company("Ana Bo Cy Dan Gus"), recorded(today))
    company.reports(id, "Cy:2 Dan:3 Bo:5")
    company.lists(id, "Cy Gus")
    expect result_in(page_of(company, id)).last() == certain
    qualify(company.ids["Cy"], [period(:driver, "2020-01-01")])
    expect result_in(page_of(company, id))
      == ["No full crew", "Provisional", one_awaited, "1 arrival is out of date.", five_at_best]
  })
}

test "someone who has left is awaited until they're unticked" with scenarios, test_tabs {
  play(() => {
    (company, id) = (new_company("Ana Bo Cy Dan Gus"), recorded(today))
    company.reports(id, "Cy:2 Dan:3 Bo:5")
    company.lists(id, "Ana Bo Cy Dan")
    company.disables("Ana")
    tab = page_of(company, id)
    expect result_in(tab)[1..] == ["Provisional", one_awaited, five_at_best]
    company.lists(id, "Ana Bo Cy Dan Gus")
    expect result_in(reloaded(tab))[1..] == ["Provisional", two_awaited, five_at_best]
    company.lists(id, "Bo Cy Dan")
    expect result_in(reloaded(tab)) == ["No full crew", "Confirmed", none_awaited, certain]
  })
}

test "a driver who came, never reported and has left can be listed, so it isn't certain"
    with scenarios, test_tabs {
  play(() => {
    (company, id) = (new_company(), recorded(today))
    company.reports(id, "Bo:3 Cy:3 Dan:3")
    company.disables("Ana")
    tab = company.captain.open_tab("/callouts/{id}")
    tab.click("Take attendance")
    expect tab.texts(css(".ticks label")) == ["Bo", "Captain", "Cy", "Dan", "Ana Has left"]
    for name in ["Ana Has left", "Bo", "Cy", "Dan", "Save"] { tab.click(name) }
    with_ana: List<Text> = ["No full crew", "Provisional", one_awaited, three_at_best]
    expect result_in(reloaded(tab)) == with_ana
    expect counts_in(company.captain.open_tab("/"))
      == ["1", "0 confirmed", "1 100%", "0 for certain"]
    expect company.captain.open_tab("/ask").texts(css(".asking h2")) == ["Ana Has left"]

    for button in ["Change the list", "Ana Has left", "Save"] { tab.click(button) }
    expect result_in(reloaded(tab)) == ["No full crew", "Confirmed", none_awaited, certain]
    for button in ["Change the list", "Ana Has left", "Save"] { tab.click(button) }
    expect result_in(reloaded(tab)) == with_ana
  })
}

test "a list fills no seat, and a marked callout is neither confirmed nor provisional"
    with scenarios, test_tabs {
  play(() => {
    (company, id) = (new_company(), recorded(today))
    company.lists(id, "Ana Bo Cy Dan")
    tab = page_of(company, id)
    unmarked = result_in(tab)
    expect unmarked == [
      "No full crew",
      "Provisional",
      "4 people on the attendance list are awaited.",
      "Best case: a full crew in 0 minutes.",
    ]
    expect tab.count(css(".seats, .timeline")) == 0

    set_mark(id, true)
    expect result_in(reloaded(tab)) == ["Recorded by mistake"]
    expect company.captain.send(Server.callouts.list())[0].outlook is none
    set_mark(id, false)
    expect result_in(reloaded(tab)) == unmarked
  })
}

test "the log says which callouts are confirmed, and filters by it" with scenarios, test_tabs {
  play(() => {
    company = new_company()
    ids = [1, 2, 3, 4].map(hour => recorded("2027-03-01 0{hour}:00", "Street {hour}"))
    company.lists(ids[0], "")
    company.lists(ids[2], "Ana Bo Cy Dan")
    company.lists(ids[3], "")
    set_mark(ids[3], true)
    tab = company.clients["Cy"].open_tab("/callouts")
    expect tab.texts(css("tbody td:last-child")) == ["–", "Provisional", "Provisional", "Confirmed"]

    (choice, found) = each(("Confirmed 1", "Street 1"), ("Provisional 2", "Street 3, Street 2"))
    tab.click("Filter by Result")
    tab.click(css("label", text: choice))
    expect tab.texts(css("td small")).join(", ") == found
  })
}

test "an invitee who is renamed and then withdrawn counts in the best case until they're unticked"
    with scenarios, test_tabs {
  play(() => {
    company = new_company()
    company.captain.send(Server.people.invite("Eva", "eva@example.com"))
    eva = id_of(company.captain, "Eva")
    qualify(eva, [period(:driver, "2000-01-01")])
    id = company.attends(today, "Bo:3 Cy:3 Dan:3")
    tab = company.captain.open_tab("/callouts/{id}")
    for button in ["Take attendance", "Bo", "Cy", "Dan", "Eva", "Save"] { tab.click(button) }

    company.captain.send(Server.people.invite("Fede", "eva@example.com"))
    expect result_in(reloaded(tab)).last() == three_at_best
    expect asked_in(company.captain.open_tab("/ask")) == ["Fede 1 callout"]

    company.captain.send(Server.people.withdraw(eva))
    expect result_in(reloaded(tab)).last() == three_at_best
    expect asked_in(company.captain.open_tab("/ask")) == ["Fede Has left 1 callout"]

    for button in ["Change the list", "Fede Has left", "Save", "Change the list"] {
      tab.click(button)
    }

    expect tab.texts(css(".ticks label")) == ["Ana", "Bo", "Captain", "Cy", "Dan"]
  })
}
