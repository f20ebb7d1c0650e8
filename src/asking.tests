// The captain's screen "Whom to ask".
import calls { Edit, Seen }
import test_tabs { BrowserTab, css }
import server/scenarios
import ./account
import ./callouts
import ./lists
import ./main { name_as_earlier_release, play }
import ./test_calls { recorded, set_mark, sheet }
import ./test_company { new_company }
import ./test_screens { asked_in, reloaded }

test "those with the most callouts come first, and a marked or deleted one doesn't count"
    with scenarios, test_tabs {
  play(() => {
    company = new_company("Ana Bo Cy Dan Lia")
    tab = company.captain.open_tab("/callouts")
    tab.click("Whom to ask")
    expect tab.is_visible("Nobody is awaited.")

    ids = ["2027-02-10 14:30", "2019-06-01 03:00", "2027-02-12 09:00"].map(when => recorded(when))
    for i, names in ["Dan Bo", "Dan Ana", "Dan Lia"] { company.lists(ids[i], names) }
    all_three: List<Text> = ["Dan 3 callouts", "Ana 1 callout", "Bo 1 callout", "Lia 1 callout"]
    first_two: List<Text> = ["Dan 2 callouts", "Ana 1 callout", "Bo 1 callout"]
    expect asked_in(reloaded(tab)) == all_three
    expect tab.texts(css(".asking > :first-child a"))
      == ["Fri, Feb 12, 2027 · 09:00", "Wed, Feb 10, 2027 · 14:30", "Sat, Jun 1, 2019 · 03:00"]
    expect tab.attribute(css(".asking > :nth-child(2) a"), "href") == "/callouts/{ids[1]}"

    set_mark(ids[2], true)
    expect asked_in(reloaded(tab)) == first_two
    set_mark(ids[2], false)
    expect asked_in(reloaded(tab)) == all_three
    company.captain.send(Server.callouts.delete(Seen.of(sheet(ids[2]).value.entry)))
    expect asked_in(reloaded(tab)) == first_two
  })
}

test "it shows who has left, and where someone said they didn't go, until they report"
    with scenarios, test_tabs {
  play(() => {
    company = new_company()
    (early, late) = (recorded("2027-02-10 14:30"), recorded("2027-02-11 14:30"))
    for id in [early, late] { company.lists(id, "Bo Dan") }
    company.says_absent(early, "Dan")
    company.reports(late, "Bo:3")
    company.disables("Bo")

    tab = company.captain.open_tab("/ask")
    expect asked_in(tab) == ["Dan 2 callouts", "Bo Has left 1 callout"]
    expect tab.texts(css(".gaps li:has(.warning)"))
      == ["Wed, Feb 10, 2027 · 14:30 Building fire Says they didn't go"]

    for id in [early, late] { company.reports(id, "Dan:8") }
    expect asked_in(reloaded(tab)) == ["Bo Has left 1 callout"]
  })
}

test "ties go by the alphabet, accents and all, and a long backlog unfolds"
    with scenarios, test_tabs {
  play(() => {
    company = new_company("Ana Bo Cy Dan Lia")
    _ = company.clients["Lia"].send(Server.account.rename(Edit.of("Lia", "Álvaro")))
    name_as_earlier_release(company.ids["Cy"], "Bo")
    for day in 10..16 { company.lists(recorded("2027-02-{day} 14:30"), "Dan") }
    company.lists(recorded("2027-02-20 14:30"), "Ana Bo Cy Lia")

    tab = company.captain.open_tab("/ask")
    expect tab.texts(css(".asking h2")) == ["Dan", "Álvaro", "Ana", "Bo", "Bo"]
    expect tab.count(css(".asking > :first-child a")) == 5
    tab.click("Show all 6")
    expect tab.count(css(".asking > :first-child a")) == 6
  })
}

test "a volunteer sees how many are awaited, and can't open it" with scenarios, test_tabs {
  play(() => {
    (company, id) = (new_company(), recorded("2027-02-10 14:30"))
    company.reports(id, "Ana:4")
    company.lists(id, "Ana Bo Dan")
    bo = company.clients["Bo"]
    expect bo.send(Server.lists.whom_to_ask()) fails e and e.kind is :forbidden

    tab = bo.open_tab("/callouts/{id}")
    expect tab.is_visible("2 people on the attendance list are awaited.")
    expect not tab.has_text(css("main"), "Dan") and not tab.is_visible("Whom to ask")
    tab.visit("/callouts")
    expect not tab.is_visible("Whom to ask")
    tab.visit("/ask")
    expect tab.texts(css("h1")) == ["You don't have permission to do that."]
  })
}
