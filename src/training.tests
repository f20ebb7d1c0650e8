import test_tabs { css }
import server/scenarios
import ../share/samples { period }
import ./attendance { small_company }
import ./main { play }
import ./people
import ./test_accounts { id_of, invited, signed_in }
import ./test_calls { qualify, report_as }

test "the captain is told whose training would have helped most" with scenarios, test_tabs {
  play(() => {
    (company, captain) = (small_company(), signed_in("captain"))

    // The first two had a crew as soon as there were four people, so no training would have helped.
    _ = company.attends("2027-02-10 10:00", "Lia:1 Bo:2 Cy:3 Ana:6 Dan:9")
    _ = company.attends("2027-02-11 10:00", "Lia:1 Bo:2 Cy:3 Dan:15")

    // With Bo, Cy or Ed at the wheel, the next two would have left at 5 and 9, and not at 15
    // and 12.
    (ed, _) = invited("Ed")
    report_as(ed, company.attends("2027-02-12 10:00", "Lia:1 Bo:2 Cy:3 Dan:15"), 5)
    report_as(ed, company.attends("2027-02-13 10:00", "Lia:1 Bo:2 Cy:9 Dan:12"), 4)
    report_as(ed, company.attends("2026-02-14 10:00", "Ana:1 Bo:2 Cy:3"), 20)

    tab = captain.open_tab("/?span=twelve_months")
    expect tab.texts(css(".training strong"))
      == ["Bo, as a driver", "Cy, as a driver", "Ed, as a driver"]
    expect tab.texts(css(".training small"))
      == List.filled(3, "2 crews sooner, by 13 minutes in all")

    // Last year's callout had only Ana to drive and to lead, so either skill would have completed
    // it.
    qualify(id_of(captain, "Bo"), [period(:driver, "2027-03-01")])
    captain.send(Server.people.set_disabled(id_of(captain, "Ed"), true))
    tab.click("All time")
    expect tab.texts(css(".training strong"))
      == ["Cy, as a driver", "Bo, as a leader", "Cy, as a leader"]
    expect tab.texts(css(".training small"))[..2]
      == ["1 more callout with a crew", "2 crews sooner, by 13 minutes in all"]

    expect company.bo.open_tab("/").count(css(".training")) == 0
    expect company.bo.send(Server.training.suggestions(:all_time)) fails e and e.kind is :forbidden
  })
}

test "if everyone whose training would have helped has had it, the captain isn't told that none would"
    with scenarios, test_tabs {
  play(() => {
    (company, captain) = (small_company(), signed_in("captain"))
    report_as(captain, company.attends("2027-02-10 10:00", "Lia:1 Bo:2 Cy:3"), 4)
    for name in ["Bo", "Cy", "Captain"] {
      qualify(id_of(captain, name), [period(:driver, "2027-03-01")])
    }

    expect captain.open_tab("/").texts(css(".training p.muted"))
      == ["No single qualification that a volunteer still lacks would have sped up these callouts."]
  })
}
