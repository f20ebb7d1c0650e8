import test_tabs { css }
import server/scenarios
import ../share/samples { period }
import ./main { play }
import ./test_accounts { id_of }
import ./test_calls { qualify, report_as }
import ./test_company { new_company }

test "the captain is told whose training would have helped most" with scenarios, test_tabs {
  play(() => {
    company = new_company("Ana Bo Cy Dan Gus Lia")

    // The first two had a crew as soon as there were four people, so no training would have helped.
    _ = company.attends("2027-02-10 10:00", "Bo:1 Cy:2 Dan:3 Lia:6 Ana:9")
    _ = company.attends("2027-02-11 10:00", "Bo:1 Cy:2 Dan:3 Ana:15")

    // With Cy, Dan or Gus at the wheel, the next two would have left at 5 and 9, and not at
    // 15 and 12.
    _ = company.attends("2027-02-12 10:00", "Bo:1 Cy:2 Dan:3 Ana:15 Gus:5")
    _ = company.attends("2027-02-13 10:00", "Bo:1 Cy:2 Dan:9 Ana:12 Gus:4")
    _ = company.attends("2026-02-14 10:00", "Lia:1 Cy:2 Dan:3 Gus:20")

    tab = company.captain.open_tab("/?span=twelve_months")
    expect tab.texts(css(".training strong"))
      == ["Cy, as a driver", "Dan, as a driver", "Gus, as a driver"]
    expect tab.texts(css(".training small"))
      == List.filled(3, "2 crews sooner, by 13 minutes in all")

    // Last year's callout had only Lia to drive and to lead, so either skill would have completed
    // it.
    qualify(company.ids["Cy"], [period(:driver, "2027-03-01")])
    company.disables("Gus")
    tab.click("All time")
    expect tab.texts(css(".training strong"))
      == ["Dan, as a driver", "Cy, as a leader", "Dan, as a leader"]
    expect tab.texts(css(".training small"))[..2]
      == ["1 more callout with a crew", "2 crews sooner, by 13 minutes in all"]

    expect company.clients["Cy"].open_tab("/").count(css(".training")) == 0
    expect company.clients["Cy"].send(Server.training.suggestions(:all_time)) fails e
      and e.kind is :forbidden
  })
}

test "if everyone whose training would have helped has had it, the captain isn't told that none would"
    with scenarios, test_tabs {
  play(() => {
    company = new_company()
    report_as(company.captain, company.attends("2027-02-10 10:00", "Bo:1 Cy:2 Dan:3"), 4)
    for name in ["Cy", "Dan", "Captain"] {
      qualify(id_of(company.captain, name), [period(:driver, "2027-03-01")])
    }

    expect company.captain.open_tab("/").texts(css(".training p.muted"))
      == ["No single qualification that a volunteer still lacks would have sped up these callouts."]
  })
}
