// What an arrival that's out of date does to its callout's result, on every screen.
import calls { Seen }
import test_tabs { css }
import server/scenarios { kill, start }
import ../share/samples { period }
import ./answers
import ./callouts
import ./lists
import ./main { play }
import ./test_calls { qualify, recorded, sheet }
import ./test_company { Company, new_company }
import ./test_screens {
  certain, counts_in, none_awaited, reloaded, result_in, roll_in, three_at_best,
}

const one_outdated = "1 arrival is out of date."

const certainly_none: List<Text> = ["No full crew", "Confirmed", none_awaited, certain]

const maybe_in_three: List<Text> = [
  "No full crew",
  "Provisional",
  none_awaited,
  one_outdated,
  three_at_best,
]

// All four report and are listed.
fn attended(company: Company, turnout: Str = "Ana:3 Bo:3 Cy:3 Dan:3") -> Text {
  id = recorded("2027-02-10 14:30")
  company.reports(id, turnout)
  company.lists(id, "Ana Bo Cy Dan")
  id
}

// The captain records that Ana has driven since 2000, but only once she has reported.
fn late_driver() -> (Company, Text) {
  company = new_company()
  qualify(company.ids["Ana"], [])
  id = attended(company)
  expect seen_by_cy(company, id) == certainly_none
  qualify(company.ids["Ana"], [period(:driver, "2000-01-01")])
  (company, id)
}

fn seen_by_cy(company: Company, id: Str) -> List<Text> {
  result_in(company.clients["Cy"].open_tab("/callouts/{id}"))
}

test "a callout isn't confirmed or certain against the captain's own record"
    with scenarios, test_tabs {
  play(() => {
    (company, id) = late_driver()
    tab = company.clients["Cy"].open_tab("/callouts/{id}")
    expect result_in(tab) == maybe_in_three
    expect tab.is_visible("The truck was waiting for a driver.")

    tab.visit("/")
    expect counts_in(tab) == ["1", "0 confirmed", "1 100%", "0 for certain"]
    expect tab.count(css(".lane a.dot.provisional .cause-driver")) == 1

    tab.visit("/callouts")
    expect tab.texts(css("tbody td:last-child")) == ["Provisional"]
    tab.click("Filter by Result")
    tab.click(css("label", showing: "Confirmed"))
    expect tab.is_visible("No results")

    // Ana isn't awaited, and she's the only one who is reminded.
    expect company.captain.send(Server.lists.whom_to_ask()).is_empty()
    expect company.clients.map((_, it) => it.send(Server.answers.count_to_do())) == [1, 0, 0, 0]
  })
}

test "it's confirmed once the volunteer accepts the record, or the record agrees again"
    with scenarios, test_tabs {
  play(() => {
    (company, id) = late_driver()
    if each(false, true) {
      company.accepts_record(id, "Ana")
      expect seen_by_cy(company, id) == ["Full crew in 3 minutes", "Confirmed", none_awaited]
    } else {
      qualify(company.ids["Ana"], each([], [period(:driver, "2027-02-11")]))
      expect seen_by_cy(company, id) == certainly_none
    }
  })
}

test "an arrival stays out of date if its volunteer leaves or is unticked, and is named"
    with scenarios, test_tabs {
  play(() => {
    (company, id) = late_driver()
    (leaves, is_unticked) = each((true, false), (false, true), (true, true))
    if leaves { company.disables("Ana") }
    if is_unticked { company.lists(id, "Bo Cy Dan") }
    tab = company.captain.open_tab("/callouts/{id}")
    expect result_in(tab) == maybe_in_three

    named = "Out of date until they accept the record (1) Ana"
    expect roll_in(tab).has(named)
    company.removes_list(id)
    expect roll_in(reloaded(tab)).has(named)
  })
}

test "a driver whom the record no longer has keeps her seat until she accepts that"
    with scenarios, test_tabs {
  play(() => {
    company = new_company()
    id = attended(company, "Ana:2 Bo:3 Cy:4 Dan:5")
    qualify(company.ids["Ana"], [])
    tab = company.clients["Cy"].open_tab("/callouts/{id}")
    expect result_in(tab) == [
      "Full crew in 5 minutes",
      "Provisional",
      none_awaited,
      one_outdated,
      "Best case: a full crew in 5 minutes.",
    ]
    expect tab.texts(css(".seats li:first-child > *")) == ["Driver", "Ana"]

    company.accepts_record(id, "Ana")
    expect result_in(reloaded(tab)) == certainly_none
  })
}

test "in the best case an arrival has what it or the record gives, and still fills one place"
    with scenarios, test_tabs {
  play(() => {
    company = new_company()
    qualify(company.ids["Bo"], [])
    id = attended(company)
    qualify(company.ids["Ana"], [period(:leader, "2000-01-01")])
    tab = company.clients["Cy"].open_tab("/callouts/{id}")
    expect result_in(tab)[1..]
      == ["Provisional", none_awaited, one_outdated, "Best case: no full crew.", certain]

    qualify(company.ids["Cy"], [period(:driver, "1851-01-01")])
    expect result_in(reloaded(tab))
      == ["No full crew", "Provisional", none_awaited, "2 arrivals are out of date.", three_at_best]
    expect tab.is_visible("The truck was waiting for a leader.")

    company.removes_list(id)
    expect result_in(reloaded(tab))
      == ["No full crew", "Provisional", "There's no attendance list yet."]
  })
}

test "a restart keeps arrivals and lists, and a callout stays confirmed unless it's out of date"
    with scenarios, test_tabs {
  play(() => {
    company = new_company()
    (early, late) = (recorded("2027-02-09 14:30"), attended(company))
    company.reports(early, "Ana:2 Bo:3 Cy:4 Dan:5")
    company.lists(early, "Ana Bo Cy Dan")
    before = [early, late].map(
      id => (company.captain.send(Server.callouts.one(id)).turnout, sheet(id).value)
    )

    qualify(company.ids["Ana"], [period(:driver, "2000-01-01", "2027-02-09")])
    kill()
    start([])
    for i, id in [early, late] {
      expect (company.captain.send(Server.callouts.one(id)).turnout, sheet(id).value) == before[i]
    }

    expect seen_by_cy(company, early)[1] == "Confirmed"
      and seen_by_cy(company, late)[1] == "Provisional"
  })
}

test "what's out of date is said in Spanish too, and fits a phone" with scenarios, test_tabs {
  set_time_limit(2m)
  play(() => {
    (company, id) = late_driver()
    tab = company.captain.open_tab("/account")
    is_spanish = each(false, true)
    if is_spanish { tab.click("Español") }
    tab.resize(360, 800)
    for screen in ["", "callouts/{id}"] {
      tab.visit("/{screen}")
      expect not tab.overflows_horizontally(css("html, .outlook, .roll-call, .status-legend"))
    }

    if is_spanish {
      expect tab.is_visible("Hay 1 llegada desactualizada.")
      expect tab.has_text(css(".outlook"), "En el mejor caso, tiene las suyas y las del registro.")
      expect tab.is_visible("Desactualizados hasta que acepten el registro (1)")
    }
  })
}
