import test_tabs { css, in_row }
import server/scenarios { wait }
import ../share/qualifications { Period }
import ../share/samples { period }
import ./main { play }
import ./test_accounts { invited, joined, signed_in }
import ./test_calls { disable, qualify }

test "the roster counts who is qualified today, and leaves out those who aren't in the company"
    with scenarios, test_tabs {
  play(() => {
    ((ana, ana_id), (_, bo_id)) = (invited("Ana"), invited("Bo"))
    ((_, cy_id), (_, leaver_id), _) = (invited("Cy"), invited("Leo"), joined("Mal"))
    qualify(ana_id, [period(:driver, "2020-01-01"), period(:leader, "2024-06-01")])
    qualify(bo_id, [period(:driver, "2020-01-01", "2027-03-01"), period(:leader, "2027-03-02")])
    qualify(cy_id, [period(:leader, "2020-01-01", "2027-02-28")])
    qualify(leaver_id, [period(:driver, "2020-01-01")])
    disable(leaver_id)

    tab = ana.open_tab("/company")
    expect tab.texts(css(".stats dd")) == ["4", "2", "1"]
    expect tab.texts(css(".person .name")) == ["Ana", "Bo", "Captain", "Cy"]
    expect tab.texts(in_row("Ana", css(".period"))) == ["Since Jan 1, 2020", "Since Jun 1, 2024"]
    expect tab.texts(in_row("Bo", css(".period")))
      == ["Jan 1, 2020 to Mar 1, 2027", "From Mar 2, 2027"]
    expect tab.texts(css(".period.muted")) == ["From Mar 2, 2027", "Jan 1, 2020 to Feb 28, 2027"]

    wait(24h)
    tab.reload()
    expect tab.texts(css(".stats dd")) == ["4", "1", "2"]
  })
}

test "the captain qualifies a driver, and later ends that" with scenarios, test_tabs {
  play(() => {
    _ = invited("Ana")
    tab = signed_in("captain").open_tab("/company")
    tab.click("Edit Ana's qualifications")
    tab.click("Add as driver")
    tab.type("First day", "2026-05-04")
    tab.click("Save")
    expect tab.texts(css(".period")) == ["Since May 4, 2026"]

    tab.click("Edit Ana's qualifications")
    tab.type("Last day, if any", "2026-05-03")
    tab.click("Save")
    expect tab.has_text(css("dialog"), "A qualification can't end before it begins.")
    tab.type("Last day, if any", "2026-12-31")
    tab.click("Save")
    expect tab.texts(css(".period")) == ["May 4, 2026 to Dec 31, 2026"]
  })
}

test "a volunteer can't qualify themselves" with scenarios, test_tabs {
  play(() => {
    (ana, id) = invited("Ana")
    expect not ana.open_tab("/company").is_visible("Edit Ana's qualifications")
    change = Edit.of(History {}, History { periods: [period(:driver, "2020-01-01")] })
    expect ana.send(Server.roster.set_qualifications(id, change)) fails e and e.kind is :forbidden
  })
}

test "a captain whose screen is out of date doesn't undo another's change" with scenarios {
  play(() => {
    (_, id) = invited("Ana")
    qualify(id, [period(:driver, "2020-01-01")])
    change = Edit.of(History {}, History { periods: [period(:leader, "2020-01-01")] })
    expect signed_in("captain").send(Server.roster.set_qualifications(id, change)) fails e
      and e.code == "changed_elsewhere"
  })
}
