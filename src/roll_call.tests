import test_tabs { BrowserTab, css }
import server/scenarios
import ../share/samples { period }
import ./main { play }
import ./test_calls { disable, qualify, recorded, say_absent_as, set_mark, withdraw_as }
import ./test_company { new_company }
import ./test_screens { reloaded, result_in, roll_in }

test "the captain sees who hasn't answered and who didn't go, and a volunteer doesn't"
    with scenarios, test_tabs {
  play(() => {
    company = new_company("Lia Dan Cy Bo Ana")
    id = company.attends("2027-02-10 14:30", "Ana:4 Bo:5")
    company.says_absent(id, "Dan")
    qualify(company.ids["Ana"], [])

    // Bo still led on the day, so his arrival needs nothing.
    qualify(company.ids["Bo"], [period(:leader, "2020-01-01", "2027-02-10")])

    tab = company.captain.open_tab("/callouts/{id}")
    expect tab.texts(css(".roll-call dt"))
      == ["Haven't answered (3)", "Didn't go (1)", "Out of date until they accept the record (1)"]
    expect tab.texts(css(".roll-call dd")) == ["Captain, Cy, and Lia", "Dan", "Ana"]

    expect not company.clients["Cy"].open_tab("/callouts/{id}").has_text(css("main"), "Dan")
    expect company.clients["Cy"].send(Server.roll_call.of_callout(id)) fails e
      and e.kind is :forbidden
  })
}

test "the roll call sets the answers beside the list" with scenarios, test_tabs {
  play(() => {
    (company, id) = (new_company("Ana Bo Cy Dan Gus Lia"), recorded("2027-02-10 14:30"))
    company.reports(id, "Ana:2 Bo:3 Lia:5")
    company.lists(id, "Ana Bo Lia Dan")
    company.says_absent(id, "Dan")
    company.says_absent(id, "Cy")
    tab = company.captain.open_tab("/callouts/{id}")
    expect roll_in(tab) == [
      "Awaited (1) Dan",
      "Listed, but say they didn't go (1) Dan",
      "Haven't answered (2) Captain and Gus",
      "Didn't go (2) Cy and Dan",
    ]

    company.reports(id, "Dan:8 Gus:1")
    expect roll_in(reloaded(tab))
      == ["Arrived unlisted (1) Gus", "Haven't answered (1) Captain", "Didn't go (1) Cy"]
  })
}

test "the roll call names those who have left, and a marked callout awaits nobody"
    with scenarios, test_tabs {
  play(() => {
    (company, id) = (new_company("Ana Bo Cy Dan Gus Lia"), recorded("2027-02-10 14:30"))
    company.lists(id, "Bo Dan")
    company.says_absent(id, "Bo")
    is_marked = each(false, true)
    if is_marked { set_mark(id, true) } else { company.reports(id, "Gus:1") }
    for _, user_id in company.ids { disable(user_id) }

    tab = company.captain.open_tab("/callouts/{id}")
    if is_marked {
      expect roll_in(reloaded(tab)) == ["Haven't answered (1) Captain"]
      return
    }

    tab.click("I didn't go")
    expect roll_in(reloaded(tab))[..3] == [
      "Awaited (2) Bo and Dan",
      "Listed, but say they didn't go (1) Bo",
      "Arrived unlisted (1) Gus",
    ]
    expect not tab.is_visible("Everyone has answered.")
  })
}

test "everyone has answered once the last says that he didn't go, though he's still awaited"
    with scenarios, test_tabs {
  play(() => {
    company = new_company()
    id = company.attends("2027-02-10 14:30", "Ana:3 Bo:3 Cy:3")
    say_absent_as(company.captain, id)
    company.lists(id, "Ana Bo Cy Dan")
    tab = company.captain.open_tab("/callouts/{id}")
    expect roll_in(tab)[0] == "Awaited (1) Dan" and not tab.is_visible("Everyone has answered.")

    company.says_absent(id, "Dan")
    expect roll_in(reloaded(tab))[0] == "Awaited (1) Dan"
    expect tab.is_visible("Everyone has answered.") and result_in(tab)[1] == "Provisional"

    // That takes everyone on the roster, whether or not they're listed.
    withdraw_as(company.captain, id)
    expect not reloaded(tab).is_visible("Everyone has answered.")
  })
}
