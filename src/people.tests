import sim
import tasks
import test_tabs { css, open_tab }
import server/scenarios { TestClient, anonymous, becomes_true, checkpoint, wait }
import ./callouts
import ./main { play }
import ./people
import ./reset
import ./test_accounts { email_of, id_of, invited, join_by_form, joined, mailed_code, signed_in }
import ./test_company { new_company }

test "a newcomer sees nothing until the captain lets them in" with scenarios, test_tabs {
  play(() => {
    tab = open_tab("/callouts")
    join_by_form(tab, "Ana")
    expect tab.is_visible("You've joined. Now ask your captain to let you in.")
    expect not tab.is_visible("Callouts")

    office = signed_in("captain").open_tab("/people")
    expect office.texts(css("nav [href='/people'] .count")) == ["1"]
    office.click("Let Ana in")
    expect office.count(css("nav .count")) == 0
    expect becomes_true(30s, () => tab.texts(css("h1")) == ["Callouts"])
  })
}

test "nobody lets themselves in, or makes themselves captain" with scenarios {
  play(() => {
    (stranger, (ana, ana_id)) = (joined("Mal"), invited("Ana"))
    mal_id = id_of(signed_in("captain"), "Mal")
    letting_in = each(Server.people.let_in(mal_id), Server.people.set_role(mal_id, :volunteer))
    expect stranger.send(letting_in) fails e and e.kind is :forbidden
    expect ana.send(letting_in) fails e and e.kind is :forbidden
    expect ana.send(Server.people.set_role(ana_id, :captain)) fails e and e.kind is :forbidden
    expect ana.send(Server.people.invite("Cy", "cy@example.com")) fails e and e.kind is :forbidden
    expect stranger.send(Server.callouts.list()) fails e and e.kind is :forbidden
  })
}

test "a captain invites someone, promotes, demotes and disables them" with scenarios, test_tabs {
  play(() => {
    (office, since) = (signed_in("captain").open_tab("/people"), checkpoint())
    office.type("Their name", "Ana")
    office.type("Their email", "ana@example.com")
    office.click("Invite")
    anonymous().send(Server.reset.set_password(mailed_code("Ana", since), "a-password"))

    ana = signed_in("Ana")
    office.click("Change Ana's account")
    office.click("Make captain")
    office.click(css("dialog button", text: "Make captain"))
    expect ana.send(Server.people.list()).size == 2
    office.click("Change Ana's account")
    office.click("Make volunteer")
    expect ana.send(Server.people.list()) fails e and e.kind is :forbidden
    office.click("Change Ana's account")
    office.click("Disable")
    expect ana.send(Server.people.list()) fails e and e.kind is :signed_out
  })
}

test "a captain can disable another, even the first, but not themselves" with scenarios {
  play(() => {
    ((ana, ana_id), first) = (invited("Ana", :captain), signed_in("captain"))
    ana.send(Server.people.set_disabled(id_of(ana, "Captain"), true))
    expect first.send(Server.people.list()) fails e and e.kind is :signed_out
    expect ana.send(Server.people.set_disabled(ana_id, true)) fails e and e.kind is :forbidden
  })
}

test "a captain who is sent a new invitation is still a captain" with scenarios {
  play(() => {
    captain = signed_in("captain")
    captain.send(Server.people.invite("Ana", "ana@example.com"))
    captain.send(Server.people.set_role(id_of(captain, "Ana"), :captain))

    // By now the first link has expired.
    wait(24h * 8)
    (ana, _) = invited("Ana")
    expect ana.send(Server.account.me()).role is :captain
  })
}

test "a late press of \"Let in\" doesn't demote someone who is now a captain"
    with scenarios, test_tabs {
  play(() => {
    ((ana, _), bo) = (invited("Ana", :captain), joined("Bo"))
    office = signed_in("captain").open_tab("/people")
    office.set_network(:late_request(5s))
    office.click("Let Bo in")
    ana.send(Server.people.set_role(id_of(ana, "Bo"), :captain))
    wait(30s)
    expect bo.send(Server.account.me()).role is :captain
  })
}

test "a volunteer who opens the accounts in Spanish is refused in Spanish"
    with scenarios, test_tabs {
  play(() => {
    tab = invited("Ana").0.open_tab("/people?lang=es")
    expect tab.texts(css("h1")) == ["No tienes permiso para hacer eso."]
  })
}

// Each seed gives the calls another order.
test "if two captains disable or demote each other at once, one of them is left" (
  _seed: sim.Seed,
  disables: [Bool; 2],
) with scenarios {
  play(() => {
    ((ana, ana_id), first) = (invited("Ana", :captain), signed_in("captain"))
    (captains, targets) = ([ana, first], [id_of(ana, "Captain"), ana_id])
    _ = simulate(only: [], () => tasks.map_index(2, i => if disables[i] {
      captains[i].post_call(Server.people.set_disabled(targets[i], true))
    } else {
      captains[i].post_call(Server.people.set_role(targets[i], :volunteer))
    }))

    expect captains.count(it => it.post_call(Server.people.list()).status() == 200) == 1
  })
}

test "those who are waiting come first and the disabled last, who aren't counted as waiting"
    with scenarios, test_tabs {
  play(() => {
    company = new_company()
    for name in ["Bo", "Dan"] {
      company.captain.send(Server.people.set_role(company.ids[name], :waiting))
    }

    for name in ["Ana", "Bo"] { company.disables(name) }
    office = company.captain.open_tab("/people")
    expect office.texts(css(".list small")) == ["Dan", "Captain", "Cy", "Bo", "Ana"].map(email_of)
    expect office.texts(css("nav [href='/people'] .count")) == ["1"]
  })
}
