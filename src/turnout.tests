import calls { Seen }
import test_tabs { css, in_row }
import server/scenarios { TestClient, becomes_true, kill, start, wait }
import ../share/crew { Minutes }
import ../share/samples { period, utc }
import ./callouts
import ./main { play }
import ./test_accounts { invited }
import ./test_calls { qualify, recorded }
import ./test_company { new_company }
import ./test_screens { minutes_field }

test "a callout shows its first crew, and everyone's arrival" with scenarios, test_tabs {
  play(() => {
    company = new_company("Ana Bo Cy Dan Lia")
    id = company.attends("2027-02-10 23:55", "Bo:20 Ana:9 Cy:2 Lia:1 Dan:5")
    tab = company.clients["Cy"].open_tab("/callouts/{id}")
    expect tab.texts(css(".verdict h2")) == ["Full crew in 9 minutes"]
    expect tab.has_text(css(".verdict"), "waiting for a second driver or leader")
    expect tab.is_visible("It could have left at 00:04, with:")
    expect tab.texts(css(".seats small")) == ["Driver", "Leader", "Firefighter", "Firefighter"]
    expect tab.texts(css(".seats strong")) == ["Ana", "Lia", "Cy", "Dan"]

    expect tab.texts(css(".timeline .name")) == ["Lia", "Cy", "Dan", "Ana", "Bo"]
    expect tab.texts(css(".timeline .number")) == ["1 min", "2 min", "5 min", "9 min", "20 min"]
    expect tab.texts(css(".timeline .badge")) == ["Driver", "Leader", "Driver", "Leader"]
    expect tab.texts(css(".timeline li:last-child .badge")) == ["Leader"]
    expect tab.texts(css(".rides .name")) == ["Lia", "Cy", "Dan", "Ana"]
    expect tab.attribute(in_row("Dan", css(".bar")), "style")?.contains("25%") == true
    expect tab.attribute(in_row("Dan", css(".complete")), "style")?.contains("45%") == true
  })
}

test "the time that the truck could have left is the station's, even if the clocks changed meanwhile"
    with scenarios, test_tabs {
  play(() => {
    // At midnight they went forward an hour in September, and back an hour in April.
    (when, left) = each(("2026-09-05 23:55", "02:05"), ("2026-04-04 22:55", "23:05"))
    company = new_company()
    id = company.attends(when, "Bo:1 Cy:2 Dan:3 Ana:70")
    tab = company.clients["Cy"].open_tab("/callouts/{id}")
    expect tab.is_visible("It could have left at {left}, with:")
  })
}

// What the station's clock showed, as in "2026-04-04 23:30", from Chile's decree for 2026.
fn shown_at(moment: Moment) -> Text {
  is_winter = utc("2026-04-05T03:00:00Z") <= moment < utc("2026-09-06T04:00:00Z")
  "{moment - if is_winter { 4h } else { 3h }}"[..16].replace("T", " ")
}

test "the truck could have left at what the clock showed that long after the alarm" (
  is_september: Bool,
  minutes_to_morning: Minutes,
  took: Minutes,
) with scenarios, test_tabs {
  set_time_limit(2m)
  play(() => {
    morning = utc(if is_september { "2026-09-06T06:00:00Z" } else { "2026-04-05T05:00:00Z" })
    alarm_time = morning - 1m * minutes_to_morning
    company = new_company()
    id = company.attends(shown_at(alarm_time), "Bo:0 Cy:0 Dan:0 Ana:{took}")

    // An alarm in the hour that the clock showed twice is read as the second.
    is_repeated = shown_at(alarm_time) == shown_at(alarm_time + 1h)
    left = shown_at(alarm_time + 1m * took + if is_repeated { 1h } else { 0h })[11..]
    tab = company.clients["Cy"].open_tab("/callouts/{id}")
    expect tab.is_visible("It could have left at {left}, with:")
  })
}

test "the verdict follows other people's reports, and one's own" with scenarios, test_tabs {
  play(() => {
    company = new_company()
    id = company.attends("2027-02-10 14:30", "")
    tab = company.clients["Dan"].open_tab("/callouts/{id}")
    expect tab.is_visible("No full crew") and tab.is_visible("Nobody has reported arriving.")

    company.reports(id, "Bo:3 Cy:4")
    expect becomes_true(
      15s,
      () => tab.is_visible("2 people have reported arriving. A crew is four."),
    )
    expect tab.is_visible("The truck was waiting for a driver.")

    company.reports(id, "Ana:6")
    tab.type(minutes_field, "8")
    tab.click("Report")
    expect tab.is_visible("You took 8 minutes.") and tab.is_visible("Full crew in 8 minutes")
    expect tab.has_text(css(".verdict"), "waiting for more hands")

    tab.click("Change")
    expect tab.value(minutes_field) == "8"
    tab.type(minutes_field, "5")
    tab.click("Report")
    expect tab.is_visible("Full crew in 6 minutes")
    expect tab.is_visible("The truck was waiting for a driver.")

    tab.click("Change")
    tab.click("I didn't go")
    expect tab.is_visible("You didn't go.") and tab.is_visible("No full crew")
    tab.click("Withdraw")
    expect tab.value(minutes_field) == ""
  })
}

test "a mistake in the minutes is explained" with scenarios, test_tabs {
  play(() => {
    tab = invited("Ana").0.open_tab("/callouts/{recorded("2027-03-01 05:50")}")
    tab.type(minutes_field, "-3")
    tab.click("Report")
    expect tab.is_visible("Enter whole minutes, from 0 to 1,440.")
    tab.type(minutes_field, "30")
    tab.click("Report")
    expect tab.is_visible("It hasn't been that long since the alarm.")
  })
}

test "a report is saved once, whatever the network does" with scenarios, test_tabs {
  play(() => {
    tab = invited("Ana").0.open_tab("/callouts/{recorded("2027-02-10 14:30")}")
    tab.type(minutes_field, "7")
    tab.set_network(each(:lost_request(1), :lost_reply(1), :repeat(5s)))
    tab.click("Report")
    wait(45s)
    expect tab.is_visible("You took 7 minutes.") and tab.texts(css(".timeline .name")) == ["Ana"]
    expect not tab.has_text(css("body"), "changed")
  })
}

test "a new record changes an old verdict only when its volunteer accepts it"
    with scenarios, test_tabs {
  play(() => {
    company = new_company()
    id = company.attends("2027-02-10 14:30", "Bo:1 Cy:2 Dan:3 Ana:9")
    qualify(company.ids["Cy"], [period(:driver, "2019-05-01")])
    kill()
    start([])

    tab = company.clients["Cy"].open_tab("/callouts/{id}")
    expect tab.is_visible("The truck was waiting for a driver.")
    expect tab.has_text(
      css(".alert"),
      "as neither a driver nor a leader, but the captain's record now has you as a driver",
    )
    tab.click("Update my arrival")
    expect tab.has_text(css(".verdict"), "waiting for more hands") and tab.count(css(".alert")) == 0
  })
}

test "the log gives each callout's turnout, time and cause" with scenarios, test_tabs {
  play(() => {
    company = new_company("Ana Bo Cy Dan Lia")
    _ = company.attends("2027-02-10 14:30", "Bo:7 Ana:2 Cy:3 Dan:4 Lia:12")
    _ = company.attends("2027-02-11 03:00", "Bo:7 Cy:3")
    tab = company.clients["Cy"].open_tab("/callouts")
    expect tab.texts(css("tbody td:nth-child(n+3)"))
      == ["2", "No full crew", "A driver", "Provisional", "5", "7 min", "A leader", "Provisional"]
  })
}

test "a callout that someone has answered can't be deleted" with scenarios, test_tabs {
  play(() => {
    ((ana, _), id) = (invited("Ana", :captain), recorded("2027-02-10 14:30"))
    tab = ana.open_tab("/callouts/{id}")
    tab.click("I didn't go")
    expect tab.is_visible("Edit") and not tab.is_visible("Delete")
    seen = Seen.of(ana.send(Server.callouts.one(id)).entry)
    expect ana.send(Server.callouts.delete(seen)) fails e and e.message.contains("so it stays")
  })
}

test "a volunteer switches to Spanish, for refusals too" with scenarios, test_tabs {
  play(() => {
    company = new_company("Ana Bo Cy Dan Lia")
    id = company.attends("2027-03-01 05:45", "Bo:1 Ana:9 Dan:3 Lia:2")
    tab = company.clients["Cy"].open_tab("/account")
    tab.click("Español")
    tab.visit("/callouts/{id}")
    expect tab.is_visible("Dotación completa en 9 minutos")
    tab.type("Minutos desde la alarma hasta el cuartel", "50")
    tab.click("Informar")
    expect tab.is_visible("No ha pasado tanto tiempo desde la alarma.")
  })
}
