// A scene starts on Monday 1 March 2027, just after 06:00 by the station's clock.
import sim
import tasks
import test_tabs { css }
import server/scenarios { anonymous, kill, move_clock, start }
import ../share/samples { alarm }
import ./main { play }
import ./test_accounts { invited, signed_in }
import ./test_calls { question, recorded }
import ./test_company { new_company }

test "a callout is recorded once, even if it's sent again after a restart" with scenarios {
  play(() => {
    captain = signed_in("captain")
    same_call = captain.with_header("idempotency-key", "k1")
    id = same_call.send(Server.callouts.record(alarm("2027-02-10 14:30")))
    kill()
    start([])
    expect same_call.send(Server.callouts.record(alarm("2027-02-10 14:30"))) == id
    expect captain.send(Server.callouts.list()).size == 1
  })
}

test "a callout can't be later than the station's clock" with scenarios {
  play(() => {
    captain = signed_in("captain")
    _ = captain.send(Server.callouts.record(alarm("2027-03-01 06:00")))
    expect captain.send(Server.callouts.record(alarm("2027-03-01 06:30"))) fails e
      and e.message.contains("hasn't come yet")
  })
}

test "a period includes its first day" with scenarios {
  play(() => {
    (_, inside) = (recorded("2026-11-30 23:59"), recorded("2026-12-01 00:00"))
    summaries = signed_in("captain").send(Server.callouts.list(:three_months))
    expect summaries.map(summary => summary.id) == [inside]
  })
}

test "a period that would begin on a day that its month lacks begins on the month's last"
    with scenarios {
  play(() => {
    (_, inside) = (recorded("2027-02-27 23:59"), recorded("2027-02-28 00:00"))

    // It's now 23:00 on 31 May at the station, and already June in UTC.
    move_clock(24h * 91 + 18h)
    summaries = signed_in("captain").send(Server.callouts.list(:three_months))
    expect summaries.map(summary => summary.id) == [inside]
  })
}

// Each seed gives the calls another order. Without one, a run this long gets only a few.
test "of two captains who record the same alarm at once, one is told that it's there" (
  _seed: sim.Seed,
) with scenarios {
  play(() => {
    captains = [signed_in("captain"), invited("Ana", :captain).0]
    recording = Server.callouts.record(alarm("2027-02-10 14:30"))
    simulate(only: [], () => {
      replies = tasks.map_index(2, i => captains[i].post_call(recording))
      expect replies.count(reply => reply.status() == 200) == 1
      expect replies.count(reply => reply.contains("There's already a callout")) == 1
    })
  })
}

test "a correction can't move a callout onto another, or into the future" with scenarios {
  play(() => {
    (captain, fire) = (signed_in("captain"), alarm("2027-02-10 14:30"))
    (id, _) = (recorded("2027-02-10 14:30"), recorded("2027-02-11 09:00"))
    for when in ["2027-02-11 09:00", "2027-03-02 09:00"] {
      moving = Server.callouts.correct(id, Edit.of(fire, alarm(when)))
      expect captain.send(moving) fails e and e.kind is :invalid
    }
  })
}

test "a screen that's out of date can't correct or delete a callout" with scenarios {
  play(() => {
    (captain, id) = (signed_in("captain"), recorded("2027-02-10 14:30"))
    seen = captain.send(Server.callouts.one(id)).entry
    _ = captain.send(Server.callouts.correct(id, Edit.of(seen.details, alarm("2027-02-10 15:30"))))

    correcting = Server.callouts.correct(id, Edit.of(seen.details, alarm("2027-02-10 16:30")))
    expect captain.send(correcting) fails e and e.code == "changed_elsewhere"
    expect captain.send(Server.callouts.delete(Seen.of(seen))) fails e
      and e.code == "changed_elsewhere"
  })
}

test "a volunteer isn't offered the captain's buttons, and can't use their calls"
    with scenarios, test_tabs {
  play(() => {
    ((ana, _), id) = (invited("Ana"), recorded("2027-02-10 14:30"))
    tab = ana.open_tab("/callouts/{id}")
    expect not tab.is_visible("Edit") and not tab.is_visible("Delete")
    tab.click("Callouts")
    expect not tab.is_visible("Record a callout")

    (seen, other) = (ana.send(Server.callouts.one(id)).entry, alarm("2027-02-11 14:30"))
    expect ana.send(Server.callouts.record(other)) fails e and e.kind is :forbidden
    expect ana.send(Server.callouts.correct(id, Edit.of(seen.details, other))) fails e
      and e.kind is :forbidden
    expect ana.send(Server.callouts.delete(Seen.of(seen))) fails e and e.kind is :forbidden
    expect anonymous().send(Server.callouts.one(id)) fails e and e.kind is :signed_out
  })
}

test "the captain records a callout, corrects it and deletes it" with scenarios, test_tabs {
  play(() => {
    tab = signed_in("captain").open_tab("/callouts")
    tab.click("Record a callout")
    expect tab.value("Date") == "2027-03-01"
    tab.type("Time of the alarm", "14:30")
    tab.type("Kind", "road_accident")
    tab.type("Place", "Ruta 5")
    tab.click("Record")
    expect tab.has_text(css("dialog"), "That time hasn't come yet.")
    tab.type("Date", "2027-02-10")
    tab.click("Record")
    expect tab.texts(css("header hgroup > *"))
      == ["Road accident: Ruta 5", "Wed, Feb 10, 2027 · 14:30"]

    tab.click("Edit")
    tab.type("Time of the alarm", "02:30")
    tab.click("Save")
    expect tab.is_visible("Wed, Feb 10, 2027 · 02:30")

    tab.click("Delete")
    tab.click(css("dialog button", text: "Delete"))
    expect tab.is_visible("No callouts have been recorded yet.")
  })
}

test "callouts are listed by their alarms, latest first" with scenarios, test_tabs {
  play(() => {
    _ = recorded("2027-02-10 14:30", "Plaza")
    _ = recorded("2027-02-11 03:00", "Port")
    _ = recorded("2027-02-10 09:00", "Market")
    tab = signed_in("captain").open_tab("/callouts")
    expect tab.texts(css("td small")) == ["Port", "Plaza", "Market"]
    tab.click("Wed, Feb 10, 2027 · 09:00")
    expect tab.texts(css("h1")) == ["Building fire: Market"]
  })
}

test "a place that's one long word fits a phone" with scenarios, test_tabs {
  play(() => {
    id = recorded("2027-02-10 14:30", "https://maps.example.com/place/33.448890,70.669265,17z")
    tab = signed_in("captain").open_tab("/callouts/{id}")
    tab.resize(390, 800)
    expect not tab.overflows_horizontally(css("html"))
  })
}

test "the dialog refuses a year before 1851 and a place of over 120 characters together"
    with scenarios, test_tabs {
  play(() => {
    tab = signed_in("captain").open_tab("/callouts")
    tab.click("Record a callout")
    tab.type("Date", "1850-12-31")
    tab.type("Time of the alarm", "10:00")
    tab.type("Place", "ñ".repeat(121))
    tab.click("Record")
    expect tab.texts(css("dialog .field-error"))
      == ["Check the year.", "Keep the place to 120 characters."]

    tab.type("Date", "1851-01-01")
    tab.type("Place", "ñ".repeat(120))
    tab.click("Record")
    expect tab.texts(css("header hgroup > *"))
      == ["Building fire: {"ñ".repeat(120)}", "Wed, Jan 1, 1851 · 10:00"]
  })
}

test "a correction may put saved arrivals in the future, but a volunteer can't report one there"
    with scenarios {
  play(() => {
    company = new_company()
    id = company.attends("2026-12-07 10:00", "Ana:600 Bo:600 Cy:600 Dan:600")
    moving = Edit.of(alarm("2026-12-07 10:00"), alarm("2027-03-01 05:50"))
    _ = company.captain.send(Server.callouts.correct(id, moving))
    expect company.captain.send(Server.callouts.list())[0].verdict.minute == 600

    expect company.reports(id, "Cy:599") fails e
      and e.message == "It hasn't been that long since the alarm."
    company.reports(id, "Cy:5")
    expect question(company.clients["Cy"], id).value.reply == :arrived(5)
    expect company.captain.send(Server.callouts.list())[0].verdict.minute == 600
  })
}
