import calls { Seen }
import test_tabs { BrowserTab, css, in_row }
import server/scenarios { TestClient, becomes_true, kill, start, wait }
import ../share/qualifications { period }
import ./account { signed_in }
import ./answers { report_as }
import ./callouts { recorded }
import ./main { play }
import ./people { invited }
import ./roster { qualify }

pub const minutes_field = "Minutes from the alarm to the station"

// Ana drives and leads, Dan drives, Lia leads, and Bo and Cy do neither.
pub data Company {
  ana: TestClient,
  dan: TestClient,
  lia: TestClient,
  bo: TestClient,
  cy: TestClient,
}

pub fn small_company() -> Company {
  ((ana, ana_id), (dan, dan_id), (lia, lia_id)) = (invited("Ana"), invited("Dan"), invited("Lia"))
  qualify(ana_id, [period(:driver, "2020-01-01"), period(:leader, "2020-01-01")])
  qualify(dan_id, [period(:driver, "2020-01-01")])
  qualify(lia_id, [period(:leader, "2020-01-01")])
  Company { ana, dan, lia, bo: invited("Bo").0, cy: invited("Cy").0 }
}

// Records a callout, and has those in `turnout` report. It's written as in "Ana:3 Bo:5".
pub fn Company.attends(self, when: Str, turnout: Str) -> Text {
  id = recorded(when)
  for word in turnout.words() {
    (name, minutes) = word.cut(':')
    volunteer = match name {
      "Ana" => @ana
      "Dan" => @dan
      "Lia" => @lia
      "Bo" => @bo
      else => @cy
    }

    report_as(volunteer, id, minutes?.to_int() else panic("no minutes"))
  }

  id
}

test "a callout shows its first crew, and everyone's arrival" with scenarios, test_tabs {
  play(() => {
    company = small_company()
    id = company.attends("2027-02-10 23:55", "Lia:20 Dan:9 Bo:2 Ana:1 Cy:5")
    tab = company.bo.open_tab("/callouts/{id}")
    expect tab.texts(css(".verdict h2")) == ["Full crew in 9 minutes"]
    expect tab.has_text(css(".verdict"), "waiting for a second driver or leader")
    expect tab.is_visible("It could have left at 00:04, with:")
    expect tab.texts(css(".seats small")) == ["Driver", "Leader", "Firefighter", "Firefighter"]
    expect tab.texts(css(".seats strong")) == ["Dan", "Ana", "Bo", "Cy"]

    expect tab.texts(css(".timeline .name")) == ["Ana", "Bo", "Cy", "Dan", "Lia"]
    expect tab.texts(css(".timeline .number")) == ["1 min", "2 min", "5 min", "9 min", "20 min"]
    expect tab.texts(css(".timeline .badge")) == ["Driver", "Leader", "Driver", "Leader"]
    expect tab.texts(css(".rides .name")) == ["Ana", "Bo", "Cy", "Dan"]
    expect tab.attribute(in_row("Cy", css(".bar")), "style")?.contains("25%") == true
    expect tab.attribute(in_row("Cy", css(".complete")), "style")?.contains("45%") == true
  })
}

test "the verdict follows other people's reports, and one's own" with scenarios, test_tabs {
  play(() => {
    company = small_company()
    id = company.attends("2027-02-10 14:30", "")
    tab = company.cy.open_tab("/callouts/{id}")
    expect tab.is_visible("No full crew") and tab.is_visible("Nobody has reported arriving.")

    report_as(company.lia, id, 3)
    report_as(company.bo, id, 4)
    expect becomes_true(
      15s,
      () => tab.is_visible("2 people have reported arriving. A crew is four."),
    )
    expect tab.is_visible("The truck was waiting for a driver.")

    report_as(company.dan, id, 6)
    tab.type(minutes_field, "8")
    tab.click("Report")
    expect tab.is_visible("You took 8 minutes.") and tab.is_visible("Full crew in 8 minutes")
    expect tab.has_text(css(".verdict"), "waiting for more hands")

    tab.click("Change")
    expect tab.value(minutes_field) == "8"
    tab.type(minutes_field, "5")
    tab.click("Report")
    expect tab.is_visible("Full crew in 6 minutes")
    expect tab.is_visible("The truck was waiting for a driver.")

    tab.click("Change")
    tab.click("I didn't go")
    expect tab.is_visible("You didn't go.") and tab.is_visible("No full crew")
    tab.click("Withdraw")
    expect tab.value(minutes_field) == ""
  })
}

test "a mistake in the minutes is explained" with scenarios, test_tabs {
  play(() => {
    tab = invited("Ana").0.open_tab("/callouts/{recorded("2027-03-01 05:50")}")
    tab.type(minutes_field, "-3")
    tab.click("Report")
    expect tab.is_visible("Enter whole minutes, from 0 to 1,440.")
    tab.type(minutes_field, "30")
    tab.click("Report")
    expect tab.is_visible("It hasn't been that long since the alarm.")
  })
}

test "a report is saved once, whatever the network does" with scenarios, test_tabs {
  play(() => {
    tab = invited("Ana").0.open_tab("/callouts/{recorded("2027-02-10 14:30")}")
    tab.type(minutes_field, "7")
    tab.set_network(each(:lost_request(1), :lost_reply(1), :repeat(5s)))
    tab.click("Report")
    wait(45s)
    expect tab.is_visible("You took 7 minutes.") and tab.texts(css(".timeline .name")) == ["Ana"]
    expect not tab.has_text(css("body"), "changed")
  })
}

test "a new record changes an old verdict only when its volunteer accepts it"
    with scenarios, test_tabs {
  play(() => {
    company = small_company()
    id = company.attends("2027-02-10 14:30", "Lia:1 Bo:2 Cy:3 Dan:9")
    bo_id = company.bo.send(Server.callouts.one(id)).attendance.attendees[1].id
    qualify(bo_id, [period(:driver, "2019-05-01")])
    kill()
    start([])

    tab = company.bo.open_tab("/callouts/{id}")
    expect tab.is_visible("The truck was waiting for a driver.")
    expect tab.has_text(
      css(".alert"),
      "as neither a driver nor a leader, but the captain's record now has you as a driver",
    )
    tab.click("Update my arrival")
    expect tab.has_text(css(".verdict"), "waiting for more hands") and tab.count(css(".alert")) == 0
  })
}

test "the log gives each callout's turnout, time and cause" with scenarios, test_tabs {
  play(() => {
    company = small_company()
    _ = company.attends("2027-02-10 14:30", "Lia:7 Dan:2 Bo:3 Cy:4 Ana:12")
    _ = company.attends("2027-02-11 03:00", "Lia:7 Bo:3")
    tab = company.bo.open_tab("/callouts")
    expect tab.texts(css("tbody td:nth-child(n+3)"))
      == ["2", "No full crew", "A driver", "5", "7 min", "A leader"]
  })
}

test "a callout that someone has answered can't be deleted" with scenarios, test_tabs {
  play(() => {
    ((ana, _), id) = (invited("Ana", :captain), recorded("2027-02-10 14:30"))
    tab = ana.open_tab("/callouts/{id}")
    tab.click("I didn't go")
    expect tab.is_visible("Edit") and not tab.is_visible("Delete")
    seen = Seen.of(ana.send(Server.callouts.one(id)).entry)
    expect ana.send(Server.callouts.delete(seen)) fails e and e.message.contains("so it stays")
  })
}

// ## The chart

// The first four are on Wednesdays, the fifth is on a Sunday, and the last is on a Monday.
pub fn Company.attends_six(self) {
  _ = @attends("2027-02-10 06:00", "Lia:1 Bo:2 Cy:3 Dan:15")
  _ = @attends("2027-02-17 09:00", "Lia:1 Bo:2 Cy:3 Dan:10 Ana:19")
  _ = @attends("2027-02-24 10:30", "Lia:1 Bo:2 Cy:3")
  _ = @attends("2026-11-25 18:00", "Dan:1 Bo:2 Cy:3 Lia:5")
  _ = @attends("2027-02-14 23:59", "Dan:1 Lia:2 Bo:3 Cy:4")
  _ = @attends("2026-02-16 00:00", "")
}

// Reads each dot in one part of a day's panel, as its cause and its place across and up.
fn dots_in(tab: BrowserTab, weekday: Str, part: Str) -> List<Text> {
  selector = "[aria-label={weekday}] .{part} a.dot"
  List.filled_by(tab.count(css(selector)), i => {
    dot = "{selector}:nth-of-type({i + 1})"
    classes = tab.attribute(css("{dot} .mark"), "class") else ""
    cause = classes.words().list().first_where(it => it.starts_with("cause-")) else ""
    style = (tab.attribute(css(dot), "style") else "").replace(" ", "")
    "{cause} {style.split(';').list()[..2].join(" ")}"
  })
}

test "each callout is charted at its weekday, time and minutes, in its cause's color"
    with scenarios, test_tabs {
  play(() => {
    company = small_company()
    company.attends_six()
    tab = company.bo.open_tab("/")
    expect tab.count(css("a.dot")) == 6
    expect tab.texts(css("[aria-label=Monday] .level"))
      == ["0 min", "5 min", "10 min", "15 min", "20 min"]

    expect dots_in(tab, "Wednesday", "plot") == [
      "cause-driver --across:25% --up:75%",
      "cause-driver --across:37.5% --up:50%",
      "cause-leader --across:75% --up:25%",
    ]
    expect dots_in(tab, "Sunday", "plot") == ["cause-others --across:99.9% --up:20%"]
    expect dots_in(tab, "Wednesday", "lane") == ["cause-driver --across:43.8% --up:0%"]
    expect dots_in(tab, "Monday", "lane") == ["cause-no_arrivals --across:0% --up:0%"]

    tab.click(css("[aria-label=Wednesday] .lane a.dot"))
    expect tab.is_visible("Wed, Feb 24, 2027 · 10:30") and tab.is_visible("No full crew")
  })
}

test "the legend counts each cause and picks one out, within the period that's chosen"
    with scenarios, test_tabs {
  play(() => {
    company = small_company()
    company.attends_six()
    tab = company.bo.open_tab("/")
    expect tab.texts(css(".legend button span:not(.mark)"))
      == ["A driver", "A leader", "More hands", "No arrivals reported"]
    expect tab.texts(css(".legend strong")) == ["3", "1", "1", "1"]

    tab.click(css(".legend button:has(.cause-leader)"))
    expect tab.count(css("a.dot.faded")) == 5
    tab.click("12 months")
    expect tab.count(css("a.dot")) == 5
    tab.click("3 months")
    expect tab.texts(css(".legend strong")) == ["3", "1"] and tab.count(css("a.dot.faded")) == 0
  })
}

test "the figures count the callouts that never had a crew" with scenarios, test_tabs {
  play(() => {
    company = small_company()
    company.attends_six()
    tab = company.bo.open_tab("/")

    // In order, the times are 4, 5, 10, 15, never and never.
    expect tab.texts(css(".stats dd")) == ["6", "10 min", "2 33%", "A driver"]

    // These are Monday night, Wednesday morning and evening, and Sunday evening.
    expect tab.texts(css(".blocks strong")) == ["Most had none", "15 min", "5 min", "4 min"]
    expect tab.texts(css(".blocks small"))
      == ["0 of 1 had a crew", "2 of 3 had a crew", "1 of 1 had a crew", "1 of 1 had a crew"]
    wednesday = ".blocks tbody tr:nth-child(3)"
    expect tab.attribute(css("{wednesday} td:nth-of-type(2) [role=img]"), "aria-label")
      == "A driver"
    expect tab.count(css("{wednesday} td:nth-of-type(4).cause-leader")) == 1
  })
}

test "a volunteer switches to Spanish, for refusals too" with scenarios, test_tabs {
  play(() => {
    company = small_company()
    id = company.attends("2027-03-01 05:45", "Lia:1 Dan:9 Cy:3 Ana:2")
    tab = company.bo.open_tab("/account")
    tab.click("Español")
    tab.visit("/callouts/{id}")
    expect tab.is_visible("Dotación completa en 9 minutos")
    tab.type("Minutos desde la alarma hasta el cuartel", "50")
    tab.click("Informar")
    expect tab.is_visible("No ha pasado tanto tiempo desde la alarma.")
  })
}

test "with no callouts, the captain is told how to begin" with scenarios, test_tabs {
  play(() => {
    expect signed_in("captain").open_tab("/").is_visible("Three steps to your first chart")
    tab = invited("Ana").0.open_tab("/")
    expect tab.is_visible("The chart will appear when your captain records a callout.")
  })
}
