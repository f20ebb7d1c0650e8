// These need a real layout, so they run in Chromium.
import calls { Edit }
import test_tabs { css }
import server/scenarios
import ../share/samples { period }
import ./account
import ./main { play }
import ./test_accounts { invited, joined, signed_in }
import ./test_calls { qualify, recorded, report_as, set_mark }
import ./test_company { new_company }

test "every screen fits, even with the longest names and place" with scenarios, test_tabs {
  set_time_limit(2m)
  play(() => {
    company = new_company("Ana Bo Cy Dan Lia")
    id = recorded("2027-02-10 14:30", "W".repeat(120))
    company.reports(id, "Bo:0 Cy:1 Dan:2 Ana:4")
    report_as(company.captain, id, 3)

    qualify(company.ids["Ana"], [period(:leader, "2020-01-01")])
    volunteers = ["Ana", "Cy", "Lia"].map(name => copy company.clients[name])
    for person in volunteers + [joined("Mal"), copy company.captain] {
      name = person.send(Server.account.me()).name
      _ = person.send(Server.account.rename(Edit.of(name, name.pad_end(100, 'W'))))
    }

    tab = company.captain.open_tab("/")
    var too_wide = List<Text>()
    for width in [360, 800, 1280] {
      tab.resize(width, 800)
      for screen in ["", "answers", "callouts", "callouts/{id}", "company", "people", "account"] {
        tab.visit("/{screen}")
        if tab.overflows_horizontally(css("html")) { too_wide.push("/{screen} at {width}") }
      }
    }

    expect too_wide == []
  })
}

test "a marked callout and a tie of every cause fit a phone, in both languages"
    with scenarios, test_tabs {
  set_time_limit(2m)
  play(() => {
    company = new_company("Ana Bo Cy Dan Lia")
    turnouts = ["Cy:1", "Lia:1 Cy:2", "Ana:1 Bo:2", ""]
    ids = List.filled_by(turnouts.size, i => company.attends("2027-02-10 1{i + 2}:00", turnouts[i]))
    marked = recorded("2027-02-10 17:00")
    set_mark(marked, true)

    tab = company.captain.open_tab("/account")
    if each(false, true) { tab.click("Español") }
    tab.resize(360, 800)
    tab.visit("/")
    expect tab.count(css(".causes .mark")) == 5
    expect not tab.overflows_horizontally(css(".causes"))
    expect not tab.overflows_horizontally(css(".blocks td:has(.top)"))

    // The unanswered callout has all three of the captain's buttons.
    for screen in ["", "callouts", "callouts/{marked}", "callouts/{ids[3]}"] {
      tab.visit("/{screen}")
      expect not tab.overflows_horizontally(css("html"))
    }
  })
}

test "dots at the same minute and hour are apart, and each opens its own callout"
    with scenarios, test_tabs {
  set_time_limit(2m)
  play(() => {
    company = new_company()
    ids = List.filled_by(
      7,
      i => company.attends("2027-02-10 14:{10 + i * 3}", "Bo:1 Cy:2 Dan:3 Ana:7"),
    )
    tab = company.clients["Cy"].open_tab("/")
    tab.resize(each(360, 768, 1280), 800)
    marks = tab.bounding_boxes(css("a.dot .mark"))
    expect marks.size == 7
    for i, mark in marks {
      for other in marks[..i] {
        (x, y) = (mark.x - other.x, mark.y - other.y)
        expect (x * x + y * y).sqrt() >= 12.0
      }
    }

    for id in ids {
      tab.click(css("a.dot[href='/callouts/{id}']"))
      expect tab.address().ends_with(id)
      tab.back()
    }
  })
}

// Each callout has its weekday, from Monday as 1.
const close_pairs: [([(Str, Int); 2], Str)] = [
  ([("2026-12-07 23:50", 1), ("2026-12-08 00:40", 2)], "Ana:5 Bo:2 Cy:3 Dan:4"),
  ([("2026-12-07 10:00", 1), ("2026-12-14 12:00", 1)], "Bo:2"),
  ([("2026-12-08 10:00", 2), ("2026-12-15 12:20", 2)], "Ana:5 Bo:2 Cy:3 Dan:4"),
]

test "at any width, two close dots are apart and in their own days, and each opens its own callout"
    with scenarios, test_tabs {
  set_time_limit(4m)
  play(() => {
    (company, (alarms, turnout)) = (new_company(), each(close_pairs))
    ids = alarms.map(((when, _)) => recorded(when))
    for id in ids { company.reports(id, turnout) }
    tab = company.captain.open_tab("/")
    for width in [820, 360, 390, 768, 801, 900, 1024, 1280] {
      tab.resize(width, 800)
      marks = tab.bounding_boxes(css("a.dot .mark"))
      (x, y) = (marks[0].x - marks[1].x, marks[0].y - marks[1].y)
      expect (x * x + y * y).sqrt() >= marks[0].width
      for i, (_, weekday) in alarms {
        day = tab.bounding_box(css(".day:nth-child({weekday})"))
        expect day.x <= marks[i].x and marks[i].x + marks[i].width <= day.x + day.width
      }

      for id in ids {
        tab.click(css("a.dot[href='/callouts/{id}']"))
        expect tab.address().ends_with(id)
        tab.back()
      }
    }
  })
}

test "on a phone a callout takes three lines of the log, in both languages"
    with scenarios, test_tabs {
  set_time_limit(2m)
  play(() => {
    company = new_company("Ana Bo Cy Dan Gus Lia")
    company.lists(recorded("2026-09-30 20:00", "W".repeat(120)), "")
    company.reports(recorded("2027-02-10 14:30", "Plaza"), "Lia:1 Dan:2")
    company.reports(recorded("2027-02-11 14:30"), "Lia:1 Dan:2 Gus:3 Ana:1440")
    set_mark(recorded("2027-02-12 14:30"), true)

    tab = company.captain.open_tab("/account")
    if each(false, true) { tab.click("Español") }
    tab.resize(360, 800)
    tab.visit("/callouts")
    expect not tab.overflows_horizontally(css("html"))
    for row in 1..=4 {
      cells = tab.bounding_boxes(css("tbody tr:nth-child({row}) td"))
      for i, cell in cells {
        expect cell.height < 30.0 and not cells[..i].any(other => other.overlaps(cell))
      }

      expect tab.bounding_box(css("tbody tr:nth-child({row})")).height < 100.0
    }

    expect not tab.overflows_horizontally(css("tbody td:not(.wrap)"))
  })
}

test "the list, its dialog and whom to ask fit a phone with the longest name, in both languages"
    with scenarios, test_tabs {
  set_time_limit(2m)
  play(() => {
    company = new_company("Ana Bo Cy Dan Lia")
    id = recorded("2027-02-10 14:30", "W".repeat(120))
    company.lists(id, "Ana Cy")
    company.says_absent(id, "Ana")
    company.reports(id, "Lia:3")
    _ = company.clients["Ana"].send(Server.account.rename(Edit.of("Ana", "W".repeat(100))))
    company.disables("Ana")

    tab = company.captain.open_tab("/account")
    if each(false, true) { tab.click("Español") }
    tab.resize(360, 800)
    for screen in ["", "ask", "callouts/{id}"] {
      tab.visit("/{screen}")
      expect not tab.overflows_horizontally(css("html"))
    }

    tab.click(css(".attendance-list button"))
    expect not tab.overflows_horizontally(css("dialog"))
  })
}

test "the refusals of a taken name fit a phone with the longest name, in both languages"
    with scenarios, test_tabs {
  set_time_limit(2m)
  play(() => {
    (captain, name) = (signed_in("captain"), "W".repeat(100))
    for (person, was) in [(invited("Ana").0, "Ana"), (joined("Mal"), "Mal")] {
      _ = person.send(Server.account.rename(Edit.of(was, name)))
    }

    tab = captain.open_tab("/account")
    if each(false, true) { tab.click("Español") }
    tab.resize(360, 800)
    tab.type(css("[autocomplete=name]"), name)
    tab.press("enter")
    expect tab.count(css(".field-error")) == 1 and not tab.overflows_horizontally(css("html"))

    tab.visit("/people")
    tab.type(css("[name=name]"), name)
    tab.type(css("[name=email]"), "eva@example.com")
    tab.press("enter")
    tab.click(css("li:first-child > button:not(.icon)"))
    expect tab.count(css(".field-error")) == 1 and tab.has_text(css("#notices"), name)
    expect not tab.overflows_horizontally(css("html, #notices, #notices *"))
  })
}
