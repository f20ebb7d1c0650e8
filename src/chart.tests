// Reads the first screen back, and compares it with answers that were worked out by hand.
import test_tabs { BrowserTab, css }
import server/scenarios
import ./main { play }
import ./test_accounts { invited, signed_in }
import ./test_calls { recorded }
import ./test_company { Company, new_company }
import ./test_screens { counts_in, most_often_in, reloaded }

// The first four are on Wednesdays, the fifth is on a Sunday, and the last is on a Monday.
fn attend_six(company: Company) {
  _ = company.attends("2027-02-10 06:00", "Bo:1 Cy:2 Dan:3 Ana:15")
  _ = company.attends("2027-02-17 09:00", "Bo:1 Cy:2 Dan:3 Ana:10 Lia:19")
  _ = company.attends("2027-02-24 10:30", "Bo:1 Cy:2 Dan:3")
  _ = company.attends("2026-11-25 18:00", "Ana:1 Cy:2 Dan:3 Bo:5")
  _ = company.attends("2027-02-14 23:59", "Ana:1 Bo:2 Cy:3 Dan:4")
  _ = company.attends("2026-02-16 00:00", "")
}

// Reads each dot in one part of a day's panel, as its cause, its place across, and its height or
// layer.
fn dots_in(tab: BrowserTab, weekday: Str, part: Str) -> List<Text> {
  selector = "[aria-label={weekday}] .{part} a.dot"
  List.filled_by(tab.count(css(selector)), i => {
    dot = "{selector}:nth-of-type({i + 1})"
    classes = tab.attribute(css("{dot} .mark"), "class") else ""
    cause = classes.words().list().first_where(it => it.starts_with("cause-")) else ""
    style = (tab.attribute(css(dot), "style") else "").replace(" ", "")
    "{cause} {style.split(';').list()[..2].join(" ")}"
  })
}

test "each callout is charted at its weekday, time and minutes, in its cause's color"
    with scenarios, test_tabs {
  play(() => {
    company = new_company("Ana Bo Cy Dan Lia")
    attend_six(company)
    tab = company.clients["Cy"].open_tab("/")
    expect tab.count(css("a.dot")) == 6
    expect tab.texts(css("[aria-label=Monday] .level"))
      == ["0 min", "5 min", "10 min", "15 min", "20 min"]

    expect dots_in(tab, "Wednesday", "plot") == [
      "cause-driver --across:25% --up:75%",
      "cause-driver --across:37.5% --up:50%",
      "cause-leader --across:75% --up:25%",
    ]
    expect dots_in(tab, "Sunday", "plot") == ["cause-others --across:99.93% --up:20%"]
    expect dots_in(tab, "Wednesday", "lane") == ["cause-driver --across:43.75% --layer:0"]
    expect dots_in(tab, "Monday", "lane") == ["cause-no_arrivals --across:0% --layer:0"]

    tab.click(css("[aria-label=Wednesday] .lane a.dot"))
    expect tab.is_visible("Wed, Feb 24, 2027 · 10:30") and tab.is_visible("No full crew")
  })
}

test "a callout that's off the axis is drawn at its top, which says so" with scenarios, test_tabs {
  play(() => {
    company = new_company()
    _ = company.attends("2027-02-10 06:00", "Bo:1 Cy:2 Dan:3 Ana:300")
    tab = company.clients["Cy"].open_tab("/")
    expect dots_in(tab, "Wednesday", "plot") == ["cause-driver --across:25% --up:100%"]
    expect tab.texts(css("[aria-label=Monday] .level")).last() == "120+ min"
    expect tab.name_of(css("a.dot")).contains("Full crew in 300 minutes")
  })
}

test "the legend counts each cause and picks one out, within the period that's chosen"
    with scenarios, test_tabs {
  play(() => {
    company = new_company("Ana Bo Cy Dan Lia")
    attend_six(company)
    tab = company.clients["Cy"].open_tab("/")
    expect tab.texts(css(".legend button span:not(.mark)"))
      == ["A driver", "A leader", "More hands", "No arrivals reported"]
    expect tab.texts(css(".legend strong")) == ["3", "1", "1", "1"]

    tab.click(css(".legend button:has(.cause-leader)"))
    expect tab.count(css("a.dot.faded")) == 5
    tab.click("12 months")
    expect tab.count(css("a.dot")) == 5
    tab.click("3 months")
    expect tab.texts(css(".legend strong")) == ["3", "1"] and tab.count(css("a.dot.faded")) == 0
  })
}

test "the figures count the callouts that never had a crew" with scenarios, test_tabs {
  play(() => {
    company = new_company("Ana Bo Cy Dan Lia")
    attend_six(company)
    tab = company.clients["Cy"].open_tab("/")

    // In order, the times are 4, 5, 10, 15, never and never.
    expect tab.texts(css(".stats dd"))
      == ["6", "0 confirmed", "10 min", "2 33%", "0 for certain", "A driver 3 of 6"]

    // These are Monday night, Wednesday morning and evening, and Sunday evening.
    expect tab.texts(css(".blocks strong")) == ["Most had none", "15 min", "5 min", "4 min"]
    expect tab.texts(css(".blocks small"))
      == ["0 of 1 had a crew", "2 of 3 had a crew", "1 of 1 had a crew", "1 of 1 had a crew"]
    expect tab.texts(css(".blocks .weak strong")) == ["Most had none"]
    expect tab.attribute(css(".blocks td.cause-no_arrivals [role=img]"), "aria-label")
      == "No arrivals reported"
    wednesday = ".blocks tbody tr:nth-child(3)"
    expect tab.attribute(css("{wednesday} td:nth-of-type(2) [role=img]"), "aria-label")
      == "A driver"
    expect tab.count(css("{wednesday} td:nth-of-type(4).cause-leader")) == 1
  })
}

test "an empty list is confirmed and certain, and having no list is neither"
    with scenarios, test_tabs {
  play(() => {
    company = new_company()
    ids = [1, 2, 3].map(hour => recorded("2027-03-01 0{hour}:00"))
    company.lists(ids[0], "")
    company.lists(ids[2], "Ana Bo Cy Dan")
    tab = company.clients["Cy"].open_tab("/")
    expect counts_in(tab) == ["3", "1 confirmed", "3 100%", "1 for certain"]
    expect tab.attribute(css("a.dot:not(.provisional)"), "href") == "/callouts/{ids[0]}"

    company.removes_list(ids[0])
    expect counts_in(reloaded(tab)) == ["3", "0 confirmed", "3 100%", "0 for certain"]
    expect tab.count(css("a.dot.provisional")) == 3
  })
}

test "a list changes only the new counts, and which dots are striped" with scenarios, test_tabs {
  play(() => {
    company = new_company("Ana Bo Cy Dan Gus Lia")
    ids = [10, 14, 18].map(hour => recorded("2027-02-10 {hour}:00"))
    company.reports(ids[0], "Cy:2 Dan:3 Bo:5")
    company.reports(ids[1], "Cy:2 Dan:3 Bo:5 Ana:8")
    company.reports(ids[2], "Cy:2 Dan:3")
    tab = company.clients["Cy"].open_tab("/")
    expect counts_in(tab) == ["3", "0 confirmed", "2 67%", "0 for certain"]
    (plot, lane) = (dots_in(tab, "Wednesday", "plot"), dots_in(tab, "Wednesday", "lane"))
    others = css(".stats > :nth-child(even), .legend, .blocks")
    unlisted = tab.texts(others)

    company.lists(ids[0], "Ana Bo Cy Dan")
    expect counts_in(reloaded(tab)) == ["3", "0 confirmed", "2 67%", "0 for certain"]
    company.lists(ids[2], "Cy Dan Gus Lia")
    expect counts_in(reloaded(tab)) == ["3", "0 confirmed", "2 67%", "1 for certain"]
    company.lists(ids[1], "Ana Bo Cy Dan")
    expect counts_in(reloaded(tab)) == ["3", "1 confirmed", "2 67%", "1 for certain"]

    expect dots_in(tab, "Wednesday", "plot") == plot and dots_in(tab, "Wednesday", "lane") == lane
    expect tab.texts(others) == unlisted
    expect tab.count(css(".lane a.dot.provisional")) == 2
    expect tab.name_of(css("a.dot:not(.provisional)")).contains("8 minutes. Confirmed.")
    expect tab.has_text(css(".status-legend"), "Striped: provisional")
  })
}

// Reads the names of the marks in the grid.
fn grid_marks(tab: BrowserTab) -> List<Text> {
  List.filled_by(
    tab.count(css(".blocks [role=img]")),
    i => tab.name_of(css(".blocks [role=img]:nth-of-type({i + 1})")),
  )
}

test "every missing driver counts in the figure and the grid, and the legend keeps them apart"
    with scenarios, test_tabs {
  play(() => {
    company = new_company()
    for hour in 12..15 {
      _ = company.attends("2027-02-01 {hour}:00", "Ana:9 Bo:2 Cy:2 Dan:2")
      _ = company.attends("2027-02-08 {hour}:30", "Ana:9 Bo:9 Cy:2 Dan:2")
    }

    for hour in 14..18 {
      _ = company.attends("2027-02-15 {hour}:59", "Ana:2 Bo:2 Cy:9 Dan:2")
    }

    tab = company.clients["Cy"].open_tab("/")
    expect most_often_in(tab) == ["A driver", "6 of 10"] and grid_marks(tab) == ["A driver"]
    expect tab.count(css(".blocks tbody tr:nth-child(1) td:nth-of-type(3).cause-driver")) == 1
    expect tab.texts(css(".legend button span:not(.mark)"))
      == ["A driver", "A driver and a leader", "More hands"]
    expect tab.texts(css(".legend strong")) == ["3", "3", "4"]
    expect tab.count(css("a.dot .cause-driver_and_leader")) == 3
  })
}

test "a driver and a leader tie if both were always missing, and no wait has no count"
    with scenarios, test_tabs {
  play(() => {
    company = new_company()
    _ = company.attends("2027-02-01 12:00", "Ana:0 Bo:0 Cy:0 Dan:0")
    tab = company.clients["Cy"].open_tab("/")
    expect tab.texts(css(".causes")) == ["–"] and grid_marks(tab) == []

    _ = company.attends("2027-02-01 13:00", "Dan:2")
    expect most_often_in(reloaded(tab)) == ["A driver", "A leader", "1 of 2"]
    expect grid_marks(tab) == ["A driver", "A leader"]
  })
}

test "a callout with no crew is drawn on any day and at any hour" with scenarios, test_tabs {
  play(() => {
    // These are Monday to Sunday, at the first and last minute of each block of hours.
    for day in 15..=21 {
      for clock in ["00:00", "05:59", "06:00", "11:59", "12:00", "17:59", "18:00", "23:59"] {
        _ = recorded("2027-02-{day} {clock}")
      }
    }

    tab = signed_in("captain").open_tab("/")
    for day in 1..=7 {
      expect tab.count(css(".day:nth-child({day}) .lane a.dot")) == 8
    }

    expect tab.count(css(".plot a.dot")) == 0
    expect tab.texts(css(".blocks small")) == List.filled(28, "0 of 2 had a crew")
    expect tab.texts(css(".stats dd")) == [
      "56",
      "0 confirmed",
      "Most had none",
      "56 100%",
      "0 for certain",
      "No arrivals reported 56 of 56",
    ]
  })
}

// A turnout, and the color, name and explanation of its cause.
const each_cause: [(Str, Str, Str, Str)] = [
  ("Bo:1 Cy:2 Dan:3 Ana:4", "driver", "A driver", "waiting for a driver."),
  ("Ana:1 Cy:2 Dan:3 Bo:4", "leader", "A leader", "waiting for a leader."),
  ("Cy:1 Dan:2 Ana:4 Bo:4", "driver_and_leader", "A driver and a leader", "waiting for both"),
  ("Lia:1 Cy:2 Dan:3 Ana:4", "driver_or_leader", "A second driver or leader", "can't do both"),
  ("Ana:1 Bo:2 Cy:3 Dan:4", "others", "More hands", "waiting for more hands."),
  ("Ana:0 Bo:0 Cy:0 Dan:0", "nobody", "No wait", "already at the station."),
  ("", "no_arrivals", "No arrivals reported", "Nobody has reported"),
]

test "each cause has the same color and words on the chart and on its callout's page"
    with scenarios, test_tabs {
  play(() => {
    company = new_company("Ana Bo Cy Dan Lia")
    ids = List.filled_by(
      each_cause.size,
      i => company.attends("2027-02-1{i} 10:00", each_cause[i].0),
    )
    tab = company.clients["Cy"].open_tab("/")
    for i, (_, color, name, explanation) in each_cause {
      expect tab.texts(css(".legend button:has(.cause-{color}) span:not(.mark)")) == [name]
      dot = css("a.dot[href='/callouts/{ids[i]}']:has(.cause-{color})")
      expect tab.name_of(dot).contains(explanation)
      tab.click(dot)
      expect tab.has_text(css(".verdict.cause-{color}"), explanation)
      tab.back()
    }
  })
}

test "with no callouts, the captain is told how to begin" with scenarios, test_tabs {
  play(() => {
    expect signed_in("captain").open_tab("/").is_visible("Three steps to your first chart")
    tab = invited("Ana").0.open_tab("/")
    expect tab.is_visible("The chart will appear when your captain records a callout.")
  })
}
