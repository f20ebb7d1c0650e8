// The log's order, and that it keeps a captain's place while they work through old callouts.
import test_tabs { BrowserTab, css }
import server/scenarios
import ./main { play }
import ./test_accounts { invited, signed_in }
import ./test_calls { recorded }
import ./test_company { new_company }
import ./test_screens { result_in }

// Reads the day of each row on the table's present page, as in "Nov 26".
fn days_in(tab: BrowserTab) -> List<Text> {
  tab.texts(css(".row-link")).map(when => when.split(',').list()[1].trim())
}

fn november(first: Int, last: Int) -> List<Text> {
  List.filled_by(last - first + 1, i => "Nov {first + i}")
}

fn expect_place(tab: BrowserTab, page: Int, days: List<Text>) {
  expect tab.value("Search") == "Plaza" and tab.is_visible("Filter by Result (1)")
  expect tab.texts(css("th[aria-sort=ascending]")) == ["Alarm"] and days_in(tab) == days
  expect tab.texts(css("main [aria-current=page]")) == ["{page}"]
}

fn save_empty_list(tab: BrowserTab, row: Int) {
  tab.click(css("tbody tr:nth-child({row}) .row-link"))
  for button in ["Take attendance", "Save"] { tab.click(button) }
}

test "Back, Forward and a reload keep the log's search, filter, order and page, and the menu doesn't"
    with scenarios, test_tabs {
  play(() => {
    for day in 1..=27 { _ = recorded("2026-11-{day.zero_pad(2)} 10:00", "Plaza") }
    tab = signed_in("captain").open_tab("/")
    tab.click(css("nav a[href='/callouts']"))
    tab.type("Search", "Plaza")
    tab.click("Filter by Result")
    tab.click(css("label", showing: "Provisional"))
    tab.press("escape")
    for button in ["Alarm", "Next page"] { tab.click(button) }
    expect_place(tab, 2, november(26, 27))

    save_empty_list(tab, 1)
    tab.back()
    expect_place(tab, 2, november(27, 27))
    tab.reload()
    expect_place(tab, 2, november(27, 27))
    tab.back()
    expect tab.address() == "/"
    tab.forward()
    expect_place(tab, 2, november(27, 27))

    // Now there's no second page.
    save_empty_list(tab, 1)
    tab.back()
    expect_place(tab, 1, november(1, 25))

    if each(false, true) { tab.click("Chart") }
    tab.click(css("nav a[href='/callouts']"))
    expect tab.value("Search") == "" and tab.is_visible("Filter by Result")
    expect days_in(tab) == november(3, 27).reversed()
    tab.back()
    if tab.address() == "/" { tab.back() }
    expect_place(tab, 1, november(1, 25))
  })
}

test "the company's table keeps its search and order too" with scenarios, test_tabs {
  play(() => {
    for name in ["Ana Soto", "Bo Soto", "Cy Vera"] { _ = invited(name) }
    tab = signed_in("captain").open_tab("/company")
    tab.type("Search", "Soto")
    for button in ["Name", "Chart"] { tab.click(button) }
    tab.back()
    expect tab.texts(css(".person .name")) == ["Bo Soto", "Ana Soto"]
  })
}

test "an address that asks for a page past the end gets the last, and nonsense is ignored"
    with scenarios, test_tabs {
  play(() => {
    for day in 1..=27 { _ = recorded("2026-11-{day.zero_pad(2)} 10:00") }
    tab = signed_in("captain").open_tab("/callouts?page=9")
    expect days_in(tab) == ["Nov 2", "Nov 1"]
    for query in ["page=-1", "page=x", "page_size=0", "sort=-x", "filter=x:y"] {
      tab.visit("/callouts?{query}")
      expect days_in(tab).first() == "Nov 27"
    }
  })
}

test "sorting by the minutes puts a callout with no crew last, whichever way it goes"
    with scenarios, test_tabs {
  play(() => {
    company = new_company()
    for (day, minutes) in [(1, 9), (3, 0), (4, 4)] {
      turnout = "Ana:{minutes} Bo:{minutes} Cy:{minutes} Dan:{minutes}"
      _ = company.attends("2026-12-0{day} 10:00", turnout)
    }

    _ = recorded("2026-12-02 10:00")
    tab = company.captain.open_tab("/callouts")
    tab.click("Full crew in")
    expect days_in(tab) == ["Dec 3", "Dec 4", "Dec 1", "Dec 2"]
    tab.click("Full crew in")
    expect days_in(tab) == ["Dec 1", "Dec 4", "Dec 3", "Dec 2"]
    tab.click("Thu, Dec 3, 2026 · 10:00")
    expect result_in(tab)[0] == "Full crew at once"
  })
}
