// Follows the example in README.md, step by step.
import test_tabs { css, open_tab }
import server/scenarios { checkpoint }
import ./main { play }
import ./test_accounts { email_of, mailed_code, sign_in_by_form }
import ./test_screens { minutes_field, result_in }

test "an empty server gets its first dot as README.md says" with scenarios, test_tabs {
  set_time_limit(2m)
  play(() => {
    (tab, since) = (open_tab("/?lang=en"), checkpoint())
    sign_in_by_form(tab, "captain", "a-password")

    tab.click("Accounts")
    for name in ["Ana", "Bo", "Cy"] {
      tab.type("Their name", name)
      tab.type("Their email", email_of(name))
      tab.click("Invite")
    }

    tab.click("Company")
    for (name, skill) in [("Ana", "driver"), ("Bo", "leader")] {
      tab.click("Edit {name}'s qualifications")
      tab.click("Add as {skill}")
      tab.type("First day", "2020-01-01")
      tab.click("Save")
    }

    for button in ["Callouts", "Record a callout"] { tab.click(button) }
    tab.type("Date", "2026-12-07")
    tab.type("Time of the alarm", "10:00")
    tab.click("Record")

    tab.type(minutes_field, "4")
    for button in ["Report", "Take attendance", "Ana", "Bo", "Captain", "Cy", "Save"] {
      tab.click(button)
    }

    for (name, minutes) in [("Ana", "5"), ("Bo", "2"), ("Cy", "3")] {
      tab.visit("/reset#{mailed_code(name, since)}")
      tab.type("Password", "another-password")
      for button in ["Set password", "Sign in with it"] { tab.click(button) }
      sign_in_by_form(tab, name, "another-password")
      tab.click(css("nav a[href='/answers']"))
      tab.type(minutes_field, minutes)
      tab.click("Report")
    }

    tab.click("Chart")
    expect tab.count(css("a.dot")) == 1
    tab.click(css("[aria-label=Monday] .plot a.dot:not(.provisional):has(.cause-driver)"))
    expect result_in(tab)[..2] == ["Full crew in 5 minutes", "Confirmed"]
    expect tab.is_visible("The truck was waiting for a driver.")
    expect tab.is_visible("It could have left at 10:05, with:")
  })
}
