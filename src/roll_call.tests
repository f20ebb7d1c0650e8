import test_tabs { css }
import server/scenarios
import ../share/qualifications { period }
import ./account { signed_in }
import ./answers { question }
import ./attendance { small_company }
import ./main { play }
import ./people { id_of }
import ./roster { qualify }

test "the captain sees who hasn't answered and who didn't go, and a volunteer doesn't"
    with scenarios, test_tabs {
  play(() => {
    (company, captain) = (small_company(), signed_in("captain"))
    id = company.attends("2027-02-10 14:30", "Dan:4 Lia:5")
    company.cy.send(Server.answers.say_absent(question(company.cy, id)))
    qualify(id_of(captain, "Dan"), [])

    // Lia still led on the day, so her arrival needs nothing.
    qualify(id_of(captain, "Lia"), [period(:leader, "2020-01-01", "2027-02-10")])

    tab = captain.open_tab("/callouts/{id}")
    expect tab.texts(css(".roll-call dt"))
      == ["Haven't answered (3)", "Didn't go (1)", "Need to accept a corrected record (1)"]
    expect tab.texts(css(".roll-call dd")) == ["Ana, Bo, and Captain", "Cy", "Dan"]

    expect not company.bo.open_tab("/callouts/{id}").has_text(css("main"), "Cy")
    expect company.bo.send(Server.roll_call.of_callout(id)) fails e and e.kind is :forbidden
  })
}
