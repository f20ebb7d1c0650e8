// Taking attendance on a callout's page.
import test_tabs { BrowserTab, css }
import server/scenarios { wait }
import ./main { play }
import ./people
import ./test_accounts { invited }
import ./test_calls { recorded, set_mark, sheet }
import ./test_company { new_company }
import ./test_screens { has_changed }

fn listed(tab: BrowserTab) -> List<Text> { tab.texts(css(".listed")) }

test "a captain ticks who came, changes the list, empties it and removes it"
    with scenarios, test_tabs {
  play(() => {
    (company, id) = (new_company("Ana Bo Cy Dan Gus Lia"), recorded("2027-02-10 14:30"))
    tab = company.captain.open_tab("/callouts/{id}")
    expect listed(tab) == ["There's no list yet."]
    tab.click("Take attendance")
    expect tab.texts(css(".ticks label")) == ["Ana", "Bo", "Captain", "Cy", "Dan", "Gus", "Lia"]
    expect not tab.is_visible("Remove the list")
    for name in ["Dan", "Ana", "Save"] { tab.click(name) }
    expect listed(tab) == ["Ana and Dan"] and sheet(id).value.listed == company.ids_of("Ana Dan")

    for button in ["Change the list", "Bo", "Cancel", "Change the list"] { tab.click(button) }
    expect tab.is_checked("Ana") and not tab.is_checked("Bo")
    for name in ["Dan", "Ana", "Save"] { tab.click(name) }
    expect listed(tab) == ["The list says that nobody came."]

    for button in ["Change the list", "Remove the list"] { tab.click(button) }
    expect listed(tab) == ["There's no list yet."] and sheet(id).value.listed is none
    expect company.clients["Bo"].open_tab("/callouts/{id}").count(css(".attendance-list")) == 0
  })
}

test "a captain whose list has changed is refused until they open it again"
    with scenarios, test_tabs {
  play(() => {
    (company, id) = (new_company(), recorded("2027-02-10 14:30"))
    first = company.captain.open_tab("/callouts/{id}")
    second = invited("Zoe", :captain).0.open_tab("/callouts/{id}")
    for tab in [first, second] { tab.click("Take attendance") }
    for name in ["Ana", "Bo", "Save"] { first.click(name) }

    // It makes no difference whether the second's page has heard of the change.
    wait(each(0s, 30s))
    second.click("Dan")
    for _ in 0..2 {
      second.click("Save")
      expect second.has_text(css("dialog"), has_changed)
      expect sheet(id).value.listed == company.ids_of("Ana Bo")
    }

    for button in ["Cancel", "Change the list"] { second.click(button) }
    company.reports(id, "Ana:4")
    wait(each(0s, 30s))
    for name in ["Dan", "Save"] { second.click(name) }
    expect listed(second) == ["Ana, Bo, and Dan"]
  })
}

test "someone who has left is offered after the roster, listed or not, and a mark locks the list"
    with scenarios, test_tabs {
  play(() => {
    (company, id) = (new_company("Ana Bo Cy Dan Gus Lia"), recorded("2027-02-10 14:30"))
    company.lists(id, "Ana Dan")
    company.disables("Dan")
    tab = company.captain.open_tab("/callouts/{id}")
    for button in ["Change the list", "Cy", "Save"] { tab.click(button) }
    expect listed(tab) == ["Ana, Cy, and Dan"]
    for button in ["Change the list", "Dan Has left", "Save", "Change the list"] {
      tab.click(button)
    }

    expect tab.texts(css(".ticks label"))
      == ["Ana", "Bo", "Captain", "Cy", "Gus", "Lia", "Dan Has left"]

    set_mark(id, true)
    tab.reload()
    expect listed(tab) == ["Ana and Cy"] and tab.count(css(".attendance-list button")) == 0
  })
}

test "the list, its refusals and what follows from it are in Spanish too"
    with scenarios, test_tabs {
  play(() => {
    (company, id) = (new_company("Ana Bo Cy Dan Gus"), recorded("2027-02-10 14:30"))
    company.reports(id, "Cy:2 Dan:3 Bo:5")
    tab = company.captain.open_tab("/account")
    tab.click("Español")
    tab.visit("/callouts/{id}")
    for button in ["Anotar la asistencia", "Gus"] { tab.click(button) }
    company.captain.send(Server.people.set_role(company.ids["Gus"], :waiting))
    tab.click("Guardar")
    expect tab.has_text(css("dialog"), "Solo se puede agregar a la lista a quienes")
    company.lists(id, "Ana")
    tab.click("Guardar")
    expect tab.has_text(css("dialog"), "Cierra la lista y ábrela de nuevo.")

    tab.click("Cancelar")
    tab.reload()
    expect tab.is_visible("Provisorio")
    expect tab.is_visible("Hay 1 persona pendiente en la lista de asistencia.")
    expect tab.is_visible("En el mejor caso: dotación completa en 5 minutos.")
    tab.click("A quién preguntar")
    expect tab.texts(css(".asking hgroup")) == ["Ana 1 llamado"]
    tab.visit("/")
    expect tab.is_visible("0 confirmados") and tab.is_visible("0 con certeza")
  })
}
