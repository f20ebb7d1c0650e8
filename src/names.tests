import calls { CallError, Edit }
import sim
import tasks
import test_tabs { css }
import server/scenarios { TestClient, anonymous, checkpoint, consistently, start }
import ./callouts
import ./lists
import ./main { name_as_earlier_release, play }
import ./people
import ./reset
import ./test_accounts { id_of, invited, joined, mailed_code, signed_in }
import ./test_calls { recorded, report_as, sheet }
import ./test_company { Company, new_company }

test plain {
  "Ana"                         => "ana"
  "  JOSÉ   PEÑA "              => "jose peña"
  "áéíóúü ÁÉÍÓÚÜ"               => "aeiouu aeiouu"
  "Jose\u{301} Pen\u{303}a"     => "jose peña"
  "\u{a0}Ana\t\u{a0}Ruiz\u{a0}" => "ana ruiz"
  "José Pena"                   => "jose pena"
  "AnaRuiz"                     => "anaruiz"
}

const is_taken = "Someone in the company already has that name. Add a second surname or an initial."

// The roster is the captain, Ana, Bo and José Peña.
fn company_with_jose() -> Company {
  company = new_company("Ana Bo Gus")
  rename(company.clients["Gus"], "José Peña")
  company
}

fn own_name(person: TestClient) -> Text { person.send(Server.account.me()).name }

fn rename(person: TestClient, name: Str) {
  _ = person.send(Server.account.rename(Edit.of(own_name(person), name)))
  expect own_name(person) == name
}

fn cannot_take(person: TestClient, name: Str) {
  before = own_name(person)
  expect rename(person, name) fails e and e.message == is_taken and e.field == "new_name"
  expect own_name(person) == before
}

test "a taken name is refused, however it's typed, but ñ isn't n" with scenarios {
  play(() => {
    bo = company_with_jose().clients["Bo"]
    for name in ["Ana", "ANA", " ana ", "jose  peña", "captain"] { cannot_take(bo, name) }
    for name in ["José Pena", "José Peña Soto", " Bo  Díaz "] { rename(bo, name) }
  })
}

test "the refusal is beside the name's field, in both languages" with scenarios, test_tabs {
  play(() => {
    tab = company_with_jose().clients["Bo"].open_tab("/account")
    tab.type("Name", "Ana")
    tab.click("Save name")
    expect tab.texts(css("fieldset:has([autocomplete=name]) .field-error")) == [is_taken]
    expect tab.texts(css(".own-name")) == ["Bo"]

    tab.click("Español")
    tab.type("Nombre", "ANA")
    tab.click("Guardar el nombre")
    expect tab.is_visible(
      "Alguien de la compañía ya tiene ese nombre. Agrega un segundo apellido o una inicial."
    )
    tab.type("Nombre", "Ana Soto")
    tab.click("Guardar el nombre")
    expect tab.texts(css(".own-name")) == ["Ana Soto"]
  })
}

test "someone respells their own name, and frees it by taking another" with scenarios {
  play(() => {
    company = company_with_jose()
    (ana, bo) = (company.clients["Ana"], company.clients["Bo"])
    rename(ana, "ANA")
    cannot_take(bo, "Ana")
    rename(ana, "Ana Ruiz")
    rename(bo, "Ana")
  })
}

test "of two who ask for a name at once, one gets it and the other keeps theirs" (_seed: sim.Seed)
    with scenarios {
  play(() => {
    company = company_with_jose()
    (ana, bo) = (company.clients["Ana"], company.clients["Bo"])
    asking = [(ana, "Ana"), (bo, "Bo")]
    replies = simulate(only: [], () => tasks.map(asking, ((person, name)) => {
      person.post_call(Server.account.rename(Edit.of(name, "Cy")))
    }))

    expect replies.count(it => it.status() == 200) == 1
    expect replies.count(it => it.contains(is_taken)) == 1
    for i, (person, name) in asking {
      expect own_name(person) == if replies[i].status() == 200 { "Cy" } else { name }
    }
  })
}

// ## Inviting

fn invite_eva(company: Company, name: Str) {
  company.captain.send(Server.people.invite(name, "eva@example.com"))
}

fn cannot_invite_eva(company: Company, name: Str) {
  (before, since) = (company.captain.send(Server.people.list()), checkpoint())
  expect invite_eva(company, name) fails e and e.message == is_taken and e.field == "name"
  expect company.captain.send(Server.people.list()) == before
  expect consistently(30s, () => since.outgoing_calls("MAIL").is_empty())
}

// Returns the code in her link, once that has been mailed.
fn mail_eva(company: Company, name: Str) -> Text {
  since = checkpoint()
  invite_eva(company, name)
  mailed_code("Eva", since)
}

test "nobody is invited under a taken name, and an invitation holds one until it's withdrawn"
    with scenarios {
  play(() => {
    company = company_with_jose()
    cannot_invite_eva(company, "JOSÉ PEÑA")
    for _ in 0..2 { _ = mail_eva(company, "Eva") }
    cannot_invite_eva(company, "Bo")
    cannot_take(company.clients["Bo"], "Eva")
    company.captain.send(Server.people.withdraw(id_of(company.captain, "Eva")))
    rename(company.clients["Bo"], "Eva")
  })
}

test "a refused invitation leaves the earlier link working" with scenarios {
  play(() => {
    company = company_with_jose()
    code = mail_eva(company, "Eva")
    cannot_invite_eva(company, "Bo")
    anonymous().send(Server.reset.set_password(code, "a-password"))
    expect own_name(signed_in("Eva")) == "Eva"
  })
}

test "an invitation doesn't bring someone back under a name that was taken meanwhile"
    with scenarios {
  play(() => {
    company = company_with_jose()
    _ = mail_eva(company, "Eva")
    company.captain.send(Server.people.set_role(id_of(company.captain, "Eva"), :waiting))
    rename(company.clients["Bo"], "Eva")
    cannot_invite_eva(company, "Eva")
    invite_eva(company, "Eva Soto")
    cannot_take(company.clients["Bo"], "Eva Soto")
  })
}

test "an invitation's refusal is beside the name's field" with scenarios, test_tabs {
  play(() => {
    office = company_with_jose().captain.open_tab("/people")
    office.type("Their name", "ana")
    office.type("Their email", "eva@example.com")
    office.click("Invite")
    expect office.texts(css("div:has(> label > [name=name]) > .field-error")) == [is_taken]
    expect office.value("Their email") == "eva@example.com"
  })
}

// ## Putting someone on the roster

fn must_change(name: Str) -> Text {
  "Someone in the company already has the name “{name}”. One of the two must change it first."
}

test "someone who is waiting holds no name, and isn't let in while theirs is taken" with scenarios {
  play(() => {
    (Company { captain, clients, .. }, lia) = (company_with_jose(), joined("Lia"))
    id = id_of(captain, "Lia")
    rename(clients["Bo"], "Lia")
    admitting = each(
      Server.people.let_in(id),
      Server.people.set_role(id, :volunteer),
      Server.people.set_role(id, :captain),
    )

    expect captain.send(admitting) fails e and e.message == must_change("Lia")
    expect lia.send(Server.account.me()).role is :waiting
    rename(lia, "Lia Soto")
    captain.send(admitting)
    expect lia.send(Server.account.me()).role is not :waiting
  })
}

test "someone who has left holds no name, and isn't enabled while theirs is taken" with scenarios {
  play(() => {
    company = company_with_jose()
    (captain, ana_id, bo) = (company.captain, company.ids["Ana"], company.clients["Bo"])
    id = company.attends("2027-02-10 14:30", "Ana:2")
    company.disables("Ana")
    expect arrivals(id) == [(copy ana_id, 2)]
    rename(bo, "Ana")
    expect captain.send(Server.people.set_disabled(ana_id, false)) fails e
      and e.message == must_change("Ana")
    expect captain.send(Server.people.list()).any(it => it.id == ana_id and it.is_disabled)
    expect arrivals(id) == [(copy ana_id, 2)]
    rename(bo, "Bo")
    captain.send(Server.people.set_disabled(ana_id, false))
    expect own_name(signed_in("Ana")) == "Ana" and arrivals(id) == [(copy ana_id, 2)]
  })
}

fn arrivals(callout_id: Str) -> List<(Text, Int)> {
  responders = signed_in("captain").send(Server.callouts.one(callout_id)).turnout.responders
  responders.map(it => (copy it.id, Int(it.arrival.minutes)))
}

test "the captain is told whose name it is, by a button or the menu, in both languages"
    with scenarios, test_tabs {
  play(() => {
    company = company_with_jose()
    _ = joined("Jose Peña")
    company.disables("Ana")
    rename(company.clients["Bo"], "ANA")

    office = company.captain.open_tab("/people")
    office.click("Let Jose Peña in")
    expect office.is_visible(must_change("Jose Peña"))
    office.visit("/people?lang=es")
    office.click("Cambiar la cuenta de Ana")
    office.click("Activar")
    expect office.is_visible(
      "Alguien de la compañía ya tiene el nombre “Ana”. Una de las dos personas debe cambiarlo primero."
    )
  })
}

// ## People who share a name

test "two who already share a name can do all that they could, until one gives it up"
    with scenarios {
  play(() => {
    captain = company_with_jose().captain
    ((father, father_id), (son, son_id)) = (invited("Dan"), invited("Junior"))
    name_as_earlier_release(son_id, "Dan")
    expect own_name(father) == "Dan" and own_name(son) == "Dan"

    id = recorded("2027-02-10 14:30")
    report_as(father, id, 3)
    report_as(son, id, 4)
    captain.send(Server.lists.save(sheet(id), Set.of([father_id, son_id])))
    captain.send(Server.people.let_in(son_id))
    captain.send(Server.people.set_disabled(son_id, false))
    captain.send(Server.people.set_role(son_id, :captain))
    for name in ["DAN", "Dan Soto"] { rename(son, name) }
    cannot_take(son, "Dan")
    expect own_name(father) == "Dan"
  })
}

test "an invited person who already shares a name can be sent a new link" with scenarios {
  play(() => {
    company = company_with_jose()
    invite_eva(company, "Eva")
    name_as_earlier_release(company.ids["Bo"], "Eva")
    invite_eva(company, "Éva")
  })
}

test "the settings add a captain even if \"Captain\" is taken" with scenarios {
  play(() => {
    first = company_with_jose().captain
    start(["ADMIN_EMAIL=second@example.com"])
    for captain in [first, signed_in("second")] {
      me = captain.send(Server.account.me())
      expect me.name == "Captain" and me.role is :captain
    }
  })
}
