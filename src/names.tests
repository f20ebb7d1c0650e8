import calls { CallError, Edit }
import sim
import tasks
import test_tabs { css }
import server/scenarios { TestClient }
import ./account { joined, signed_in }
import ./main { name_as_earlier_release, play }
import ./people { id_of, invited }

test plain {
  "Ana"                         => "ana"
  "  JOSÉ   PEÑA "              => "jose peña"
  "áéíóúü ÁÉÍÓÚÜ"               => "aeiouu aeiouu"
  "Jose\u{301} Pen\u{303}a"     => "jose peña"
  "\u{a0}Ana\t\u{a0}Ruiz\u{a0}" => "ana ruiz"
  "José Pena"                   => "jose pena"
  "AnaRuiz"                     => "anaruiz"
}

pub const is_taken =
  "Someone in the company already has that name. Add a second surname or an initial."

data Company { captain: TestClient, ana: TestClient, ana_id: Text, bo: TestClient, bo_id: Text }

// The roster is the captain, Ana, Bo and José Peña.
fn new_company() -> Company {
  (captain, (ana, ana_id), (bo, bo_id)) = (signed_in("captain"), invited("Ana"), invited("Bo"))
  rename(invited("Pepe").0, "José Peña")
  Company { captain, ana, ana_id, bo, bo_id }
}

fn own_name(person: TestClient) -> Text { person.send(Server.account.me()).name }

fn rename(person: TestClient, name: Str) {
  _ = person.send(Server.account.rename(Edit.of(own_name(person), name)))
  expect own_name(person) == name
}

fn cannot_take(person: TestClient, name: Str) {
  before = own_name(person)
  expect rename(person, name) fails e and e.message == is_taken and e.field == "new_name"
  expect own_name(person) == before
}

test "a taken name is refused, however it's typed, but ñ isn't n" with scenarios {
  play(() => {
    bo = new_company().bo
    for name in ["Ana", "ANA", " ana ", "jose  peña", "captain"] { cannot_take(bo, name) }
    for name in ["José Pena", "José Peña Soto", " Bo  Díaz "] { rename(bo, name) }
  })
}

test "the refusal is beside the name's field, in both languages" with scenarios, test_tabs {
  play(() => {
    tab = new_company().bo.open_tab("/account")
    tab.type("Name", "Ana")
    tab.click("Save name")
    expect tab.texts(css("fieldset:has([autocomplete=name]) .field-error")) == [is_taken]
    expect tab.texts(css(".own-name")) == ["Bo"]

    tab.click("Español")
    tab.type("Nombre", "ANA")
    tab.click("Guardar el nombre")
    expect tab.is_visible(
      "Alguien de la compañía ya tiene ese nombre. Agrega un segundo apellido o una inicial."
    )
    tab.type("Nombre", "Ana Soto")
    tab.click("Guardar el nombre")
    expect tab.texts(css(".own-name")) == ["Ana Soto"]
  })
}

test "someone respells their own name, and frees it by taking another" with scenarios {
  play(() => {
    Company { ana, bo, .. } = new_company()
    rename(ana, "ANA")
    cannot_take(bo, "Ana")
    rename(ana, "Ana Ruiz")
    rename(bo, "Ana")
  })
}

test "of two who ask for a name at once, one gets it and the other keeps theirs" (_seed: sim.Seed)
    with scenarios {
  play(() => {
    Company { ana, bo, .. } = new_company()
    asking = [(ana, "Ana"), (bo, "Bo")]
    replies = simulate(only: [], () => tasks.map(asking, ((person, name)) => {
      person.post_call(Server.account.rename(Edit.of(name, "Cy")))
    }))

    expect replies.count(it => it.status() == 200) == 1
    expect replies.count(it => it.contains(is_taken)) == 1
    for i, (person, name) in asking {
      expect own_name(person) == if replies[i].status() == 200 { "Cy" } else { name }
    }
  })
}
