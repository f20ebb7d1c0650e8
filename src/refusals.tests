// `stet build` doesn't list all of the server library's refusals for the catalog, so this looks
// them up.
import calls { CallError }
import server/scenarios { TestClient, anonymous }
import ./main { play }
import ./people
import ./roles { Role }
import ./test_accounts { email_of, id_of, invited, joined, signed_in }

const spanish: Str = embed "../site/catalogs/es.json"

type AccountCall = list | invite | withdraw | let_in | set_role(Role) | set_disabled(Bool)

fn send(caller: TestClient, call: AccountCall, id: Str, email: Str) {
  match call {
    :list => _ = caller.send(Server.people.list())
    :invite => caller.send(Server.people.invite("Someone", email))
    :withdraw => caller.send(Server.people.withdraw(id))
    :let_in => caller.send(Server.people.let_in(id))
    :set_role(role) => caller.send(Server.people.set_role(id, role))
    :set_disabled(is_disabled) => caller.send(Server.people.set_disabled(id, is_disabled))
  }
}

test "whoever makes a call about whichever account, a refusal has its Spanish" with scenarios {
  play(() => {
    captain = signed_in("captain")
    callers = [anonymous(), joined("Mal"), invited("Ana").0, copy captain]
    _ = invited("Bo", :captain)
    captain.send(Server.people.invite("Cy", email_of("Cy")))
    accounts = ["Captain", "Mal", "Ana", "Bo", "Cy"].map(it => (id_of(captain, it), email_of(it)))

    call: AccountCall = each(
      :list,
      :invite,
      :withdraw,
      :let_in,
      :set_role(each(Role.all)),
      :set_disabled(each(true, false)),
    )

    var refusals = Set<Text>()
    for caller in callers {
      for (id, email) in accounts + [("nobody", "not an address")] {
        send(caller, call, id, email) catch CallError(refusal) { _ = refusals.add(refusal.message) }
      }
    }

    expect refusals.size > 0
    expect refusals.keys().filter(it => not spanish.contains("\"text: {it}\":")) == []
  })
}
