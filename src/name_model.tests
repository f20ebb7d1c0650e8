// Compares what the server does with names against a plain model, and has people go for one name at
// the same moment.
import calls { Edit }
import sim
import tasks
import server/scenarios { Reply, TestClient }
import ./account
import ./main { name_as_earlier_release, play }
import ./people
import ./roles { Role }
import ./roster
import ./test_accounts { email_of, id_of, invited, joined, signed_in }

// Spellings that have the same number are the same name.
table Name   | typed: Str    | number: Int {
  jose       | "José Peña"   | 1
  jose_again | " JOSE  PEÑA" | 1
  pena       | "José Pena"   | 2
  captain    | "Captain"     | 3
}

// Eva is only ever invited, so she never signs in.
type Who = ana | bo | eva

type Step =
  | rename(Who, Name)  // For Eva, the captain invites her under that name.
  | let_in(Who)
  | set_role(Who, Role)
  | set_disabled(Who, Bool)

type Steps = List<Step> where it.size <= 16

data ModelAccount { name: Name, role: Role = :volunteer, is_disabled: Bool = false }

fn ModelAccount.is_on_roster(self) -> Bool { @role is not :waiting and not @is_disabled }

fn Step.who(self) -> Who {
  match self {
    :rename(who, _) | :let_in(who) | :set_role(who, _) | :set_disabled(who, _) => who
  }
}

// What the step makes of its account, or none if it's refused.
fn outcome(accounts: [ModelAccount], step: Step) -> ModelAccount? {
  (own, was) = (Int(step.who()), accounts[Int(step.who())])
  var now = was
  if step is :rename(:eva, _) | :let_in(_) and was.role is :waiting { now.role = :volunteer }
  match step {
    :rename(_, _) if was.is_disabled => return none
    :rename(_, name) => now.name = name
    :let_in(_) => {}
    :set_role(_, role) => now.role = role
    :set_disabled(_, is_disabled) => now.is_disabled = is_disabled
  }

  others = accounts[..own] + accounts[own + 1..] + [ModelAccount { name: :captain }]
  is_taken = others.any(it => it.is_on_roster() and it.name.number == now.name.number)
  is_kept = was.is_on_roster() and was.name.number == now.name.number
  if now.is_on_roster() and is_taken and not is_kept { none } else { now }
}

test "names and the roster follow a plain model, even if two began with one name" (
  steps: Steps,
  is_shared: Bool,
) with scenarios {
  set_time_limit(5m)
  play(() => {
    (captain, (ana, ana_id), (bo, bo_id)) = (signed_in("captain"), invited("ana"), invited("bo"))
    captain.send(Server.people.invite("José Pena", email_of("eva")))
    ids = [ana_id, bo_id, id_of(captain, "José Pena")]
    var clients = [ana, bo]
    var model = [
      ModelAccount { name: :jose },
      ModelAccount { name: :jose_again },
      ModelAccount { name: :pena },
    ]
    for i in 0..2 { name_as_earlier_release(ids[i], model[i].name.typed) }

    first: List<Step> = if is_shared { [] } else { [:set_role(:bo, :waiting)] }
    for step in first + steps {
      (who, i) = (step.who(), Int(step.who()))
      reply = match step {
        :rename(:eva, name) => captain.post_call(Server.people.invite(name.typed, email_of("eva")))
        :rename(_, name) => renaming(clients[i], model[i].name.typed, name.typed)
        :let_in(_) => captain.post_call(Server.people.let_in(ids[i]))
        :set_role(_, role) => captain.post_call(Server.people.set_role(ids[i], role))
        :set_disabled(_, is_disabled) =>
          captain.post_call(Server.people.set_disabled(ids[i], is_disabled))
      }

      expected = outcome(model, step)
      expect reply.status() < 500 and (reply.status() == 200) == (expected is not none)
      if expected is some(now) {
        if model[i].is_disabled and not now.is_disabled and who is not :eva {
          clients[i] = signed_in(who.name)
        }

        model[i] = now
      }

      everyone = captain.send(Server.people.list())
      for at, account in model {
        shown = everyone.first_where(it => it.id == ids[at]) else panic("not listed")
        expect shown.name == account.name.typed and shown.role == account.role
        expect shown.is_disabled == account.is_disabled
      }
    }
  })
}

fn renaming(person: TestClient, was: Str, now: Str) -> Reply {
  person.post_call(Server.account.rename(Edit.of(was, now)))
}

// ## At the same moment

fn roster_names(captain: TestClient) -> List<Text> {
  captain.send(Server.roster.everyone()).volunteers.map(it => copy it.name).sorted()
}

type Way = rename | invite | let_in | promote | enable

// Gives someone all that they need to come by the name "Cy" that way, and returns them and their
// id.
fn prepare(captain: TestClient, way: Way, login: Str) -> (TestClient, Text) {
  if way is :invite { return (copy captain, "") }
  (person, id) = invited(login)
  if way is :rename { return (person, id) }
  _ = person.send(Server.account.rename(Edit.of(login, "Cy")))
  captain.send(
    if way is :enable {
      Server.people.set_disabled(id, true)
    } else {
      Server.people.set_role(id, :waiting)
    }
  )
  (person, id)
}

test "whichever ways two people come by a name at once, just one gets it" with scenarios {
  set_time_limit(5m)
  play(() => {
    (captain, first) = (signed_in("captain"), each(0..Way.all.size))
    (ways, logins) = ([Way.all[first], each(Way.all[first..])], ["Ana", "Bo"])
    prepared = List.filled_by(2, i => prepare(captain, ways[i], logins[i]))
    replies = simulate(only: [], () => tasks.map_index(2, i => {
      (person, id) = prepared[i]
      match ways[i] {
        :rename => renaming(person, logins[i], "Cy")
        :invite => captain.post_call(Server.people.invite("Cy", email_of(logins[i])))
        :let_in => captain.post_call(Server.people.let_in(id))
        :promote => captain.post_call(Server.people.set_role(id, :captain))
        :enable => captain.post_call(Server.people.set_disabled(id, false))
      }
    }))

    expect replies.map(it => it.status()).sorted() == [200, 400]
    loser = if replies[0].status() == 200 { 1 } else { 0 }
    var expected: List<Text> = ["Captain", "Cy"]
    if ways[loser] is :rename { expected.push(logins[loser]) }
    expect roster_names(captain) == expected.sorted()
  })
}

test "someone who takes a name just as they're let in doesn't get both" (_seed: sim.Seed)
    with scenarios {
  play(() => {
    (captain, _, mal) = (signed_in("captain"), invited("Ana"), joined("Mal"))
    id = id_of(captain, "Mal")
    (letting_in, taking) = simulate(
      only: [],
      () => tasks.all(
        () => captain.post_call(Server.people.let_in(id)),
        () => renaming(mal, "Mal", "Ana"),
      ),
    )

    if letting_in.status() == 200 {
      expect taking.status() == 400 and roster_names(captain) == ["Ana", "Captain", "Mal"]
    } else {
      expect taking.status() == 200 and roster_names(captain) == ["Ana", "Captain"]
    }
  })
}
