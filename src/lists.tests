import calls { Edit }
import sim
import tasks
import server/scenarios { TestClient, kill, start }
import ../share/samples { alarm }
import ./main { play }
import ./people
import ./test_accounts { email_of, id_of, invited, joined, signed_in }
import ./test_calls { recorded, set_mark, sheet }
import ./test_company { new_company }
import ./test_screens { has_changed }

const not_let_in = "Only people on the roster, or who were on it when their account was disabled, can be added to a list."

test "a list is saved, changed, emptied and removed, and lasts through a restart" with scenarios {
  play(() => {
    (company, id) = (new_company(), recorded("2027-02-10 14:30"))
    expect sheet(id).value.listed is none
    for names in ["Ana Bo", "Dan Bo", ""] {
      company.lists(id, names)
      kill()
      start([])
      expect sheet(id).value.listed == company.ids_of(names)
    }

    company.removes_list(id)
    expect sheet(id).value.listed is none
  })
}

test "a volunteer can't save, remove or read a list" with scenarios {
  play(() => {
    (company, id) = (new_company(), recorded("2027-02-10 14:30"))
    company.lists(id, "Ana Bo")
    bo = company.clients["Bo"]
    expect bo.send(Server.lists.save(sheet(id), Set())) fails e and e.kind is :forbidden
    expect bo.send(Server.lists.remove(sheet(id))) fails e and e.kind is :forbidden
    expect bo.send(Server.lists.of_callout(id)) fails e and e.kind is :forbidden
  })
}

test "someone who is made to wait stays listed until they're unticked, and no outsider is added"
    with scenarios {
  play(() => {
    (company, id) = (new_company(), recorded("2027-02-10 14:30"))
    company.lists(id, "Ana Dan")
    dan = company.ids["Dan"]
    company.captain.send(Server.people.set_role(dan, :waiting))
    is_disabled = each(false, true)
    company.captain.send(Server.people.set_disabled(dan, is_disabled))

    company.lists(id, "Ana Cy Dan")
    company.lists(id, "Ana")
    expect company.lists(id, "Ana Dan") fails e and e.message == not_let_in

    _ = joined("Mal")
    mal = id_of(company.captain, "Mal")
    company.captain.send(Server.people.set_disabled(mal, is_disabled))
    expect not company.captain.send(Server.lists.of_callout(id)).people.any(it => it.id == mal)
    for outsider in [mal, "nobody"] {
      saving = Server.lists.save(sheet(id), Set.of([outsider]))
      expect company.captain.send(saving) fails e and e.message == not_let_in
    }

    expect sheet(id).value.listed == company.ids_of("Ana")
  })
}

type Event = let_in | make_captain | make_wait | disable | enable | tick | untick

type Events = List<Event> where it.size <= 12

test "whatever happens to an account, it's offered and accepted just if it's let in or listed" (
  events: Events,
) with scenarios {
  set_time_limit(2m)
  play(() => {
    (captain, _, id) = (signed_in("captain"), joined("Mal"), recorded("2027-02-10 14:30"))
    mal = id_of(captain, "Mal")
    var is_let_in = false, is_disabled = false, is_listed = false
    first: List<Event> = each([:disable], [:let_in, :disable])
    for event in first + events + [Event.tick] {
      reply = captain.post_call(match event {
        :let_in => Server.people.let_in(mal)
        :make_captain => Server.people.set_role(mal, :captain)
        :make_wait => Server.people.set_role(mal, :waiting)
        :disable | :enable => Server.people.set_disabled(mal, event is :disable)
        :tick => Server.lists.save(sheet(id), Set.of([copy mal]))
        :untick => Server.lists.save(sheet(id), Set())
      })

      expect (reply.status() == 200) == (event is not :tick or is_let_in or is_listed)
      match event {
        :let_in | :make_captain | :make_wait => is_let_in = event is not :make_wait
        :disable | :enable => is_disabled = event is :disable
        :tick => is_listed = is_listed or is_let_in
        :untick => is_listed = false
      }

      checklist = captain.send(Server.lists.of_callout(id))
      offered = checklist.people.first_where(it => it.id == mal)
      expect (checklist.sheet.listed?.has(mal) == true) == is_listed
      expect (offered is not none) == (is_let_in or is_listed)
      if offered is some(shown) { expect shown.has_left == (is_disabled or not is_let_in) }
    }
  })
}

test "someone whose invitation is withdrawn stays listed, under their name" with scenarios {
  play(() => {
    (captain, id) = (signed_in("captain"), recorded("2027-02-10 14:30"))
    captain.send(Server.people.invite("Ivo", email_of("Ivo")))
    ivo = id_of(captain, "Ivo")
    captain.send(Server.lists.save(sheet(id), Set.of([ivo])))
    captain.send(Server.people.withdraw(ivo))
    expect captain.send(Server.lists.of_callout(id)).people.last()
      == Person { id: ivo, name: "Ivo", has_left: true }
  })
}

test "a change to the list or the details refuses a save and a removal, and an answer doesn't"
    with scenarios {
  play(() => {
    (company, id) = (new_company(), recorded("2027-02-10 14:30"))
    had_list = each(false, true)
    if had_list { company.lists(id, "Ana") }
    seen = sheet(id)
    call = each(Server.lists.save(seen, company.ids_of("Dan")), Server.lists.remove(seen))
    match each("list", "details", "answer") {
      "list" => company.lists(id, "")
      "details" => {
        moving = Edit.of(alarm("2027-02-10 14:30"), alarm("2027-02-10 14:30", "Plaza"))
        _ = company.captain.send(Server.callouts.correct(id, moving))
      }
      else => {
        company.reports(id, "Ana:4")
        company.says_absent(id, "Dan")
        company.captain.send(call)
        return
      }
    }

    before = sheet(id).value
    expect company.captain.send(call) fails e and e.message == has_changed
    expect sheet(id).value == before
  })
}

test "of two captains who save a list at once, one is refused" (_seed: sim.Seed) with scenarios {
  play(() => {
    ((ana, ana_id), (bo, bo_id)) = (invited("Ana", :captain), invited("Bo", :captain))
    id = recorded("2027-02-10 14:30")
    (captains, lists, seen) = ([ana, bo], [Set.of([ana_id]), Set.of([bo_id])], sheet(id))
    replies = simulate(only: [], () => {
      tasks.map_index(2, i => captains[i].post_call(Server.lists.save(seen, lists[i])))
    })

    winner = replies.find_where(it => it.status() == 200) else panic("both were refused")
    expect replies[1 - winner].contains(has_changed) and sheet(id).value.listed == lists[winner]
  })
}

test "a list is kept through a correction and a mark, which locks it, and doesn't stop a deletion"
    with scenarios {
  play(() => {
    (company, id) = (new_company(), recorded("2027-02-10 14:30"))
    company.lists(id, "Ana Dan")
    set_mark(id, true)
    moving = Edit.of(alarm("2027-02-10 14:30"), alarm("2027-02-11 14:30"))
    _ = company.captain.send(Server.callouts.correct(id, moving))
    for call in [Server.lists.save(sheet(id), Set()), Server.lists.remove(sheet(id))] {
      expect company.captain.send(call) fails e and e.message.contains("its list can't be changed")
    }

    if each(false, true) { set_mark(id, false) }
    expect sheet(id).value.listed == company.ids_of("Ana Dan")
    company.captain.send(Server.callouts.delete(Seen.of(sheet(id).value.entry)))
    expect company.captain.send(Server.callouts.list()).is_empty()
  })
}
