// Scenes run the real main on a simulated network, disk and clock.
import server/rules
import server/scenarios
import ./test_accounts { joined }  // so that stet eval has it

// Starts the server and runs a scene.
pub fn play(scene: fn()) {
  settings: [Str] = [
    "ADMIN_EMAIL=captain@example.com",
    "ADMIN_PASSWORD=a-password",
    "SMTP={scenarios.mail_relay_address("smtp")}",
    "MAIL_FROM=app@example.com",
    "SITE_URL=https://app.example",
  ]

  scenarios.run(main, settings: settings, other_programs: _ => save_name_unchecked(), scene)
}

// Restarts the server on data in which someone has this name, even if it's taken, as an earlier
// release could have saved it.
pub fn name_as_earlier_release(id: Str, name: Str) {
  scenarios.kill()
  expect scenarios.run_command("ID={id} NAME='{name}'", program: "earlier").exit_code == 0
  scenarios.start([])
}

fn save_name_unchecked() -> u8 {
  id = Env.get("ID") else return 1
  name = state.UserName.of("{Env.get("NAME") else return 1}") else return 1
  var store = database.open(state.store_options)
  operator = store.operator()
  with saved_state.Store = edit store {
    database.change(rules.no_caller(), (db, tx) => {
      tx.act_for(operator, id)
      db.names.put(copy Str(id), name)
    })

    database.close()
  }

  0
}
