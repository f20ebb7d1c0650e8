// Starts the server, which embeds the built page. Its settings are HOST, PORT, HOSTS, DATA,
// STET_BEHIND_PROXY, ADMIN_EMAIL, ADMIN_PASSWORD and those in mail_settings.stet.

import cores
import settings
import system
import server/backend
import server/built_page
import server/compression
import server/config
import server/earlier_pages
import server/http
import server/members
import server/private_rows
import server/saved_state
import ./access
import ./answers
import ./outlook_lemmas  // so that its claims are proved
import ./people
import ./privacy  // so that its claims are proved
import ./routes
import ./state { database }

// Only the rules, and these functions that take a member of the company, can look inside a private
// row. This doesn't cover a copy of what's in one.
claim never uses private_rows.read_as except [
  access.open_answer,
  access.open_callout,
  state.State.rules,
]

// Only these can change an answer, and each claims just what it saves. So accept_record is the only
// one that gives a saved arrival other qualifications.
claim never uses state.State.set_answer except [
  answers.report,
  answers.say_absent,
  answers.withdraw,
  answers.accept_record,
]

// No other file's call or job accepts a record on a volunteer's behalf.
claim never uses answers.accept_record except [answers.add_routes]

// A role is only lowered by a captain who asks for just that.
claim never uses members.set_role except [people.set_role, people.admit]

// Any other way onto the roster would have to test the name too, as these do by names.stet.
claim never uses people.admit except [people.let_in, people.Invitation.save]
claim never uses members.enable except [people.set_disabled]

fn main() {
  system.private_file_modes()  // so that this machine's other users can't read what it saves
  host = settings.host("HOST") else "127.0.0.1"
  port = settings.port("PORT") else 8080
  routes.config().validate(host)  // so that a bad setting stops it before it upgrades the data
  var page = built_page.load()
  with saved_state.Store = database.open(state.store_options) {
    // After a deploy, a returning visitor then downloads only what has changed in the scripts.
    earlier_pages.remember(edit page, database.upload_folder().path)
    people.add_first_captain()

    // Up to four cores serve requests. They share what's provided above, and each has its own
    // copy of anything that's created inside this call (stet doc SERVICE.cores).
    cores.each(config.core_count(port), _ => {
      http.serve(
        host,
        port,
        routes.config(),
        routes.identify,
        backend.error_response,
        store: database.upkeep(),
        router => {
          routes.add(edit router)

          router.public_page("GET /*", page)
          router.health("/healthz", () => true)
        },
        order: compression.Gzipped(),
      )
    })
  }
}
