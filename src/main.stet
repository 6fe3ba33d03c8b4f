// Starts the server, which embeds the built page. Its settings are HOST, PORT, HOSTS, DATA,
// STET_BEHIND_PROXY, ADMIN_EMAIL, ADMIN_PASSWORD and those in mail_settings.stet.

import calls
import cores
import settings
import system
import server/backend
import server/built_page
import server/compression
import server/config
import server/earlier_pages
import server/http
import server/members
import server/private_rows
import server/saved_state
import ./access
import ./old_screens
import ./people
import ./routes
import ./state { database, State }

// Only `access.guests`, which takes someone who is signed in, can look at who a party is.
claim never uses private_rows.read_as except [access.guests]

// Whichever mutation makes it, a change from an old screen never overwrites a newer one. If one
// of these isn't proved, look for a mutation that skips the comparison, even where the report
// speaks of tasks.
claim before State.rules(was, now, _) { old_screens.saw_any_changed_party(was, now) }
claim before State.rules(was, now, _) { old_screens.saw_any_changed_service(was, now) }
claim before State.rules(was, now, _) { old_screens.saw_any_changed_boat(was, now) }
claim before State.rules(was, now, _) { old_screens.saw_any_changed_margin(was, now) }
claim before State.rules(was, now, _) { old_screens.named_any_lost_dive(was, now) }
claim before members.set_role(_, id) { old_screens.saw_account(id) or old_screens.invited(id) }
claim before members.disable(_, id) { old_screens.saw_account(id) }
claim before members.enable(_, id) { old_screens.saw_account(id) }
claim before members.withdraw_invitation(_, id) { old_screens.saw_account(id) }

// Nobody is checked out or marked as left without the question that's due.
claim before State.rules(was, now, tx) { old_screens.asked_any_due_question(was, now, tx.now) }

// What was seen comes from the browser, and the server never makes it up.
claim never uses calls.Seen.of
claim never uses calls.Edit.of

fn main() {
  system.private_file_modes()  // so that this machine's other users can't read what it saves
  host = settings.host("HOST") else "127.0.0.1"
  port = settings.port("PORT") else 8080
  routes.config().validate(host)  // so that a bad setting stops it before it upgrades the data
  var page = built_page.load()
  with saved_state.Store = database.open(state.store_options) {
    // After a deploy, a returning visitor then downloads only what has changed in the scripts.
    earlier_pages.remember(edit page, database.upload_folder().path)
    people.add_first_manager()

    // Up to four cores serve requests. They share what's provided above, and each has its own
    // copy of anything that's created inside this call (stet doc SERVICE.cores).
    cores.each(config.core_count(port), _ => {
      http.serve(
        host,
        port,
        routes.config(),
        routes.identify,
        backend.error_response,
        store: database.upkeep(),
        router => {
          routes.add(edit router)

          router.public_page("GET /*", page)
          router.health("/healthz", () => true)
        },
        order: compression.Gzipped(),
      )
    })
  }
}
