// Starts the server, which embeds the built page. Its settings are HOST, PORT, HOSTS, DATA,
// STET_BEHIND_PROXY, ADMIN_EMAIL, ADMIN_PASSWORD and those in mail_settings.stet.

import cores
import settings
import system
import server/backend
import server/built_page
import server/compression
import server/config
import server/earlier_pages
import server/http
import server/members
import server/private_rows
import server/saved_state
import ./access
import ./blind  // so that its claims are proved
import ./model/flagging
import ./people
import ./review
import ./routes
import ./rules/lemmas  // so that its claims are proved
import ./sheet
import ./state { database }
import ./weighing

// No route can look inside a saved plan except through access.plan, which keeps assistants out. The
// rules look too, but only to say whether a change may be saved.
claim never uses private_rows.read_as except [
  access.plan,
  state.State.rules,
  state.State.invariants,
]

// Every role but the first breeder's is given by people.give_role, which looks for their varieties.
claim never uses members.set_role except [people.give_role, people.add_first_breeder]

// So whoever has made an entry still has an account, whose address a breeder can be shown. The
// library withdraws an invitation only if its owner has never had a password.
claim never uses members.remove_account except [people.withdraw]
claim never uses members.delete_account

// Each of these has a claim that it changes a plot only if that's still as its caller saw it.
claim never uses state.State.add_entry except [
  weighing.weigh,
  weighing.report_lost,
  review.approve,
  review.send_back,
  review.mark_lost,
]

// Only these two queries work out flags. Entries, decisions, closing and the results each claim
// that they use none, even by way of these.
claim never uses flagging.flags_of except [sheet.plots, sheet.unsettled]

fn main() {
  system.private_file_modes()  // so that this machine's other users can't read what it saves
  host = settings.host("HOST") else "127.0.0.1"
  port = settings.port("PORT") else 8080
  routes.config().validate(host)  // so that a bad setting stops it before it upgrades the data
  var page = built_page.load()
  with saved_state.Store = database.open(state.store_options) {
    // After a deploy, a returning visitor then downloads only what has changed in the scripts.
    earlier_pages.remember(edit page, database.upload_folder().path)
    people.add_first_breeder()

    // Up to four cores serve requests. They share what's provided above, and each has its own
    // copy of anything that's created inside this call (stet doc SERVICE.cores).
    cores.each(config.core_count(port), _ => {
      http.serve(
        host,
        port,
        routes.config(),
        routes.identify,
        backend.error_response,
        store: database.upkeep(),
        router => {
          routes.add(edit router)

          router.public_page("GET /*", page)
          router.health("/healthz", () => true)
        },
        order: compression.Gzipped(),
      )
    })
  }
}
