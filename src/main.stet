// Starts the server, which embeds the built page. Its settings are HOST, PORT, HOSTS, DATA,
// STET_BEHIND_PROXY, ADMIN_EMAIL, ADMIN_PASSWORD and those in mail_settings.stet.

import cores
import settings
import system
import server/backend
import server/built_page
import server/compression
import server/config
import server/earlier_pages
import server/http
import server/saved_state
import ./access
import ./browsing
import ./endorsements { Endorsements }
import ./endorsing
import ./people
import ./privacy
import ./ranking
import ./routes
import ./state { database }

// Other code can only read totals. Ballots have no names, but any figure that's made from them can
// give away what someone endorses. So all that gets beyond the count is the order of the places.
claim never uses Endorsements.nameless_ballots except [ranking.placed_ids]
claim never uses Endorsements.choices_of except [endorsing.mine, browsing.shelved]

claim never uses Endorsements.is_choice_of except [
  access.check_may_take_back,
  access.destination,
  endorsing.move,
]

claim never uses Endorsements.changed_only_for except [state.endorses_as_self]
claim never uses Endorsements.all_newly_endorsed except [state.endorses_only_open]
claim never uses Endorsements.all_taken_back except [state.takes_back_no_recent_win]

// `State.rules` would let any of a resident's calls change their endorsements, even unasked.
claim never uses Endorsements.give except [endorsing.endorse, endorsing.move]
claim never uses Endorsements.take_back except [endorsing.take_back, endorsing.move]

fn main() {
  system.private_file_modes()  // so that this machine's other users can't read what it saves
  host = settings.host("HOST") else "127.0.0.1"
  port = settings.port("PORT") else 8080
  if settings.text("STET_AUDIT") == "all" {
    fail settings.invalid("STET_AUDIT", "can't be all, since the log would say who endorses")
  }

  routes.config().validate(host)  // so that a bad setting stops it before it upgrades the data
  var page = built_page.load()
  with saved_state.Store = database.open(state.store_options) {
    // After a deploy, a returning visitor then downloads only what has changed in the scripts.
    earlier_pages.remember(edit page, database.upload_folder().path)
    people.add_first_admin()

    // Up to four cores serve requests. They share what's provided above, and each has its own
    // copy of anything that's created inside this call (stet doc SERVICE.cores).
    cores.each(config.core_count(port), _ => {
      http.serve(
        host,
        port,
        routes.config(),
        routes.identify,
        backend.error_response,
        store: database.upkeep(),
        router => {
          routes.add(edit router)

          router.public_page("GET /*", page)
          router.health("/healthz", () => true)
        },
        order: compression.Gzipped(),
      )
    })
  }
}
