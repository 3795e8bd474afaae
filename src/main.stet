// Starts the server, which embeds the built page. Its settings are HOST, PORT, HOSTS, DATA,
// STET_BEHIND_PROXY and those in mail_settings.stet.

import cores
import settings
import system
import server/backend
import server/built_page
import server/compression
import server/config
import server/earlier_pages
import server/email_codes
import server/http
import server/members
import server/private_rows
import server/saved_state
import ./access
import ./account
import ./dealer
import ./earlier_rows
import ./festival
import ./idle_guests
import ./routes
import ./seats
import ./secrecy  // so that a release has to prove it
import ./state { database }
import ./towns

// Only `access.hand` can look inside a saved hand, and its own claim says for whom.
claim never uses private_rows.read_as except [access.hand]
claim never uses private_rows.Private.read_for_index

// The only way to that is `towns.show`, whose reply is proved to keep the secret.
claim never uses access.hand except [towns.show]

// A new hand is sealed at once. Nothing else can seal one, to compare a guess with a saved hand.
claim never uses dealer.deal except [dealer.deal_to]
claim never uses private_rows.Private.new except [dealer.deal_to]

// Only one function can remove a member, and its own claim says whom and when.
claim never uses members.remove_account except [idle_guests.check_guest]

// Only these two withdraw a player, and their own claims say that it was agreed to.
claim never uses festival.Festival.without except [seats.leave, seats.remove]

// Only one call can have a code to join mailed, and its own claims say that each is counted.
claim never uses email_codes.request except [account.join]

fn main() {
  system.private_file_modes()  // so that this machine's other users can't read what it saves
  host = settings.host("HOST") else "127.0.0.1"
  port = settings.port("PORT") else 8080
  routes.config().validate(host)  // so that a bad setting stops it before it upgrades the data
  var page = built_page.load()
  with saved_state.Store = database.open(state.store_options) {
    // A server that's full should still serve. Rows that have no time yet are just kept longer.
    earlier_rows.give_times() catch problem {
      Log.line("some older towns or guests won't be timed until the next start: {problem}")
    }

    // After a deploy, a returning visitor then downloads only what has changed in the scripts.
    earlier_pages.remember(edit page, database.upload_folder().path)

    // Up to four cores serve requests. They share what's provided above, and each has its own
    // copy of anything that's created inside this call (stet doc SERVICE.cores).
    cores.each(config.core_count(port), _ => {
      http.serve(
        host,
        port,
        routes.config(),
        routes.identify,
        backend.error_response,
        store: database.upkeep(),
        router => {
          routes.add(edit router)

          router.public_page("GET /*", page)
          router.health("/healthz", () => true)
        },
        order: compression.Gzipped(),
      )
    })
  }
}
