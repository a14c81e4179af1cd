// Starts the server, which embeds the built page. Its settings are HOST, PORT, HOSTS, DATA,
// STET_BEHIND_PROXY, ADMIN_EMAIL, ADMIN_PASSWORD and those in mail_settings.stet.

import calls
import cores
import settings
import system
import unicode
import server/backend
import server/built_page
import server/compression
import server/config
import server/earlier_pages
import server/http
import server/members
import server/password_reset
import server/private_rows
import server/saved_state
import ./access
import ./names
import ./people
import ./routes
import ./state { database }

// Only the rules, the indexes and `access.open` can look inside a saved trip, its history or a
// booking.
claim never uses private_rows.read_as except [state.State.rules, access.open]

claim never uses private_rows.Private.read_for_index except [
  state.TripIndexes.add_keys,
  state.BookingIndexes.add_keys,
]

// A decision can't get round what `change_trip` requires, by saving a trip some other way or by
// calling `Seen.of`. Decoding makes a Seen too, and can't be ruled out, since requests need it. So
// each mutation that decides also claims that it uses its own caller's.
claim never uses private_rows.Private.new except [
  state.State.add_trip,
  state.State.change_trip,
  state.State.save_booking,
]

claim never uses calls.Seen.of

// Only people.stet invites, disables or demotes anyone, and it withdraws a sender's invitations.
claim never uses password_reset.invite except [people.Invitation.save]
claim never uses members.disable except [people.set_disabled]
claim never uses members.set_role except [people.set_role, people.Invitation.save]

// `set_disabled` claims that only an admin enables an account.
claim never uses members.enable except [people.set_disabled]

// By itself, that key tells apart names that look the same.
claim never uses unicode.name_key except [names.key_of]

fn main() {
  system.private_file_modes()  // so that this machine's other users can't read what it saves
  host = settings.host("HOST") else "127.0.0.1"
  port = settings.port("PORT") else 8080
  routes.config().validate(host)  // so that a bad setting stops it before it upgrades the data
  var page = built_page.load()
  with saved_state.Store = database.open(state.store_options) {
    // After a deploy, a returning visitor then downloads only what has changed in the scripts.
    earlier_pages.remember(edit page, database.upload_folder().path)
    people.add_first_admin()

    // Up to four cores serve requests. They share what's provided above, and each has its own
    // copy of anything that's created inside this call (stet doc SERVICE.cores).
    cores.each(config.core_count(port), _ => {
      http.serve(
        host,
        port,
        routes.config(),
        routes.identify,
        backend.error_response,
        store: database.upkeep(),
        router => {
          routes.add(edit router)

          router.public_page("GET /*", page)
          router.health("/healthz", () => true)
        },
        order: compression.Gzipped(),
      )
    })
  }
}
