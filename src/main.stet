// Starts the server, which embeds the built page. Its settings are HOST, PORT, HOSTS, DATA,
// STET_BEHIND_PROXY, ADMIN_EMAIL, ADMIN_PASSWORD and those in mail_settings.stet.

import cores
import settings
import system
import server/backend
import server/built_page
import server/compression
import server/config
import server/earlier_pages
import server/http
import server/private_rows
import server/saved_state
import ./access
import ./hosting
import ./lots
import ./moves
import ./people
import ./riding
import ./routes
import ./secrecy
import ./state { database }
import ./turn_clock
import ./watching

// No other function can look at a horse's strength, or at a stake's outcome.
claim never uses private_rows.read_as except [
  access.own_secrets,
  access.computers_secrets,
  moves.make,
  state.State.rules,
]

// What a computer rider knows goes only into choosing their move.
claim never uses access.computers_secrets except [turn_clock.play_due_move]

// secrecy.stet covers just these callers. Another could pass a strength on, or find one out by
// trying a move that it doesn't save.
claim never uses access.own_secrets except [watching.race]

claim never uses moves.make except [
  riding.ride,
  riding.swap,
  riding.judge,
  turn_clock.play_due_move,
]

// That goes for the moves themselves too. Only their own routes and the clock may make one, so
// other files can't swap and gallop on a copy of the store to see what's refused. `add_routes` lets
// off all of its file's exports, so secrecy.tests lists those of riding.stet and watching.stet.
claim never uses riding.ride except [riding.add_routes]
claim never uses riding.swap except [riding.add_routes]
claim never uses turn_clock.play_due_move except [turn_clock.add_job]

// Saved strengths can be compared without being read, so no other code may wrap a guess at them.
claim never uses private_rows.Private.new except [hosting.start, moves.make]

// Anyone who knew what the lots were drawn from could work out the whole deal.
claim never uses lots.Lots.new except [lots.Lots.fresh]

// The race is only shown as it's saved, so other files can't try a swap and look at the new horse.
claim never uses watching.race except [watching.add_routes]

fn main() {
  system.private_file_modes()  // so that this machine's other users can't read what it saves
  host = settings.host("HOST") else "127.0.0.1"
  port = settings.port("PORT") else 8080
  routes.config().validate(host)  // so that a bad setting stops it before it upgrades the data
  var page = built_page.load()
  with saved_state.Store = database.open(state.store_options) {
    // After a deploy, a returning visitor then downloads only what has changed in the scripts.
    earlier_pages.remember(edit page, database.upload_folder().path)
    people.add_first_admin()

    // Up to four cores serve requests. They share what's provided above, and each has its own
    // copy of anything that's created inside this call (stet doc SERVICE.cores).
    cores.each(config.core_count(port), _ => {
      http.serve(
        host,
        port,
        routes.config(),
        routes.identify,
        backend.error_response,
        store: database.upkeep(),
        router => {
          routes.add(edit router)

          router.public_page("GET /*", page)
          router.health("/healthz", () => true)
        },
        order: compression.Gzipped(),
      )
    })
  }
}
