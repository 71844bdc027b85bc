// Matches venues' replies to a band's equipment list, and turns the gaps into rental orders. Any
// number of copies can share the database. NOTES.md lists the rules that must always hold.

import cores
import keys
import settings
import system
import server/config
import server/db { Db }
import server/http
import ./access { Bearer }
import ./catalog
import ./database
import ./fields
import ./gaps
import ./lines
import ./needs
import ./offers
import ./orders
import ./parties
import ./proposal
import ./rates
import ./releases
import ./shows
import ./surplus
import ./tours

// No route, even one that's added later, makes an order without the check in `place_orders`.
claim never uses access.Member.editable_orders except [orders.save_orders]
claim never uses orders.save_orders except [orders.place_orders]

// Nor does one write lines in another way.
claim never uses access.Member.editable_lines except [
  orders.save_orders,
  lines.cancel,
  lines.cancel_unanswered,
  lines.save_cuts,
  lines.hold,
]

claim never uses lines.save_cuts except [releases.give_back]

claim never uses access.Member.lines_to_answer except [lines.answer]

// An engineer can lock a firm's rates, but not write them.
claim never uses access.Member.rates_to_lock except [rates.hold]

// An engineer can drop a venue's offers, but not make any.
claim never uses access.Member.offers_to_drop except [shows.drop_offers]

// A key is slow to work out, so that's only done for the names in one request, and for the list's.
claim never uses fields.model_key except [
  needs.check_list,
  offers.reply,
  rates.send_rates,
  catalog.Catalog.new,
]

fn add_routes(edit router: http.Router<Bearer>) {
  tours.add_routes(edit router)
  parties.add_routes(edit router)
  needs.add_routes(edit router)
  shows.add_routes(edit router)
  offers.add_routes(edit router)
  gaps.add_routes(edit router)
  rates.add_routes(edit router)
  proposal.add_routes(edit router)
  orders.add_routes(edit router)
  lines.add_routes(edit router)
  surplus.add_routes(edit router)
  releases.add_routes(edit router)
  router.health("/healthz", () => true)
}

// HOSTS lists the names that the server answers to, and DATABASE_URL names the database.
pub fn main() {
  system.private_file_modes()  // so that this machine's other users can't read what it saves
  host = settings.host("HOST") else "127.0.0.1"
  port = settings.port("PORT") else 8080
  admin_token = Keys.get("ADMIN_TOKEN") else fail config.invalid("ADMIN_TOKEN", "it isn't set")
  if not keys.has_min_size(admin_token, 16) {
    fail config.invalid("ADMIN_TOKEN", "it's under 16 bytes, so it could be guessed")
  }

  http_config = http.Config { max_body: 512 << 10, staff_role: access.admin_rank }

  // Check the settings first, since a migration can't be undone.
  http_config.validate(host)

  // Transactions behave as if they ran one at a time, across all copies of the server. So what a
  // handler has checked is still true when it commits. Only a release relies on locks instead.
  var opened = db.open_from_settings(db.all_serializable())
  opened.migrate<database.Migrations>()

  // Up to four cores serve requests. They share what's created above, and the database's
  // connections. Each has its own copy of anything that's created inside this call.
  cores.each(config.core_count(port), _ => {
    with Db = opened {
      http.serve(
        host,
        port,
        http_config,
        request => access.sign_in(request, admin_token),
        http.json_errors,
        add_routes,
      )
    }
  })
}
