// Follows a shipping line's leased containers, and chooses which empty ones to hand back. Any
// number of copies can share the database. database.stet has the tables, and access.stet says who
// may do what. NOTES.md lists what must never happen.

import cores
import keys
import settings
import system
import server/config
import server/db { Db, Tx }
import server/http
import ./access { Role }
import ./accounts
import ./bookings
import ./containers
import ./database
import ./expectations
import ./inputs
import ./inventory
import ./leases
import ./movements
import ./places
import ./plan
import ./quotas
import ./returns

fn add_routes(edit router: http.Router<Text>) {
  accounts.add_routes(edit router)
  places.add_routes(edit router)
  leases.add_routes(edit router)
  containers.add_routes(edit router)
  movements.add_routes(edit router)
  expectations.add_routes(edit router)
  bookings.add_routes(edit router)
  inventory.add_routes(edit router)
  quotas.add_routes(edit router)
  returns.add_routes(edit router)
  plan.add_routes(edit router)
  router.health("/healthz", () => true)
}

const queries: List<inputs.Query> = accounts.queries
  + places.queries
  + leases.queries
  + containers.queries
  + movements.queries
  + bookings.queries
  + quotas.queries
  + returns.queries
  + plan.queries

// HOSTS lists the names that the server answers to, and DATABASE_URL names the database.
pub fn main() {
  system.private_file_modes()  // so that this machine's other users can't read what it saves
  host = settings.host("HOST") else "127.0.0.1"
  port = settings.port("PORT") else 8080
  admin_token = Keys.get("ADMIN_TOKEN") else fail config.invalid("ADMIN_TOKEN", "it isn't set")
  if not keys.has_min_size(admin_token, 16) {
    fail config.invalid("ADMIN_TOKEN", "it's under 16 bytes, so it could be guessed")
  }

  http_config = http.Config { max_body: inputs.max_body, staff_role: Int(Role.manager) }

  // Check the settings first, since a migration can't be undone.
  http_config.validate(host)

  // Transactions behave as if they ran one at a time, across all copies of the server. So what a
  // handler has checked is still true when it commits.
  var opened = db.open_from_settings(db.all_serializable())
  opened.migrate<database.Migrations>()

  // Up to four cores serve requests. They share what's created above, and the database's
  // connections. Each has its own copy of anything that's created inside this call.
  cores.each(config.core_count(port), _ => {
    with Db = opened {
      http.serve(
        host,
        port,
        http_config,
        request => access.sign_in(request, admin_token),
        http.json_errors,
        add_routes,
        order: inputs.Strict { queries },
      )
    }
  })
}
