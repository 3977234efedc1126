// A library's holds queue, on Postgres. Any number of servers can share the database.
// NOTES.md lists the rules that must always hold.

import cores
import keys
import settings
import system
import server/config
import server/db { Db }
import server/http
import ./access { Bearer, Role }
import ./accounts
import ./cards
import ./catalog
import ./database
import ./desk
import ./expiry
import ./holds
import ./loans
import ./pull_list
import ./reports

// A request saves nothing until its token has been checked again. The expiry job has no token.
claim before db.Db.write inside http.run_route, expiry.run {
  access.check_token_is_current returned _ or access.pickup_deadlines called
}

fn add_routes(edit router: http.Router<Bearer>) {
  accounts.add_routes(edit router)
  catalog.add_routes(edit router)
  cards.add_routes(edit router)
  holds.add_routes(edit router)
  desk.add_routes(edit router)
  loans.add_routes(edit router)
  router.background(expiry.run)
  pull_list.add_routes(edit router)
  reports.add_routes(edit router)
  router.health("/healthz", () => true)
}

// HOSTS lists the names that the server answers to, and DATABASE_URL names the database.
fn main() {
  system.private_file_modes()  // so that this machine's other users can't read what it saves
  host = settings.host("HOST") else "127.0.0.1"
  port = settings.port("PORT") else 8080
  admin_token = Keys.get("ADMIN_TOKEN") else fail config.invalid("ADMIN_TOKEN", "it isn't set")
  if not keys.has_min_size(admin_token, 16) {
    fail config.invalid("ADMIN_TOKEN", "it's under 16 bytes, so it could be guessed")
  }

  http_config = http.Config { max_body: 65_536, staff_role: Int(Role.desk) }

  // Check the settings first, since a migration can't be undone.
  http_config.validate(host)

  // Transactions behave as if they ran one at a time, across all servers. So what a
  // handler has checked is still true when it commits.
  var opened = db.open_from_settings(db.all_serializable())
  opened.migrate<database.Migrations>()

  // Up to four cores serve requests. They share what's created above, and the database's
  // connections.
  cores.each(config.core_count(port), _ => {
    with Db = opened {
      http.serve(
        host,
        port,
        http_config,
        request => access.sign_in(request, admin_token),
        http.json_errors,
        add_routes,
      )
    }
  })
}
