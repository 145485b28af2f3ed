// An enrollment service that fills open and reserved university places, in rounds of offers. Any
// number of copies can share the database. database.stet has the tables, and access.stet says who
// may do what. NOTES.md lists the rules that must always hold.

import cores
import keys
import settings
import system
import server/config
import server/db { Db, Tx }
import server/http
import ./access { Role, User }
import ./accounts
import ./applications
import ./choices
import ./claims
import ./database
import ./explanations
import ./extensions
import ./lists
import ./programs
import ./round_records
import ./rounds

fn add_routes(edit router: http.Router<User>) {
  accounts.add_routes(edit router)
  programs.add_routes(edit router)
  applications.add_routes(edit router)
  choices.add_routes(edit router)
  claims.add_routes(edit router)
  rounds.add_routes(edit router)
  round_records.add_routes(edit router)
  extensions.add_routes(edit router)
  lists.add_routes(edit router)
  explanations.add_routes(edit router)
  router.health("/healthz", () => true)
}

// HOSTS lists the names that the server answers to, and DATABASE_URL names the database.
pub fn main() {
  system.private_file_modes()  // so that this machine's other users can't read what it saves
  host = settings.host("HOST") else "127.0.0.1"
  port = settings.port("PORT") else 8080
  admin_token = Keys.get("ADMIN_TOKEN") else fail config.invalid("ADMIN_TOKEN", "it isn't set")
  if not keys.has_min_size(admin_token, 16) {
    fail config.invalid("ADMIN_TOKEN", "it's under 16 bytes, so it could be guessed")
  }

  http_config = http.Config { max_body: 256 << 10, staff_role: Int(Role.staff) }

  // Check the settings first, since a migration can't be undone.
  http_config.validate(host)

  // Every write about a program begins with `programs.lock`, so what its handler has checked is
  // still true when it commits. A serializable round would be run again for each answer that came
  // in during it, and a large one would never finish.
  var opened = db.open_from_settings(db.all_read_committed())
  opened.migrate<database.Migrations>()

  // A round keeps its core from reading requests for seconds, which would make timely answers late.
  // So there's a second even on one processor, unless STET_CORES says how many to use. With
  // port 0 there's only one, since the system would give each core a different port.
  least_cores = if port == 0 or Env.get("STET_CORES") is not none { 1 } else { 2 }

  // Up to four cores serve requests. They share what's created above, and the database's
  // connections. Each has its own copy of anything that's created inside this call
  // (`stet doc SERVICE.cores`).
  cores.each(max(config.core_count(port), least_cores), _ => {
    with Db = opened {
      http.serve(
        host,
        port,
        http_config,
        request => access.sign_in(request, admin_token),
        http.json_errors,
        add_routes,
      )
    }
  })
}
