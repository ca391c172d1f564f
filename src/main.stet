// A drum teaching service, which rewrites a student's copies of their exercises to suit their kit.
// Any number of servers can share the database. NOTES.md has the rules that must always hold.

import cores
import keys
import settings
import system
import server/config
import server/db { Db, Tx }
import server/http
import server/slots { Slots }
import ./access { Bearer, Role }
import ./accounts
import ./api
import ./copies
import ./database
import ./errors
import ./exercises
import ./gaps
import ./kits
import ./queues { Queues }
import ./records
import ./routines
import ./substitutes
import ./turns { Scheduler }

// No route writes a copy except from the arranger's outcome, or to unlink it.
claim never uses access.copies_to_write except [
  copies.Arranged.insert,
  copies.Arranged.update,
  copies.unlink,
]

// A kit and a standing list are each written by one function, which leaves others' practice alone.
claim never uses access.kit_to_write except [kits.change_kit]
claim never uses access.standing_list_to_write except [substitutes.set_list]

fn add_routes(edit router: http.Router<Bearer>, scheduler: Scheduler) {
  accounts.add_routes(edit router)
  exercises.add_routes(edit router, scheduler)
  kits.add_routes(edit router)
  substitutes.add_routes(edit router)
  copies.add_routes(edit router)
  gaps.add_routes(edit router)
  routines.add_routes(edit router)
  records.add_routes(edit router)
  router.health("/healthz", () => true)
}

// HOSTS lists the names that the server answers to, and DATABASE_URL names the database.
pub fn main() {
  system.private_file_modes()  // so that this machine's other users can't read what it saves
  host = settings.host("HOST") else "127.0.0.1"
  port = settings.port("PORT") else 8080
  connections = settings.int("SQL_POOL", 1) else 16  // as the library reads it
  scheduler = Scheduler {
    queues: Queues(connections),
    uploads: exercises.uploads,
    gaps_route: gaps.route,
  }

  admin_token = Keys.get("ADMIN_TOKEN") else fail config.invalid("ADMIN_TOKEN", "it isn't set")
  if not keys.has_min_size(admin_token, 16) {
    fail config.invalid("ADMIN_TOKEN", "it's under 16 bytes, so it could be guessed")
  }

  // The health check takes this max_body from anyone, whatever group it's in. So keep it small, and
  // see turns.stet for the routes that need more.
  http_config = http.Config {
    max_body: api.max_body,
    time_limit: turns.time_limit,
    staff_role: Int(Role.admin),
  }

  // Check the settings first, since a migration can't be undone.
  http_config.validate(host)

  // The locks in access/locks.stet keep writes apart, across all copies of the server. A rewrite
  // can take seconds, and if it were serializable, any other write could make it start again.
  var opened = db.open_from_settings(db.all_read_committed())
  opened.migrate<database.Migrations>()

  // Up to four cores serve requests. They share what's created above, and the database's
  // connections. Each has its own copy of anything that's created inside this call
  // (`stet doc SERVICE.cores`).
  with Slots = slots.SlotTable.new() {
    cores.each(config.core_count(port), _ => {
      with Db = opened {
        http.serve(
          host,
          port,
          http_config,
          request => access.sign_in(request, admin_token),
          errors.render,
          router => add_routes(edit router, scheduler),
          order: scheduler,
        )
      }
    })
  }
}
