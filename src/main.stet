// A scheduling service that follows chains of tasks across working calendars. Any number of copies
// can share the database. database.stet has the tables, and access.stet says who may do what.

import cores
import keys
import settings
import system
import tzdata
import server/config
import server/db { Db, Tx }
import server/http
import ./access { Bearer, Role }
import ./database
import ./refusals
import ./routes/accounts
import ./routes/projects
import ./routes/baselines
import ./routes/progress
import ./routes/links
import ./routes/schedules
import ./routes/work
import ./routes/calendars
import ./routes/late

fn add_routes(edit router: http.Router<Bearer>) {
  accounts.add_routes(edit router)
  projects.add_routes(edit router)
  calendars.add_routes(edit router)
  work.add_routes(edit router)
  schedules.add_routes(edit router)
  links.add_routes(edit router)
  progress.add_routes(edit router)
  baselines.add_routes(edit router)
  late.add_routes(edit router)
  router.health("/healthz", () => true)
}

// HOSTS lists the names that the server answers to, and DATABASE_URL names the database.
pub fn main() {
  system.private_file_modes()  // so that this machine's other users can't read what it saves
  host = settings.host("HOST") else "127.0.0.1"
  port = settings.port("PORT") else 8080
  admin_token = Keys.get("ADMIN_TOKEN") else fail config.invalid("ADMIN_TOKEN", "it isn't set")
  if not keys.has_min_size(admin_token, 16) {
    fail config.invalid("ADMIN_TOKEN", "it's under 16 bytes, so it could be guessed")
  }

  time_zone = tzdata.load(settings.text("TIME_ZONE") else "UTC")
    else fail config.invalid("TIME_ZONE", "it isn't the name of a zone, such as Europe/Berlin")

  // The largest linked group takes about half a second to work out.
  http_config = http.Config { max_body: 65_536, cpu: 5s, staff_role: Int(Role.admin) }

  // Check the settings first, since a migration can't be undone.
  http_config.validate(host)

  // A change reads every linked task, so serializable transactions would keep undoing each other.
  // Changes take turns by a lock instead (`access.Editor`).
  var opened = db.open_from_settings(db.all_read_committed())
  opened.migrate<database.Migrations>()

  // Up to four cores serve requests. They share what's created above, and the database's
  // connections. Each has its own copy of anything that's created inside this call
  // (`stet doc SERVICE.cores`).
  cores.each(config.core_count(port), _ => {
    with Db = opened, settings.Given = settings.give(time_zone) {
      http.serve(
        host,
        port,
        http_config,
        request => access.sign_in(request, admin_token),
        refusals.respond,
        add_routes,
      )
    }
  })
}
