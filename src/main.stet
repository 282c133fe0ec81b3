// A service that recommends which fire units to send to an incident. Any number of copies can share
// the database. NOTES.md lists the rules that must always hold, and README.md says what checks
// each.
import cores
import logging
import settings
import system
import server/config
import server/db { Db }
import server/http
import server/session
import server/session_sql
import ./access { Role }
import ./accounts
import ./database
import ./search
import ./dispatch
import ./incidents
import ./overview
import ./rules
import ./time_limits
import ./units
import ./stations

// Nothing else saves a version or holds a unit, so the claims of `respond_to` and `undo_closing`
// cover every route.
claim never uses incidents.save except [dispatch.respond_to]
claim never uses units.hold except [dispatch.respond_to]
claim never uses units.give_back except [dispatch.undo_closing]
claim never uses incidents.reopen except [dispatch.undo_closing]

// Nor does any route update an incident without the checks in `make_next_version`.
claim never uses dispatch.respond_to except [dispatch.enter, dispatch.make_next_version]

// A transaction is allowed to pause before it works out any part of a recommendation.
claim before dispatch.respond_to inside db.transaction { time_limits.allow_pause called }

fn add_routes(edit router: http.Router<Text>) {
  accounts.add_routes(edit router)
  stations.add_routes(edit router)
  units.add_routes(edit router)
  rules.add_routes(edit router)
  dispatch.add_routes(edit router)
  overview.add_routes(edit router)
  search.add_routes(edit router)
  router.health("/healthz", () => true)
}

fn main() {
  with Log = logging.JsonLogger.new() { serve() }
}

fn serve() {
  system.private_file_modes()
  session.bearer_only()
  host = settings.host("HOST") else "127.0.0.1"
  port = settings.port("PORT") else 8080
  http_config = http.Config { max_body: 65_536, staff_role: Int(Role.admin) }

  // Check the settings first, since a migration can't be undone.
  http_config.validate(host)

  // Terminals write to the units all the time, and an incident reads them all, so a serializable
  // one could keep losing to them. Instead, each write locks what it depends on.
  var opened = db.open_from_settings(db.all_read_committed())
  opened.migrate<database.Migrations>()
  with Db = opened { accounts.add_first_admin() }

  cores.each(config.core_count(port), _ => {
    with Db = opened, session.Sessions = session_sql.in_db() {
      http.serve(host, port, http_config, access.sign_in, http.json_errors, add_routes)
    }
  })
}
