// A call sheet service for a film shoot. Any number of copies can share the database.
// database.stet has the tables, and access.stet says who may reach which rows. NOTES.md lists the
// rules that must always hold.

import cores
import settings
import system
import server/config
import server/db { Db }
import server/http
import server/members_sql
import server/session
import server/session_sql
import ./access
import ./crew_calls
import ./database
import ./days
import ./departments
import ./minor_calls
import ./minors
import ./sign_in

fn add_routes(edit router: http.Router<Text>) {
  sign_in.add_routes(edit router)
  days.add_routes(edit router)
  departments.add_routes(edit router)
  crew_calls.add_routes(edit router)
  minors.add_routes(edit router)
  minor_calls.add_routes(edit router)
  router.health("/healthz", () => true)
}

fn main() {
  system.private_file_modes()
  host = settings.host("HOST") else "127.0.0.1"
  port = settings.port("PORT") else 8080
  http_config = http.Config { max_body: 65_536, staff_role: access.post_role }

  // Check the settings first, since a migration can't be undone.
  http_config.validate(host)

  // Transactions behave as if they ran one at a time, so what a handler has checked is still true
  // when it commits.
  var opened = db.open_from_settings(db.all_serializable())
  opened.migrate<database.Migrations>()
  with Db = opened { sign_in.appoint_from_settings() }

  cores.each(config.core_count(port), _ => {
    with Db = opened, session.Sessions = session_sql.in_db() {
      http.serve(
        host,
        port,
        http_config,
        request => members_sql.identify_caller(request, database.accounts),
        http.json_errors,
        add_routes,
      )
    }
  })
}
