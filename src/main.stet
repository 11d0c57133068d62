// A call sheet service for a film shoot. Any number of copies can share the database.
// database.stet has the tables, and access.stet says who may reach which rows. NOTES.md lists the
// rules that must always hold.

import cores
import settings
import sql
import system
import server/config
import server/db { Db }
import server/http
import server/members
import server/members_sql
import server/session
import server/session_sql
import server/tables
import ./access
import ./call_list
import ./copies
import ./crew
import ./crew_calls
import ./database
import ./days
import ./departments
import ./minor_calls
import ./minors
import ./posts
import ./sign_in

// ## Rules for every route, including any that's added later

// A statement gets a table's rows only from these functions, so the rules below miss none. Each
// `column` only lets the library see that the rows of a repeated reply still exist.
claim never uses sql.any_owned except [
  access.posts,
  access.used_names,
  access.days,
  access.editable_days,
  access.departments,
  access.heads,
  access.Head.admit,
  access.crew_members,
  access.crew_calls,
  access.minors,
  access.minor_calls,
  access.Departments.column,
  access.Heads.column,
  access.CrewMembers.column,
  access.CrewCalls.column,
  access.Minors.column,
]

// None of the others brings in the minors' tables, as it might for a subquery.
claim never uses tables.Shared.rows except [
  access.posts,
  access.used_names,
  access.minors,
  access.minor_calls,
]

claim never uses tables.Shared.whole except [access.Minors.column]

// Only the teacher's own requests reach the minors' tables.
claim before access.minors(_) inside http.run_route { access.Teacher.admit returned _ }
claim before access.minor_calls(_) inside http.run_route { access.Teacher.admit returned _ }

// They can't copy anything from there to the days, departments, heads, crew lists or crew calls.
claim before access.editable_days(_) inside http.run_route { not access.Teacher.admit called }
claim before access.departments(_) inside http.run_route { not access.Teacher.admit called }
claim before access.heads(_) inside http.run_route { not access.Teacher.admit called }
claim before access.crew_members(_) inside http.run_route { not access.Teacher.admit called }
claim before access.crew_calls(_) inside http.run_route { not access.Teacher.admit called }

// A request only reaches the crew list and the crew calls of the head who was admitted for it.
claim before access.crew_members(head) inside http.run_route {
  any access.Head.admit returned admitted { identical(admitted, head) }
}

claim before access.crew_calls(head) inside http.run_route {
  any access.Head.admit returned admitted { identical(admitted, head) }
}

// Only the office's requests keep the days, the departments and their heads.
claim before access.editable_days(_) inside http.run_route { access.Office.admit returned _ }
claim before access.departments(_) inside http.run_route { access.Office.admit returned _ }
claim before access.heads(_) inside http.run_route { access.Office.admit returned _ }

// Nothing else changes a day, so no other code can remove one that a minor's rest counts from.
claim never uses access.editable_days except [days.set_day, days.remove_day, days.move_day]

// Only the settings appoint a teacher.
claim never uses access.posts except [access.holder, access.appoint]
claim never uses access.used_names except [access.appoint]
claim never uses access.appoint except [posts.appoint_together]
claim never uses posts.appoint_together except [posts.appoint_from_settings]

// Nothing else gets a permission that covers every account. With one, a route that resets a head's
// password could reset the teacher's.
claim never uses members.allowed_by_app except [access.appoint]

// The office's own permission only covers lower roles. So both posts get the same one, and no role
// changes afterward.
claim before members.set_role<members_sql.Accounts>(_, _, role, _, _) { role == access.post_role }
claim never uses members.set_role except [access.appoint]
claim never uses members.add_admin_from_env_with

fn add_routes(edit router: http.Router<Text>) {
  sign_in.add_routes(edit router)
  days.add_routes(edit router)
  departments.add_routes(edit router)
  crew.add_routes(edit router)
  call_list.add_routes(edit router)
  crew_calls.add_routes(edit router)
  copies.add_routes(edit router)
  minors.add_routes(edit router)
  minor_calls.add_routes(edit router)
  router.health("/healthz", () => true)
}

fn main() {
  system.private_file_modes()
  host = settings.host("HOST") else "127.0.0.1"
  port = settings.port("PORT") else 8080
  http_config = http.Config { max_body: 65_536, staff_role: access.post_role }

  // Check the settings first, since neither a migration nor an appointment can be undone. Some are
  // only refused for a server that has sessions.
  with session.Sessions = session_sql.in_db() { http_config.validate(host) }

  // Transactions behave as if they ran one at a time, so what a handler has checked is still true
  // when it commits.
  var opened = db.open_from_settings(db.all_serializable())
  opened.migrate<database.Migrations>()
  config.reserve_port(host, port)  // A server that can't listen appoints nobody.
  with Db = opened { posts.appoint_from_settings() }

  cores.each(config.core_count(port), _ => {
    with Db = opened, session.Sessions = session_sql.in_db() {
      http.serve(
        host,
        port,
        http_config,
        request => members_sql.identify_caller(request, database.accounts),
        http.json_errors,
        add_routes,
      )
    }
  })
}
