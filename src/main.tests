// Scenes run the real server beside an empty database, on a simulated network and clock.
import sql { Sql }
import tasks
import server/db { Schema }
import server/scenarios { Reply }
import server/test_db

// The settings that give the two posts to these names, with the passwords that `signed_in` uses.
pub fn settings_for(office: Str, teacher: Str) -> List<Text> {
  [
    "OFFICE_NAME={office}",
    "OFFICE_PASSWORD={office}'s password",
    "TEACHER_NAME={teacher}",
    "TEACHER_PASSWORD={teacher}'s password",
  ]
}

pub fn with_server(scene: fn()) { run_scene(database.Migrations.steps, [], scene) }

// The builds whose databases the tests upgrade, and how many of database.stet's steps each ran.
pub table OldBuild  | steps: Size {
  before_crew_lists | 11  // Its last was create_minor_call.
  before_moves      | 15  // Its last was index_crew_call_by_member.
  before_used_names | 19  // Its last was check_minor_call_day.
}

// The database starts as that build left it, with these rows.
pub fn with_upgraded_server(from: OldBuild, rows: [Sql], scene: fn()) {
  run_scene(database.Migrations.steps[..from.steps], rows, scene)
}

fn run_scene(steps: [db.Step], rows: [Sql], scene: fn()) {
  posts = settings_for("office", "teacher")
  test_db.run(main, steps, settings: posts.map(setting => setting[..]), inserts: rows, scene)
}

// Writes straight to the scene's database, as no route would.
pub fn run_sql(statement: sql.Statement) {
  with db.Pool = db.new_pool(), db.Db = test_db.of_scene() {
    db.transaction(tx => tx.execute(statement))
  }
}

// Sends two requests at the same moment, and returns their replies in that order. The test is run
// with each of them started first, and again for each interleaving that the simulation tries.
pub fn at_once(one: concurrent fn() -> Reply, other: concurrent fn() -> Reply) -> List<Reply> {
  place = each(0, 1)
  replies =
    simulate(only: [], () => tasks.map_index(2, i => if i == place { one() } else { other() }))
  if place == 0 { replies } else { replies.reversed() }
}

pub fn statuses(replies: [Reply]) -> List<Int> { replies.map(reply => reply.status()) }
