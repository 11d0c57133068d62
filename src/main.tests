// Scenes run the real server beside an empty database, on a simulated network and clock.
import sql { Sql }
import server/db { Schema }
import server/test_db

const post_settings: [Str] = [
  "OFFICE_NAME=office",
  "OFFICE_PASSWORD=office's password",
  "TEACHER_NAME=teacher",
  "TEACHER_PASSWORD=teacher's password",
]

pub fn with_server(scene: fn()) {
  test_db.run(main, database.Migrations.steps, settings: post_settings, scene)
}

// The database starts with these rows, as an older build left it after that many migrations.
pub fn with_upgraded_server(migrations: Size, rows: [Sql], scene: fn()) {
  steps = database.Migrations.steps[..migrations]
  test_db.run(main, steps, settings: post_settings, inserts: rows, scene)
}
