// Scenes run the real server beside an empty database, on a simulated network and clock.
import server/db { Schema }
import server/test_db

pub fn with_server(scene: fn()) {
  settings: [Str] = [
    "OFFICE_NAME=office",
    "OFFICE_PASSWORD=office's password",
    "TEACHER_NAME=teacher",
    "TEACHER_PASSWORD=teacher's password",
  ]
  test_db.run(main, database.Migrations.steps, settings: settings, scene)
}
